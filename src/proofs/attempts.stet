// Why pairing uses each marker once.
part of attempts

proof fn used_are_listed(attempts: [Attempt], at: Time) {
  claim count_used(attempts, :start, at)
    == attempts.filter_map(each => each.start()).count(each => each == at)
  claim count_used(attempts, :end, at)
    == attempts.filter_map(each => each.end()).count(each => each == at)

  if attempts.size > 0 { used_are_listed(attempts[..attempts.size - 1], at) }
}
