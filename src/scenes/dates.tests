// Markers whose dates are wild, or in the future.
import server/scenarios
import ../main { with_plan }
import ./samples { align_then_merge, leave_two_samples, work_then_merge }
import ./survey { attempt, chain_rows, expect_totals, section, touch }

with scenarios

test "a start dated 1970 is listed and left out" {
  with_plan(align_then_merge, () => {
    leave_two_samples()
    touch("samples/s1/align.started", "1970-01-01 00:00")
    expect section("Run").starts_with("Run of 3 tasks over 06:30:00.000\n")
    expect section("Impossible").lines()[1..] == [
      "  stage  task                         by  what",
      "  align  samples/s1  19786d 09:00:00.000  start dated 1970-01-01 00:00:00.000"
        + " is far from the median, and was left out",
    ]
    expect section("Stragglers") == "Stragglers: none"
    expect section("Missing").ends_with("samples/s1  no start, ended 2024-03-04 09:00:00.000")
    expect chain_rows()[0] == "align samples/s2 06:00:00.000 working"
    expect_totals(working: "06:25", waiting: "00:05", unknown: "00:00", span: "06:30")
  })
}

test "an end dated 2037 is listed once and left out" {
  with_plan(align_then_merge, () => {
    leave_two_samples()
    touch("samples/s1/align.done", "2037-01-01 00:00")
    expect section("Run").starts_with("Run of 3 tasks over 06:30:00.000\n")
    expect section("Impossible").lines()[1..] == [
      "  stage  task                        by  what",
      "  align  samples/s1  4685d 10:00:00.000  end dated 2037-01-01 00:00:00.000"
        + " is far from the median, and was left out",
    ]
    expect chain_rows()[0] == "align samples/s2 06:00:00.000 working"
    expect_totals(working: "06:25", waiting: "00:00", unknown: "00:05", span: "06:30")
  })
}

// The simulated survey is made on 2027-03-01.
test "a future marker that's within a year of the median is used and listed" {
  with_plan(work_then_merge, () => {
    attempt("a/", "2027-01-01 00:00", "2028-01-01 00:00")
    expect section("Run").starts_with("Run of 2 tasks over 365d 00:00:00.000\n")
    expect section("Impossible").starts_with("Impossible orderings: 1\n")
    expect section("Impossible").ends_with("is dated in the future")
  })
}
