// Why `overlap` finds every name that two wildcards share. A name that a wildcard spells fits its
// blocks, and blocks that fit the same name pass each of `overlap`'s tests.
part of wildcard

// The wildcard's blocks from the character `at` on, where `block` has the slots since the last
// star.
spec fn blocks_from(wildcard: [Char], at: Int, block: [Slot]) -> [[Slot]] {
  claim result.size > 0
  decreases wildcard.size - at

  character = wildcard.get(at) else return [block]
  if character == '*' { return [block] + blocks_from(wildcard, at + 1, []) }
  width = if character == '\\' and at + 1 < wildcard.size { 2 } else { 1 }
  blocks_from(wildcard, at + width, block + [slot_at(wildcard, at)])
}

spec fn slot_at(wildcard: [Char], at: Int) -> Slot {
  character = wildcard.get(at) else return :anything
  if character == '\\' { return :literal(wildcard.get(at + 1) else character) }
  if character != '?' { return :literal(character) }
  if at == 0 or wildcard == ['.', '?'] { :not_dot } else { :anything }
}

spec fn agrees_at(block: [Slot], name: [Slot], at: Int) -> Bool {
  0 <= at <= name.size - block.size
    and every i in 0..block.size { slots_agree(name[at + i], block[i]) }
}

// The name from `at` on could be these blocks, with a star between each two.
spec fn fits(blocks: [[Slot]], name: [Slot], at: Int) -> Bool {
  // The last block ends the name, and the first doesn't reach into it.
  claim if result {
    blocks.last() is some(tail)
      and agrees_at(tail, name, name.size - tail.size)
      and (blocks.size == 1 or at + blocks[0].size <= name.size - tail.size)
  }

  block = blocks.first() else return false
  agrees_at(block, name, at)
    and if blocks.size == 1 {
      at + block.size == name.size
    } else {
      any next in at + block.size..=name.size { fits(blocks[1..], name, next) }
    }
}

spec fn fits_later(blocks: [[Slot]], name: [Slot], from: Int) -> Bool {
  any at in from..=name.size { fits(blocks, name, at) }
}

spec fn literals(name: [Char]) -> [Slot] { name.map(character => Slot.literal(character)) }

proof fn spelled_name_fits(wildcard: [Char], at: Int, block: [Slot], name: [Char], from: Int) {
  require 0 <= at <= wildcard.size and agrees_at(block, literals(name), from)
  require spells(wildcard[at..], name[from + block.size..])
  require if slot_at(wildcard, at) is :not_dot { name.get(from + block.size) != '.' }
  require if wildcard == ['.', '?'] { from + block.size == at and name.get(1) != '.' }
  claim fits(blocks_from(wildcard, at, block), literals(name), from)
  decreases wildcard.size - at

  if at == wildcard.size { return }
  end = from + block.size
  if wildcard[at] == '*' {
    prove every taken in 0..=name.size - end {
      if spells(wildcard[at..][1..], name[end..][taken..]) {
        fits(blocks_from(wildcard, at + 1, []), literals(name), end + taken)
      }
    } by {
      spelled_name_fits(wildcard, at + 1, [], name, end + taken)
    }
  } else {
    width = if wildcard[at] == '\\' and at + 1 < wildcard.size { 2 } else { 1 }
    spelled_name_fits(wildcard, at + width, block + [slot_at(wildcard, at)], name, from)
  }
}

proof fn described_name_fits(wildcard: Str, name: Str) {
  require name != ".." and describes(wildcard, name)
  claim fits(blocks_from(wildcard.char_list(), 0, []), literals(name.char_list()), 0)
  claim wildcard.starts_with(".") == name.starts_with(".")

  dots_are_characters(name)
  spelled_name_fits(wildcard.char_list(), 0, [], name.char_list(), 0)
}

// What fits a name also fits any slots that allow that name.
proof fn looser_name_fits(blocks: [[Slot]], name: [Char], slots: [Slot], at: Int) {
  require fits(blocks, literals(name), at),
    slots.size == name.size,
    agrees_at(slots, literals(name), 0)
  claim fits(blocks, slots, at)
  decreases blocks.size

  if blocks.size > 1 {
    prove every next in 0..=name.size {
      if fits(blocks[1..], literals(name), next) { fits(blocks[1..], slots, next) }
    } by {
      looser_name_fits(blocks[1..], name, slots, next)
    }
  }
}

spec fn ends_could_meet(a: [Slot], b: [Slot]) -> Bool {
  every i in 1..=min(a.size, b.size) { slots_agree(a[a.size - i], b[b.size - i]) }
}

proof fn shared_name_fits(a: Str, b: Str, name: Str) {
  require name != ".." and describes(a, name) and describes(b, name)

  spec first = blocks_from(a.char_list(), 0, [])
  spec second = blocks_from(b.char_list(), 0, [])
  claim a.starts_with(".") == b.starts_with(".")
  claim if first.size == 1 { fits(second, first[0], 0) }
  claim if second.size == 1 { fits(first, second[0], 0) }
  claim every i in 0..min(first[0].size, second[0].size) { slots_agree(first[0][i], second[0][i]) }
  claim ends_could_meet(first[first.size - 1], second[second.size - 1])

  described_name_fits(a, name)
  described_name_fits(b, name)

  // A wildcard with no star has a slot for each of the name's characters, so it can stand in for
  // it.
  if first.size == 1 { looser_name_fits(second, name.char_list(), first[0], 0) }

  // And so can the other.
  if second.size == 1 { looser_name_fits(first, name.char_list(), second[0], 0) }
}

// The code looks for these in a text's bytes, and the specs in its characters.
proof fn dots_are_characters(text: Str) {
  spec characters = text.char_list()
  claim text.starts_with(".") == (characters.first() == '.')
  claim (text == ".?") == (characters == ['.', '?'])
  claim (text == "..") == (characters == ['.', '.'])

  if text.size > 0 and text[0] < 128 { ascii_comes_first(text.bytes[1..]) }
}

proof fn ascii_comes_first(bytes: [u8]) {
  require is_utf8(bytes)
  claim (bytes.size == 0) == (utf8_chars(bytes).size == 0)
  claim if bytes.size > 0 {
    if bytes[0] < 128 {
      is_utf8(bytes[1..]) and utf8_chars(bytes) == [Int(bytes[0])] + utf8_chars(bytes[1..])
    } else {
      utf8_chars(bytes)[0] >= 128
    }
  }
}
