// One name in a pattern: which names it matches, and whether two can match the same one. No dot in
// it is escaped, since `Pattern.parse` takes those backslashes out.
part proofs/wildcard, proofs/overlap

import glob

// What a wildcard means, as README.md gives it. A backslash at the very end stands for itself.
spec fn spells(wildcard: [Char], name: [Char]) -> Bool {
  first = wildcard.first() else return name.size == 0
  if first == '*' {
    return any taken in 0..=name.size { spells(wildcard[1..], name[taken..]) }
  }

  width = if first == '\\' and wildcard.size > 1 { 2 } else { 1 }
  name.size > 0
    and (first == '?' or name[0] == wildcard[width - 1])
    and spells(wildcard[width..], name[1..])
}

pub spec fn describes(wildcard: Str, name: Str) -> Bool {
  (wildcard.starts_with(".") or not name.starts_with("."))
    and spells(wildcard.char_list(), name.char_list())
}

// As in a shell, a wildcard skips hidden names, so that .snapshot isn't taken for a task.
pub fn matches(wildcard: Str, name: Str) -> Bool {
  // The library only specifies `?` for ASCII, so other text is left to wildcard.tests.
  claim if wildcard.is_ascii() and name.is_ascii() { result == describes(wildcard, name) } by {
    ascii_is_bytewise(wildcard, name)
  }

  (wildcard.starts_with(".") or not name.starts_with(".")) and glob.matches_wildcard(wildcard, name)
}

// Whether some folder's name could match both.
pub fn overlap(a: Str, b: Str) -> Bool {
  // No shared name is overlooked.
  claim every name: Text {
    if name != ".." and describes(a, name) and describes(b, name) { result }
  } by {
    shared_name_fits(a, b, name)
  }

  if a.starts_with(".") != b.starts_with(".") { return false }
  (first, second) = (blocks_of(a), blocks_of(b))
  if first.size == 1 { return can_fill(first[0], second) }
  if second.size == 1 { return can_fill(second[0], first) }

  // Each has a star, which can take up the other's middle. So only their ends can clash.
  starts_agree(first[0], second[0]) and ends_agree(first[first.size - 1], second[second.size - 1])
}

// What one character of a name may be.
type Slot = literal(Char) | anything | not_dot

// The slots before, between or after a wildcard's stars.
type Block = List<Slot>

// There's one more block than there are stars.
fn blocks_of(wildcard: Str) -> List<Block> {
  spec characters = wildcard.char_list()
  claim result == blocks_from(characters, 0, [])

  proof dots_are_characters(wildcard)
  var blocks = List<Block>(), block = List<Slot>(), is_escaped = false
  for at, character in wildcard.char_list() {
    invariant if is_escaped { at > 0 and characters[at - 1] == '\\' }
    invariant blocks + blocks_from(characters, if is_escaped { at - 1 } else { at }, block)
      == blocks_from(characters, 0, [])

    if is_escaped {
      block.push(:literal(character))
      is_escaped = false
      continue
    }

    match character {
      '\\' => is_escaped = true
      '*' => blocks.push(replace(edit block, []))
      // A dot here would make the name hidden, or make it "..".
      '?' if at == 0 or wildcard == ".?" => block.push(:not_dot)
      '?' => block.push(:anything)
      else => block.push(:literal(character))
    }
  }

  if is_escaped { block.push(:literal('\\')) }
  blocks.push(block)
  blocks
}

// Whether a name with just these slots could match the blocks, with a star between each two.
fn can_fill(name: [Slot], blocks: [Block]) -> Bool {
  claim if fits(blocks, name, 0) { result }

  (head, tail) = (blocks[0], blocks[blocks.size - 1])
  if blocks.size == 1 { return name.size == head.size and starts_agree(name, head) }
  if name.size < head.size + tail.size { return false }

  // The earliest place for each block leaves the most room for the others.
  var rest = name[head.size..name.size - tail.size]
  spec end = name.size - tail.size
  for placed, block in blocks[1..blocks.size - 1] {
    invariant rest.size <= end and rest == name[end - rest.size..end]

    while rest.size >= block.size and not starts_agree(rest, block) {
      invariant if fits(blocks, name, 0) { fits_later(blocks[placed + 1..], name, end - rest.size) }

      rest = rest[1..]
    }

    if rest.size < block.size { return false }
    rest = rest[block.size..]
  }

  starts_agree(name, head) and ends_agree(name, tail)
}

fn starts_agree(a: [Slot], b: [Slot]) -> Bool {
  every i in 0..min(a.size, b.size) { slots_agree(a[i], b[i]) }
}

fn ends_agree(a: [Slot], b: [Slot]) -> Bool {
  starts_agree(a.last_items(b.size), b.last_items(a.size))
}

fn slots_agree(a: Slot, b: Slot) -> Bool {
  match (a, b) {
    (:literal(one), :literal(other)) => one == other
    (:literal(character), :not_dot) | (:not_dot, :literal(character)) => character != '.'
    else => true
  }
}
