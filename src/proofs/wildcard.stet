// Why the library's matcher agrees with `spells`.
part of wildcard

spec fn are_same(bytes: [u8], characters: [Char]) -> Bool {
  bytes.size == characters.size and every i in 0..bytes.size { Int(bytes[i]) == Int(characters[i]) }
}

proof fn ascii_is_bytewise(wildcard: Str, name: Str) {
  require wildcard.is_ascii() and name.is_ascii()
  claim glob.matches_bytewise(wildcard, name) == spells(wildcard.char_list(), name.char_list())

  spells_bytewise(wildcard, name, wildcard.char_list(), name.char_list())
}

proof fn spells_bytewise(pattern: [u8], text: [u8], wildcard: [Char], name: [Char]) {
  require are_same(pattern, wildcard) and are_same(text, name)
  claim glob.matches_bytewise(pattern, text) == spells(wildcard, name)
  decreases pattern.size + text.size

  if pattern.size == 0 { return }
  if pattern[0] == '*' {
    spells_bytewise(pattern[1..], text, wildcard[1..], name)
    if text.size > 0 { spells_bytewise(pattern, text[1..], wildcard, name[1..]) }
  } else if text.size > 0 {
    width = if pattern[0] == '\\' and pattern.size > 1 { 2 } else { 1 }
    spells_bytewise(pattern[width..], text[1..], wildcard[width..], name[1..])
  }
}
