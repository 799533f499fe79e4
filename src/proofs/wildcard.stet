// Why the library's matcher agrees with `spells`.
part of wildcard

spec fn are_same(bytes: [u8], characters: [Char]) -> Bool {
  bytes.size == characters.size and every i in 0..bytes.size { Int(bytes[i]) == Int(characters[i]) }
}

proof fn ascii_is_bytewise(wildcard: Str, name: Str) {
  require wildcard.is_ascii() and name.is_ascii()
  claim glob.matches_bytewise(wildcard, name) == spells(wildcard.char_list(), name.char_list())

  ascii_is_its_bytes(wildcard)
  ascii_is_its_bytes(name)
  spells_bytewise(wildcard, name, wildcard.char_list(), name.char_list())
}

proof fn ascii_is_its_bytes(text: Str) {
  require text.is_ascii()
  claim are_same(text, text.char_list())

  ascii_decodes_to_itself(text)
}

proof fn ascii_decodes_to_itself(bytes: [u8]) {
  require every byte in bytes { byte < 128 }
  claim utf8_chars(bytes).size == bytes.size
  claim every i in 0..bytes.size { utf8_chars(bytes)[i] == bytes[i] }

  if bytes.size > 0 { ascii_decodes_to_itself(bytes[1..]) }
}

proof fn spells_bytewise(pattern: [u8], text: [u8], wildcard: [Char], name: [Char]) {
  require are_same(pattern, wildcard) and are_same(text, name)
  claim glob.matches_bytewise(pattern, text) == spells(wildcard, name)
  decreases pattern.size + text.size

  if pattern.size == 0 { return }
  if pattern[0] == '*' {
    spells_bytewise(pattern[1..], text, wildcard[1..], name)
    if text.size > 0 { spells_bytewise(pattern, text[1..], wildcard, name[1..]) }
    star_takes_one_or_none(wildcard, name)
  } else if text.size > 0 {
    width = if pattern[0] == '\\' and pattern.size > 1 { 2 } else { 1 }
    spells_bytewise(pattern[width..], text[1..], wildcard[width..], name[1..])
  }
}

proof fn star_takes_one_or_none(wildcard: [Char], name: [Char]) {
  require wildcard.first() == '*'
  claim spells(wildcard, name)
    == (spells(wildcard[1..], name) or name.size > 0 and spells(wildcard, name[1..]))

  prove name[0..] == name
  prove every taken in 1..=name.size { name[taken..] == name[1..][taken - 1..] }
  prove every taken in 0..name.size { name[1..][taken..] == name[taken + 1..] }
}
