import ./fixtures { spellings }

test "beyond ASCII, a wildcard matches just the names that it describes" {
  (wildcards, names) = (spellings(`é😀.*?\`, 3), spellings("éè😀.", 3))
  wildcard = wildcards[each(0..wildcards.size)]
  claim every name in names { matches(wildcard, name) == describes(wildcard, name) }
}
