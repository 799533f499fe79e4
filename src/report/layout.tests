fn names(items: [Str], top: Size) -> Text {
  listing("Names", [("name", :left), ("size", :right)], items, top, name => [name, "{name.size}"])
}

test "a listing says what it leaves out" {
  expect names([], 1) == "Names: none\n"
  expect names(["a"], 1) == "Names: 1\n  name  size\n  a        1\n"
  expect names(["a", "b", "c"], 1) == "Names: 3\n  name  size\n  a        1\n  and 2 more\n"
}

test "a name can't add a line" { expect names(["a\nb"], 1).lines().size == 3 }
