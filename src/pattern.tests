fn parsed(text: Str) -> Pattern { Pattern.parse(text) else panic("the pattern is valid") }

test "a wildcard stays within one name" {
  expect parsed("try-?/*.log").matches(["try-1", "a.log"])
  expect not parsed("*").matches(["a", "b"])
  expect not parsed("a/*").matches(["a"]) and parsed("a/*").may_match_inside(["a"])
}

test "a hidden name needs its dot" {
  expect not parsed("*").matches([".snapshot"])
  expect parsed(".command.*").matches([".command.begin"])
}

test "a pattern can't leave its folder" {
  expect Pattern.parse(each("/a", "..", "a/../b", `\/a`, `\..`, `t*/.\.`)) is none
  expect parsed(each(".", `\.`)).matches([])
  expect parsed("./a//b/") == parsed("a/b")
}

test "folders nest by whole names" {
  expect are_nested([], ["a"]) and are_nested(["a", "b"], ["a"]) and are_nested(["a"], ["a"])
  expect not are_nested(["a"], ["ab"]) and not are_nested(["a", "x"], ["b"])
}
