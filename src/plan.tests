import ./fixtures { plan_text, spellings }

fn path_of(names: [Str]) -> Pattern {
  Pattern { names: names.map(name => NamePattern.parse(name)) }
}

test "a plan gives each stage's folders, markers and dependencies" {
  text = """
    # A comment
    stage align
      start align.start*
      end   align.done
      end   failed run.txt

    stage merge
      after align
      in .
      start merge/started
      end merge/done
    """
  expect parse(each(text, text.replace("\n", "\r\n"))).stages == [
    Stage {
      name: "align",
      folders: path_of(["*"]),
      starts: [path_of(["align.start*"])],
      ends: [path_of(["align.done"]), path_of(["failed run.txt"])],
      after: [],
    },
    Stage {
      name: "merge",
      folders: path_of([]),
      starts: [path_of(["merge", "started"])],
      ends: [path_of(["merge", "done"])],
      after: [Dependency { stage: 0, scope: :nested }],
    },
  ]
}

test "a comment isn't part of the name before it" {
  stage = parse("stage a # one\nstart try#1\t# two\nend e").stages[0]
  expect stage.name == "a" and stage.starts == [path_of(["try#1"])]
}

fn refusal(text: Str) -> Text {
  _ = parse(text) catch mistake { return "{mistake.line_number}: {mistake.message}" }
  "accepted"
}

const stage_a = "stage a\nin x/*\nstart s\nend e\n"

test "a mistake is refused with its line" {
  expect refusal("# nothing") == "1: the plan has no stage"
  expect refusal(each("start s", "stage", "stage a b")) == "1: expected 'stage NAME'"
  expect refusal("\nstage a\nstart s") == "2: stage 'a' needs a 'start' and an 'end'"
  expect refusal("stage a\nin") == "2: 'in' needs a folder"
  expect refusal("{stage_a}stage a") == "5: there's already a stage 'a'"
  expect refusal("{stage_a}in y") == "5: a stage has only one 'in'"
  expect refusal("{stage_a}end") == "5: 'end' needs the name of a file"
  expect refusal("{stage_a}end ../e") == "5: a pattern must be a relative path, with no '..'"
  expect refusal("{stage_a}stop e") == "5: expected 'stage', 'in', 'start', 'end' or 'after'"
}

test "a stage's labels are in the order that the plan first uses them" {
  first = `stage a|start {z}.{y}|in {x}/{y}|end {z}.e # {w}`
  stages = parse(plan_text([
    first,
    `stage b|in {w}/{x}_{z}|start s|end e`,
    "stage c|start s|end e",
  ])).stages
  expect stages.map(stage => stage.labels.join(" ")) == ["z y x", "z x w", ""]
}

test "one name can't have a label twice" {
  expect refusal(plan_text([`stage a|in p/{d}-{d}|start s|end e`]))
    == "2: one name has label 'd' twice"
  expect refusal(plan_text([`stage a|in {d}|start s|end {d}{d}`]))
    == "4: one name has label 'd' twice"
  expect refusal(plan_text([`stage a|in {d}/{d}-\{d}-{D}|start {d}|end e`])) == "accepted"
}

test "a label that's not in 'in' has to be in every start and end" {
  (markers, number) = each(
    (`start {s}.{lane}.s|end {s}.e`, 4),
    (`start s|end {lane}.e`, 3),
    (`start {lane}/s|end {lane}.e|end failed`, 5),
  )
  expect refusal(plan_text([`stage a|in logs/{s}`, markers]))
    == "{number}: label 'lane' isn't in 'in', so every 'start' and 'end' needs it"
  expect refusal(plan_text([`stage a|start {s}.{lane}|end {lane}/e|in {s}`])) == "accepted"
}

test "a stage with labels can't have a wildcard in its 'in', even by default" {
  (body, number) = each(
    (`in batch*/{s}|start s|end e`, 2),
    (`start {s}.s|end {s}.e|in log?`, 4),
    (`start {s}.s|end {s}.e`, 1),
  )
  expect refusal(plan_text(["stage a", body]))
    == "{number}: stage 'a' has labels, so it needs an 'in' with no '*' or '?'"
  expect refusal(plan_text([`stage a|in \*\?/{s}|start s*|end e?`])) == "accepted"
}

test "a dependency names an earlier stage that it can find" {
  expect refusal("{stage_a}after a") == "5: no stage 'a' is declared above this one"
  both = "{stage_a}stage b\nin y/*\nstart s\nend e\n"
  expect refusal("{both}after a a") == "9: expected 'after STAGE' or 'after all STAGE'"
  expect refusal("{both}after a") == "9: 'a' runs in unrelated folders, so write 'after all a'"
  expect parse("{both}after all a").stages[1].after == [Dependency { stage: 0, scope: :all }]
}

test "labels decide a wait if both stages have some, and else folders do" {
  (awaited, waiter, scope) = each(
    (`a/{s}`, `b/{c}_{s}`, Scope.labels),
    (`a/{s}`, ".", Scope.nested),
    ("a/s?", `a/{s}/{c}`, Scope.nested),
  )
  text =
    plan_text(["stage a|in {awaited}|start s|end e", "stage b|after a|in {waiter}|start s|end e"])
  expect parse(text).stages[1].after == [Dependency { stage: 0, scope }]
  expect parse("{text}\nafter all a").stages[1].after == [Dependency { stage: 0, scope: :all }]
}

test "against a stage with no labels, a label is any text but an empty or a hidden one" {
  expect accepts_after(`s{n}`, "s1/x") and not accepts_after(`s{n}`, "s")
  expect accepts_after("x/*", `{a}`) and not accepts_after(".x/*", `{a}`)
}

test "a stage that's awaited twice counts once, and 'after all' wins" {
  (lines, scope) = each(
    ("after a\nafter a", Scope.nested),
    ("after a\nafter all a", Scope.all),
    ("after all a\nafter a", Scope.all),
  )
  stages = parse("{stage_a}stage b\nin x/*\nstart s\nend e\n{lines}").stages
  expect stages[1].after == [Dependency { stage: 0, scope }]
}

table Word  | text: Str {
  stage     | "\nstage "
  in_folder | "\nin "
  markers   | "\nstart s\nend e"
  after     | "\nafter "
  all_of    | "all "
  a         | "a"
  b         | "é"
  below     | "/*"
  label     | `{a}`
  brace     | `{`
  start     | "\nstart "
}

test "any plan is accepted or refused without a panic" (words: List<Word>, noise: Text) {
  _ = refusal(stage_a + words.map(word => word.text).join("") + noise)
}

fn accepts_after(awaited: Str, waiter: Str) -> Bool {
  answer =
    refusal("stage a\nin {awaited}\nstart s\nend e\nstage b\nin {waiter}\nstart s\nend e\nafter a")
  expect answer == "accepted"
    or answer == "9: 'a' runs in unrelated folders, so write 'after all a'"
  answer == "accepted"
}

// The walk's own matching says which folders a stage runs in. The names have to be long enough to
// show every overlap.
fn expect_accepted_if_shared(wildcards: [Text], names: [Text]) {
  matched = wildcards.map(wildcard => {
    folders = Pattern.parse(wildcard) else panic("a wildcard is a pattern")
    Set.of(names.filter(name => folders.matches([name])))
  })

  var misjudged = List<Text>()
  for i, awaited in wildcards {
    for j, waiter in wildcards {
      is_shared = matched[i].has_any(matched[j])
      if accepts_after(awaited, waiter) != is_shared { misjudged.push("{awaited} and {waiter}") }
    }
  }

  expect misjudged.first_items(3) == []
}

test "'after' is accepted just when a folder could match both, with any dots and escapes" {
  set_time_limit(120s)

  // These three spell . and .., which pattern.tests covers.
  wildcards = spellings(`é.*?\`, 3).filter(each => each is not `\.` | `\..` | `.\.`)
  expect_accepted_if_shared(wildcards, spellings(`é.*?\`, 4))
}

test "'after' is accepted just when a folder could match both, wherever the stars are" {
  set_time_limit(120s)
  expect_accepted_if_shared(spellings("ab*?", 4), spellings("ab", 6))
}

// One character of a folder's name, and how each of two patterns writes it.
type Writing = literal | question_mark | star | star_before | star_after
data Letter { is_a: Bool, writings: [Writing; 2] }
type Name = List<Letter> where it.size > 0

fn pattern_for(folder: [Name], side: Int) -> Text {
  var pattern = "."
  for name in folder {
    pattern += "/"
    for letter in name {
      character = if letter.is_a { "a" } else { "b" }
      pattern += match letter.writings[side] {
        :literal => character
        :question_mark => "?"
        :star => "*"
        :star_before => "*{character}"
        :star_after => "{character}*"
      }
    }
  }

  pattern
}

test "'after' is accepted for any patterns of a folder and of one at or below it" (
  folder: List<Name>,
  below: List<Name>,
) {
  (upper, lower) = (pattern_for(folder, 0), pattern_for(folder + below, 1))
  expect accepts_after(upper, lower) and accepts_after(lower, upper)
}

test "'after' needs every name in both patterns to be possible" {
  expect accepts_after("t*/x", "*1/?/y") and not accepts_after("t*/x", "*1/y/y")
}

test "'after' takes an escaped dot for a dot" {
  expect accepts_after(each(".", "*", `*/\.old`, "t*/.old"), `*/\.old`)
  expect not accepts_after("*/*", `*/\.old`)
}

// One character of a name, which a pattern writes with a backslash if it has to or `is_escaped`.
data Spelled { choice: u8, is_escaped: Bool }
type SpelledName = List<Spelled> where 1 <= it.size <= 4

const awkward: List<Char> = ['.', ' ', '#', '\\', '*', '?', 'a', 'é']

fn Spelled.character(self) -> Char { awkward[Int(@choice) % awkward.size] }

// The name, and a pattern that should match it alone.
fn spell(letters: SpelledName) -> (Text, Text) {
  var name = "", written = ""
  for letter in letters {
    character = letter.character()
    is_special = character is ' ' | '\\' | '*' | '?' or character == '#' and name.is_empty()
    written += if is_special or letter.is_escaped { "\\{character}" } else { "{character}" }
    name.push_char(character)
  }

  (name, written)
}

test "any path can be named, whichever of its characters are escaped" (
  folder: SpelledName,
  file: SpelledName,
  is_slash_escaped: Bool,
) {
  ((folder_name, in_folder), (file_name, of_file)) = (spell(folder), spell(file))
  path = [folder_name, file_name]
  if path.has(".") or path.has("..") { return }  // No file has these names.
  written = [in_folder, of_file].join(if is_slash_escaped { `\/` } else { "/" })
  tail = each("", "  ", " # a comment")
  stage = parse("stage a\nin {written}{tail}\nstart {written}{tail}\nend {written}{tail}").stages[0]
  for found in [stage.folders, stage.starts[0], stage.ends[0]] {
    expect found.matches(path) and not found.matches([folder_name, "{file_name}a"])
  }

  expect accepts_after(written, if folder_name.starts_with(".") { ".*" } else { "*" })
}
