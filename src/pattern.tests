import ./fixtures { spellings }

fn parsed(text: Str) -> Pattern { Pattern.parse(text) else panic("the pattern is valid") }

test "a wildcard stays within one name" {
  expect parsed("try-?/*.log").matches(["try-1", "a.log"])
  expect not parsed("*").matches(["a", "b"])
  expect not parsed("a/*").matches(["a"]) and parsed("a/*").may_match_inside(["a"])
}

test "a hidden name needs its dot" {
  expect not parsed("*").matches([".snapshot"])
  expect parsed(".command.*").matches([".command.begin"])
}

test "a pattern can't leave its folder" {
  expect Pattern.parse(each("/a", "..", "a/../b", `\/a`, `\..`, `t*/.\.`)) is none
  expect parsed(each(".", `\.`)).matches([])
  expect parsed("./a//b/") == parsed("a/b")
}

test "folders nest by whole names" {
  expect are_nested([], ["a"]) and are_nested(["a", "b"], ["a"]) and are_nested(["a"], ["a"])
  expect not are_nested(["a"], ["ab"]) and not are_nested(["a", "x"], ["b"])
}

// The labels that the path gives, or "-" if it doesn't match.
fn labels_in(pattern: Str, path: Str) -> Text {
  names = path.split('/').map(name => Text(name))
  whole = parsed(pattern)
  expect whole.matches(names) == (whole.read(names) is not none)
  found = whole.read(names) else return "-"
  found.map(label => "{label.name}={label.text}").join(",")
}

test "a label is a word in braces, and other braces are ordinary" {
  expect labels_in(`{Lane_2}.{x}`, "a.b") == "Lane_2=a,x=b"
  expect labels_in(`{{a}}`, `{s}`) == "a=s" and labels_in(`\\{a}`, `\s`) == "a=s"
  written = each(`{}`, `{1a}`, `{_a}`, `{a-b}`, `{a,b}`, `{é}`, `{a`, `\{a}`, `{a\}`, `{\a}`)
  expect labels_in(written, written.replace(`\`, "")) == "" and labels_in(written, "s1") == "-"
}

test "a label takes at least one character, and no leading dot" {
  expect labels_in(`{a}_{b}`, each("_2", "s_", ".s_2")) == "-"
  expect labels_in(`.{a}`, ".s") == "a=s" and labels_in(`x{a}`, "x.s") == "a=.s"
  expect labels_in(`x{a}/{a}`, "x.s/.s") == "-"
}

test "each label or star takes as much as it can, from the left" {
  expect labels_in(`{a}_{b}`, "t_1_2") == "a=t_1,b=2"
  expect labels_in(`*_{b}`, "t_1_2") == "b=2"
  expect labels_in(`{a}.*`, "s1.v2.log") == "a=s1.v2"
  expect labels_in(`{a}{b}`, "éèé") == "a=éè,b=é"
}

test "later in the path, a label matches only the same text" {
  expect labels_in(`{a}/{a}.start`, each("s1/s2.start", "s1/s11.start", "s*/s1.start")) == "-"
  expect labels_in(`{a}/{a}_{b}`, "t/t_1_2") == "a=t,b=1_2"
  expect labels_in(`{a}/{a}.s`, `[?*\{a}!/[?*\{a}!.s`) == `a=[?*\{a}!`

  // The folder's name isn't split another way to suit the file's.
  expect labels_in(`{a}_{b}/{a}`, "t_1_2/t") == "-"
}

test "a long name is split quickly, however many ways there are" {
  expect labels_in(`{a}*a*a*a*a*a*a*b{c}`, "a".repeat(250) + "bb") == "a={"a".repeat(244)},c=b"
}

// A slow model, in which each character is a piece, x is a new label, and k is one whose text is
// "é". It lists every way to split the name, as the size that each piece takes.
fn splits(pieces: [Char], name: [Char]) -> List<List<Int>> {
  piece = pieces.first() else return if name.is_empty() { [[]] } else { [] }
  var found = List<List<Int>>()
  for size in 0..=name.size {
    fits = match piece {
      '*' => true
      'x' => size > 0
      '?' => size == 1
      else => size == 1 and name[0] == if piece == 'k' { 'é' } else { piece }
    }

    if not fits { continue }
    for rest in splits(pieces[1..], name[size..]) { found.push([size] + rest) }
  }

  found
}

fn expected_labels(pieces: [Char], name: [Char]) -> Text {
  if name[0] == '.' and pieces[0] != '.' { return "-" }
  sizes = splits(pieces, name).sorted().pop() else return "-"
  var labels = "k=é"
  for at, piece in pieces {
    text = name[sizes[..at].sum()..][..sizes[at]].map(each => "{each}").join("")
    if piece == 'x' { labels += ",x{at}={text}" }
  }

  labels
}

test "a name is split in the greediest of all the possible ways" {
  set_time_limit(120s)
  names = spellings("é.", 5)
  for pieces in spellings("xk*?é.", 4).map(each => each.char_list()) {
    if pieces.count(piece => piece == 'k') > 1 { continue }
    var written = `{k}/`
    for at, piece in pieces {
      written += match piece {
        'x' => "\{x{at}\}"
        'k' => `{k}`
        else => "{piece}"
      }
    }

    for name in names {
      expect labels_in(written, "é/{name}") == expected_labels(pieces, name.char_list())
    }
  }
}
