// Labels such as {sample}: where one name of a pattern has them, and what texts a name gives them.
import glob

pub data Label { name: Text, text: Text }

// The two have a different text for a label that they share.
pub spec fn differ(a: [Label], b: [Label]) -> Bool {
  any own in a {
    any other in b { own.name == other.name and own.text != other.text }
  }
}

// Whether each label that both have has the same text in both.
pub fn agree(a: [Label], b: [Label]) -> Bool {
  claim result == not differ(a, b)

  a.all(own => b.all(other => own.name != other.name or own.text == other.text))
}

// A literal keeps its backslashes, and a wildcard is `*` or `?`.
pub type Piece = literal(Text) | wildcard(Text) | label(Text)

// One name in a pattern. `wildcard` is all of it, with any text allowed for each label.
pub data NamePattern { wildcard: Text, labels: List<Text>, pieces: List<Piece> }

pub fn NamePattern.parse(written: Str) -> NamePattern {
  pieces = pieces_of(written)
  NamePattern {
    wildcard: pieces.map(piece => piece.as_wildcard([])).join(""),
    labels: pieces.filter_map(piece => if piece is :label(label) { Text(label) } else { none }),
    pieces,
  }
}

pub fn NamePattern.has_star_or_question_mark(self) -> Bool {
  @pieces.any(piece => piece is :wildcard(_))
}

pub fn NamePattern.repeated_label(self) -> Text? {
  @labels.first_where(label => @labels.count(each => each == label) > 1)
}

fn pieces_of(written: Str) -> List<Piece> {
  var pieces = List<Piece>(), rest = written
  while not rest.is_empty() {
    if leading_label(rest) is some(label) {
      pieces.push(:label(label))
      rest = rest[label.size + 2..]
      continue
    }

    next = rest.first_chars(if rest.starts_with(`\`) { 2 } else { 1 })
    rest = rest[next.size..]
    if next is "*" | "?" {
      pieces.push(:wildcard(next))
    } else if edit pieces.last() is some(:literal(text)) {
      text += next
    } else {
      pieces.push(:literal(next))
    }
  }

  pieces
}

const label_characters = ascii_set_where(c => c is 'a'..='z' | 'A'..='Z' | '0'..='9' | '_')

fn leading_label(text: Str) -> Str? {
  inside = try text.strip_prefix(`{`)
  end = inside.bytes.skip(0, label_characters)
  if inside.get(end) == '}' and inside[0].is_letter() { inside[..end] } else { none }
}

fn Piece.as_wildcard(self, known: [Label]) -> Text {
  match self {
    :literal(written) | :wildcard(written) => written
    :label(label) => text_of(known, label).map(text => glob.escape(text)) else "?*"
  }
}

pub fn text_of(labels: [Label], name: Str) -> Str? {
  (try labels.first_where(label => label.name == name)).text
}

// Returns the known labels, and then the new ones that a name gives. It's none if the name has
// another text for a known one. Pass a name that matches `wildcard`.
pub fn NamePattern.read(self, name: Str, take known: List<Label>) -> List<Label>? {
  claim if result is some(all) { (old known).is_prefix_of(all) }

  if @labels.is_empty() { return known }
  wildcards = @pieces.map(piece => piece.as_wildcard(known))
  var rest = name
  for at, piece in @pieces {
    (own, later) = (wildcards[at][..], wildcards[at + 1..].join(""))
    text = try if own is "*" | "?*" {
      longest_start(rest, own, later)
    } else {
      only_start(rest, own)
    }

    if piece is :label(label) and text_of(known, label) is none {
      known.push(Label { name: label, text })
    }

    rest = rest[text.size..]
  }

  if rest.is_empty() { known } else { none }
}

// The longest start of the text that matches `first`, and leaves a rest that matches `second`.
fn longest_start(text: Str, first: Str, second: Str) -> Str? {
  for end in reverse 0..=text.size {
    if text.is_boundary(end)
        and glob.matches_wildcard(second, text[end..])
        and glob.matches_wildcard(first, text[..end]) {
      return text[..end]
    }
  }

  none
}

// The start of the text that matches a wildcard with no star.
fn only_start(text: Str, wildcard: Str) -> Str? {
  for end in 0..=text.size {
    if text.is_boundary(end) and glob.matches_wildcard(wildcard, text[..end]) { return text[..end] }
  }

  none
}
