// Relative paths with wildcards, which name task folders and markers.
import ./wildcard

// One wildcard for each name in the path. The pattern "." has none.
pub data Pattern { names: List<Text> }

// Returns none for a path that's absolute or leads upward.
pub fn Pattern.parse(written: Str) -> Pattern? {
  text = with_bare_dots_and_slashes(written)
  if text.starts_with("/") { return none }
  var names = List<Text>()
  for name in text.split('/') {
    if name == ".." { return none }
    if name != "" and name != "." { names.push(name) }
  }

  Pattern { names }
}

// These are literal anyway, and the rules for paths and hidden names only look for them bare.
fn with_bare_dots_and_slashes(text: Str) -> Text {
  text.split_text(`\\`).map(part => part.replace(`\.`, ".").replace(`\/`, "/")).join(`\\`)
}

spec fn Pattern.describes(self, path: [Text]) -> Bool {
  path.size == @names.size and every i in 0..path.size { wildcard.describes(@names[i], path[i]) }
}

pub fn Pattern.matches(self, path: [Text]) -> Bool {
  claim if (@names + path).all(name => name.is_ascii()) { result == @describes(path) }

  path.size == @names.size and @begins_with(path)
}

pub fn Pattern.may_match_inside(self, folder: [Text]) -> Bool {
  folder.size < @names.size and @begins_with(folder)
}

pub fn Pattern.may_match_at_or_inside(self, folder: [Text]) -> Bool {
  folder.size <= @names.size and @begins_with(folder)
}

// Whether this could match the folder, or one above or below it.
pub fn Pattern.may_nest_with(self, folder: [Text]) -> Bool {
  @begins_with(folder.first_items(@names.size))
}

// The two patterns describe these folders, which are the same, or one inside the other.
pub spec fn are_related_by(a: Pattern, b: Pattern, in_a: [Text], in_b: [Text]) -> Bool {
  a.describes(in_a)
    and b.describes(in_b)
    and not in_a.has("..")
    and not in_b.has("..")
    and every i in 0..min(in_a.size, in_b.size) { in_a[i] == in_b[i] }
}

// Whether some folder that matches this could be the same as, above or below one that matches
// the other.
pub fn Pattern.may_relate_to(self, other: Pattern) -> Bool {
  claim every own: List<Text> {
    every others: List<Text> {
      if are_related_by(self, other, own, others) { result }
    }
  }

  every i in 0..min(@names.size, other.names.size) { wildcard.overlap(@names[i], other.names[i]) }
}

fn Pattern.begins_with(self, path: [Text]) -> Bool {
  every i in 0..path.size { wildcard.matches(@names[i], path[i]) }
}

pub fn Pattern.join(self, below: Pattern) -> Pattern { Pattern { names: @names + below.names } }

// Whether two paths are the same, or one is inside the other.
pub fn are_nested(a: [Text], b: [Text]) -> Bool {
  depth = min(a.size, b.size)
  a[..depth] == b[..depth]
}
