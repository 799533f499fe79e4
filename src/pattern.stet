// Relative paths with wildcards, which name task folders and markers.
import glob

// One wildcard for each name in the path. The pattern "." has none.
pub data Pattern { names: List<Text> }

// Returns none for a path that's absolute or leads upward.
pub fn Pattern.parse(text: Str) -> Pattern? {
  if text.starts_with("/") { return none }
  var names = List<Text>()
  for name in text.split('/') {
    if name == ".." { return none }
    if name != "" and name != "." { names.push(name) }
  }

  Pattern { names }
}

pub fn Pattern.matches(self, path: [Text]) -> Bool {
  path.size == @names.size and @begins_with(path)
}

pub fn Pattern.may_match_inside(self, folder: [Text]) -> Bool {
  folder.size < @names.size and @begins_with(folder)
}

fn Pattern.begins_with(self, path: [Text]) -> Bool {
  every i in 0..path.size { name_matches(@names[i], path[i]) }
}

pub fn Pattern.join(self, below: Pattern) -> Pattern { Pattern { names: @names + below.names } }

// Whether two paths are the same, or one is inside the other.
pub fn are_nested(a: [Text], b: [Text]) -> Bool {
  depth = min(a.size, b.size)
  a[..depth] == b[..depth]
}

// As in a shell, a wildcard skips hidden names, so that .snapshot isn't taken for a task.
fn name_matches(wildcard: Str, name: Str) -> Bool {
  (wildcard.starts_with(".") or not name.starts_with(".")) and glob.matches_wildcard(wildcard, name)
}
