// Relative paths with wildcards and labels, which name task folders and markers.
import ./labels { Label, NamePattern }
import ./wildcard

// The pattern "." has no names.
pub data Pattern { names: List<NamePattern> }

// Returns none for a path that's absolute or leads upward.
pub fn Pattern.parse(written: Str) -> Pattern? {
  text = with_bare_dots_and_slashes(written)
  if text.starts_with("/") { return none }
  var names = List<NamePattern>()
  for name in text.split('/') {
    if name == ".." { return none }
    if name != "" and name != "." { names.push(NamePattern.parse(name)) }
  }

  Pattern { names }
}

// These are literal anyway, and the rules for paths and hidden names only look for them bare.
fn with_bare_dots_and_slashes(text: Str) -> Text {
  text.split_text(`\\`).map(part => part.replace(`\.`, ".").replace(`\/`, "/")).join(`\\`)
}

// In order, and once for each use.
pub fn Pattern.labels(self) -> List<Text> { @names.flat_map(name => name.labels) }

// The path matches, if any text is allowed for each use of a label.
spec fn Pattern.describes(self, path: [Text]) -> Bool {
  path.size == @names.size
    and every i in 0..path.size { wildcard.describes(@names[i].wildcard, path[i]) }
}

pub fn Pattern.matches(self, path: [Text]) -> Bool {
  claim if @names.all(name => name.wildcard.is_ascii()) and path.all(name => name.is_ascii()) {
    if @names.all(name => name.labels.is_empty()) {
      result == @describes(path)
    } else {
      not result or @describes(path)
    }
  }

  path.size == @names.size and @begins_with(path)
}

// The path matches, and has these labels.
pub spec fn Pattern.gives(self, path: [Text], labels: [Label]) -> Bool {
  path.size == @names.size and @reading(path) is some(found) and found == labels
}

spec fn Pattern.reading(self, path: [Text]) -> List<Label>? {
  name = path.last() else return []
  part = try @names.get(path.size - 1)
  known = try @reading(path[..path.size - 1])
  if wildcard.matches(part.wildcard, name) { part.read(name, known) } else { none }
}

// A folder on the way to a path that matches gives some of the same labels.
pub proof fn labels_only_grow(pattern: Pattern, folder: [Text], path: [Text]) {
  require folder.is_prefix_of(path)
  claim if pattern.reading(path) is some(all) {
    pattern.reading(folder) is some(part) and part.is_prefix_of(all)
  }

  decreases path.size

  if folder.size < path.size { labels_only_grow(pattern, folder, path[..path.size - 1]) }
}

pub fn Pattern.may_match_inside(self, folder: [Text]) -> Bool {
  folder.size < @names.size and @begins_with(folder)
}

// Whether this could match the folder, or one above or below it.
pub fn Pattern.may_nest_with(self, folder: [Text]) -> Bool {
  @begins_with(folder.first_items(@names.size))
}

// The two patterns describe these folders, which are the same, or one inside the other.
pub spec fn are_related_by(a: Pattern, b: Pattern, in_a: [Text], in_b: [Text]) -> Bool {
  a.describes(in_a)
    and b.describes(in_b)
    and not in_a.has("..")
    and not in_b.has("..")
    and every i in 0..min(in_a.size, in_b.size) { in_a[i] == in_b[i] }
}

// Whether some folder that matches this could be the same as, above or below one that matches
// the other.
pub fn Pattern.may_relate_to(self, other: Pattern) -> Bool {
  claim every own: List<Text> {
    every others: List<Text> {
      if are_related_by(self, other, own, others) { result }
    }
  }

  every i in 0..min(@names.size, other.names.size) {
    wildcard.overlap(@names[i].wildcard, other.names[i].wildcard)
  }
}

fn Pattern.begins_with(self, path: [Text]) -> Bool {
  // It takes two names with labels for their texts to disagree.
  @fits_wildcards(path)
    and (@names.count(name => not name.labels.is_empty()) < 2 or @read(path) is not none)
}

// The walk only enters folders that match, so the last name is the likeliest not to.
fn Pattern.fits_wildcards(self, path: [Text]) -> Bool {
  for at, name in reverse path {
    if not wildcard.matches(@names[at].wildcard, name) { return false }
  }

  true
}

// The labels that a path gives, if it matches the pattern as far as it goes. Each name is split
// once, whatever comes after it.
pub fn Pattern.read(self, path: [Text]) -> List<Label>? {
  require path.size <= @names.size
  claim result == @reading(path)

  if not @fits_wildcards(path) { return none }
  var found = List<Label>()
  for at, name in path { found = try @names[at].read(name, found) }
  found
}

pub fn Pattern.join(self, below: Pattern) -> Pattern { Pattern { names: @names + below.names } }

// Whether two paths are the same, or one is inside the other.
pub fn are_nested(a: [Text], b: [Text]) -> Bool {
  depth = min(a.size, b.size)
  a[..depth] == b[..depth]
}
