// The user's description of a run: its stages, their markers, and what waits for what.
import ./labels { NamePattern }
import ./pattern { Pattern, are_related_by }

// Which of another stage's tasks to wait for.
pub type Scope =
  | nested  // Those whose folders are the same as, above or below one's own.
  | labels  // Those that agree with one's own on every label that they share.
  | all

pub data Dependency { stage: Size, scope: Scope }

pub data Stage {
  name: Text,
  folders: Pattern,
  starts: List<Pattern>,  // These and the ends are relative to each of the folders.
  ends: List<Pattern>,
  after: List<Dependency>,
  labels: List<Text> = [],  // In the order that the plan first uses them.
} where every later, label in labels { not labels[..later].has(label) }

// How far below the top of the run the stage's folders are.
pub fn Stage.depth(self) -> Size { @folders.names.size }

// The labels that only its markers give. If there are none, each of its folders is a task.
pub fn Stage.marker_labels(self) -> List<Text> {
  @labels.filter(label => not @folders.labels().has(label))
}

// How far below a task's folder its tries are: the number of folders that all of the stage's marker
// patterns begin with. If there are none, the task's own folder is its only try.
pub fn Stage.try_depth(self) -> Size {
  folders = (@starts + @ends).map(marker => copy marker.names[..marker.names.size - 1])
  folders.map(each => each.common_prefix(folders[0]).size).min() else panic("a stage has markers")
}

// Keeps one dependency for each stage, or a start that's ahead of it would be listed twice.
fn Stage.wait_for(edit self, dependency: Dependency) {
  edit known = @after.first_where(each => each.stage == dependency.stage) else {
    @after.push(dependency)
    return
  }

  if dependency.scope is :all { known.scope = :all }
}

// A stage only waits for earlier ones, so there's no cycle. Folders never decide a wait between two
// stages with labels.
pub data Plan { stages: List<Stage> }
  where every index, stage in stages {
    stage.after.all(dependency => {
      dependency.stage < index
        and (dependency.scope is not :nested
          or stage.labels.is_empty()
          or stages[dependency.stage].labels.is_empty())
    })
  }

// Whether the stage has anything to wait for in this folder, going by the plan alone.
pub fn Plan.waits_in(self, stage: Size, folder: [Text]) -> Bool {
  @stages[stage].after.any(dependency => @applies_in(dependency, folder))
}

// Whether the dependency gives this folder something to wait for, whatever the run holds.
pub fn Plan.applies_in(self, dependency: Dependency, folder: [Text]) -> Bool {
  dependency.scope is not :nested or @stages[dependency.stage].folders.may_nest_with(folder)
}

pub data Mistake { line_number: Int, message: Text }

data Line { number: Int, keyword: Str, value: Str }

fn Line.mistake(self, take message: Text) -> Mistake { Mistake { line_number: @number, message } }

fn Line.pattern(self) -> Pattern {
  path = Pattern.parse(@value) else fail @mistake("a pattern must be a relative path, with no '..'")
  for name in path.names {
    if name.repeated_label() is some(label) { fail @mistake("one name has label '{label}' twice") }
  }

  path
}

// A line that's a mistake is refused elsewhere.
fn Line.labels(self) -> List<Text> {
  if @keyword is not "in" | "start" | "end" { return [] }
  Pattern.parse(@value)?.labels() else []
}

fn Line.marker_pattern(self) -> Pattern {
  marker = @pattern()
  if marker.names.is_empty() { fail @mistake("'{@keyword}' needs the name of a file") }
  marker
}

pub fn parse(text: Str) -> Plan {
  lines = meaningful_lines(text)
  if lines.is_empty() {
    fail Mistake { line_number: 1, message: "the plan has no stage" }
  }

  var stages = List<Stage>(), rest = lines[..]
  while rest.first() is some(heading) {
    below = rest[1..]
    body_size = below.find_where(line => line.keyword == "stage") else below.size
    stages.push(parse_stage(heading, below[..body_size], stages))
    rest = below[body_size..]
  }

  Plan { stages }
}

fn meaningful_lines(text: Str) -> List<Line> {
  var lines = List<Line>()
  for index, whole in text.lines() {
    line = without_comment(whole).trim_start()
    keyword = line.words().first() else continue
    lines.push(Line { number: index + 1, keyword, value: line.trim_prefix(keyword).trim_start() })
  }

  lines
}

// Drops the comment and the spaces before it. As in a shell, a # only begins a comment at the start
// of a word, and an escaped space is part of a word.
fn without_comment(line: Str) -> Str {
  var end = 0, is_escaped = false
  for at, byte in line.bytes {
    if byte == '#' and (at == 0 or end < at) { break }
    if is_escaped or not byte.is_space() { end = at + 1 }
    is_escaped = byte == '\\' and not is_escaped
  }

  line[..end]
}

fn parse_stage(heading: Line, body: [Line], earlier: [Stage]) -> Stage {
  name = heading.value
  if heading.keyword != "stage" or name.words().count() != 1 {
    fail heading.mistake("expected 'stage NAME'")
  }

  if earlier.any(stage => stage.name == name) {
    fail heading.mistake("there's already a stage '{name}'")
  }

  labels = labels_in(body, earlier)
  folders = parse_folders(body)
  if not labels.is_empty() and folders.names.any(each => each.has_star_or_question_mark()) {
    line = body.first_where(each => each.keyword == "in") else heading
    fail line.mistake("stage '{name}' has labels, so it needs an 'in' with no '*' or '?'")
  }

  var stage = Stage { name, folders, starts: [], ends: [], after: [], labels }
  for line in body {
    match line.keyword {
      "in" => {}
      "start" => stage.starts.push(line.marker_pattern())
      "end" => stage.ends.push(line.marker_pattern())
      "after" => stage.wait_for(parse_dependency(line, stage, earlier))
      else => fail line.mistake("expected 'stage', 'in', 'start', 'end' or 'after'")
    }
  }

  if stage.starts.is_empty() or stage.ends.is_empty() {
    fail heading.mistake("stage '{name}' needs a 'start' and an 'end'")
  }

  check_markers_have(stage.marker_labels(), body)
  stage
}

fn labels_in(body: [Line], earlier: [Stage]) -> List<Text> {
  own = body.flat_map(line => line.labels())
  Set.of(earlier.flat_map(stage => stage.labels) + own).keys().filter(label => own.has(label))
}

// Otherwise a marker wouldn't say which task it's for.
fn check_markers_have(labels: [Text], body: [Line]) {
  for line in body.filter(each => each.keyword is "start" | "end") {
    own = line.labels()
    label = labels.first_where(each => not own.has(each)) else continue
    fail line.mistake("label '{label}' isn't in 'in', so every 'start' and 'end' needs it")
  }
}

fn parse_folders(body: [Line]) -> Pattern {
  lines = body.filter(line => line.keyword == "in")
  line = lines.first() else return Pattern { names: [NamePattern.parse("*")] }
  if lines.get(1) is some(second) { fail second.mistake("a stage has only one 'in'") }
  if line.value.is_empty() { fail line.mistake("'in' needs a folder") }
  line.pattern()
}

fn parse_dependency(line: Line, waiter: Stage, earlier: [Stage]) -> Dependency {
  spec words = line.value.words().list()

  // If both stages have labels, `after STAGE` is refused just if they share none. Otherwise it's
  // never refused if some folders of the two stages could be related.
  claim if words is [name] and earlier.first_where(each => each.name == name) is some(awaited) {
    if waiter.labels.size > 0 and awaited.labels.size > 0 {
      succeeds == any label in waiter.labels { awaited.labels.has(label) }
    } else {
      every own: List<Text> {
        every others: List<Text> {
          if are_related_by(waiter.folders, awaited.folders, own, others) { succeeds }
        }
      }
    }
  }

  // `after all STAGE` is never refused for its folders.
  claim if words is ["all", name] and earlier.any(each => each.name == name) { succeeds }

  // The dependency is the one that the line declares.
  claim if succeeds {
    earlier.get(result.stage) is some(awaited) and match result.scope {
      :nested | :labels => words is [name]
        and name == awaited.name
        and (result.scope is :labels) == (waiter.labels.size > 0 and awaited.labels.size > 0)
      :all => words is ["all", name] and name == awaited.name
    }
  }

  (name, is_all) = match line.value.words().list() {
    [only] => (only, false)
    ["all", second] => (second, true)
    else => fail line.mistake("expected 'after STAGE' or 'after all STAGE'")
  }

  stage = earlier.find_where(each => each.name == name)
    else fail line.mistake("no stage '{name}' is declared above this one")

  if is_all { return Dependency { stage, scope: :all } }
  other = earlier[stage]
  if not waiter.labels.is_empty() and not other.labels.is_empty() {
    if not waiter.labels.any(label => other.labels.has(label)) {
      fail line.mistake("'{name}' shares no label with this stage, so write 'after all {name}'")
    }

    return Dependency { stage, scope: :labels }
  }

  // Otherwise the line could match no folder, and would silently declare nothing.
  if not waiter.folders.may_relate_to(other.folders) {
    fail line.mistake("'{name}' runs in unrelated folders, so write 'after all {name}'")
  }

  Dependency { stage, scope: :nested }
}
