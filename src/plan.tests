test "a plan gives each stage's folders, markers and dependencies" {
  text = """
    # A comment
    stage align
      start align.start*
      end   align.done
      end   failed run.txt

    stage merge
      after align
      in .
      start merge/started
      end merge/done
    """
  expect parse(each(text, text.replace("\n", "\r\n"))).stages == [
    Stage {
      name: "align",
      folders: Pattern { names: ["*"] },
      starts: [Pattern { names: ["align.start*"] }],
      ends: [Pattern { names: ["align.done"] }, Pattern { names: ["failed run.txt"] }],
      after: [],
    },
    Stage {
      name: "merge",
      folders: Pattern { names: [] },
      starts: [Pattern { names: ["merge", "started"] }],
      ends: [Pattern { names: ["merge", "done"] }],
      after: [Dependency { stage: 0, scope: :nested }],
    },
  ]
}

test "a comment isn't part of the name before it" {
  stage = parse("stage a # one\nstart try#1\t# two\nend e").stages[0]
  expect stage.name == "a" and stage.starts == [Pattern { names: ["try#1"] }]
}

fn refusal(text: Str) -> Text {
  _ = parse(text) catch mistake { return "{mistake.line_number}: {mistake.message}" }
  "accepted"
}

const stage_a = "stage a\nin x/*\nstart s\nend e\n"

test "a mistake is refused with its line" {
  expect refusal("# nothing") == "1: the plan has no stage"
  expect refusal(each("start s", "stage", "stage a b")) == "1: expected 'stage NAME'"
  expect refusal("\nstage a\nstart s") == "2: stage 'a' needs a 'start' and an 'end'"
  expect refusal("stage a\nin") == "2: 'in' needs a folder"
  expect refusal("{stage_a}stage a") == "5: there's already a stage 'a'"
  expect refusal("{stage_a}in y") == "5: a stage has only one 'in'"
  expect refusal("{stage_a}end") == "5: 'end' needs the name of a file"
  expect refusal("{stage_a}end ../e") == "5: a pattern must be a relative path, with no '..'"
  expect refusal("{stage_a}stop e") == "5: expected 'stage', 'in', 'start', 'end' or 'after'"
}

test "a dependency names an earlier stage that it can find" {
  expect refusal("{stage_a}after a") == "5: no stage 'a' is declared above this one"
  both = "{stage_a}stage b\nin y/*\nstart s\nend e\n"
  expect refusal("{both}after a a") == "9: expected 'after STAGE' or 'after all STAGE'"
  expect refusal("{both}after a") == "9: 'a' runs in unrelated folders, so write 'after all a'"
  expect parse("{both}after all a").stages[1].after == [Dependency { stage: 0, scope: :all }]
}

table Word  | text: Str {
  stage     | "\nstage "
  in_folder | "\nin "
  markers   | "\nstart s\nend e"
  after     | "\nafter "
  all_of    | "all "
  a         | "a"
  b         | "é"
  below     | "/*"
}

test "any plan is accepted or refused without a panic" (words: List<Word>, noise: Text) {
  _ = refusal(stage_a + words.map(word => word.text).join("") + noise)
}
