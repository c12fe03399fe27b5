// Builds journals for the commands' tests. The lines are put together as text, so that they don't
// change with the program's own writer. Each time, such as "09:05:00", is on 8 January 2027.
import json
import server/scenarios
import ./main

pub const journal_path = "trials/journal.jsonl"

pub fn with_journal(lines: [Text], scene: fn()) {
  scenarios.run(
    main.main,
    autostart: false,
    files: [(journal_path, lines.join("\n") + "\n")],
    scene,
  )
}

fn stamp(time: Str) -> Text { "\"2027-01-08T{time}Z\"" }

fn line(id: Str, time: Str, action: Str, other_fields: Str = "") -> Text {
  "\{\"at\":{stamp(time)},\"story\":\"{id}\",\"action\":\{{action}\}{other_fields}\}"
}

pub fn submission(id: Str, time: Str, headlines: List<Text>) -> Text {
  line(id, time, `"submit":` + json.encode(headlines))
}

// `what` is the change's JSON, such as `"cancel"` or `{"withdraw":1}`.
pub fn change(id: Str, time: Str, what: Str, other_fields: Str = "") -> Text {
  line(id, time, `"change":` + what, other_fields)
}

pub fn confirmation(id: Str, time: Str, version: Int) -> Text {
  change(id, time, "\{\"confirm\":[{version},{stamp(time)}]\}")
}

// The story is submitted, accepted and given a slot, and its trial starts 3 s into that minute.
pub fn started_trial(id: Str, headlines: List<Text>, minute: Str = "09:00") -> List<Text> {
  [
    submission(id, "{minute}:00", headlines),
    confirmation(id, "{minute}:01", 1),
    change(id, "{minute}:01", `"admit"`),
    confirmation(id, "{minute}:03", 2),
  ]
}

// A headline, a position, its views and its clicks.
pub type Row = (Int, Int, Int, Int)

// A verdict as older builds wrote it, with no horizon or leader. The oldest list no servers either.
pub fn verdict(id: Str, time: Str, what: Str, rows: [Row], without: List<Int>? = none) -> Text {
  counts = rows.map(((headline, position, views, clicks)) => {
    "\{\"headline\":{headline},\"position\":{position},\"views\":{views},\"clicks\":{clicks}\}"
  })

  var fields = ",\"counts\":[{counts.join(",")}]"
  if without is some(servers) { fields.add(`,"judged_without":` + json.encode(servers)) }
  change(id, time, what, fields)
}
