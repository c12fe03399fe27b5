// These tests run the editors' commands on a simulated machine.
import system
import server/scenarios {
  CommandResult, check_all_or_nothing, check_concurrent, read_file, run_command, write_file,
}
import ./journals {
  Row, change, confirmation, journal_path, started_trial, submission, verdict, with_journal,
}

with scenarios

const second_wins: List<Row> = [(1, 1, 5000, 100), (2, 1, 5000, 400)]

fn with_story(scene: fn()) {
  scenarios.run(main, autostart: false, () => {
    expect run_command("submit storm A B C") == CommandResult {}
    scene()
  })
}

fn refused(message: Str) -> CommandResult {
  CommandResult { exit_code: 1, stderr: "headlines: {message}\n" }
}

fn add_to_journal(text: Str) {
  before = read_file(journal_path) else panic("a story was submitted")
  write_file(journal_path, "{before}{text}")
}

test "status shows what editors have done" {
  with_story(() => {
    for command in ["submit vote D E", "withdraw storm 1", "withdraw storm 1", "override vote 2"] {
      expect run_command(command) == CommandResult {}
    }

    storm = """
      storm: queued (not published yet)
        1. withdrawn  A
        2. 100%       B
        3. 0%         C

      """
    vote = """
      vote: editor's override, headline 2 stays (not published yet)
        1. 0%         D
        2. 100%       E

      """
    expect run_command("status") == CommandResult { stdout: storm + vote }
    expect run_command("status vote") == CommandResult { stdout: vote }
  })
}

test "a command that's refused records nothing" {
  with_story(() => {
    expect run_command("withdraw storm 1").exit_code == 0
    before = read_file(journal_path)
    expect run_command("submit storm A B") == refused("that story was already submitted")
    expect run_command("submit vote A") == refused("a trial needs at least two headlines")
    expect run_command("submit vote 'Council votes' 'Tax goes up' ' Council votes '")
      == refused("two of the headlines are the same")
    expect run_command("override storm 1") == refused("that headline was withdrawn")
    expect run_command("withdraw storm 4") == refused("the story has no headline with that number")
    expect run_command("withdraw vote 1") == refused("there's no such story")
    expect run_command("cancel vote") == refused("there's no such story")
    expect run_command("reword vote 1 D") == refused("there's no such story")
    expect run_command("reword storm 2 A") == refused("that headline was withdrawn")
    expect run_command("reword storm {Int.min_value()} D")
      == refused("the story has no headline with that number")
    expect run_command("reword storm 2").exit_code == 2
    expect run_command("status vote") == refused("there's no such story")
    expect run_command("report vote") == refused("there's no such story")
    expect run_command("report").exit_code == 2
    expect run_command("withdraw storm one").exit_code == 2
    expect read_file(journal_path) == before
  })
}

test "a running story is canceled for good, and the others are left alone" {
  lines = [
    submission("storm", "09:00:00", ["Storm closes schools", "No school today", "Stay at home"]),
    change("storm", "09:00:01", `"admit"`),
    confirmation("storm", "09:00:02", 2),
    submission("vote", "09:00:03", ["Council votes", "Tax goes up"]),
  ]
  with_journal(lines, () => {
    for _ in 0..2 { expect run_command("cancel storm") == CommandResult {} }
    expect run_command("override storm 2") == refused("that headline was withdrawn")
    expect run_command("cancel strom") == refused("there's no such story")
    stdout = """
      storm: editor's override, no headline is left (not published yet)
        1. withdrawn  Storm closes schools
        2. withdrawn  No school today
        3. withdrawn  Stay at home
      vote: queued (not published yet)
        1. 100%       Council votes
        2. 0%         Tax goes up

      """
    expect run_command("status") == CommandResult { stdout }
  })
}

test "a story that's canceled after a win keeps its counts" {
  // These are just as the first builds wrote them.
  lines: List<Text> = [
    `{"at":"2027-01-08T09:00:00Z","story":"fire","action":{"submit":["Fire at the docks","Docks ablaze"]}}`,
    `{"at":"2027-01-08T09:00:01Z","story":"fire","action":{"change":"admit"}}`,
    `{"at":"2027-01-08T09:00:02Z","story":"fire","action":{"change":{"confirm":[2,"2027-01-08T09:00:02Z"]}}}`,
    `{"at":"2027-01-08T09:00:03Z","story":"fire","action":{"change":{"retire":1}},"counts":[{"headline":1,"position":1,"views":5000,"clicks":100},{"headline":2,"position":1,"views":5000,"clicks":400}]}`,
    `{"at":"2027-01-08T09:00:04Z","story":"fire","action":{"change":{"confirm":[3,"2027-01-08T09:00:04Z"]}}}`,
  ]
  with_journal(lines, () => {
    expect run_command("cancel fire") == CommandResult {}
    stdout = """
      fire: editor's override, no headline is left (not published yet)
        1. withdrawn  Fire at the docks
             position 1: 100 of 5000 clicked
        2. withdrawn  Docks ablaze
             position 1: 400 of 5000 clicked

      """
    expect run_command("status fire") == CommandResult { stdout }
  })
}

test "a story that was canceled before has to be published again" {
  lines = started_trial("storm", ["Storm closes schools", "No school today"])
    + [change("storm", "09:04:00", `"cancel"`), confirmation("storm", "09:04:02", 3)]
  with_journal(lines, () => {
    heading = "storm: editor's override, no headline is left"
    headlines = "  1. withdrawn  Storm closes schools\n  2. withdrawn  No school today\n"
    expect run_command("status storm") == CommandResult { stdout: "{heading}\n{headlines}" }
    expect run_command("cancel storm") == CommandResult {}
    expect run_command("status storm")
      == CommandResult { stdout: "{heading} (not published yet)\n{headlines}" }
  })
}

test "a story that's canceled with no headline left has to be published again" {
  lines = started_trial("fire", ["Fire at the docks", "Docks ablaze"]) + [
    verdict("fire", "09:10:00", `{"retire":1}`, second_wins, without: [2]),
    confirmation("fire", "09:10:02", 3),
    change("fire", "09:20:00", `{"withdraw":1}`),
    change("fire", "09:20:05", `{"withdraw":2}`),
    confirmation("fire", "09:20:07", 4),
  ]
  with_journal(lines, () => {
    expect run_command("cancel fire") == CommandResult {}
    stdout = """
      fire: editor's override, no headline is left (not published yet)
        judged without server 2
        1. withdrawn  Fire at the docks
             position 1: 100 of 5000 clicked
        2. withdrawn  Docks ablaze
             position 1: 400 of 5000 clicked

      """
    expect run_command("status fire") == CommandResult { stdout }
  })
}

test "a typo is put right in a running trial, which keeps its counts and its clock" {
  counts: List<Row> = [(1, 1, 5000, 260), (2, 1, 5000, 240), (3, 1, 5000, 50)]
  lines = started_trial("storm", ["Strom closes schools", "No school today", "Weather update"]) + [
    verdict("storm", "09:10:00", `{"retire":3}`, counts, without: []),
    confirmation("storm", "09:10:02", 3),
  ]
  with_journal(lines, () => {
    expect run_command(`reword storm 1 " Storm closes schools "`) == CommandResult {}
    before = read_file(journal_path)
    expect run_command(`reword storm 2 "Weather update"`)
      == refused("two of the headlines are the same")
    expect run_command(`reword storm 2 "  "`) == refused("a headline can't be blank")
    expect run_command(`reword storm 4 "Stay at home"`)
      == refused("the story has no headline with that number")
    expect read_file(journal_path) == before
    stdout = """
      storm: running since 2027-01-08T09:00:03.000Z (not published yet)
        counted at 2027-01-08T09:10:00.000Z
        1. 50%        Storm closes schools
             260 of 5000 clicked, fair rate 5.20%, leads
        2. 50%        No school today
             240 of 5000 clicked, fair rate 4.80%
        3. retired    Weather update
             50 of 5000 clicked

      """
    expect run_command("report storm") == CommandResult { stdout }
  })
}

test "there's nothing to publish for a retired headline's new words, or for the same words" {
  lines = started_trial("fire", ["Incidnet at port", "Docks ablaze"]) + [
    verdict("fire", "09:05:00", `{"retire":1}`, second_wins, without: []),
    confirmation("fire", "09:05:02", 3),
  ]
  with_journal(lines, () => {
    expect run_command(`reword fire 1 "Incident at port"`) == CommandResult {}
    before = read_file(journal_path)
    for words in ["Docks ablaze", " Docks ablaze "] {
      expect run_command("reword fire 2 '{words}'") == CommandResult {}
    }

    expect read_file(journal_path) == before
    stdout = """
      fire: headline 2 won
        1. retired    Incident at port
             position 1: 100 of 5000 clicked
        2. 100%       Docks ablaze
             position 1: 400 of 5000 clicked

      """
    expect run_command("status fire") == CommandResult { stdout }
  })
}

test "a line that a crash cut short is dropped" {
  with_story(() => {
    add_to_journal(each(`{"at":"20`, "\{\u{0}\u{0}\u{0}\}\n"))
    expect run_command("withdraw storm 2") == CommandResult {}
    expect run_command("status").stdout.contains("2. withdrawn")
  })
}

test "a withdrawal stands if the journal is saved without its last newline" {
  with_story(() => {
    expect run_command("withdraw storm 1") == CommandResult {}
    saved = read_file(journal_path) else panic("a story was submitted")
    write_file(journal_path, saved.trim_end())
    expect run_command("status").stdout.contains("1. withdrawn")
    expect read_file(journal_path) == saved
  })
}

test "wherever the journal ends, each entry that's all there stands, and more can be added" {
  with_story(() => {
    for number in 1..=2 {
      expect run_command("withdraw storm {number}") == CommandResult {}
    }

    saved = read_file(journal_path) else panic("a story was submitted")
    [submission, first, second] = saved.lines() else panic("there are three entries")
    kept = saved[..each(submission.size..saved.size)]

    // A power cut can leave zeros in place of what's lost.
    write_file(journal_path, kept + "\u{0}".repeat(each(0, saved.size - kept.size)))
    expect run_command("withdraw storm 3") == CommandResult {}
    status = run_command("status").stdout
    expect status.contains("1. withdrawn") == kept.contains(first)
    expect status.contains("2. withdrawn") == kept.contains(second)
    expect status.contains("3. withdrawn")
  })
}

test "a damaged line is never skipped, since it could be a withdrawal" {
  with_story(() => {
    add_to_journal(each("nonsense\n", `{"story":"storm","action":{"change":{"withdraw":1}}}`))
    expect run_command(each("status", "report storm"))
      == CommandResult { exit_code: 3, stderr: "headlines: line 2 of the journal is damaged\n" }
  })
}

table Edit | arguments: Str {
  submit   | "submit vote D E"
  withdraw | "withdraw storm 2"
  cancel   | "cancel storm"
  override | "override storm 2"
  reword   | "reword storm 1 D"
  clash    | "reword storm 2 D"
}

test "two editors at once act as if one came after the other" (first: Edit, second: Edit) {
  with_story(() => check_concurrent(first.arguments, second.arguments, reads: ["status"]))
}

test "whatever fails, a command happens completely or not at all" {
  command = each(Edit.all).arguments
  with_story(() => check_all_or_nothing(command, reads: ["status"], ignored_files: [journal_path]))
}

test "an older journal opens, though a story got its slot before anything was accepted" {
  with_story(() => {
    add_to_journal(
      `{"at":"2027-01-08T09:00:01Z","story":"storm","action":{"change":"admit"}}` + "\n"
    )
    expect run_command("status").stdout.starts_with("storm: starting (not published yet)\n")
  })
}

// An argument can have any bytes, and this is the form in which a program gets them.
fn argument(bytes: [u8]) -> Text { system.decode_file_name(bytes) }

test "a headline or a new story's id that's in Latin-1 is refused" {
  with_story(() => {
    before = read_file(journal_path)
    cafe = argument(concat(["Caf", [0xe9]]))
    command = each("reword storm 1 '{cafe} closes'", "submit vote A {cafe}", "submit {cafe} A B")
    result = run_command(command)
    expect result.exit_code == 1 and result.stderr.contains("UTF-8")
    expect read_file(journal_path) == before
  })
}

test "accents, other scripts and emoji are taken" {
  with_story(() => {
    expect run_command(`submit café "Café closes" "Last orders"`) == CommandResult {}
    expect run_command(`reword café 2 "“閉店” 🙁"`) == CommandResult {}
    stdout = """
      café: queued (not published yet)
        1. 100%       Café closes
        2. 0%         “閉店” 🙁

      """
    expect run_command("status café") == CommandResult { stdout }
  })
}

test "a story that an older journal has in Latin-1 can still be reworded and canceled" {
  cafe = argument(concat(["Caf", [0xe9]]))
  line = `{"at":"2027-01-08T09:00:00Z","story":"?","action":{"submit":["? closes","? shuts"]}}`
  with_journal([line.replace("?", cafe)], () => {
    expect run_command("reword {cafe} 1 'Café closes'") == CommandResult {}
    expect run_command("status {cafe}").stdout.contains("1. 100%       Café closes")
    expect run_command("reword {cafe} 2 '{cafe} shuts'").exit_code == 1
    expect run_command("cancel {cafe}") == CommandResult {}
    expect run_command("status").stdout.contains("no headline is left")
  })
}
