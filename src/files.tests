// These tests run the editors' commands on files that are written out in full, to pin what builds
// have saved.
import server/scenarios { CommandResult, run_command, write_file }
import ./journals { journal_path, with_journal }

with scenarios

const trial_start: List<Text> = [
  `{"at":"2027-01-09T09:00:00Z","story":"storm","action":{"submit":["Storm closes schools","No school today","Weather update"]}}`,
  `{"at":"2027-01-09T09:00:01Z","story":"storm","action":{"change":{"confirm":[1,"2027-01-09T09:00:01Z"]}}}`,
  `{"at":"2027-01-09T09:00:01Z","story":"storm","action":{"change":"admit"}}`,
  `{"at":"2027-01-09T09:00:03Z","story":"storm","action":{"change":{"confirm":[2,"2027-01-09T09:00:03Z"]}}}`,
]

const retirement: List<Text> = [
  `{"at":"2027-01-09T09:10:00Z","story":"storm","action":{"change":{"retire":3}},"counts":[{"headline":1,"position":1,"views":5000,"clicks":260},{"headline":2,"position":1,"views":5000,"clicks":240},{"headline":3,"position":1,"views":5000,"clicks":50}],"horizon":"2027-01-09T09:09:59Z","judged_without":[]}`,
  `{"at":"2027-01-09T09:10:02Z","story":"storm","action":{"change":{"confirm":[3,"2027-01-09T09:10:02Z"]}}}`,
]

const counts_path = "trials/counts.json"
const fresh_counts = `{"trials":{"storm":{"since":"2027-01-09T09:00:03Z","snapshot":{"at":"2027-01-09T09:20:00Z","horizon":"2027-01-09T09:19:59Z","counts":[{"headline":1,"position":1,"views":8000,"clicks":400},{"headline":1,"position":2,"views":2000,"clicks":40},{"headline":2,"position":1,"views":6000,"clicks":330},{"headline":2,"position":2,"views":4000,"clicks":100},{"headline":3,"position":1,"views":5000,"clicks":50}],"left_out":[2]}}}}`

test "a report has the counts in counts.json, and an override keeps them" {
  with_journal(trial_start + retirement, () => {
    write_file(counts_path, fresh_counts)
    report = """
      storm: running since 2027-01-09T09:00:03.000Z
        counted at 2027-01-09T09:20:00.000Z, without server 2
        1. 50%        Storm closes schools
             440 of 10000 clicked, fair rate 4.25%
        2. 50%        No school today
             430 of 10000 clicked, fair rate 4.75%, leads
        3. retired    Weather update
             50 of 5000 clicked

      """
    expect run_command("report storm") == CommandResult { stdout: report }
    expect run_command("override storm 3") == CommandResult {}
    status = """
      storm: editor's override, headline 3 stays (not published yet)
        1. 0%         Storm closes schools
             position 1: 400 of 8000 clicked
             position 2: 40 of 2000 clicked
        2. 0%         No school today
             position 1: 330 of 6000 clicked
             position 2: 100 of 4000 clicked
        3. 100%       Weather update
             position 1: 50 of 5000 clicked

      """
    expect run_command("status storm") == CommandResult { stdout: status }
  })
}

test "if counts.json is damaged or can't be read, a report says so, and has the last verdict's" {
  with_journal(trial_start + retirement, () => {
    (path, reason) = each(
      (counts_path, "must be JSON, but ends too soon"),
      ("trials/counts.json/in the way", `"trials/counts.json": it's a folder`),
    )
    write_file(path, `{"trials":{"storm":{"since":"2027-01-09T`)
    stdout = """
      storm: running since 2027-01-09T09:00:03.000Z
        counted at 2027-01-09T09:10:00.000Z
        1. 50%        Storm closes schools
             260 of 5000 clicked, fair rate 5.20%, leads
        2. 50%        No school today
             240 of 5000 clicked, fair rate 4.80%
        3. retired    Weather update
             50 of 5000 clicked

      """
    expect run_command("report storm")
      == CommandResult { stdout, stderr: "can't read the fresh counts: {reason}\n" }
  })
}

test "a verdict from before there were horizons and leaders is still read" {
  verdict = `{"at":"2027-01-09T09:32:03Z","story":"storm","action":{"change":"expire"},"counts":[{"headline":2,"position":1,"views":500,"clicks":40}],"judged_without":[2]}`
  with_journal(trial_start + [verdict], () => {
    stdout = """
      storm: no clear difference, headline 1 stays (not published yet)
        judged without server 2
        1. 100%       Storm closes schools
        2. 0%         No school today
             position 1: 40 of 500 clicked
        3. 0%         Weather update

      """
    expect run_command("status storm") == CommandResult { stdout }
  })
}

test "a withdrawn headline's words stay withdrawn after it's reworded" {
  edits: List<Text> = [
    `{"at":"2027-01-09T09:02:00Z","story":"storm","action":{"change":{"withdraw":1}}}`,
    `{"at":"2027-01-09T09:03:00Z","story":"storm","action":{"change":{"reword":[1,"Schools may close"]}}}`,
  ]
  with_journal(trial_start + edits, () => {
    expect run_command("reword storm 2 ' Storm closes schools'")
      == CommandResult { exit_code: 1, stderr: "headlines: that headline was withdrawn\n" }
  })
}

test "half a line is dropped if it's the last, and is damage if another follows it" {
  half = `{"at":"2027-01-09T09:02:00Z","story":"storm",`
  override = `{"at":"2027-01-09T09:03:00Z","story":"storm","action":{"change":{"override":1}}}`
  with_journal([], () => {
    cut_short = "{trial_start.join("\n")}\n{half}"
    write_file(journal_path, cut_short)
    stdout = """
      storm: running since 2027-01-09T09:00:03.000Z
        nothing counted
        1. 33%        Storm closes schools
        2. 33%        No school today
        3. 33%        Weather update

      """
    expect run_command("report storm") == CommandResult { stdout }
    write_file(journal_path, "{cut_short}\n{override}\n")
    expect run_command("status")
      == CommandResult { exit_code: 3, stderr: "headlines: line 5 of the journal is damaged\n" }
  })
}
