// These tests run `report`, and the commands that choose a headline, on journals that were written
// before there were leaders.
import server/scenarios { run_command }
import ./journals { Row, change, confirmation, started_trial, verdict, with_journal }

with scenarios

const storm_start =
  started_trial("storm", ["Storm closes schools", "No school today", "Weather update"])

const storm_counts: List<Row> = [
  (1, 1, 9000, 450),
  (1, 2, 1000, 20),
  (2, 1, 1000, 60),
  (2, 2, 9000, 270),
  (3, 1, 5000, 50),
]

const storm = storm_start + [
  verdict("storm", "09:10:00", `{"retire":3}`, storm_counts, without: []),
  confirmation("storm", "09:10:02", 3),
]

const vote_counts: List<Row> = [
  (1, 1, 1000, 40),
  (1, 2, 3000, 60),
  (2, 1, 1000, 50),
  (2, 2, 3000, 66),
  (2, 3, 4000, 40),
  (3, 1, 1000, 44),
  (3, 2, 3000, 63),
  (3, 3, 4000, 56),
]

const vote = started_trial("vote", ["Council votes", "Tax goes up", "What the vote costs you"]) + [
  verdict("vote", "09:32:03", `"expire"`, vote_counts, without: [2]),
  confirmation("vote", "09:32:05", 3),
]

// Headline 3 wins in that minute, and headline 2 is the better of the two that are retired.
fn win_for_third(id: Str, minute: Str) -> List<Text> {
  counts: List<Row> = [(1, 1, 9000, 90), (2, 1, 9000, 450), (3, 1, 9000, 600)]
  [
    verdict(id, "{minute}:00", `{"retire":1}`, counts),
    verdict(id, "{minute}:00", `{"retire":2}`, counts),
    confirmation(id, "{minute}:02", 4),
  ]
}

const fire = started_trial("fire", ["Incident at port", "Fire at the docks", "Docks ablaze"])
  + win_for_third("fire", "09:05")

const flood_headlines: List<Text> = ["River levels rise", "Town floods", "Homes under water"]

const flood = started_trial("flood", flood_headlines, "09:06")
  + win_for_third("flood", "09:11")
  + [change("flood", "09:12:00", `{"withdraw":3}`), confirmation("flood", "09:12:02", 5)]

const zoo_counts: List<Row> = [(1, 1, 50, 3), (1, 2, 400, 1), (2, 1, 400, 17), (2, 2, 50, 1)]
const fair_counts: List<Row> = [(1, 1, 99, 1), (2, 1, 150, 6), (2, 2, 500, 10)]

const four_stories = fire
  + flood
  + started_trial("zoo", ["Panda born", "It's a cub"], "09:13")
  + started_trial("fair", ["Fair opens", "Rides are back"], "09:14")
  + [
    verdict("zoo", "09:45:03", `"expire"`, zoo_counts, without: []),
    confirmation("zoo", "09:45:05", 3),
    verdict("fair", "09:46:03", `"expire"`, fair_counts, without: []),
    confirmation("fair", "09:46:05", 3),
  ]

fn output_of(command: Str) -> Text {
  result = run_command(command)
  expect result.exit_code == 0 and result.stderr == ""
  result.stdout
}

test "a report has every headline's totals, and the candidates' fair rates" {
  with_journal(storm, () => {
    expected = """
      storm: running since 2027-01-08T09:00:03.000Z
        counted at 2027-01-08T09:10:00.000Z
        1. 50%        Storm closes schools
             470 of 10000 clicked, fair rate 3.50%
        2. 50%        No school today
             330 of 10000 clicked, fair rate 4.50%, leads
        3. retired    Weather update
             50 of 5000 clicked

      """
    expect output_of("report storm") == expected
  })
}

test "a report has no totals until a view is counted" {
  with_journal(storm_start, () => {
    expected = """
      storm: running since 2027-01-08T09:00:03.000Z
        nothing counted
        1. 33%        Storm closes schools
        2. 33%        No school today
        3. 33%        Weather update

      """
    expect output_of("report storm") == expected
  })
}

test "a verdict that has no view of the story's headlines has nothing counted" {
  counts: List<Row> = if each(true, false) { [] } else { [(4, 1, 5, 1)] }
  with_journal(storm_start + [verdict("storm", "09:32:03", `"expire"`, counts)], () => {
    report = output_of("report storm")
    expect report.lines()[1] == "  nothing counted" and not report.contains("clicked")
  })
}

test "an older journal's choice stands, though another headline leads" {
  with_journal(vote, () => {
    expected = """
      vote: no clear difference, headline 1 stays
        judged without server 2
        counted at 2027-01-08T09:32:03.000Z, without server 2
        1. 100%       Council votes
             100 of 4000 clicked, fair rate 2.50%
        2. 0%         Tax goes up
             156 of 8000 clicked, fair rate 2.90%, leads
        3. 0%         What the vote costs you
             163 of 8000 clicked, fair rate 2.68%

      """
    expect output_of("report vote") == expected
  })
}

test "weights of 100 give a leader, even in a tie, and weights of 99 give none" {
  with_journal(four_stories, () => {
    zoo = """
      zoo: no clear difference, headline 1 stays
        counted at 2027-01-08T09:45:03.000Z
        1. 100%       Panda born
             4 of 450 clicked, fair rate 3.13%, leads
        2. 0%         It's a cub
             18 of 450 clicked, fair rate 3.13%

      """
    expect output_of("report zoo") == zoo
    fair = """
      fair: no clear difference, headline 1 stays
        counted at 2027-01-08T09:46:03.000Z
        1. 100%       Fair opens
             1 of 99 clicked
        2. 0%         Rides are back
             16 of 650 clicked

      """
    expect output_of("report fair") == fair
  })
}

test "when the headline that stayed is withdrawn, the others are weighed without it" {
  with_journal(vote, () => {
    expect output_of("withdraw vote 1") == ""
    expected = """
      vote: editor's override, headline 3 stays (not published yet)
        judged without server 2
        counted at 2027-01-08T09:32:03.000Z, without server 2
        1. withdrawn  Council votes
             100 of 4000 clicked
        2. 0%         Tax goes up
             156 of 8000 clicked, fair rate 1.95%
        3. 100%       What the vote costs you
             163 of 8000 clicked, fair rate 2.04%, leads

      """
    expect output_of("report vote") == expected
  })
}

test "withdrawing any other headline doesn't change the choice" {
  with_journal(vote, () => {
    expect output_of("withdraw vote {each(2, 3)}") == ""
    expect output_of("status").starts_with("vote: no clear difference, headline 1 stays\n")
  })
}

test "a withdrawn winner gives way to the best retired headline, and earlier choices stand" {
  with_journal(four_stories, () => {
    expect output_of("withdraw fire 3") == ""
    expected = """
      fire: editor's override, headline 2 stays (not published yet)
        1. retired    Incident at port
        2. 100%       Fire at the docks
        3. withdrawn  Docks ablaze
      flood: editor's override, headline 1 stays
        1. 100%       River levels rise
        2. retired    Town floods
        3. withdrawn  Homes under water
      zoo: no clear difference, headline 1 stays
        1. 100%       Panda born
        2. 0%         It's a cub
      fair: no clear difference, headline 1 stays
        1. 100%       Fair opens
        2. 0%         Rides are back

      """
    expect output_of("status") == expected
  })
}

test "a win that a restarted worker once gave too soon stands, with the counts that it kept" {
  entry = `{"at":"2027-01-08T09:20:00Z","story":"storm","action":{"change":{"retire":2}},"counts":[],"horizon":"2027-01-08T09:05:00Z","judged_without":[],"fresh":{"at":"2027-01-08T09:15:00Z","horizon":"2027-01-08T09:15:00Z","counts":[{"headline":1,"position":1,"views":200,"clicks":9}],"left_out":[]}}`
  with_journal(storm + [entry], () => {
    report = output_of("report storm")
    expect report.starts_with("storm: headline 1 won") and report.contains("9 of 200 clicked")
  })
}

test "an entry that keeps a headline which isn't a candidate is damage" {
  entry = `{"at":"2027-01-08T09:32:03Z","story":"storm","action":{"change":"expire"},"leader":3}`
  with_journal(storm + [entry], () => { expect run_command("report storm").exit_code == 3 })
}

test "counts that someone has made far too large don't crash a report" {
  huge = Int.max_value()
  counts: List<Row> = [(1, 1, 500, 2), (2, 1, 5000, huge), (3, 1, huge, huge), (3, 2, huge, huge)]
  with_journal(storm_start + [verdict("storm", "09:10:00", `{"retire":3}`, counts)], () => {
    report = output_of("report storm")
    expect report.contains(" {huge} of 5000 clicked, fair rate 184467440737095516.14%, leads\n")
    expect report.contains(" 18446744073709551614 of 18446744073709551614 clicked\n")
  })
}
