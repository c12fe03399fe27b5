// These tests run `report`, and the commands that choose a headline, on journals that were written
// before there were leaders.
import server/scenarios { run_command }
import ./main

with scenarios

const storm: List<Text> = [
  `{"at":"2027-01-08T09:00:00Z","story":"storm","action":{"submit":["Storm closes schools","No school today","Weather update"]}}`,
  `{"at":"2027-01-08T09:00:01Z","story":"storm","action":{"change":{"confirm":[1,"2027-01-08T09:00:01Z"]}}}`,
  `{"at":"2027-01-08T09:00:01Z","story":"storm","action":{"change":"admit"}}`,
  `{"at":"2027-01-08T09:00:03Z","story":"storm","action":{"change":{"confirm":[2,"2027-01-08T09:00:03Z"]}}}`,
  `{"at":"2027-01-08T09:10:00Z","story":"storm","action":{"change":{"retire":3}},"counts":[{"headline":1,"position":1,"views":9000,"clicks":450},{"headline":1,"position":2,"views":1000,"clicks":20},{"headline":2,"position":1,"views":1000,"clicks":60},{"headline":2,"position":2,"views":9000,"clicks":270},{"headline":3,"position":1,"views":5000,"clicks":50}],"judged_without":[]}`,
  `{"at":"2027-01-08T09:10:02Z","story":"storm","action":{"change":{"confirm":[3,"2027-01-08T09:10:02Z"]}}}`,
]

const vote: List<Text> = [
  `{"at":"2027-01-08T09:00:00Z","story":"vote","action":{"submit":["Council votes","Tax goes up","What the vote costs you"]}}`,
  `{"at":"2027-01-08T09:00:01Z","story":"vote","action":{"change":{"confirm":[1,"2027-01-08T09:00:01Z"]}}}`,
  `{"at":"2027-01-08T09:00:01Z","story":"vote","action":{"change":"admit"}}`,
  `{"at":"2027-01-08T09:00:03Z","story":"vote","action":{"change":{"confirm":[2,"2027-01-08T09:00:03Z"]}}}`,
  `{"at":"2027-01-08T09:32:03Z","story":"vote","action":{"change":"expire"},"counts":[{"headline":1,"position":1,"views":1000,"clicks":40},{"headline":1,"position":2,"views":3000,"clicks":60},{"headline":2,"position":1,"views":1000,"clicks":50},{"headline":2,"position":2,"views":3000,"clicks":66},{"headline":2,"position":3,"views":4000,"clicks":40},{"headline":3,"position":1,"views":1000,"clicks":44},{"headline":3,"position":2,"views":3000,"clicks":63},{"headline":3,"position":3,"views":4000,"clicks":56}],"judged_without":[2]}`,
  `{"at":"2027-01-08T09:32:05Z","story":"vote","action":{"change":{"confirm":[3,"2027-01-08T09:32:05Z"]}}}`,
]

const four_stories: List<Text> = [
  `{"at":"2027-01-08T09:00:00Z","story":"fire","action":{"submit":["Incident at port","Fire at the docks","Docks ablaze"]}}`,
  `{"at":"2027-01-08T09:00:01Z","story":"fire","action":{"change":{"confirm":[1,"2027-01-08T09:00:01Z"]}}}`,
  `{"at":"2027-01-08T09:00:01Z","story":"fire","action":{"change":"admit"}}`,
  `{"at":"2027-01-08T09:00:03Z","story":"fire","action":{"change":{"confirm":[2,"2027-01-08T09:00:03Z"]}}}`,
  `{"at":"2027-01-08T09:05:00Z","story":"fire","action":{"change":{"retire":1}},"counts":[{"headline":1,"position":1,"views":9000,"clicks":90},{"headline":2,"position":1,"views":9000,"clicks":450},{"headline":3,"position":1,"views":9000,"clicks":600}]}`,
  `{"at":"2027-01-08T09:05:00Z","story":"fire","action":{"change":{"retire":2}},"counts":[{"headline":1,"position":1,"views":9000,"clicks":90},{"headline":2,"position":1,"views":9000,"clicks":450},{"headline":3,"position":1,"views":9000,"clicks":600}]}`,
  `{"at":"2027-01-08T09:05:02Z","story":"fire","action":{"change":{"confirm":[4,"2027-01-08T09:05:02Z"]}}}`,
  `{"at":"2027-01-08T09:06:00Z","story":"flood","action":{"submit":["River levels rise","Town floods","Homes under water"]}}`,
  `{"at":"2027-01-08T09:06:01Z","story":"flood","action":{"change":{"confirm":[1,"2027-01-08T09:06:01Z"]}}}`,
  `{"at":"2027-01-08T09:06:01Z","story":"flood","action":{"change":"admit"}}`,
  `{"at":"2027-01-08T09:06:03Z","story":"flood","action":{"change":{"confirm":[2,"2027-01-08T09:06:03Z"]}}}`,
  `{"at":"2027-01-08T09:11:00Z","story":"flood","action":{"change":{"retire":1}},"counts":[{"headline":1,"position":1,"views":9000,"clicks":90},{"headline":2,"position":1,"views":9000,"clicks":450},{"headline":3,"position":1,"views":9000,"clicks":600}]}`,
  `{"at":"2027-01-08T09:11:00Z","story":"flood","action":{"change":{"retire":2}},"counts":[{"headline":1,"position":1,"views":9000,"clicks":90},{"headline":2,"position":1,"views":9000,"clicks":450},{"headline":3,"position":1,"views":9000,"clicks":600}]}`,
  `{"at":"2027-01-08T09:11:02Z","story":"flood","action":{"change":{"confirm":[4,"2027-01-08T09:11:02Z"]}}}`,
  `{"at":"2027-01-08T09:12:00Z","story":"flood","action":{"change":{"withdraw":3}}}`,
  `{"at":"2027-01-08T09:12:02Z","story":"flood","action":{"change":{"confirm":[5,"2027-01-08T09:12:02Z"]}}}`,
  `{"at":"2027-01-08T09:13:00Z","story":"zoo","action":{"submit":["Panda born","It's a cub"]}}`,
  `{"at":"2027-01-08T09:13:01Z","story":"zoo","action":{"change":{"confirm":[1,"2027-01-08T09:13:01Z"]}}}`,
  `{"at":"2027-01-08T09:13:01Z","story":"zoo","action":{"change":"admit"}}`,
  `{"at":"2027-01-08T09:13:03Z","story":"zoo","action":{"change":{"confirm":[2,"2027-01-08T09:13:03Z"]}}}`,
  `{"at":"2027-01-08T09:14:00Z","story":"fair","action":{"submit":["Fair opens","Rides are back"]}}`,
  `{"at":"2027-01-08T09:14:01Z","story":"fair","action":{"change":{"confirm":[1,"2027-01-08T09:14:01Z"]}}}`,
  `{"at":"2027-01-08T09:14:01Z","story":"fair","action":{"change":"admit"}}`,
  `{"at":"2027-01-08T09:14:03Z","story":"fair","action":{"change":{"confirm":[2,"2027-01-08T09:14:03Z"]}}}`,
  `{"at":"2027-01-08T09:45:03Z","story":"zoo","action":{"change":"expire"},"counts":[{"headline":1,"position":1,"views":50,"clicks":3},{"headline":1,"position":2,"views":400,"clicks":1},{"headline":2,"position":1,"views":400,"clicks":17},{"headline":2,"position":2,"views":50,"clicks":1}],"judged_without":[]}`,
  `{"at":"2027-01-08T09:45:05Z","story":"zoo","action":{"change":{"confirm":[3,"2027-01-08T09:45:05Z"]}}}`,
  `{"at":"2027-01-08T09:46:03Z","story":"fair","action":{"change":"expire"},"counts":[{"headline":1,"position":1,"views":99,"clicks":1},{"headline":2,"position":1,"views":150,"clicks":6},{"headline":2,"position":2,"views":500,"clicks":10}],"judged_without":[]}`,
  `{"at":"2027-01-08T09:46:05Z","story":"fair","action":{"change":{"confirm":[3,"2027-01-08T09:46:05Z"]}}}`,
]

fn with_journal(lines: [Text], scene: fn()) {
  journal = lines.join("\n") + "\n"
  scenarios.run(main.main, autostart: false, files: [("trials/journal.jsonl", journal)], scene)
}

fn output_of(command: Str) -> Text {
  result = run_command(command)
  expect result.exit_code == 0 and result.stderr == ""
  result.stdout
}

test "a report has every headline's totals, and the candidates' fair rates" {
  with_journal(storm, () => {
    expected = """
      storm: running since 2027-01-08T09:00:03.000Z
        counted at 2027-01-08T09:10:00.000Z
        1. 50%        Storm closes schools
             470 of 10000 clicked, fair rate 3.50%
        2. 50%        No school today
             330 of 10000 clicked, fair rate 4.50%, leads
        3. retired    Weather update
             50 of 5000 clicked

      """
    expect output_of("report storm") == expected
  })
}

test "a report has no totals until a view is counted" {
  with_journal(storm[..4], () => {
    expected = """
      storm: running since 2027-01-08T09:00:03.000Z
        nothing counted
        1. 33%        Storm closes schools
        2. 33%        No school today
        3. 33%        Weather update

      """
    expect output_of("report storm") == expected
  })
}

test "a verdict that has no view of the story's headlines has nothing counted" {
  counts = each("[]", `[{"headline":4,"position":1,"views":5,"clicks":1}]`)
  verdict = `{"at":"2027-01-08T09:32:03Z","story":"storm","action":{"change":"expire"},"counts":`
  with_journal(storm[..4] + [verdict + counts + `}`], () => {
    report = output_of("report storm")
    expect report.lines()[1] == "  nothing counted" and not report.contains("clicked")
  })
}

test "an older journal's choice stands, though another headline leads" {
  with_journal(vote, () => {
    expected = """
      vote: no clear difference, headline 1 stays
        judged without server 2
        counted at 2027-01-08T09:32:03.000Z, without server 2
        1. 100%       Council votes
             100 of 4000 clicked, fair rate 2.50%
        2. 0%         Tax goes up
             156 of 8000 clicked, fair rate 2.90%, leads
        3. 0%         What the vote costs you
             163 of 8000 clicked, fair rate 2.68%

      """
    expect output_of("report vote") == expected
  })
}

test "weights of 100 give a leader, even in a tie, and weights of 99 give none" {
  with_journal(four_stories, () => {
    zoo = """
      zoo: no clear difference, headline 1 stays
        counted at 2027-01-08T09:45:03.000Z
        1. 100%       Panda born
             4 of 450 clicked, fair rate 3.13%, leads
        2. 0%         It's a cub
             18 of 450 clicked, fair rate 3.13%

      """
    expect output_of("report zoo") == zoo
    fair = """
      fair: no clear difference, headline 1 stays
        counted at 2027-01-08T09:46:03.000Z
        1. 100%       Fair opens
             1 of 99 clicked
        2. 0%         Rides are back
             16 of 650 clicked

      """
    expect output_of("report fair") == fair
  })
}

test "when the headline that stayed is withdrawn, the others are weighed without it" {
  with_journal(vote, () => {
    expect output_of("withdraw vote 1") == ""
    expected = """
      vote: editor's override, headline 3 stays (not published yet)
        judged without server 2
        counted at 2027-01-08T09:32:03.000Z, without server 2
        1. withdrawn  Council votes
             100 of 4000 clicked
        2. 0%         Tax goes up
             156 of 8000 clicked, fair rate 1.95%
        3. 100%       What the vote costs you
             163 of 8000 clicked, fair rate 2.04%, leads

      """
    expect output_of("report vote") == expected
  })
}

test "withdrawing any other headline doesn't change the choice" {
  with_journal(vote, () => {
    expect output_of("withdraw vote {each(2, 3)}") == ""
    expect output_of("status").starts_with("vote: no clear difference, headline 1 stays\n")
  })
}

test "a withdrawn winner gives way to the best retired headline, and earlier choices stand" {
  with_journal(four_stories, () => {
    expect output_of("withdraw fire 3") == ""
    expected = """
      fire: editor's override, headline 2 stays (not published yet)
        1. retired    Incident at port
        2. 100%       Fire at the docks
        3. withdrawn  Docks ablaze
      flood: editor's override, headline 1 stays
        1. 100%       River levels rise
        2. retired    Town floods
        3. withdrawn  Homes under water
      zoo: no clear difference, headline 1 stays
        1. 100%       Panda born
        2. 0%         It's a cub
      fair: no clear difference, headline 1 stays
        1. 100%       Fair opens
        2. 0%         Rides are back

      """
    expect output_of("status") == expected
  })
}

test "a win that a restarted worker once gave too soon stands, with the counts that it kept" {
  entry = `{"at":"2027-01-08T09:20:00Z","story":"storm","action":{"change":{"retire":2}},"counts":[],"horizon":"2027-01-08T09:05:00Z","judged_without":[],"fresh":{"at":"2027-01-08T09:15:00Z","horizon":"2027-01-08T09:15:00Z","counts":[{"headline":1,"position":1,"views":200,"clicks":9}],"left_out":[]}}`
  with_journal(storm + [entry], () => {
    report = output_of("report storm")
    expect report.starts_with("storm: headline 1 won") and report.contains("9 of 200 clicked")
  })
}

test "an entry that keeps a headline which isn't a candidate is damage" {
  entry = `{"at":"2027-01-08T09:32:03Z","story":"storm","action":{"change":"expire"},"leader":3}`
  with_journal(storm + [entry], () => { expect run_command("report storm").exit_code == 3 })
}
