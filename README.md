# headlines
This program finds out which of a news story's headlines gets the most clicks. An editor submits
several headlines, and a worker runs a *trial* of them. It tells the site's *publisher*, which
updates the front page, to give each headline an equal share of the readers. It then reads views and
clicks from the site's servers, compares the headlines within each position on the page, and retires
any that clearly loses. A trial ends with a winner, an editor's override or no clear difference.

## Run a trial
demo/site.py is a pretend site, whose readers prefer short headlines. It needs Python 3 and port
8700. Run these lines in a shell, from the top of the project. They take about a minute.

    stet build -o out/headlines
    dir=$(mktemp -d)
    python3 demo/site.py & site=$!
    sleep 1

    out/headlines --dir "$dir" submit storm \
      "Severe weather may affect the region's schools" "No school today"
    out/headlines --dir "$dir" run --wait 3s --publisher http://127.0.0.1:8700 \
      --server http://127.0.0.1:8700/east --server http://127.0.0.1:8700/west & worker=$!
    sleep 30
    out/headlines --dir "$dir" report storm

    kill $worker $site; wait $worker $site
    rm -r "$dir"

The site prints what it's told to show. That's the first headline while the story is queued, then
half of each, and then just the winner. The worker logs each step too. The report looks like this,
with your own time and counts:

    storm: headline 2 won
      counted at 2027-01-09T09:00:09.000Z
      1. retired    Severe weather may affect the region's schools
           17 of 350 clicked
      2. 100%       No school today
           62 of 352 clicked

To build it for real use, run `stet release -o out/headlines`, which also runs the proofs and tests.

## The commands
Editors run these on the worker's machine, whether or not the worker is running.

| Command | What it does |
|-|-|
| `submit STORY HEADLINE...` | Queues a trial. Headlines are numbered from 1 |
| `withdraw STORY NUMBER` | Takes a headline out. Once this succeeds, it's never sent again |
| `cancel STORY` | Withdraws all of a story's headlines in one step, at any stage |
| `override STORY NUMBER` | Ends the trial with that headline, or replaces its result |
| `reword STORY NUMBER TEXT` | Gives a headline new words, at any stage |
| `status [STORY]` | Shows every story, or one with its newest counts in each position |
| `report STORY` | Shows each headline's totals, the fair rates and the leader |
| `run` | Runs the worker. Stop it with any signal, and the next run carries on |

The commands and the worker record every decision in a *journal*, which is a file in the folder
`--dir`, or trials/ by default. The exit code is 1 for a refusal, 2 for a bad option and 3 for
trouble with the files. `run` has these options too:

| Option | Default | Meaning |
|-|-|-|
| `--max-trials` | 4 | How many trials run at once |
| `--wait` | 2m | How long after a view its click counts. The view isn't counted until then |
| `--duration` | 30m | How long a trial takes views before it admits to no clear difference |
| `--pace` | 2s | The least time between two requests to the publisher |
| `--patience` | 5m | How long a silent server holds up the counting |

A trial needs one of `--max-trials` *slots*. A story gets one only once the publisher has accepted
it. So one with a mistyped id stays queued, and is sent again until it's canceled. Cancel a story
that was taken down too, to free its slot.

`submit` and `reword` refuse a headline that isn't UTF-8, and `submit` such a story id too. A story
that an older build took like that is sent as before, until it's reworded or canceled.

A reworded headline keeps its number, its standing and its counts, and the trial's clock runs on.
**Its counts then cover both wordings.** If it has a share of the traffic, the new words are
published first, like other editors' decisions. They can't be blank, or the same as another of the
story's headlines that could still go on the page, even a retired one. Nor can a headline that could
go on the page take a withdrawn one's words.

A server that's silent for longer than `--patience`, while another keeps moving forward, is left out
until it's back. The other may move in steps that are shorter than `--patience`, which can add one
step to the wait. If a server was left out at any of a story's verdicts (a retirement, a win or no
clear difference), `status` says so for good:

    storm: no clear difference, headline 1 stays
      judged without server 2
      1. 100%       A

A server that answers but runs late is waited for, however late it is. The log says `server 2 is
behind` when its `until` is more than `--patience` behind the worker's clock without `more`, and
`server 2 has caught up` when it's next within that.

## The leader
`report` says which headline leads, once the positions are allowed for:

    storm: running since 2027-01-08T09:00:03.000Z
      counted at 2027-01-08T09:10:00.000Z
      1. 50%        Storm closes schools
           470 of 10000 clicked, fair rate 3.50%
      2. 50%        No school today
           330 of 10000 clicked, fair rate 4.50%, leads
      3. retired    Weather update
           50 of 5000 clicked

The *candidates* are the headlines that are neither withdrawn nor retired, or if there are none, the
retired ones that aren't withdrawn. A position's *weight* is the fewest views that any candidate has
there, and a candidate's *fair rate* is the weighted average of its click rates. The highest leads,
and an exact tie goes to the lowest number. That takes two candidates, and weights that total 100.

The leader stays if there's no clear difference, or if the headline that stayed is withdrawn. With
no leader, the first candidate does. Choices that were made before there were leaders stand. A win
doesn't go by the fair rates, so the headline that leads can still be retired.

About every 2 s, the worker replaces counts.json, beside the journal, with the running trials'
counts, so editors have them within 10 s. "counted at" says when it took them, and names each server
that was left out, as in "without server 2". The earlier counts stay while a restarted worker or a
returning server catches up. The trial gets no verdict until then. However a trial ends, its newest
counts go into the journal for good. If counts.json can't be read, the command says so and goes on
with the last verdict's counts.

## What the site provides
**Each server** answers `GET /events?from=TIME`, where times are milliseconds since 1970:

    {"until": 1800000005000, "more": false, "events": [
      {"type": "view", "story": "storm", "view": "k7", "at": 1800000001000, "headline": 2, "position": 1},
      {"type": "click", "story": "storm", "view": "j4", "at": 1800000004000}]}

That has to be every event stamped from `from` up to, but not including, `until`, which is normally
the present. To stay under 16 MB, give an earlier `until` and set `more`. A view's id is unique in
its story. Events may be repeated, and a click may be on another server than its view. A restarted
worker asks again from two minutes before its oldest running trial began. A server's clock has to
be within a minute of the worker's. A page needs no Content-Length or close_notify, but one that's
cut short never counts.

**The publisher** takes `POST /shares`, with `PUBLISHER_TOKEN` as a bearer token if that's set:

    {"story": "storm", "version": 3, "shares": [{"headline": 2, "text": "No school today", "share": 1}]}

It has to keep each story's highest version, and answer 2xx even to an older or repeated one. If
it's called too often, it has to answer 429, which is taken to be about every story. It may answer
404 or 410 only for a story that isn't on the site, since either one counts as accepting an empty
list of shares. Only an answer's status and Retry-After are read, whatever becomes of its body.

## Limits
- **Silent servers.** A verdict lacks the views and clicks of a server that was left out, so it may
  be wrong. While every server is silent, nothing is counted, and no trial ends by itself. An
  outage of every server that's shorter than `--patience` counts against one that stays silent
  afterward.
- **A verdict doesn't say that malformed events were skipped,** or that a server's `until` went
  back. Only the skipped events are in the log.
- **With counts.json damaged or missing,** a restarted worker waits only for the last verdict's
  counts, and may judge on part of a trial.
- **Fair rates compare retired headlines over different times,** so a withdrawn winner can give way
  to an early loser.
- **The publisher has 5 s to answer, and a server has 10 s.** A slower answer is a failure.
- **A page that isn't JSON is refused,** and its server counts as silent until it sends a good one.
  The exceptions are raw control bytes or invalid UTF-8 in a text, `nan`, `inf` or `infinity` as a
  value, in any capitals and with either sign, and comments and trailing commas. Those do no harm in
  a field that isn't read, and cost just that event, at most, in an event's other fields. A page
  with `"events": null` is refused too.
- **The journal is trusted to be whole.** A withdrawal or a `cancel` is lost without warning, and
  its headlines are sent again, if the worker is started on an older copy of the journal, or if its
  last lines are cut off or zeroed, which looks like a crash. The same can follow from three faults
  in a row: a writer is killed before its sync, the next sync fails, and the power is cut.
- **After an older journal is restored,** a new withdrawal can reuse a version, and show as
  published while the headline stays up.
- **A story whose split is rejected keeps its slot.**
- **One story's Retry-After holds up every story,** and withdrawals too.
- **A 404 from a wrong `--publisher` counts as accepting a `cancel`,** and so does a 410, since the
  story may just be gone from the site. The headlines then stay on the page. The log says whenever
  either status counts. Put the address right and `cancel` the story again: every `cancel` makes a
  new version, which is sent first, even if no headline was left. So a story that an older journal
  canceled when it had none left may be sent again.
- **A restart forgets Retry-After,** so each restart may send one request too early. It's also lost
  if the answer's headers are malformed or unfinished, though the status still counts.
- **The publisher may act late** on a request that timed out, or whose worker was killed. A headline
  can then reach the page after `withdraw` or `cancel` succeeds, until the next version replaces it.
- **The servers' stamps are believed.** A clock that's ahead can put up to a minute of views from
  before the split, all of one headline, into the trial.
- **An older build can't read the newer entries,** and calls the journal damaged. Upgrade the worker
  and the editors' command together.

## What's proved, and what's only tested
A proof covers every input, but just one run of the program. The limits above are the known ways in
which these rules can still be broken. A *verdict* is a retirement, a win or no clear difference.

**Counting.** It's proved that a view counts once, for its own headline and position, and earns at
most one click, in whichever order they arrive. It counts only after its waiting period is over on
every server that's waited for. The servers are never all left out, and a verdict records those that
were. Fetching and reading the events, even odd ones, how long an early click is kept, and when a
server is left out are only tested.

**Verdicts.** It's proved that a headline is retired only if a rival has a higher click rate in some
position where both were seen, and that a winner is the only one left in the trial. "No clear
difference" never comes early, and only an editor can change a result. A restarted worker waits for
any earlier counts that it finds, but only until it has read past both its own start and the last
view's waiting period. By then there's always a verdict to give. Finding those counts, that a
difference is really clear, that clear losers are found, and that each trial gets its verdict
recorded are only tested.

**The leader.** It's proved that a candidate never leads if another has a higher click rate in every
position where both were seen. With no clear difference, or when the headline that stayed is
withdrawn, the leader by the journal's counts is kept. The fair rates, that there's a leader when
there should be, and which candidates a withdrawal leaves are only tested.

**Withdrawals.** It's proved that `withdraw` and `cancel` succeed only after syncing the journal and
taking the lock that the worker sends under, and that nothing later in the journal undoes them. The
worker sends no headline that the journal has as withdrawn, nor its words under another number. That
the sync and the lock do their jobs is only tested.

**Rewording.** It's proved that a rewording changes nothing in a story's trial but that headline's
words, and that each request has the journal's newest words. That the counting goes on undisturbed,
and that no words are wrongly refused as withdrawn, are only tested.

**Slots.** It's proved that a story gets a slot only if one is free and the publisher has accepted
the story, that its traffic is split only while it has one, and that the slot is freed when the
publisher accepts the ending. That the oldest such story does get the slot is only tested.

**Publishing.** It's proved that the worker sleeps for at least `--pace` before each request, and
chooses a pause of at least any Retry-After. New shares, new words on the page and every `cancel`
stay due until the publisher accepts them. That the time really passes, that every answer is
noticed, that the shares are equal, and that each story gets its turn, editors' decisions first, are
only tested.

**Everything that joins these up is only tested.** That's the options and arguments, the entries
that `override` and `reword` write, writing and replaying the journal, the requests' JSON, and all
that's printed. It's also copying a trial's counts to the journal and counts.json, so it isn't
proved that editors see, or the leader is chosen by, the counts that the proofs are about. Each
line of the journal is checked as it's written and read, and has to be one that its story accepts.

**Recovery is only tested.** Simulations kill the worker and the commands, cut the power, and fail
the disk and the network, mostly one fault at a time. They check that the counts are exact, that
withdrawals last, that the pace and the slots are kept to, and that the page ends up right.

## Size
test/load.py, with 20 servers and 8 million views that each came twice, took 13 s of CPU and 1.3 GB,
since a trial remembers its views' ids until it ends. The journal is never trimmed, and with 50,000
stories in it a command took 0.7 s. In test/report.py, `report` took 2 s for four headlines in
200,000 positions.
