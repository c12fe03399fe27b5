# headlines
Runs headline trials for a news site. Editors submit several headlines for a story. A worker splits
the story's traffic equally among them, reads views and clicks from many servers, compares the
headlines within each page position and retires clear losers. Each trial ends with a winner, an
editor's override or no clear difference.

## Try it
Build it with `stet release -o out/headlines`. demo/site.py is a pretend site that prints the shares
it's sent, and this trial takes about half a minute there.

    python3 demo/site.py &
    out/headlines submit storm "Severe weather may affect the region's schools" "No school today"
    out/headlines run --wait 3s --publisher http://127.0.0.1:8700 \
      --server http://127.0.0.1:8700/east --server http://127.0.0.1:8700/west &
    sleep 30; out/headlines report storm
    out/headlines withdraw storm 2

| Command | What it does |
|-|-|
| `submit STORY HEADLINE...` | Queues a trial. Headlines are numbered from 1 |
| `withdraw STORY NUMBER` | Takes a headline out. Once this succeeds, it's never sent again |
| `cancel STORY` | Withdraws all of a story's headlines in one step, at any stage |
| `override STORY NUMBER` | Ends the trial with that headline, or replaces its result |
| `reword STORY NUMBER TEXT` | Gives a headline new words, at any stage |
| `status [STORY]` | Shows every story, or one with its newest counts in each position |
| `report STORY` | Shows each headline's totals, the fair rates and the leader |
| `run` | Runs the worker. Stop it with any signal, and the next run carries on |

All of them share a journal in the folder `--dir`, which is trials/ by default. The exit code is 1
for a refusal, 2 for a bad option and 3 for trouble with the files. `run` has these options too:

| Option | Default | Meaning |
|-|-|-|
| `--max-trials` | 4 | How many trials run at once |
| `--wait` | 2m | How long after a view its click counts. The view isn't counted until then |
| `--duration` | 30m | How long a trial takes views before it admits to no clear difference |
| `--pace` | 2s | The least time between two requests to the publisher |
| `--patience` | 5m | How long a silent server holds up the counting |

A story gets a slot only once the publisher has accepted it. So one with a mistyped id stays queued,
and is sent again until it's canceled. Cancel a story that was taken down too, to free its slot.

`submit` and `reword` refuse a headline that isn't UTF-8, and `submit` such a story id too. A story
that an older build took like that is sent as before, until it's reworded or canceled.

A reworded headline keeps its number, its standing and its counts, and the trial's clock runs on.
**Its counts then cover both wordings.** If it has a share of the traffic, the new words are
published first, like other editors' decisions. They can't be blank, or the same as another of the
story's headlines that could still go on the page, even a retired one. Nor can a headline that could
go on the page take a withdrawn one's words.

A server that's silent for longer than `--patience`, while another keeps moving forward, is left out
until it's back. The other may move in steps that are shorter than `--patience`, which can add one
step to the wait. If a server was left out at any of a story's verdicts (a retirement, a win or no
clear difference), `status` says so for good:

    storm: no clear difference, headline 1 stays
      judged without server 2
      1. 100%       A

A server that answers but runs late is waited for, however late it is. The log says `server 2 is
behind` when its `until` is more than `--patience` behind the worker's clock without `more`, and
`server 2 has caught up` when it's next within that.

## The leader
    storm: running since 2027-01-08T09:00:03.000Z
      counted at 2027-01-08T09:10:00.000Z
      1. 50%        Storm closes schools
           470 of 10000 clicked, fair rate 3.50%
      2. 50%        No school today
           330 of 10000 clicked, fair rate 4.50%, leads
      3. retired    Weather update
           50 of 5000 clicked

The *candidates* are the headlines that are neither withdrawn nor retired, or if there are none, the
retired ones that aren't withdrawn. A position's *weight* is the fewest views that any candidate has
there, and a candidate's *fair rate* is the weighted average of its click rates. The highest leads,
and an exact tie goes to the lowest number. That takes two candidates, and weights that total 100.

The leader stays if there's no clear difference, or if the headline that stayed is withdrawn. With
no leader, the first candidate does. Choices that were made before there were leaders stand.

About every 2 s, the worker replaces counts.json, beside the journal, with the running trials'
counts. "counted at" says when it took them, and ends with ", without server N" for each server that
was left out. The earlier counts stay while a restarted worker or a returning server catches up.
The trial gets no verdict until then. However a trial ends, its newest counts go into the journal
for good. If counts.json can't be read, the command says so and goes on with the last verdict's
counts.

## What the site provides
**Each server** answers `GET /events?from=TIME`, where times are milliseconds since 1970:

    {"until": 1800000005000, "more": false, "events": [
      {"type": "view", "story": "storm", "view": "k7", "at": 1800000001000, "headline": 2, "position": 1},
      {"type": "click", "story": "storm", "view": "j4", "at": 1800000004000}]}

That has to be every event stamped from `from` up to, but not including, `until`, which is normally
the present. To stay under 16 MB, give an earlier `until` and set `more`. A view's id is unique in
its story. Events may be repeated, and a click may be on another server than its view. A restarted
worker asks again from two minutes before its oldest running trial began. A server's clock has to
be within a minute of the worker's. A page needs no Content-Length or close_notify, but one that's
cut short never counts.

**The publisher** takes `POST /shares`, with `PUBLISHER_TOKEN` as a bearer token if that's set:

    {"story": "storm", "version": 3, "shares": [{"headline": 2, "text": "No school today", "share": 1}]}

It has to keep each story's highest version, and answer 2xx even to an older or repeated one. If
it's called too often, it has to answer 429, which is taken to be about every story. It may answer
404 or 410 only for a story that isn't on the site, since either one counts as accepting an empty
list of shares. Only an answer's status and Retry-After are read, whatever becomes of its body.

## Limits
- **Silent servers.** A verdict lacks the views and clicks of a server that was left out, so it may
  be wrong. While every server is silent, nothing is counted, and no trial ends by itself. An
  outage of every server that's shorter than `--patience` counts against one that stays silent
  afterward.
- **A verdict doesn't say that malformed events were skipped,** or that a server's `until` went
  back. Only the skipped events are in the log.
- **With counts.json damaged or missing,** a restarted worker waits only for the last verdict's
  counts, and may judge on part of a trial.
- **Fair rates compare retired headlines over different times,** so a withdrawn winner can give way
  to an early loser.
- **The publisher has 5 s to answer, and a server has 10 s.** A slower answer is a failure.
- **A page that isn't JSON is refused,** and its server counts as silent until it sends a good one.
  The exceptions are raw control bytes or invalid UTF-8 in a text, `nan`, `inf` or `infinity` as a
  value, in any capitals and with either sign, and comments and trailing commas. Those do no harm in
  a field that isn't read, and cost just that event, at most, in an event's other fields. A page with
  `"events": null` is refused too.
- **The journal is trusted to be whole.** A withdrawal or a `cancel` is lost without warning, and
  its headlines are sent again, if the worker is started on an older copy of the journal, or if its
  last lines are cut off or zeroed, which looks like a crash. The same can follow from three faults
  in a row: a writer is killed before its sync, the next sync fails, and the power is cut.
- **After an older journal is restored,** a new withdrawal can reuse a version, and show as
  published while the headline stays up.
- **A story whose split is rejected keeps its slot.**
- **One story's Retry-After holds up every story,** and withdrawals too.
- **A 404 from a wrong `--publisher` counts as accepting a `cancel`,** and so does a 410, since the
  story may just be gone from the site. The headlines then stay on the page. The log says whenever
  either status counts. Put the address right and `cancel` the story again: every `cancel` makes a
  new version, which is sent first, even if no headline was left. So a story that an older journal
  canceled when it had none left may be sent again.
- **A restart forgets Retry-After,** so each restart may send one request too early. It's also lost if
  the answer's headers are malformed or unfinished, though the status still counts.
- **The publisher may act late** on a request that timed out, or whose worker was killed. A headline
  can then reach the page after `withdraw` or `cancel` succeeds, until the next version replaces it.
- **The servers' stamps are believed.** A clock that's ahead can put up to a minute of views from
  before the split, all of one headline, into the trial.
- **An older build can't read the newer entries,** and calls the journal damaged. Upgrade the worker
  and the editors' command together.

## What's proved
The numbers are those of the rules in NOTES.md. Each proof is about one run of the program. A
*verdict* is a retirement, a win or no clear difference, and an *entry* is a line of the journal.
Each update to a story's shares or words has a *version*, which is *confirmed* once the journal
records that the publisher accepted it.

Several rules rely on these steps, which are only tested:
- Passing on the options and arguments that you give, refusing those that aren't UTF-8, and writing
  the entry for an `override` or a `reword`.
- Writing each entry's line, reading it back and applying it to its story, even in an older journal.
- Copying a trial's counts into its verdicts and counts.json. So it isn't proved that the counts
  which editors see, and which choose the leader, are the ones that rules 1 and 2 are about.
- All that `status`, `report` and the log print.

What's proved of each rule:
1. **Counting.** A view's id adds one view and at most one click to the counts. The first view and
   the earliest click for an id are kept, in whichever order they arrive. A running trial takes
   every event that it's given, unless that's stamped outside its time, and credits a view to its
   own headline and position. Asking the servers for the right events, reading their answers, and
   how long a click is kept if it comes before its trial begins, are only tested.
2. **Waiting.** A view is counted only once its waiting period is over, by the clock and on every
   server that's still waited for. By the time of a verdict, every such view has been counted. The
   servers are never all left out. How soon a silent one is left out, and that an outage of every
   server leaves nobody out, is only tested.
3. **Withdrawals.** Any of a story's headlines can be withdrawn, and no later entry undoes that.
   `withdraw` succeeds only after it has synced its entry to the disk, and then taken the lock that
   the worker sends under. The worker takes that lock before it reads the journal, and the update
   that it then sends has no headline that's withdrawn there, nor the very same words under another
   number. The request's JSON, and that the lock and the sync do their jobs, are only tested.
4. **Positions.** A headline is retired only if another that's still in the trial has a higher click
   rate in some position where both were seen. That the difference is clear when all the positions
   are added up, and that a clear loser is found, is only tested.
5. **Slots.** The worker gives a story a slot only while fewer than `--max-trials` are taken, and
   nothing else takes one. Only a story with a slot has its traffic split, and the slot is freed
   exactly when its ending is confirmed. Whenever there's room, a queued story that the publisher
   has accepted is picked. That it's the oldest, and then gets the slot, is only tested.
6. **Publishing.** The worker sleeps for at least the pace before its first request, and between the
   end of each and the next. A story gets a new version whenever the headlines that have a share
   change, and needs publishing until that version is confirmed. Unless the journal fails, a version
   is confirmed exactly when the HTTP client reports a 2xx, or a 404 or 410 to an empty list. The
   pause that's chosen after any answer is at least its Retry-After. That the client reports every
   answer whose headers arrived, that the pause is taken and the time really passes, that the shares
   are equal, and that every story gets its turn, withdrawals first, is only tested.
7. **Endings.** An ended trial stays ended, and the worker never changes its result or an editor's
   override. A retired headline stays out of the split, and a winner is the only headline left in
   the trial. "No clear difference" never comes before the last view's waiting period is over. Once
   the servers have been read past both that time and the worker's start, there's always a verdict
   to give. That they get that far, and that the verdict is then recorded, and for its own story, is
   only tested.
8. **Rejected stories.** The worker gives a story a slot only if some version of it has been
   confirmed.
9. **Canceling.** Any story can be canceled, which withdraws all of its headlines, so rule 3 covers
   them. `cancel` writes just one entry, and syncs it and takes the lock as `withdraw` does. Every
   cancel makes a new version with an empty list, which is marked to go first, and needs publishing
   until it's confirmed. That it's really sent first, and after a crash, is only tested.
10. **Missing servers.** A verdict's entry names each server that's left out, and none that's waited
    for. Each view that it rests on has had its waiting period on all the others. No later entry
    takes a server off a story's list.
11. **The leader.** The leader is a candidate, and no other has a higher click rate in every
    position where both were seen. That the weights and fair rates are those described above, and
    that there's a leader whenever there should be, are only tested.
12. **Choices stand.** Once a trial has ended, only an override, a `cancel` or the withdrawal of the
    headline that stays changes it, and the worker records none of those.
13. **Keeping the leader.** An entry for no clear difference names the leader by the counts in that
    entry. One that withdraws the headline that stayed names the leader by the journal's counts. The
    story then keeps that headline if it's a candidate. Finding the candidates that a withdrawal
    leaves is only tested. A win doesn't go by the fair rates, so the headline that led can still be
    retired.
14. **Rewording.** A rewording gives that headline the trimmed words, and leaves the other words,
    the shares, each standing, the trial's start and its result as they were. Its entry has no
    counts. It's refused exactly if the number is unknown, the words are blank or another headline
    that could go on the page has them, or they're listed as withdrawn and this headline isn't. No
    two headlines that could go on the page have the same words. That no other words get onto the
    withdrawn list, and that the counting goes on undisturbed, are only tested.
15. **Newest words.** New words for a headline that has a share get a new version, which is marked
    to go first, and needs publishing until it's confirmed. Other rewordings make no version. Each
    request has the words that the journal has for its version. That it's really sent first, and
    after a crash, is only tested.
16. **Answers.** Rule 6 says what's proved of this.
17. **Odd events.** That a control byte or a NaN costs no other event is only tested.

A restarted worker records a verdict only once it has read as far as any earlier counts that it
finds, or past both its own start and the trial's end. Finding those counts, and that the wait is no
longer than that, are only tested. It finds none in a counts.json that's missing or damaged.

The worker takes new counts for editors only when every counted view has had its waiting period on
every server that's waited for. Saving and reading them, the 10 s within which editors get them, and
keeping them when a trial ends, are only tested.

Recovery is only tested. Simulations kill the worker and the commands, cut the power, and fail the
disk and the network, mostly with one fault at a time. They check that the counts come out exact,
that a withdrawal which succeeded is obeyed from then on and isn't lost, that the pace and the limit
are kept, and that the page ends up with the newest shares and words. Other tests give the servers
wrong clocks and the publisher a rate limit, and suspend the worker. The limits above are the known
cases where a rule can still be broken.

The journal is checked at run time. Each entry has to be one that its story accepts, both when it's
written and when it's read.

## Size
test/load.py, with 20 servers and 8 million views that each came twice, took 13 s of CPU and 1.3 GB,
since a trial remembers its views' ids until it ends. The journal is never trimmed, and with 50,000
stories in it a command took 0.7 s. In test/report.py, `report` took 2 s for four headlines in
200,000 positions.
