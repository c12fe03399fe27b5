# headlines
Runs headline trials for a news site. Editors submit several headlines for a story. A worker splits
the story's traffic equally among them, reads views and clicks from many servers, compares the
headlines within each page position and retires clear losers. Each trial ends with a winner, an
editor's override or no clear difference.

## Try it
Build it with `stet release -o out/headlines`. demo/site.py is a pretend site that prints the shares
it's sent, and this trial takes about half a minute there.

    python3 demo/site.py &
    out/headlines submit storm "Severe weather may affect the region's schools" "No school today"
    out/headlines run --wait 3s --publisher http://127.0.0.1:8700 \
      --server http://127.0.0.1:8700/east --server http://127.0.0.1:8700/west &
    sleep 30; out/headlines status storm
    out/headlines withdraw storm 2

| Command | What it does |
|-|-|
| `submit STORY HEADLINE...` | Queues a trial. Headlines are numbered from 1 |
| `withdraw STORY NUMBER` | Takes a headline out for good. Once this returns, it's never sent again |
| `override STORY NUMBER` | Ends the trial with that headline, or replaces its result |
| `status [STORY]` | Shows every story, or one with the counts as of its last verdict |
| `run` | Runs the worker. Stop it with any signal, and the next run carries on |

All of them share a journal in the folder `--dir`, which is trials/ by default. The exit code is 1
for a refusal, 2 for a bad option and 3 for trouble with the files. `run` has these options too:

| Option | Default | Meaning |
|-|-|-|
| `--max-trials` | 4 | How many trials run at once |
| `--wait` | 2m | How long after a view its click counts. The view isn't counted until then |
| `--duration` | 30m | How long a trial takes views before it admits to no clear difference |
| `--pace` | 2s | The least time between two requests to the publisher |
| `--patience` | 5m | How long a silent server holds up the counting |

## What the site provides
**Each server** answers `GET /events?from=TIME`, where times are milliseconds since 1970:

    {"until": 1800000005000, "more": false, "events": [
      {"type": "view", "story": "storm", "view": "k7", "at": 1800000001000, "headline": 2, "position": 1},
      {"type": "click", "story": "storm", "view": "j4", "at": 1800000004000}]}

That has to be every event stamped from `from` up to, but not including, `until`, which is normally
the present. To stay under 16 MB, give an earlier `until` and set `more`. A view's id is unique in
its story. Events may be repeated, and a click may be on another server than its view. A restarted
worker asks again from the start of its oldest running trial.

**The publisher** takes `POST /shares`, with `PUBLISHER_TOKEN` as a bearer token if that's set:

    {"story": "storm", "version": 3, "shares": [{"headline": 2, "text": "No school today", "share": 1}]}

It has to keep each story's highest version, and answer 2xx even to an older or repeated one.

## What's proved
- A view's id adds one view and at most one click to the counts. The first view and the earliest
  click for an id are kept, in whichever order they arrive.
- A view isn't counted before the ledger has been settled past its waiting period. The time that
  it's settled to is never ahead of the clock, or of a server that's still waited for. That the
  worker connects these two, and that every due view does get counted, is only tested.
- Any of a story's headlines can be withdrawn, nothing undoes that, and an update that's built from
  the story never has it. That the worker builds each request from the latest journal is only tested.
- A queued story is picked for a slot exactly when fewer than the limit are taken, and only a story
  with a slot has its traffic split. That nothing else admits a story is only tested.

The rest is only tested: the statistics, the outcomes, the pace, and recovery from kills, power cuts
and network faults, which are simulated.

## Size
test/load.py, with 20 servers and 8 million views that each came twice, took 17 s of CPU and 1.3 GB,
since a trial remembers its views' ids until it ends. The journal is never trimmed, and with 50,000
stories in it a command took 0.7 s.
