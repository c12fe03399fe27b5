# Reviews

## 2027-01-09, of 4504ea0
I ran the built program against pretend servers and a pretend publisher, over real HTTP.

These held up:
- Two runs of 8 stories, each with 14 restarts, 8 editors rewording and withdrawing at once,
  repeated and shuffled events, and servers and a publisher that often failed. All 51 sets of counts
  in the journals matched a separate model. No withdrawn headline was sent, the limit on trials was
  kept, and the page ended up with the newest words.
- A publisher that redirects, drops connections or is slow. Events with deep nesting, NaN, huge
  numbers or half an emoji. Odd headlines, ids, numbers and options. 60 headlines in 20 positions.
- A folder reached through a link, a second worker, and a journal that's locked for 15 s, edited or
  replaced while in use.

### Bugs, worst first
1. **One stray control byte in a field that isn't read shuts its server out, and the worse headline
   wins.**
   - Input: `run --wait 1s --duration 4s --patience 3s`, with two servers. Server 1 has 1,000 views
     of each of two headlines, and 100 clicks for headline 1. Server 2 has headline 2's 300
     clicks. One of those also has `"agent":"a?b"`, where `?` is the raw byte 0x01.
   - Right: "headline 2 won", as it is when the byte is 0xE9. NOTES.md says "A stray byte or a NaN
     in a field that we don't read does no harm." Its words about a page that "isn't JSON in some
     other way" leave that standing.
   - Seen: `server 2: can't read events: must be JSON`, and the server was never read past that
     event. Then "headline 1 won", "judged without server 2", with 0 of 1000 clicked for headline 2.
     A raw tab or NUL blocks a server too. With only that server, the trial ran on past its time,
     with nothing counted.
2. **A dead server holds up every trial for many times `--patience`, if the other's `until` moves in
   steps.**
   - Input: `run --wait 1s --duration 2s --patience 30s`, with one story and two servers. Server 2
     always answers 500. Server 1 answers at once, with the present rounded down to 10 s as its
     `until`, as one that writes its log in batches would.
   - Right: server 2 is left out after about 30 s, and the trial ends. README.md says "A server
     that's silent for longer than `--patience` is left out", and that the option is "how long a
     silent server holds up the counting". Server 1 keeps moving forward, and is never more than
     10 s behind, so this isn't an outage of every server.
   - Seen: the verdict came after 337 s. With steps of 5 s it took 156 s, with 2 s it took 58 s, and
     with none 30 s. At that rate, the default of 5 minutes becomes nearly an hour.
3. **A restarted worker doesn't wait if counts.json is damaged, and gives the win that the last
   ticket complained of.**
   - Input: `run --wait 1s --duration 60s`. Each of two headlines gets 1,000 views, with 200 and 50
     clicks, and 3 s later 1,000 more, with 50 and 220. The worker gets them all in one page, and
     `report` shows headline 2 leading, by 270 to 250. Stop the worker, cut counts.json to 40 bytes,
     and start it again, with the server now giving 500 ms of events in each page.
   - Right: no verdict, as when the file is whole. NOTES.md says "If a restarted worker can't read
     counts.json, its verdicts wait until it has read up to its own start", and `report` says of
     this file "can't read the fresh counts".
   - Seen: "headline 1 won", on the first 1,000 views of each. The worker's log didn't mention the
     file. The same happens if the file is deleted, for which NOTES.md has no rule.
4. **A headline that isn't UTF-8 is accepted, and reaches the page with a character that nobody
   typed.**
   - Input: `reword s 1 $'Caf\xe9 closes'` on a queued story, as from a script that reads a Latin-1
     file, and then `run`. `submit` does the same.
   - Right: a refusal, since these bytes can't be published as they were given.
   - Seen: exit code 0 and no message. The publisher was sent "Caf", the private-use character
     U+10FEE9, and " closes". `status` shows U+FFFD there.

### For the owner to decide
I saw each of these. They follow the written rules, but could hurt.
- **Should a verdict say that events were skipped?** In bug 1's trial, I gave server 2's clicks a
  fractional `at` in place of the stray byte. `status` said "headline 1 won", with no warning. Only
  the log had "skipped 300 malformed events".
- **Should a 404 from a mistyped `--publisher` count as accepting a `cancel`?** I ran the worker
  with a wrong path, and canceled a running story. "(not published yet)" went, and with the path put
  right the empty list was never sent. Both headlines stayed on the page. Canceling again makes no
  new version.
- **Should one story's Retry-After hold up every withdrawal?** One story got a 503 with
  `Retry-After: 3600`. `withdraw` on another then succeeded, but nothing was sent in the 20 s that I
  waited. A restart sent it at once, and also sent the first story again, too early.
- **May the leader lose?** Headline 1 had 1,400 of 2,000 clicked in one position and 600 of 2,000 in
  another. Headline 2 had 600 of 2,000 and 13,600 of 20,000. By those counts `report` says that
  headline 1 leads, 50% to 49%, but the worker's verdict is "headline 2 won". Rule 13 holds only
  because there's no leader once one candidate is left.
- **Should a look-alike of a withdrawn headline be refused?** After "Café shut" was withdrawn,
  `reword` gave another headline those words with the é written as two characters. It also took a
  lone zero-width space as a headline.
- **The limits in README.md, which you've accepted, are as it says.** Cutting 3 bytes off the
  journal silently undid a withdrawal, and the headline was sent again. A slow publisher acted on a
  headline 2 s after `withdraw` succeeded. With a server's clock 30 s ahead, a restart counted 1,000
  views from before the split. With every server silent, the trial didn't end.

## 2027-01-09, of 1fddb66
The code is the same as in the review above, so that one's bugs are still open. I ran the built
program against pretend servers and a pretend publisher, on what that review didn't try.

These held up:
- Upgrades. Four earlier builds each ran 24 stories, with withdrawals, overrides and a failing
  publisher. This build showed the same `status` in all 864 comparisons, and finished their trials.
- Size. The counts were exact with 300 servers, and with 400 that each had a 14 MB page of backlog,
  which took 1.9 GB. With a 368 MB journal, a command took 0.8 s.
- Pages that are gzipped, chunked, or have a byte-order mark or repeated names. A publisher that
  answers 103, 202 or 204, or gives Retry-After as a date. The token wasn't sent to any server.
- A `withdraw` whose write is cut off at each byte, 30 `submit`s at once into a new folder,
  withdrawals while the publisher hangs, and six signals to a busy worker.
- Odd story ids and 64-bit positions across a restart, and durations of centuries.

### Bugs, worst first
1. **With some HTTPS publishers, a 200 never counts and a 429's Retry-After is ignored.**
   - Input: `submit s A B`, and `run` with the default pace and an https `--publisher`, trusted by
     `SSL_CERT_FILE`. It's Python's `http.server` behind `ssl`, and answers with just
     `send_response(200)` and `end_headers()`. So it gives no Content-Length, and closes without
     TLS's close_notify. curl reports 200 and exits with 0. In a second run, it answers 429 with
     `Retry-After: 60`.
   - Right: the trial starts, and the 429 is followed by 60 s with no request. README.md asks the
     publisher only for a status, and says that "a version is confirmed exactly when the publisher
     answers 2xx". NOTES.md says that a request is sent again "no sooner than the publisher's
     Retry-After". Both hold for such answers over plain HTTP, or with close_notify.
   - Seen: 10 requests in 21 s, in both runs. The story stayed "queued (not published yet)", so no
     trial can ever start. The log says "not published, and will be sent again: responded with 200,
     but its body only ended because the connection closed".
   - Over plain HTTP, a 200, 429 or 503 whose body is cut short is treated in the same way, though
     all of its headers arrived. So is a 429 whose body stalls.
2. **A NaN in a field that isn't read shuts its server out if it's written `nan`, `-nan` or `-NaN`,
   and the worse headline wins.**
   - Input: the trial in bug 1 of the review above, with `"score":nan` in one of server 2's clicks
     in place of the stray byte. C's `printf` writes `nan` and `-nan`, and Python's `str` `nan`.
   - Right: "headline 2 won", as it is with `"score":NaN`. NOTES.md says that "a NaN in a field that
     we don't read does no harm", and names no spelling.
   - Seen: `server 2: can't read events: must be JSON`, and the server was never read past that
     event. Then "headline 1 won", "judged without server 2", with 0 of 1000 clicked for headline 2.

### For the owner to decide
I saw each of these. They follow the written rules, or fall outside them, but could hurt.
- **Should a server whose `until` goes back be reported?** Server 2's clock was 8 s ahead, well
  within the minute allowed, and was then put right. The 300 clicks for headline 2 that it stamped
  just afterward were never asked for. "headline 1 won", by 100 to 0, with no warning in `status` or
  the log. The server did break its word, since its earlier `until` had covered that time.
- **Should a withdrawal work after an older journal is restored?** I put back a copy from before one
  `reword`, restarted the worker, and only then withdrew a headline. That reused version 3, which
  the publisher rightly ignored. `status` showed it as withdrawn and published, but it stayed on the
  page. The limit in README.md warns only of losing the withdrawals that the copy lacks.
- **Should a story whose split is rejected keep its slot?** The publisher answered 422 to any
  headline over 80 characters. Four stories had a short first headline and a long second one. Each
  was accepted while queued, took a slot, and was still "starting" after 30 s, with a `--duration`
  of 2 s. A good story behind them stayed queued.
- **May a withdrawn winner give way to the clear loser?** Headline 1 was retired early, with 10%
  clicked against headline 2's 20%. Then the story aged, clicks fell, and headline 2 got 2% until
  headline 3 won. On `withdraw s 3`, headline 1 went up, with a fair rate of 10% against 5%. Fair
  rates allow for position, but compare retired headlines over different times.
- **Should README.md give the time limits, or should they be options?** A publisher that always
  answered 200 after 5.5 s never had a story accepted. A server that always answered after 10.5 s
  was left out, and the worse headline won without it.
- **Should `"events": null` mean no events?** Go writes an empty list that way. Such a server counts
  as silent whenever it's quiet. As the only server, it sent 2,000 views and then went quiet. None
  was counted, and the trial didn't end. A page with `"more": null` is refused too.
