# Reviews

## 2027-01-09, of 4504ea0
I ran the built program against pretend servers and a pretend publisher, over real HTTP.

These held up:
- Two runs of 8 stories, each with 14 restarts, 8 editors rewording and withdrawing at once,
  repeated and shuffled events, and servers and a publisher that often failed. All 51 sets of counts
  in the journals matched a separate model. No withdrawn headline was sent, the limit on trials was
  kept, and the page ended up with the newest words.
- A publisher that redirects, drops connections or is slow. Events with deep nesting, NaN, huge
  numbers or half an emoji. Odd headlines, ids, numbers and options. 60 headlines in 20 positions.
- A folder reached through a link, a second worker, and a journal that's locked for 15 s, edited or
  replaced while in use.

### Bugs, worst first
1. **One stray control byte in a field that isn't read shuts its server out, and the worse headline
   wins.**
   - Input: `run --wait 1s --duration 4s --patience 3s`, with two servers. Server 1 has 1,000 views
     of each of two headlines, and 100 clicks for headline 1. Server 2 has headline 2's 300
     clicks. One of those also has `"agent":"a?b"`, where `?` is the raw byte 0x01.
   - Right: "headline 2 won", as it is when the byte is 0xE9. NOTES.md says "A stray byte or a NaN
     in a field that we don't read does no harm." Its words about a page that "isn't JSON in some
     other way" leave that standing.
   - Seen: `server 2: can't read events: must be JSON`, and the server was never read past that
     event. Then "headline 1 won", "judged without server 2", with 0 of 1000 clicked for headline 2.
     A raw tab or NUL blocks a server too. With only that server, the trial ran on past its time,
     with nothing counted.
2. **A dead server holds up every trial for many times `--patience`, if the other's `until` moves in
   steps.**
   - Input: `run --wait 1s --duration 2s --patience 30s`, with one story and two servers. Server 2
     always answers 500. Server 1 answers at once, with the present rounded down to 10 s as its
     `until`, as one that writes its log in batches would.
   - Right: server 2 is left out after about 30 s, and the trial ends. README.md says "A server
     that's silent for longer than `--patience` is left out", and that the option is "how long a
     silent server holds up the counting". Server 1 keeps moving forward, and is never more than
     10 s behind, so this isn't an outage of every server.
   - Seen: the verdict came after 337 s. With steps of 5 s it took 156 s, with 2 s it took 58 s, and
     with none 30 s. At that rate, the default of 5 minutes becomes nearly an hour.
3. **A restarted worker doesn't wait if counts.json is damaged, and gives the win that the last
   ticket complained of.**
   - Input: `run --wait 1s --duration 60s`. Each of two headlines gets 1,000 views, with 200 and 50
     clicks, and 3 s later 1,000 more, with 50 and 220. The worker gets them all in one page, and
     `report` shows headline 2 leading, by 270 to 250. Stop the worker, cut counts.json to 40 bytes,
     and start it again, with the server now giving 500 ms of events in each page.
   - Right: no verdict, as when the file is whole. NOTES.md says "If a restarted worker can't read
     counts.json, its verdicts wait until it has read up to its own start", and `report` says of
     this file "can't read the fresh counts".
   - Seen: "headline 1 won", on the first 1,000 views of each. The worker's log didn't mention the
     file. The same happens if the file is deleted, for which NOTES.md has no rule.
4. **A headline that isn't UTF-8 is accepted, and reaches the page with a character that nobody
   typed.**
   - Input: `reword s 1 $'Caf\xe9 closes'` on a queued story, as from a script that reads a Latin-1
     file, and then `run`. `submit` does the same.
   - Right: a refusal, since these bytes can't be published as they were given.
   - Seen: exit code 0 and no message. The publisher was sent "Caf", the private-use character
     U+10FEE9, and " closes". `status` shows U+FFFD there.

### For the owner to decide
I saw each of these. They follow the written rules, but could hurt.
- **Should a verdict say that events were skipped?** In bug 1's trial, I gave server 2's clicks a
  fractional `at` in place of the stray byte. `status` said "headline 1 won", with no warning. Only
  the log had "skipped 300 malformed events".
- **Should a 404 from a mistyped `--publisher` count as accepting a `cancel`?** I ran the worker
  with a wrong path, and canceled a running story. "(not published yet)" went, and with the path put
  right the empty list was never sent. Both headlines stayed on the page. Canceling again makes no
  new version.
- **Should one story's Retry-After hold up every withdrawal?** One story got a 503 with
  `Retry-After: 3600`. `withdraw` on another then succeeded, but nothing was sent in the 20 s that I
  waited. A restart sent it at once, and also sent the first story again, too early.
- **May the leader lose?** Headline 1 had 1,400 of 2,000 clicked in one position and 600 of 2,000 in
  another. Headline 2 had 600 of 2,000 and 13,600 of 20,000. By those counts `report` says that
  headline 1 leads, 50% to 49%, but the worker's verdict is "headline 2 won". Rule 13 holds only
  because there's no leader once one candidate is left.
- **Should a look-alike of a withdrawn headline be refused?** After "Café shut" was withdrawn,
  `reword` gave another headline those words with the é written as two characters. It also took a
  lone zero-width space as a headline.
- **The limits in README.md, which you've accepted, are as it says.** Cutting 3 bytes off the
  journal silently undid a withdrawal, and the headline was sent again. A slow publisher acted on a
  headline 2 s after `withdraw` succeeded. With a server's clock 30 s ahead, a restart counted 1,000
  views from before the split. With every server silent, the trial didn't end.
