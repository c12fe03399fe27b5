# Notes

## Rules that must always hold
The owner has accepted the limits on these that README.md lists.

1. A view counts once and earns at most one click, in whichever order they arrive.
2. A view that's still inside its waiting period never counts against a headline.
3. Once `withdraw` or `cancel` succeeds, a headline that it withdrew is never sent again, even after
   a crash.
4. A headline never loses just because it was shown in a worse position, and a candidate never leads
   if another has a higher click rate in every position where both were seen.
5. No more trials run at once than the limit allows, and a story that the publisher has never
   accepted is never given a slot.
6. The publisher is never called faster than its limit, and a status whose headers arrived is always
   acted on, as is its Retry-After. Even after a crash, each story's newest shares and words, or a
   canceled story's empty list, are sent until the publisher accepts them.
7. Each trial ends with a winner, an editor's override or no clear difference, except that while
   every server is silent, no trial ends by itself. After that, only an editor's command changes the
   headline that stays: not later counts, a restart or an upgrade.
8. A verdict that was made without a server always says so.
9. Whenever the program chooses a headline to keep, it's the leader, if there is one, by the counts
   that `report` then shows.
10. Rewording changes only a headline's words: never its counts, the shares or the trial's result.
11. A control byte in an event's text, or a NaN as a value, never costs us another event.

## Other rules

### Stories and commands
- A story can be submitted once. It needs two or more headlines, which are trimmed and can't be
  blank or identical. Headlines that only look alike are different, such as those with an é written
  in two ways, and one of invisible characters isn't blank.
- A withdrawal applies to that story alone. If it takes the last headline, the publisher is sent an
  empty list of shares. If it leaves one headline in the trial, or removes the one that stays,
  that's an editor's override.
- An override may choose a retired headline, but not a withdrawn one.
- A withdrawn headline can be reworded, and stays withdrawn. The words that it had when it was
  withdrawn, and any that it has had since, are refused for the story's headlines that aren't
  withdrawn, with "that headline was withdrawn". Words that were replaced before then are free.
- `withdraw` and `cancel` wait for a request that's under way, and may be repeated. If they can't
  tell within 30 s that it has ended, they exit with 3, and the withdrawal still stands. `reword`
  doesn't wait, so that request may still have the old words.
- A damaged journal stops every command until someone mends it. Only a last line that a crash cut
  short is dropped, and not one that just lacks its newline. Every command, even `status`, needs
  permission to write the journal.

### Slots and publishing
- A queued story shows its first headline that wasn't withdrawn. Of the stories that the publisher
  has accepted in any version, the one submitted first gets the next slot. One that's passed over
  keeps its place. A slot that an older journal gave stands.
- A trial's views count from when the publisher accepts its split. Its slot is freed when the
  publisher accepts its ending. Both hold even if a headline was reworded while that request was
  under way.
- A 404 or 410 counts as accepting an empty list however it came to be empty, and as a failure for
  any other list.
- Withdrawals, cancels and overrides are published first, but not while the worker is stopped. After
  a 429 a story keeps its place in line. After any other failure it goes to the back, and if it was
  an editor's decision, the story that has waited longest gets one turn.
- A Retry-After is obeyed for up to a day, even if it comes with a 2xx.
- A restart applies its options to the running trials too, but a lower `--max-trials` stops none.

### Events and servers
- Of two views with one id, the first to arrive counts. A click that's stamped up to two minutes
  before its view counts, and an earlier one may. One that's stamped at or after the end of the
  waiting period doesn't.
- A malformed event is skipped and logged, and so is one whose view id isn't valid text or has
  U+FFFD. A raw control byte in a text is read as if it had been escaped, and a NaN or an infinity
  as null.
- A server is treated as silent if its `until` doesn't move forward, its clock is over a minute
  ahead, or its page is refused. One failed request uses at most 11 s of `--patience`.
- Silence counts in full across another server's steps, if they're shorter than `--patience`. Of a
  longer pause, only the request that ends it counts. A server is left out only when a request to
  it fails or brings nothing new, so one that's back by the other's next step isn't.
- Servers are numbered in the order of their `--server` options. `status` lists each that a story
  was judged without once, lowest first, by its number in the run that gave the verdict. One that
  was back before the verdict gets no line, and nor does a verdict in an older journal.

### Verdicts and counts
- A difference is clear enough that equally good headlines retire one of their number in no more
  than about 1 trial in 20, however often it's checked.
- A server that was left out is waited for as soon as it answers. It has caught up once it has been
  read as far as the trial had counted.
- A restarted worker has caught up once it has read as far as the counts that `report` shows, or up
  to the time of a verdict in an older journal. Its own counts then replace them, even if they're
  smaller because a server is left out or the options have changed.
- If reading counts.json fails or takes over 1 s, a restarted worker's verdicts wait until it has
  read up to its own start, and it leaves the file alone. A file that's read but is damaged counts
  as missing, so they wait only for the last verdict's counts, and the worker replaces it.
- If a wrong clock dated the earlier counts in the future, verdicts wait no longer than until the
  worker has read both to its own start and to the trial's end, so that the trial still ends.
- Trouble with counts.json changes no exit code. If the worker can't save newer counts, it logs
  that, and the last that were saved serve.
- A verdict keeps the counts that it rests on, and a command that ends a trial keeps those that
  `report` had just then. Nothing is added later.
- "counted at" stands still while the counting does, as when a silent server is waited for.
- A view of a headline number that the story doesn't have isn't a counted view for `report`.
