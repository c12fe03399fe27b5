# Notes

## Rules that must always hold
The owner has accepted the limits on these that README.md lists.

1. A view counts once and earns at most one click, in whichever order they arrive.
2. A view that's still inside its waiting period never counts against a headline.
3. A headline that I withdrew is never sent out again, even after a crash.
4. A headline never loses just because it was shown in a worse position.
5. No more trials run at once than the limit allows.
6. The publisher is never called faster than its limit, and ends up with the newest shares.
7. Each trial ends with a winner, an editor's override or no clear difference, except that while
   every server is silent, no trial ends by itself.
8. A story that the publisher has never accepted is never given a slot.
9. Once `cancel` succeeds, none of that story's headlines is sent again, and the publisher is sent
   its empty list until it accepts it, even after a crash.
10. A verdict that was made without a server always says so.
11. A candidate never leads if another has a higher click rate in every position where both were
    seen.
12. Once a trial has ended, only an editor's command changes the headline that stays: not later
    counts, a restart or an upgrade.
13. Whenever the program chooses a headline to keep, it's the leader, if there is one, by the counts
    that `report` then shows.
14. Rewording changes only a headline's words: never its counts, the shares or the trial's result.
15. The page ends up with the newest words, even after a crash.
16. A status whose headers arrived is always acted on, and so is its Retry-After.
17. A control byte in an event's text, or a NaN as a value, never costs us another event.

## Other rules
- Editors use the command on the worker's machine.
- A difference is clear enough that equally good headlines retire one of their number in no more
  than about 1 trial in 20, however often it's checked.
- A queued story shows its first headline that wasn't withdrawn. It gets a slot only once the
  publisher has accepted some version of its shares, and of those stories, the one submitted first
  goes first. One that's passed over keeps its place. A slot that an older journal gave stands.
- A trial's views count from when the publisher accepts its split. Its slot is freed when the
  publisher accepts its ending. Both hold even if a headline was reworded while that request was
  under way. A 404 or 410 counts as accepting an empty list of shares, however the list came to be
  empty, and as a failure for any other list.
- With no clear difference, the leader stays, or the first candidate if there's no leader.
- If withdrawals leave one contender, or remove the headline that stays, that's an editor's
  override. The leader of the remaining candidates stays, or else the first of them.
- A server that was left out is waited for as soon as it answers. A trial gets no verdict and no new
  counts until that server has been read as far as the trial had counted.
- A restarted worker gives a trial no verdict until it has caught up, which is once it has read as
  far as the counts that `report` shows, or up to the time of a verdict in an older journal. Its own
  counts then replace them, even if they're smaller because a server is left out or the options have
  changed. A verdict always keeps the counts that it rests on.
- If reading counts.json fails or takes over 1 s, a restarted worker's verdicts wait until it has
  read up to its own start, and it leaves the file alone. A file that's read but is damaged counts
  as missing, so they wait only for the last verdict's counts, and the worker replaces it.
- If a wrong clock dated the earlier counts in the future, verdicts wait no longer than until the
  worker has read both to its own start and to the trial's end, so that the trial still ends.
- "counted at" stands still while the counting does, as when a silent server is waited for.
- A command that ends a trial keeps the counts that `report` had just then. Nothing is added later.
- Trouble with the fresh counts is logged, and changes no exit code. The last verdict's counts serve
  if they can't be read, and the last that were saved if newer ones can't be saved.
- A view of a headline number that the story doesn't have isn't a counted view for `report`.
- Withdrawing every headline is obeyed, and the publisher is sent an empty list of shares.
- An override may choose a retired headline, but not a withdrawn one.
- A story can be submitted once. It needs two or more headlines, which are trimmed and can't be
  blank or identical. A withdrawal applies to that story alone.
- A withdrawn headline can be reworded, and stays withdrawn. The words that it had when it was
  withdrawn, and any that it has had since, are refused for the story's headlines that aren't
  withdrawn, with "that headline was withdrawn". Words that were replaced before then are free.
- `reword` doesn't wait for the worker, so a request that's under way may still have the old words.
- Headlines that only look alike are different. An é that's written in two ways makes two headlines,
  and withdrawing one leaves the other. A headline of invisible characters isn't blank.
- A withdrawal reaches the page with the worker's next request, so not while the worker is stopped.
  If `withdraw` can't tell within 30 s that the worker's request has ended, it exits with 3, and the
  withdrawal still stands. `cancel` does the same, and no request has only some of the headlines
  gone because of it. Both commands may be repeated.
- Withdrawals, cancels, overrides and new words for a headline that has a share are published first.
  A request that fails is sent again with the newest shares. After a 429 the story keeps its place
  in line. After any other failure it goes to the back, and if it was an editor's decision, the
  story that has waited longest gets one turn.
- A Retry-After holds up every story's requests, for up to a day, even if it comes with a 2xx.
- Of two views with one id, the first to arrive counts. A click that's stamped up to two minutes
  before its view counts, and an earlier one may. One that's stamped at or after the end of the
  waiting period doesn't.
- A malformed event is skipped and logged, and so is one whose view id isn't valid text or has
  U+FFFD. A raw control byte in a text is read as if it had been escaped, and a NaN or an infinity
  as null. A stray byte in a field that we don't read does no harm.
- A server is treated as silent if its `until` doesn't move forward, its clock is over a minute
  ahead, or its page is refused. One failed request uses at most 11 s of `--patience`. The log
  numbers servers in the order of their `--server` options.
- Silence counts in full across another server's steps, if they're shorter than `--patience`. Of a
  longer pause, only the request that ends it counts. A server is left out only when a request to
  it fails or brings nothing new, so one that's back by the other's next step isn't.
- `status` lists each server that a story was judged without once, lowest first, by its number in
  the run that gave the verdict. One that was back before the verdict gets no line, and nor does a
  verdict in an older journal.
- A restart applies its options to the running trials too, but a lower `--max-trials` stops none.
- A damaged journal stops every command until someone mends it. Only a last line that a crash cut
  short is dropped, and not one that just lacks its newline. Every command, even `status`, needs
  permission to write the journal.
