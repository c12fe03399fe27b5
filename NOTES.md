# Notes

## Open questions
SPEC.md is a brief, so these were decided without the owner.

1. **How do the servers, the publisher and the editors reach the worker?** It polls each server and
   posts to the publisher over HTTP. Editors use the same command on the worker's machine. The
   formats are our own.
2. **What is "clear"?** A trial of equally good headlines should retire one in no more than about 1
   trial in 20, however often it's checked.
3. **What if a server goes silent?** Counting waits for it, since it may hold clicks, but only for a
   while. After that a trial is decided without its views and clicks, and `status` says so. If
   every server is silent, nothing is counted, and no trial ends by itself until one answers. The
   alternative is to wait for good.
4. **What if editors withdraw every headline of a story?** The withdrawal is obeyed, and the
   publisher is sent an empty list of shares.
6. **Can the journal be trusted to be whole?** A withdrawal is lost without warning, and its
   headline sent again, if the worker is started on an older copy of the journal, or if its last
   lines are cut off or zeroed, which looks like a crash. The same can follow from three faults in a
   row: a writer is killed before its sync, the next sync fails, and the power is cut. The
   alternatives are a second record of the withdrawals, or copying the whole journal for each.
7. **Should Retry-After outlast a restart?** It doesn't, so each restart may send one request too
   early. Saving it would let one answer hold back every withdrawal for up to a day.
8. **May the publisher act on a request that timed out, or whose worker was killed?** If so, a
   withdrawn headline can reach the page after `withdraw` succeeds, until the next version replaces
   it. The alternative is for `withdraw` to wait for that version, which needs a running worker.
10. **How exact are the servers' clocks?** Their stamps are believed. So a clock that's ahead can
    put up to a minute of views from before the split, all of one headline, into the trial. The
    alternative is to ignore each trial's first minute.
11. **Are headlines that only look alike the same?** No. An é that's written in two ways makes two
    headlines, and withdrawing one leaves the other. A headline of invisible characters isn't blank.

## Rules that must always hold
1. A view counts once and earns at most one click, in whichever order they arrive.
2. A view that's still inside its waiting period never counts against a headline.
3. A headline that I withdrew is never sent out again, even after a crash.
4. A headline never loses just because it was shown in a worse position.
5. No more trials run at once than the limit allows.
6. The publisher is never called faster than its limit, and ends up with the newest shares.
7. Each trial ends with a winner, an editor's override or no clear difference.
8. A story that the publisher has never accepted is never given a slot.
9. Once `cancel` succeeds, none of that story's headlines is sent again, even after a crash.
10. A verdict that was made without a server always says so.

## Other rules
- A queued story shows its first headline that wasn't withdrawn. It gets a slot only once the
  publisher has accepted some version of its shares, and of those stories, the one submitted first
  goes first. One that's passed over keeps its place. A slot that an older journal gave stands.
- A trial's views count from when the publisher accepts its split. Its slot is freed when the
  publisher accepts its ending. A 404 or 410 counts as accepting an empty list of shares, however
  the list came to be empty, and as a failure for any other list.
- With no clear difference, the first headline that's still in the trial stays.
- If withdrawals leave one contender, or remove the headline that a trial ended with, that's an
  editor's override. The first remaining contender stays, or else the first retired headline.
- An override may choose a retired headline, but not a withdrawn one.
- A story can be submitted once. It needs two or more headlines, which are trimmed and can't be
  blank or identical. A withdrawal applies to that story alone.
- A withdrawal reaches the page with the worker's next request, so not while the worker is stopped.
  If `withdraw` can't tell within 30 s that the worker's request has ended, it exits with 3, and the
  withdrawal still stands. `cancel` does the same, and no request has only some of the headlines
  gone because of it. Both commands may be repeated.
- Withdrawals and overrides are published first. A request that fails is sent again with the newest
  shares, and no sooner than the publisher's Retry-After. After a 429 the story keeps its place in
  line. After any other failure it goes to the back, and if it was an editor's decision, the story
  that has waited longest gets one turn.
- Of two views with one id, the first to arrive counts. A click that's stamped up to two minutes
  before its view counts, and an earlier one may. One that's stamped at or after the end of the
  waiting period doesn't.
- A malformed event is skipped and logged, and so is one whose view id isn't valid text or has
  U+FFFD. A stray byte or a NaN in a field that we don't read does no harm.
- A server is treated as silent if its clock is over a minute ahead, or its page isn't JSON in some
  other way. One failed request uses at most 11 s of `--patience`. A server that was left out is
  waited for again as soon as it answers, and a trial then gets no verdict until that server has
  been read as far as the trial had counted. The log numbers servers in the order of their `--server`
  options.
- `status` lists each server that a story was judged without once, lowest first, by its number in
  the run that gave the verdict. One that was back before the verdict gets no line, and nor does a
  verdict in an older journal.
- A restart applies its options to the running trials too, but a lower `--max-trials` stops none.
- A damaged journal stops every command until someone mends it. Only a last line that a crash cut
  short is dropped, and not one that just lacks its newline. Every command, even `status`, needs
  permission to write the journal.
