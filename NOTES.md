# Notes

## Open questions
SPEC.md is a brief, so these were decided without the owner.

1. **How do the servers, the publisher and the editors reach the worker?** It polls each server and
   posts to the publisher over HTTP. Editors use the same command on the worker's machine. The
   formats are our own.
2. **What is "clear"?** A trial of equally good headlines should retire one in no more than about 1
   trial in 20, however often it's checked.
3. **What if a server goes silent?** Counting waits for it, since it may hold clicks, but only for a
   while. If every server is silent, nothing is counted, and no trial ends by itself until one
   answers.
4. **What if editors withdraw every headline of a story?** The withdrawal is obeyed, and the
   publisher is sent an empty list of shares.

## Rules that must always hold
1. A view counts once and earns at most one click, in whichever order they arrive.
2. A view that's still inside its waiting period never counts against a headline.
3. A headline that I withdrew is never sent out again, even after a crash.
4. A headline never loses just because it was shown in a worse position.
5. No more trials run at once than the limit allows.
6. The publisher is never called faster than its limit, and ends up with the newest shares.
7. Each trial ends with a winner, an editor's override or no clear difference.
