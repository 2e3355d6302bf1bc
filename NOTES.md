# Notes

## Rules that must always hold
1. I never see a reply before its parent, or a clear notice that the parent is missing.
2. An edit or a deletion never moves my reading position. Once I'm past a post's first page, no edit changes or moves the words on my page, or makes me miss or repeat a line.
3. Every post that was received is counted once: as shown, waiting, skipped or deleted.
4. No branch crowds out the others, not even the one that I favor. However many lone replies there are, they get one branch's share of the turns, and given an opening post, so do the replies to one missing post.
5. I get time to read each post, by its length, and nothing moves while I've paused. I get a page's full time once it's drawn, even if the terminal stalled first or the post was missing from the file, and an unfinished page gets the time of its longest text.
6. When I come back another day, I carry on where I stopped.
7. Nothing that a deleted post said stays on the screen.
8. A file that only grows gives the same events and bad lines, whether it was read all at once or as it grew, however its writes were split.
9. However often the file is replaced by a complete copy, its new posts, edits and deletions reach me.
10. Two numbers of different value are never taken for one id.
11. Catching up loses nothing: it changes only waiting posts, never the favorite's, and if it skipped any, undoing it at once leaves every post as it was.
12. A preview is always of a post that's waiting in the picked branch now, with its latest text. Looking at it changes no count, no turn and no page's time.

## Other rules
These are the ones that neither SPEC.md nor README.md gives.

### Posts and branches
- Of two posts with one id, the first stays. A post whose edit or deletion is all that has arrived is still missing.
- A deleted post counts as deleted even if it had been shown or skipped, and no later event brings it back.
- If a parent arrives late, its replies belong where they would have if it had come first.
- The lone replies under every opening post are one branch. It has no color, and is listed first among branches with as many waiting.
- An answer ends a reply's being lone even if it has since been skipped or deleted. The reply stays shown, waiting, skipped or deleted as it was.
- There's one favorite at a time. A star, pick or last skip on a branch goes wherever the post that heads it goes, as when branches join or a missing post turns out to be an opening post. One on "(lone replies)" stays there, even if every reply leaves.

### Quotes
- A reply has a quote of its parent, unless that's the post just above it. A parent that hasn't arrived, is waiting, was deleted or would close a loop gets a notice instead.
- A deep reply has a quote of its branch's first post too. If that's missing, it's the first reply on the way down from it.
- A skipped post is quoted in either place, marked "(skipped)", and still counts as skipped. If its own parent is unseen, a notice comes above it.
- Where the screen lacks room, the parent's quote and notice come first. A first post's quote is left out if its notice doesn't fit.

### Pages and time
- A page stays for the time that its words take, at six columns to a word, plus four words' time. A gap between words is one column, however wide it is, and a line break is none. The speed starts at 220 words a minute, and goes from 40 to 1,000.
- The quotes above a reply count among its words only if its parent was skipped, whatever became of its branch's first post. An edit to that parent then adds time as one to the reply does. Text that's replaced or deleted before it can be drawn adds none.
- The clock counts in tenths of a second, and stops while the viewer is suspended or held up. Nothing is released on a screen that's too small.
- A post that doesn't fit is read a page at a time. On another day, or after a resize that changes the page, it starts again from its top.
- While an edit waits, quotes of that post and its branch's name keep the old text too. There's no "edit waiting" if the post is already marked as edited and its latest edit is the text that I'm reading, as when a rewritten file repeats its edits.
- With a million posts, `c` and its undo each take under a second, and picking a branch under half a second.

### The file
- An event is taken as soon as it's whole, without waiting for a newline. A byte-order mark may start a line, but isn't white space between events. A bad line's warning counts bytes from the start of what was left.
- A file that's rewritten is read again from the top, and its events apply together once the end is reached. Ignored fields, and how the JSON is written, don't count as a change to its first event.
- With a file of 100 MB, what a copy adds shows within 10 seconds, and keys still answer. A change that keeps the length, more than 4 MB from the end, can take a second longer to be noticed for each 16 MB of the file. A copy that's written in place has to stay whole for about a third of a second.
- Only events edit or delete a post, so if a rewrite alone drops or changes one, its text stays until another day. Until then, an edit that I've seen replaced doesn't come back from a file that's cut short or half written, so long as it keeps its place among the file's events.
- If the file can't be read or the place can't be saved while the viewer runs, that's a warning, and it keeps trying.

### My place
- One viewer at a time may use a place. It's saved every 3 seconds and at the end.
- On another day, a post that I had read and that has gone from the file keeps its place under a notice, and is in no count. If I'm still on it when it returns, it's read from its top, unless it has been deleted. If I've moved on, it isn't released again.
- A place that this version has saved doesn't open in an older one. An older version's place opens, but needs `--restart` if that version passed over the first event's line as bad, and may need it if the file wrote a post's own id, or an id in its first event, with a fraction of zeros.
- In an older place, a star or a last skip on a reply goes wherever that reply goes. One on a post that was only called missing, such as 1.0, is on no branch, though picking the branch still brings back its skipped posts.
