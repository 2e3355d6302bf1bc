# Notes

## Rules that must always hold
1. I never see a reply before its parent, or a clear notice that the parent is missing.
2. An edit or a deletion never moves my reading position, and an unfinished page gets the time of its longest text.
3. Every post that was received is counted once: as shown, waiting, skipped or deleted.
4. No branch crowds out the others, not even the one that I favor. Given an opening post, the replies to one missing post are one branch.
5. I get time to read each post, by its length, and nothing moves while I've paused. I get a page's full time once it's drawn, even if the terminal stalled first, or the post that I'm on was missing from the file.
6. When I come back another day, I carry on where I stopped.
7. Once I'm past a post's first page, no edit changes or moves the words on my page, or makes me miss or repeat a line.
8. Nothing that a deleted post said stays on the screen.
9. A file that only grows gives the same events and bad lines, whether it was read all at once or as it grew, however its writes were split.
10. However many lone replies there are, they get only one branch's share of the turns.
11. Catching up loses nothing: it changes only waiting posts, never the favorite's, and if it skipped any, undoing it at once leaves every post as it was.
12. A preview is always of a post that's waiting in the picked branch now, with its latest text.
13. Looking at a preview changes no count, no turn and no page's time.
14. However often the file is replaced by a complete copy, its new posts, edits and deletions reach me.
15. Two numbers of different value are never taken for one id.

## Other rules
- A reply waits 5 seconds for a parent that hasn't arrived, and is then shown under a notice. If the parent arrives, its replies belong where they would have if it had come first. A post whose edit or deletion is all that has arrived is still missing.
- A reply that would close a loop of replies is shown as having a missing parent, and starts a branch of its own.
- A lone reply is a direct reply to an opening post, to which no answer has been received, not even one that's since been skipped or deleted. All of them, under every opening post, are one branch, "(lone replies)". It has no color, and is listed first among branches with as many waiting.
- At its first answer, a lone reply leaves and heads its own branch, still shown, waiting, skipped or deleted as it was.
- A past turn counts for the branch that its post is in now, so "(lone replies)" isn't charged for the turn of a reply that has since left it.
- A star, pick or last skip that I put on "(lone replies)" stays there, even if every reply leaves. One that I put on a reply's own branch, before its opening post arrived or in an older saved place, goes wherever that reply goes.
- If a missing post turns out to be an opening post, it keeps its star and its skip, and the replies that were in its branch don't.
- A reply is shown with a quote of its parent, unless that's the post just above it, and a deep reply with a quote of its branch's first post too. If that's missing, it's the first reply on the way down from it.
- A skipped post is quoted as a parent or a first post too, marked "(skipped)", and still counts as skipped. If its own parent is unseen, a notice comes above it. A first post's quote, skipped or shown, gets reading time only when the reply's parent was skipped.
- Where the screen lacks room, the parent's quote and notice come first. A first post's quote is left out if its notice doesn't fit.
- A page stays for the time that its words take, at six columns to a word, plus four words' time. A gap between words is one column, however wide it is, and a line break is none. The speed starts at 220 words a minute, and goes from 40 to 1,000.
- Apart from its post's return, only an edit adds to a page's time: one to its post, or to a skipped parent that's quoted above it. Text that's replaced or deleted before it can be drawn adds none.
- The clock counts in tenths of a second, and stops while the viewer is suspended or held up.
- While the terminal takes no output, the clock stops and the file isn't read. My place is still saved, and every key works, so I can pass over posts that haven't been drawn.
- A post that doesn't fit is read a page at a time. After a resize or on another day, it starts again from its top.
- If an edit adds pages to the newest post after its time has run out, the clock doesn't turn to them. `j` does, and the next post comes when it would have.
- ↑ from a post's top goes to the top of the one before, however many pages that has.
- Nothing is released on a screen smaller than 44 by 14. The list of branches needs 80 columns.
- A deleted post counts as deleted even if it had been shown or skipped. Its text and author disappear, and nothing brings them back.
- While an edit waits, quotes of that post and its branch's name keep the old text too. A key or a resize that leaves the page as it is leaves the edit waiting.
- There's no "edit waiting" if the post is already marked as edited and its latest edit is the text that I'm reading, as when a rewritten file repeats its edits.
- An edit or a deletion that comes before its post applies when the post arrives. Of two posts with one id, the first stays.
- There's one favorite at a time, and it follows its branch when branches join. Skipping covers what's waiting at that moment, and later replies take their turns as usual.
- `c` keeps the favorite's waiting posts and any waiting opening post. Of the other waiting posts, from the latest arrival to the earliest, it keeps each one unless its branch has three kept already, until twenty are kept. It skips the rest, and drops the pick.
- A `c` that skips anything is my last skip, and one that doesn't leaves the last skip as it was. With no pick, `u` brings back just those of its posts that are still skipped, whatever their branches are by then, and uses up the last skip even if there are none. With a pick, `u` brings back all of that branch's skipped posts.
- Undoing `s` brings back all of that branch's skipped posts, even those of an earlier `s` or `c`. With no pick and no last skip, `u` does that for the branch that I'm reading.
- A preview is of the picked branch's latest arrival that could be released now, so a reply isn't previewed while its parent is waiting, or during its own 5 seconds of waiting for a parent to arrive. In a chain of unread replies, it's of the oldest.
- A preview has no room for a quote, so it says "[Parent skipped]" if the parent was skipped, and "[Parent missing]" if that was deleted, hasn't arrived or would close a loop.
- If a preview's author and text don't both fit, the author is cut too, but not to less than half of the room.
- In an older place, a star or a last skip on a post that was only called missing, such as 1.0, is on no branch now. Picking the branch still brings back its skipped posts.
- A place that this version has saved doesn't open in an older one.
- With a million posts, `c` and its undo each take under a second, and picking a branch under half a second.
- An event is taken as soon as it's whole, without waiting for a newline. A byte-order mark may start a line, but isn't white space between events. A bad line's warning counts bytes from the start of what was left.
- If the file can't be read or the place can't be saved while the viewer runs, that's a warning, and it keeps trying.
- A file that's rewritten is read again from the top, and its events apply together once the end is reached. A change that keeps the length, more than 4 MB from the end, can take a second longer to be noticed for each 16 MB of the file.
- With a file of 100 MB, what a copy adds shows within 10 seconds, and keys still answer. A copy that's written in place has to stay whole for long enough to be read, which is about a third of a second.
- An edit that I've seen replaced doesn't come back if the file is cut short or half written, so long as it keeps its place among the file's events. On another day, the file is taken as it is.
- Only events edit or delete a post. If a rewrite alone drops or changes one, its old text stays until another day.
- If the file's first event has changed, it's taken for another conversation, and isn't read without `--restart`. Ignored fields, and how the JSON is written, don't count. A place needs `--restart` too if an older version saved it after passing over the first event's line as bad.
- A place belongs to the file's real path, and one viewer at a time may use it. It's saved every 3 seconds and at the end, with the speed, the favorite, the pause and the last skip.
- On another day, a post that you had read and that has gone from the file keeps its place under a notice, and is in no count. If I'm still on it when it returns, it's read from its top with each page's full time, unless it has been deleted. If I've moved on, it isn't released again.
