# Notes

## Rules that must always hold
1. I never see a reply before its parent, or a clear notice that the parent is missing.
2. An edit or a deletion never moves my reading position.
3. Every post that was received is counted once: as shown, waiting, skipped or deleted.
4. No branch crowds out the others, not even the one that I favor.
5. I get time to read each post, by its length, and nothing moves while I've paused.
6. When I come back another day, I carry on where I stopped.
7. Once I'm past a post's first page, no edit changes or moves the words on my page, or makes me miss or repeat a line.
8. Nothing that a deleted post said stays on the screen.

## Other rules
- A reply waits 5 seconds for a parent that hasn't arrived, and is then shown under a notice. Each such reply starts a branch, and joins the parent's if that arrives.
- A reply that would close a loop of replies is treated as having a missing parent.
- A reply is shown with a quote of its parent, unless that's the post just above it, and a deep reply with a quote of its branch's first post too.
- A reply to a skipped post appears under a quote of it, and that post still counts as skipped.
- A page stays for the time that its words take, at six columns to a word, plus four words' time. That's fixed when the page appears. The speed starts at 220 words a minute, and goes from 40 to 1,000.
- A post that doesn't fit is read a page at a time. After a resize or on another day, it starts again from its top.
- If an edit adds pages to the newest post after its time has run out, the clock doesn't turn to them. `j` does, and the next post comes when it would have.
- Nothing is released on a screen smaller than 44 by 14. The list of branches needs 80 columns.
- A deleted post counts as deleted even if it had been shown or skipped. Its text and author disappear, and nothing brings them back.
- While an edit waits, quotes of that post and its branch's name keep the old text too. A key or a resize that leaves the page as it is leaves the edit waiting.
- There's no "edit waiting" if the post is already marked as edited and its latest edit is the text that I'm reading, as when a rewritten file repeats its edits.
- An edit or a deletion that comes before its post applies when the post arrives. Of two posts with one id, the first stays.
- There's one favorite at a time. Skipping covers what's waiting at that moment, and later replies take their turns as usual.
- A line that isn't an event is ignored, with a warning. If the file can't be read or the place can't be saved while the viewer runs, that's a warning too, and it keeps trying.
- A file that's rewritten is read again from the top. If its first event has changed, it's taken for another conversation, and isn't read without `--restart`.
- A place belongs to the file's real path, and one viewer at a time may use it. It's saved every 3 seconds and at the end, with the speed, the favorite and the pause. Which branch was skipped last isn't saved, so on another day `u` applies to the one that's picked or being read.
- A post that you had read and that has gone from the file keeps its place under a notice, and is in no count.
