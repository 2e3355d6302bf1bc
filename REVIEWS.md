# Reviews

## 2027-01-08, at c2c6f73

I ran the built program in a terminal, and found two bugs. Neither is in the preview.

I tried previews through arrivals, edits, deletions, skips and resizes; tabs, escapes, wide and
invisible characters; odd ids and JSON; posts of up to 1 MB; files that were cut short, refilled,
replaced, linked or piped; a second viewer; signals, a closed terminal and a place cut short; and
repeated skips and undos. On a million posts, picking took 0.31 s at worst, `c` 0.23 s and its undo
0.11 s.

### Bug 1: a large file that's replaced often stops updating, with no warning

- **Input.** The file has an opening post and 19,999 replies, each with the ignored fields `likes`
  and `raw` (2,000 bytes), which makes 41 MB. Pause on reply 1. Every 2 seconds, rename a complete
  new copy over the file, with the same events in the same order, 200 more likes spread at random,
  and one more reply at the end. Every copy also has `{"type": "delete", "id": 1}`.
- **Right answer.** Within seconds, reply 1 disappears and the new replies are counted. The viewer is
  self-updating (SPEC.md), a rewritten file is read again (NOTES.md), and "a deletion never waits"
  (README.md, and rule 8). Opening this same file takes well under a second.
- **What it did.** After 125 seconds and 63 copies, reply 1's text was still on the screen, and the
  counts were still "19,998 waiting · 2 shown · 0 skipped · 0 deleted". There was no warning. It
  caught up only when the copies stopped. With a copy every 5 seconds it kept up, but at that rate a
  file of 50,000 posts (103 MB) stalled in the same way, for the whole minute that I tried.

### Bug 2: if I come back while the file is being refilled, the post that I was on is passed over

- **Input.** The screen is 80 by 24. The file has 0, an opening post, and a, b and c, replies to it.
  Post a has twenty lines, "line 1 of the long post has these words" and so on. Quit, unpaused, as
  soon as a appears. Empty the file, or cut it to its first line, as a program that fetches the
  conversation afresh would. Start the viewer, and 4 seconds later write the missing lines back.
- **Right answer.** Post a is read from its top, a page at a time, before b comes (rules 5 and 6).
  With the file left whole, its three pages take 39 seconds. Nothing was edited, so the exception for
  pages that an edit adds doesn't apply.
- **What it did.** It showed "[This post is no longer in the file]", as it should. When the lines
  came back, a's first page was up for under a tenth of a second, and then b came. It never turned to
  a's other pages, and a counts as shown. With the lines back after half a second, a's first page got
  2.0 seconds in place of 13.6.

### For the owner to decide

Each of these is a gap that the project names, or could have been meant. I saw each one happen.

1. **`u` after `s` undoes earlier skips too.** With 99 lone replies waiting, `c` left 3 and `s`
   skipped those 3. Then `u` brought back all 99, though README.md's table of keys says that it
   "undoes your last `s` or `c`".
2. **Mending the first line costs you your place.** An opening post with `"parent": ""` is a bad line,
   and the rest is read. Once that line is mended, the file is "another conversation", and opens only
   with `--restart`.
3. **So does moving the file, with no warning,** even if you open it by the same link as before. It
   starts again from the top.
4. **A file that's cut short brings back old text.** With a post's last edit cut off, the edit before
   it came back at once. With a deletion cut off, the deleted text and author were back on the screen
   on another day. Neither had a warning.
5. **Some changes to the file are missed, with no new warning.** If it's replaced by a conversation
   that has the same first event, the old posts stand in for any new ones with the same ids. A bad
   line that was mended in place, 6 MB from the end, stayed unread.
6. **Some floods still crowd out a branch.** Twelve posts in a row went ahead of a waiting branch
   when they had no parent, were their own parents, replied to an opening post that hadn't arrived,
   or were lone replies that each got an answer while being read. Of 999 waiting posts with no
   parent, `c` skipped none.
7. **An edit to a post that you've finished gets no time.** Twenty new lines came together with a
   reply, and the reply took their place at once.
8. **A chain of unread replies previews its oldest,** which is the open question in NOTES.md. With
   posts 2 to 49 waiting, each a reply to the one before, it previewed 2.
9. **A quote can have none of its post's words.** At 44 columns, a skipped parent that starts with 70
   ideographic spaces (U+3000) was quoted as its author and "…", so its reply had no context.
