# Reviews

Bugs 1 to 5 have since been fixed. The owner has kept gaps 1, 8 and 10, which are now rules in
NOTES.md.

## 2027-01-08, at c2c6f73

I ran the built program in a terminal, and found two bugs. Neither is in the preview.

I tried previews through arrivals, edits, deletions, skips and resizes; tabs, escapes, wide and
invisible characters; odd ids and JSON; posts of up to 1 MB; files that were cut short, refilled,
replaced, linked or piped; a second viewer; signals, a closed terminal and a place cut short; and
repeated skips and undos. On a million posts, picking took 0.31 s at worst, `c` 0.23 s and its undo
0.11 s.

### Bug 1: a large file that's replaced often stops updating, with no warning

- **Input.** The file has an opening post and 19,999 replies, each with the ignored fields `likes`
  and `raw` (2,000 bytes), which makes 41 MB. Pause on reply 1. Every 2 seconds, rename a complete
  new copy over the file, with the same events in the same order, 200 more likes spread at random,
  and one more reply at the end. Every copy also has `{"type": "delete", "id": 1}`.
- **Right answer.** Within seconds, reply 1 disappears and the new replies are counted. The viewer is
  self-updating (SPEC.md), a rewritten file is read again (NOTES.md), and "a deletion never waits"
  (README.md, and rule 8). Opening this same file takes well under a second.
- **What it did.** After 125 seconds and 63 copies, reply 1's text was still on the screen, and the
  counts were still "19,998 waiting · 2 shown · 0 skipped · 0 deleted". There was no warning. It
  caught up only when the copies stopped. With a copy every 5 seconds it kept up, but at that rate a
  file of 50,000 posts (103 MB) stalled in the same way, for the whole minute that I tried.

### Bug 2: if I come back while the file is being refilled, the post that I was on is passed over

- **Input.** The screen is 80 by 24. The file has 0, an opening post, and a, b and c, replies to it.
  Post a has twenty lines, "line 1 of the long post has these words" and so on. Quit, unpaused, as
  soon as a appears. Empty the file, or cut it to its first line, as a program that fetches the
  conversation afresh would. Start the viewer, and 4 seconds later write the missing lines back.
- **Right answer.** Post a is read from its top, a page at a time, before b comes (rules 5 and 6).
  With the file left whole, its three pages take 39 seconds. Nothing was edited, so the exception for
  pages that an edit adds doesn't apply.
- **What it did.** It showed "[This post is no longer in the file]", as it should. When the lines
  came back, a's first page was up for under a tenth of a second, and then b came. It never turned to
  a's other pages, and a counts as shown. With the lines back after half a second, a's first page got
  2.0 seconds in place of 13.6.

### For the owner to decide

Each of these is a gap that the project names, or could have been meant. I saw each one happen.

1. **`u` after `s` undoes earlier skips too.** With 99 lone replies waiting, `c` left 3 and `s`
   skipped those 3. Then `u` brought back all 99, though README.md's table of keys says that it
   "undoes your last `s` or `c`".
2. **Mending the first line costs you your place.** An opening post with `"parent": ""` is a bad line,
   and the rest is read. Once that line is mended, the file is "another conversation", and opens only
   with `--restart`.
3. **So does moving the file, with no warning,** even if you open it by the same link as before. It
   starts again from the top.
4. **A file that's cut short brings back old text.** With a post's last edit cut off, the edit before
   it came back at once. With a deletion cut off, the deleted text and author were back on the screen
   on another day. Neither had a warning.
5. **Some changes to the file are missed, with no new warning.** If it's replaced by a conversation
   that has the same first event, the old posts stand in for any new ones with the same ids. A bad
   line that was mended in place, 6 MB from the end, stayed unread.
6. **Some floods still crowd out a branch.** Twelve posts in a row went ahead of a waiting branch
   when they had no parent, were their own parents, replied to an opening post that hadn't arrived,
   or were lone replies that each got an answer while being read. Of 999 waiting posts with no
   parent, `c` skipped none.
7. **An edit to a post that you've finished gets no time.** Twenty new lines came together with a
   reply, and the reply took their place at once.
8. **A chain of unread replies previews its oldest,** which is the open question in NOTES.md. With
   posts 2 to 49 waiting, each a reply to the one before, it previewed 2.
9. **A quote can have none of its post's words.** At 44 columns, a skipped parent that starts with 70
   ideographic spaces (U+3000) was quoted as its author and "…", so its reply had no context.

## 2027-01-08, at 8086230

I ran the built program again, looking where the review above didn't, and found three more bugs.
The code hasn't changed since then, so its findings stand, and the numbers here carry on from them.

I tried a terminal that stops taking output; Ctrl-Z, and closing the terminal while suspended; keys
that are held, pasted or sent in other encodings; the context of a reply after `s` and `c`; the order
of turns on another day; odd state folders, and folders that are removed while in use; Thai, Hindi,
Arabic and emoji; and sixteen kinds of text that are hard to wrap, of up to 100 KB. On a million
posts with about 50 more arriving each second, pages kept their times and picking took 0.27 s at
worst. After `c` there, the 44 MB place reopened in 3.7 s with the same screen, and `u` undid it all.

### Bug 3: while the terminal is stalled, posts count as shown without being drawn

- **Input.** The screen is 80 by 24. The file has an opening post and replies 1 to 499, each of four
  words. Run the viewer on a pseudo-terminal, unpaused, until reply 2 is up. Then stop reading its
  output for two minutes, as happens when an ssh connection hangs, and then read it again.
- **Right answer.** The reading stops once the viewer can't draw, and goes on from there. The clock
  "stops while the viewer is suspended or held up" (NOTES.md), I get time to read each post (rule 5),
  and I carry on where I stopped (rule 6). Stopping the process for a minute did hold my place.
- **What it did.** It went on releasing posts at full pace. Replies 3 to 24 filled the terminal's
  buffer, and replies 25 to 56 were never written to the terminal at all. I was then on reply 60, with
  "61 shown" and no warning. When I closed the stalled terminal instead, that place was saved, and
  the next start was on reply 59. With the output stopped outright for a minute (`tcflow`), replies 4
  to 28 were never drawn. Such posts are no longer waiting, and only ↑ finds them.

### Bug 4: 1 and 1.0 are different ids, so a parent that's there is called missing

- **Input.** These lines, as an exporter writes them if it keeps a column that has nulls as floats:

      {"id":1,"parent":null,"author":"ann","text":"Open"}
      {"id":2,"parent":1.0,"author":"bo","text":"Reply"}
      {"id":3,"parent":2.0,"author":"cy","text":"Answer"}

  Once all three have been shown, add `{"type":"delete","id":2.0}`.
- **Right answer.** Post 2 replies to 1 and post 3 to 2, and then 2 is deleted. "Ids are strings or
  numbers" (README.md), and these are the same numbers. Failing that, the lines get a warning.
- **What it did.** Post 2 was under "[Parent missing: it hasn't arrived]", just below its parent.
  After the deletion, 3 was under "[Parent missing: it was deleted]", with 2's author and text still
  on the screen above that, "0 deleted" and no warning. Rewriting the first event's id from 1 to 1.0
  also made the file "another conversation", though NOTES.md says that how the JSON is written
  doesn't count.

### Bug 5: after catching up, a deep reply has no quote of its branch's first post

- **Input.** The screen is 80 by 24. The file has 0, an opening post; a, a reply to it that says "Is
  the bridge closed?"; b to f, each a reply to the one before; and x, y and z, replies to 0. Pause on
  0, press `c`, which skips a, b and c, and press `n` three times, which gives d, x and e.
- **Right answer.** Post e has a quote of a as well as of d. NOTES.md says that a deep reply is shown
  "with a quote of its branch's first post too", and makes no exception for one that was skipped.
- **What it did.** It had only "↱ @d: Td.". Post d had "[Earlier posts are missing from view]" and a
  quote of c, and the branch's name was just "@a", so what the branch is about was never on the
  screen. This is the smallest of the three. At 44 by 14, the quote was also off the top of the pane
  when a had been shown and the reply's skipped parent took four rows, with its notice.

### For the owner to decide

I saw each of these happen.

10. **A second `u` brings back the skipped posts of the branch that you're reading.** After `s` on 50
    posts and then `c` elsewhere, one `u` undid the `c` and another brought back the 50. That's
    tested, so it's meant, but neither README.md nor NOTES.md gives the rule.
11. **Coming back can change whose turn it is,** a gap that README.md names under Turns. A reply was
    next, ahead of thirty branches that had arrived later. After quitting and starting again, it came
    after all thirty.
12. **Erasing a deleted opening post from the file leaves its text on the screen.** A rewrite that
    blanked its text and added its deletion was "another conversation". There was a warning, but the
    old text stayed and nothing more was read.
13. **`u` while the file is cut short uses up the undo.** After a `c` that skipped 95, I came back to
    a file that had only its first line, and pressed `u`. Once it was refilled, `u` left all 95 skipped.
14. **Holding `n` on a million posts runs on after you let go.** After about three seconds of it,
    Space took 8 to 10 seconds to pause, and meanwhile up to 71 more posts were counted as shown.
15. **Blank lines cost time, and can hide a parent.** A post of two letters with 1,000 line breaks
    between them held up every branch for 139 seconds. At 44 by 14, a post that ended in four lines
    of a no-break space left only blank rows above its reply, with no quote.
16. **An author can pass for a notice.** An empty post by "[This post was deleted]" has that notice's
    exact words. A branch that's started by "(lone replies)" is a second row of that name until its
    first post is shown, and one whose author is "" has no name.
17. **An ignored field can still cost a post.** `"meta":{"a":1,"a":2}` or `"score":NaN` makes its line
    a bad one, with a warning.
18. **If the state folder is removed while the viewer runs, no later save works.** It warns, but
    doesn't make the folder again as a new start would, so quitting loses your place.
