# Calm Live Thread

A terminal viewer for a conversation that's growing faster than you can read. It follows a file of
replies, releases them at reading speed, takes turns among the branches, quotes the context that
each reply needs and shows how much is waiting. Quit whenever you like: it keeps your place.

    stet build -o tmp/calm-thread
    tmp/calm-thread demo/eclipse.jsonl

`--restart` forgets your place and reads from the start. To watch a file as it grows:

    : > tmp/live.jsonl
    while read -r line; do printf '%s\n' "$line"; sleep 0.5; done < demo/eclipse.jsonl >> tmp/live.jsonl &
    tmp/calm-thread --restart tmp/live.jsonl

## Keys

| Key | What it does |
|-|-|
| Space | Pauses, or reads on from where you are |
| ↑ or `k` | Goes back a page, or from a post's top to the top of the one before, and pauses |
| ↓ or `j` | Goes on a page now, without waiting |
| `n` | Goes on to the next post, even in the middle of a long one |
| End or `G` | Goes to the newest post that has been shown |
| ← → | Picks a branch from the list, and previews it. Esc drops the pick |
| `f` | Favors a branch, which then has two turns in three, or stops favoring it |
| `s` | Skips a branch's backlog |
| `c` | Catches up, by skipping nearly all of the backlog |
| `u` | Brings back the skipped posts of the picked branch, or else undoes your last `s` or `c` |
| `+` `-` | Changes the reading speed |
| `q` | Quits |

`f` and `s` apply to the branch that's named above the help: the one that you picked, or else the
one that you're reading. A branch is a direct reply to the opening post, with everything below it.

The direct replies that nobody has answered are one branch together, named "(lone replies)", with
one turn and one row. When a reply gets its first answer, it leaves and heads its own branch.

The replies to one missing post are a branch too, named "(missing)". That needs an opening post to
have been received, even one that's since been deleted. Until then the missing post may be the
opening one, so each reply to it is a branch of its own, and many of them can crowd out the others.

## Previewing a branch

While you have a branch picked, the ruled line above its name gives a glimpse of one of its waiting
posts, in place of that line's usual hint. Gaps become single spaces, and what doesn't fit is cut.

    ─ preview bo: The clouds are clearing, an… ─

It's the latest arrival that could be released now, so a reply isn't previewed while its parent is
waiting, or during its own five seconds of waiting for a parent to arrive. If the parent was skipped
or deleted, or is missing, the line starts "preview [Parent missing]". If the branch has no such
post, the line has its usual hint.

The preview keeps up with arrivals, edits, deletions and releases, paused or not. The post is still
waiting, and gets its usual turn and its full time.

## Catching up

`c` keeps all of the favorite's waiting posts and any waiting opening post. Of the others, it keeps
the twenty that arrived last, with at most three from a branch. The rest become ordinary skipped
posts, so a reply to one appears under a quote of it. You stay where you are.

If that skipped anything, `u` with no pick brings back just those posts, even on another day.

## Edits and deletions

- While you're past the first page of a post, paused or not, it keeps the text that you were
  reading. Its other pages, and their times, come from that text too.
- Meanwhile, if it has been edited, the top row of the screen says "edit waiting".
- The latest edit appears, marked "(edited)", once you go to another post, go back to this one's
  first page, start it again by a resize, or come back another day. The post isn't released again.
- A deletion never waits. The text and author disappear at once, as does "edit waiting". The page
  keeps the time that it had left, and then the next post comes.

An edit to any other post, or to this one while you're on its first page, appears at once.

If an edit lengthens your page before its time has run out, paused or not, the page gets the time
that it would if it appeared now, when that's more. The time that you've spent on it still counts,
so no run of edits holds you longer than its longest text would. No edit or deletion cuts the time.

## The file

Each event is a JSON object. Ids are strings or numbers, `author` is optional, and other fields are
ignored. Events may come in any order, except that a post's last edit wins.

    {"id": 1, "author": "ann", "text": "It has started!"}
    {"id": 2, "parent": 1, "author": "bo", "text": "I see ti"}
    {"type": "edit", "id": 2, "text": "I see it"}
    {"type": "delete", "id": 2}

A line may hold several events, with nothing or only white space between them. They're taken in
order, for as long as each is whole and valid. Whatever is then left of a finished line is one bad
line, which is ignored with a warning.

The file is only read. Your place is kept in `$XDG_STATE_HOME/calm-thread`, or else
`~/.local/state/calm-thread`. It has the posts' ids, and none of their text.

A file of a million posts opens in about 3 seconds and takes about 400 MB, or 500 MB if it's then
rewritten. Catching up on it takes about a quarter of a second, and brings that 400 MB to 550.
Picking a branch and previewing it takes about a fiftieth of a second at most.

## What's proved

The proofs cover the reading itself, from the events that it's given to the post and the row that
you're on. They don't rule out a crash. Each rule below ends with where its proof stops.

- **Counts.** No post is dropped: each is in exactly one of the four counts, and an id that's sent
  twice counts once. Each backlog has its branch's true counts, and no branch that has one is left
  out. The order of that list is only tested, as is that a new post gets its own author and text.
- **Parents.** A reply is linked to the parent that it names, unless that would close a loop. No
  post is released twice, or ahead of a parent that has arrived and is still waiting. Five seconds
  after the last arrival, if any post is waiting then one is ready. A reply does wait those five
  seconds for a missing parent. The quote or the notice above it is only tested.
- **Branches.** A reply to a reply is in its parent's branch. Once an opening post has been
  received, the replies to one missing post are one branch, and different missing posts make
  different ones. The lone replies are one branch, which has no other post. Any other post starts
  its own. A branch's name and row are only tested.
- **Turns.** Every post that's released is a fair turn among the real branches, which are never out
  of date. Favorites aside, no branch has two turns while a reply that's ready has waited in a
  branch that had none, and nor does a post that arrived in a later turn go ahead of that reply.
  Within a branch, no post goes ahead of one that's ready and arrived earlier. A favorite has the
  turns that it can use, but never a third in a row while another branch is ready. All of that
  holds for the lone replies as one branch, however many there are. A past turn counts for the
  branch that its post is in now, so that of a reply that has since been answered isn't theirs.
  Only `f` changes the favorite, and that it does is only tested. On another day, the proof counts
  a reply's wait from that day's start.
- **Your position.** Nothing that arrives, edits and deletions included, changes which post you're
  reading or your row in it, or cuts the time that's left for it. Picking, favoring, skipping,
  catching up, undoing, pausing and changing the speed leave your post, your row and the time that
  you've spent on the page alone. ↑ pauses, on the page above or else at the top of the post before,
  and a deleted post has no page above. End goes to the top of the newest post, unless you're in
  that one.
- **Skips.** A skip changes just the waiting posts of one branch, and all of them. Undoing it
  changes just that branch's skipped posts, and all of them. Only `s`, `c` and `u` skip a post,
  bring one back or change the last skip. Which branch `f`, `s` and `u` apply to is only tested, as
  is where a pick or a last skip goes when a reply changes branch.
- **Catching up.** It changes only waiting posts, and never the favorite's or an opening post. Of
  the others it keeps at most twenty, and three from a branch, and skips one only if later arrivals
  have used up that room. If it skipped any, just those are the last skip, and undoing it at once
  leaves every post as it was. Otherwise the last skip stays. A later undo brings back just those
  of its posts that are still skipped. Its speed is only tested.
- **Previews.** A preview is of a post that's waiting in the picked branch as that is now, and no
  edit of it is held back. It's the latest arrival there that's ready, and there's one whenever any
  is ready. Its parent is never waiting, and it's marked as needing a notice just when that parent
  is skipped, deleted or missing, or would close a loop. Picking and Esc change nothing but the
  pick, so no count, turn or page's time. The line's words and its speed are only tested.
- **Time.** Each page starts with all of its time, which is enough for its length, and a pause uses
  none of that. Time alone doesn't turn the page while you've paused, or before the page's time is
  up. If an edit lengthens a first page whose time isn't up, the page's time becomes what it would
  get if it appeared now, if that's more. Arrivals add no time unless such an edit is among them.
  Measuring a page's length and the time that passes, and using your speed, are only tested.
- **Reading on.** ↓ and the clock go to the row just below the page, or after the last page to the
  top of the very next post, which is released if any is ready. The one exception is that the clock
  doesn't turn to pages that an edit adds after you've finished the post. Wrapping text into rows
  is only tested.
- **Edits.** For as long as you're past a post's first page, only a deletion changes its text. No
  edit is lost: the latest is either applied or waiting, and is applied once you leave the post or
  start it again. An edit that's read before its post, or together with it, is only tested. On
  another day, that's each edit that was already in the file.
- **Deletions.** Once a deletion is received, the post's text and author are erased, and so is any
  waiting edit.
- **Resuming.** Your place reads back from its JSON as it was written, and is never refused as
  damaged. Resuming from it gives the same post, history, skipped posts, last skip, favorite, speed
  and pause, whatever events are then received. Getting it to the disk and back is only tested, as
  is opening a place that an older version saved.

## What's only tested

- **Everything that's drawn, and what each key does.** Generated feeds, keys, waits, resizes and new
  days are played against a plain model. Each screen has to have the right lines on the right rows,
  the right counts, a parent or a notice above each reply, "edit waiting" just when one is, and no
  text of a post that's deleted or, outside the preview, hasn't had its turn. The branches, the
  star, the pick, its preview and the skipped posts have to be the model's too.
- **Reading the file,** with half lines, bad lines and rewrites. Generated files are written in
  generated steps, and have to give the same events and bad lines as when they're read all at once.
- **Saving your place,** through signals, power cuts, a failing disk and a second viewer.

A saved place is checked each time that it's loaded: that no id is among its shown and skipped posts
twice, that it points at a post that was shown, and that it belongs to this conversation.
