# Calm Live Thread

A terminal viewer for a conversation that's growing faster than you can read. It follows a file of
replies, releases them at reading speed, takes turns among the branches, quotes the context that
each reply needs and shows how much is waiting. Quit whenever you like: it keeps your place.

    stet build -o tmp/calm-thread
    tmp/calm-thread demo/eclipse.jsonl

`--restart` forgets your place and reads from the start. To watch a file as it grows:

    : > tmp/live.jsonl
    while read -r line; do printf '%s\n' "$line"; sleep 0.5; done < demo/eclipse.jsonl >> tmp/live.jsonl &
    tmp/calm-thread --restart tmp/live.jsonl

## Keys

| Key | What it does |
|-|-|
| Space | Pauses, or reads on from where you are |
| ↑ or `k` | Goes back a page, or from a post's top to the top of the one before, and pauses |
| ↓ or `j` | Goes on a page now, without waiting |
| `n` | Goes on to the next post, even in the middle of a long one |
| End or `G` | Goes to the newest post that has been shown |
| ← → | Picks a branch from the list, and previews it. Esc drops the pick |
| `f` | Favors a branch, which then has two turns in three, or stops favoring it |
| `s` | Skips a branch's backlog |
| `c` | Catches up, by skipping nearly all of the backlog |
| `u` | Brings back all of the picked branch's skipped posts. With no pick, it undoes your last skip: just the posts of a `c`, or all of the skipped posts in the branch of an `s`, even earlier ones. With no last skip either, it brings back all of those in the branch that you're reading |
| `+` `-` | Changes the reading speed |
| `q` | Quits |

`f` and `s` apply to the branch that's named above the help: the one that you picked, or else the
one that you're reading. A branch is a direct reply to the opening post, with everything below it.

The direct replies that nobody has answered are one branch together, named "(lone replies)", with
one turn and one row. When a reply gets its first answer, it leaves and heads its own branch.

The replies to one missing post are a branch too, named "(missing)". That needs an opening post to
have been received, even one that's since been deleted. Until then the missing post may be the
opening one, so each reply to it is a branch of its own, and many of them can crowd out the others.

## Previewing a branch

While you have a branch picked, the ruled line above its name gives a glimpse of one of its waiting
posts, in place of that line's usual hint. Gaps become single spaces, and what doesn't fit is cut.

    ─ preview bo: The clouds are clearing, an… ─

It's the latest arrival that could be released now, so a reply isn't previewed while its parent is
waiting, or during its own five seconds of waiting for a parent to arrive. If the parent was skipped,
the line starts "preview [Parent skipped]", and if it was deleted or is missing, "preview [Parent
missing]". If the branch has no such post, the line has its usual hint.

The preview keeps up with arrivals, edits, deletions and releases, paused or not. The post is still
waiting, and gets its usual turn and its full time.

## Catching up

`c` keeps all of the favorite's waiting posts and any waiting opening post. Of the others, it keeps
the twenty that arrived last, with at most three from a branch. The rest become ordinary skipped
posts, so a reply to one appears under a quote of it, marked "(skipped)". A deep reply still has a
quote of its branch's first post, marked the same way. You stay where you are.

If that skipped anything, `u` with no pick brings back just those posts, even on another day.

## Edits and deletions

- While you're past the first page of a post, paused or not, it keeps the text that you were
  reading. Its other pages, and their times, come from that text too.
- Meanwhile, if it has been edited, the top row of the screen says "edit waiting".
- The latest edit appears, marked "(edited)", once you go to another post, go back to this one's
  first page, start it again by a resize, or come back another day. The post isn't released again.
- A deletion never waits. The text and author disappear at once, as does "edit waiting". The page
  keeps the time that it had left, and then the next post comes.

An edit to any other post, or to this one while you're on its first page, appears at once.

If an edit lengthens your page before its time has run out, paused or not, the page gets the time
that it would if it appeared now, when that's more. The time that you've spent on it still counts,
so no run of edits holds you longer than its longest text would. No edit or deletion cuts the time.

## A stalled terminal

When the terminal stops taking output, as on a hung connection, the clock stops. It releases at most
one more post, which gets its full time once it's drawn. If the terminal closes meanwhile, that's
your place.

The viewer can't know what a terminal has taken but not displayed. A connection may take many
screens before it stops, and their posts count as shown. ↑ goes back to them.

## The file

Each event is a JSON object. Ids are strings or numbers, `author` is optional, and other fields are
ignored. Events may come in any order, except that a post's last edit wins.

    {"id": 1, "author": "ann", "text": "It has started!"}
    {"id": 2, "parent": 1, "author": "bo", "text": "I see ti"}
    {"type": "edit", "id": 2, "text": "I see it"}
    {"type": "delete", "id": 2}

`7`, `7.0`, `7.00` and `"7"` are one id, wherever an id is used. Only a number's fraction of zeros is
dropped, and no digit is rounded away. Otherwise ids compare as they're written, so `1.5` and `1.50`
differ, as do `1000` and `1e3`, and `7.0` and `"7.0"`. A place that an older version saved still
opens, but may need `--restart` if its file wrote a post's own id, or an id in its first event, with
a fraction of zeros.

A line may hold several events, with nothing or only white space between them. They're taken in
order, for as long as each is whole and valid. Whatever is then left of a finished line is one bad
line, which is ignored with a warning.

The file may also be replaced by complete copies, as often as you like. It's best to rename each one
over it, so that it's never half written. At 100 MB, what a copy adds shows in about a second, or in
up to seven if it's an early change that keeps the length. If copies come faster than they can be
read, each is first taken into memory whole.

The file is only read. Your place is kept in `$XDG_STATE_HOME/calm-thread`, or else
`~/.local/state/calm-thread`. It has the posts' ids, and none of their text.

A file of a million posts opens in about 3 seconds and takes about 400 MB, or 500 MB if it's then
rewritten. Catching up on it takes about a quarter of a second, and brings that 400 MB to 550.
Picking a branch and previewing it takes about a fiftieth of a second at most.

## What's proved

The proofs cover the reading itself, from the events that it's given to the post and the row that
you're on. They don't rule out a crash. Each rule below ends with where its proof stops, and the
gaps that several share come last. A post is *ready* if it's waiting and could be released now.

- **Counts.** No post is dropped: each is in exactly one of the four counts, and an id that's sent
  twice counts once. Every branch with a backlog is listed, with its true counts. The order of that
  list is only tested, as is that a new post gets its own author and text.
- **Parents.** A reply is linked to the parent that it names, unless that would close a loop. No
  post is released twice, or ahead of a parent that has arrived and is still waiting. A reply waits
  five seconds for a missing parent. Five seconds after the last arrival, if any post is waiting
  then one is ready. That the wait starts when the reply arrives is only tested, as is the quote or
  the notice above it.
- **Branches.** A reply to a reply is in its parent's branch. Once an opening post has been
  received, the replies to one missing post are one branch, and different missing posts make
  different ones. The lone replies are one branch, which has no other post. Any other post starts
  its own. A branch's name and row are only tested.
- **Turns.** While a reply is ready, no other branch has two turns before that reply's branch has
  one. A post that arrived in a later turn waits for that branch's turn too. The favorite is the
  exception: it has the turns that it can use, but never a third in a row while another branch is
  ready. Within a branch, the posts that are ready go in order of arrival. The lone replies get one
  branch's share, however many there are. But a reply that's answered takes its past turn with it,
  so lone replies can come one after another if each is answered while you read it. Only `f` changes
  the favorite, and that it does is only tested. On another day, the proof counts a reply's wait
  from that day's start.
- **Your position.** Nothing that arrives, edits and deletions included, changes which post you're
  reading or your row in it, or cuts the time that's left for it. But if that post was missing from
  the file and returns, you're at its top, and the notice's time gives way to the post's. Picking,
  favoring, skipping, catching up, undoing, pausing and changing the speed leave your post, your row
  and the time that you've spent on the page alone. ↑ pauses, on the page above or else at the top
  of the post before, and a deleted post has no page above. End goes to the top of the newest post,
  unless you're in that one.
- **Skips.** `s` skips all of one branch's waiting posts, and changes no other. Undoing it brings
  back all of that branch's skipped posts, even those of an earlier `s` or `c`, and changes no
  other. Only `s`, `c` and `u` skip a post, bring one back or change the last skip. Which branch
  `f`, `s` and `u` apply to is only tested, as is where a pick or a last skip goes when a reply
  changes branch.
- **Catching up.** It changes only waiting posts, and never the favorite's or an opening post. Of
  the others it keeps at most twenty, and three from a branch, and skips one only if later arrivals
  have used up that room. If it skipped any, just those are the last skip, and undoing it at once
  leaves every post as it was. Otherwise the last skip stays. A later undo brings back just those
  of its posts that are still skipped. Its speed is only tested.
- **Previews.** A preview is of the picked branch's latest arrival that's ready, and there's one
  whenever any is ready. No edit of that post is held back, and its parent is never waiting. It's
  marked "skipped" just when that parent is skipped, and "missing" just when it's deleted or
  missing, or would close a loop. Picking and Esc change nothing but the pick. That the posts then
  come in the same order and at the same times as with no pick is only tested. So are which branch ←
  and → pick, the line's words and its speed.
- **Time.** Each page starts with all of its time, as does that of a post that returns to the file
  while you're on it. A pause uses none of that time. Time alone doesn't
  turn the page while you've paused, or before the page's time is up. If an edit lengthens a first
  page that you haven't finished, the page's time becomes what it would get if it appeared now, if
  that's more. Nothing else that arrives adds time. The formula for reading time gives enough for a
  length and a speed. That a page gets that time, for its true length and your speed, is only
  tested, as is measuring the time that passes.
- **Reading on.** ↓ and the clock go to the row just below the page, or after the last page to the
  top of the very next post, which is released if any is ready. But once you've finished a post, the
  clock doesn't turn to any pages that it gains, as by an edit. Wrapping text into rows is only
  tested.
- **Edits.** For as long as you're past a post's first page, only a deletion changes its text. No
  edit is lost: the latest is either applied or waiting, and is applied once you leave the post or
  start it again. An edit that's read before its post, or together with it, is only tested. On
  another day, that's each edit that was already in the file.
- **Deletions.** Once a deletion is received, the post's text and author are erased, and so is any
  waiting edit. On another day, that needs the deletion to be in the file still.
- **Resuming.** Your place reads back from its JSON as it was written, and is never refused as
  damaged. Resuming from it gives the same post, history, skipped posts, last skip, favorite, speed
  and pause, whatever events are then received. Getting it to the disk and back is only tested, as
  are telling that the file is the same conversation, and opening an older version's place.

Two gaps affect several of these rules:

- An event counts as received once it has been read from the file. Reading it is only tested.
- You've *finished* a post when its time has run out with nothing to go on to. Telling that is only
  tested.

## What's only tested

- **Everything that's drawn, and what each key does.** Generated feeds, keys, waits, resizes and new
  days are played against a plain model. Each screen has to have the right lines on the right rows,
  the right counts, a parent or a notice above each reply, a quote of its branch's first post where
  one is due and fits, "edit waiting" just when one is, and no text of a post that's deleted or,
  outside the preview, hasn't had its turn. The branches, the star, the pick, its preview and the
  skipped posts have to be the model's too.
- **Reading the file,** with half lines, bad lines and rewrites. Generated files are written in
  generated steps, and have to give the same events and bad lines as when they're read all at once.
  Generated copies come as often as every poll, and what each adds has to be read soon.
- **Ids.** A generated number's id has to keep every digit, but for a fraction of zeros.
- **A stalled terminal.** Through generated stalls, every page has to reach the terminal and then
  get its time, to within a tick of the clock.
- **Saving your place,** through signals, power cuts, a failing disk and a second viewer.

A saved place is checked each time that it's loaded: that no id is among its shown and skipped posts
twice, that it points at a post that was shown, and that it belongs to this conversation.
