# Calm Live Thread

Calm Live Thread is a terminal viewer for a conversation that's growing faster than you can read. It
follows a file of replies and releases them at reading speed. It takes turns among the branches, so
that a loud one can't crowd out the others, quotes the context that each reply needs, and shows how
much is waiting. You can quit whenever you like, and it keeps your place.

## Running it

The file has a JSON object on each line, which adds, edits or deletes a post. A post with no
`parent` opens the conversation. These commands build the viewer, write a small file and read it.
They need a terminal of at least 44 columns by 14 rows, or 80 columns to list the branches too.

```sh
stet build -o tmp/calm-thread
cat > tmp/talk.jsonl <<'END'
{"id": 1, "author": "ann", "text": "It has started!"}
{"id": 2, "parent": 1, "author": "bo", "text": "I see ti"}
{"id": 3, "parent": 1, "author": "spam", "text": "Cheap telescopes"}
{"type": "edit", "id": 2, "text": "I see it"}
{"type": "delete", "id": 3}
END
tmp/calm-thread tmp/talk.jsonl
```

Ann's post appears first, and Bo's corrected reply follows about two seconds later. Press `q` to
quit. The same command carries on from there, and `--restart` reads from the start again.

To watch a longer conversation as it grows, feed the demo to the viewer a line at a time:

```sh
: > tmp/live.jsonl
while read -r line; do printf '%s\n' "$line"; sleep 0.5; done < demo/eclipse.jsonl >> tmp/live.jsonl &
tmp/calm-thread --restart tmp/live.jsonl
```

A *branch* is a direct reply to the opening post, with everything below it. `f` and `s` apply to the
branch that's named above the help, which is the one that you picked, or else the one you're
reading.

| Key | What it does |
|-|-|
| Space | Pauses, or reads on from where you are |
| ↑ or `k` | Goes back a page, or from a post's top to the top of the one before, and pauses |
| ↓ or `j` | Goes on a page now, without waiting |
| `n` | Goes on to the next post, even in the middle of a long one |
| End or `G` | Goes to the newest post that has been shown |
| ← → | Picks a branch from the list, and previews it. Esc drops the pick |
| `f` | Favors a branch, which then has two turns in three, or stops favoring it |
| `s` | Skips a branch's backlog |
| `c` | Catches up, by skipping nearly all of the backlog |
| `u` | Undoes your last skip, or brings back the picked branch's skipped posts |
| `+` `-` | Changes the reading speed |
| `q` | Quits |

## What's proved

The proofs cover the reading itself, from the events that it's given to the post and the row that
you're on. They don't rule out a crash. Each rule here says where its proof stops. A post is *ready*
if it's waiting and could be released now.

- **No post is dropped.** Each is counted once, as shown, waiting, skipped or deleted, even if it's
  sent twice. Every branch with a backlog is listed, with its true counts. The list's order is only
  tested, as is that a new post gets its own author and text.
- **No reply gets ahead of a parent that's waiting,** and no post is released twice. A reply is
  linked to the parent that it names, unless that would close a loop, and waits five seconds for a
  missing one. Five seconds after the last arrival, if any post is waiting then one is ready. That
  the wait starts when the reply arrives is only tested.
- **Branches take turns.** Each post is in the branch that [Branches](#branches) gives it. While a
  reply is ready, no other branch has two turns before that reply's branch has one, and a post that
  arrived in a later turn waits for that too. The favorite is the exception: it has the turns that
  it can use, but never a third in a row while another branch is ready. Within a branch, the posts
  that are ready go in order of arrival. On another day, a reply's wait counts from that day's
  start. Only `f` changes the favorite, and that it does is only tested.
- **Nothing that arrives moves you,** or cuts the time that's left for your page. But if your post
  was missing from the file and returns, its whole time replaces the notice's. Picking, favoring,
  skipping, catching up, undoing, pausing and changing the speed leave your place and your time on
  the page alone.
- **Reading on passes over no row.** ↓ and the clock go to the row just below the page, or after the
  last page to the very next post, which is released if any is ready. The exception is a post that
  you've [finished](#edits-and-deletions), and telling that you have is only tested. ↑ and End go
  where the table of keys says, and a deleted post has no page above. Wrapping text into rows is
  only tested.
- **Each page starts with all of its time.** The clock doesn't turn it early, and a pause uses none
  of it. An edit that lengthens an unfinished first page gives it the time of its new text, if
  that's more, and apart from a post's return, nothing else that arrives adds any. The formula for
  reading time gives enough for a length and a speed. That a page gets that time, for its true
  length and your speed, is only tested, as is measuring the time that passes.
- **No edit is lost, and none changes a post while you're past its first page.** The latest is
  either applied or waiting, and is applied once you leave the post or start it again. An edit
  that's read before its post or together with it is only tested, and on another day that's each
  edit that was already in the file.
- **A deletion erases a post's text and author,** and any waiting edit, as soon as it's received.
- **Skipping loses nothing.** `s`, `c` and `u` change just the posts that
  [Skipping and undoing](#skipping-and-undoing) says, and nothing else skips a post, brings one back
  or changes the last skip. If `c` skipped anything, undoing it at once leaves every post as it was.
  Which branch `f`, `s` and `u` apply to is only tested, as is where a pick or a last skip goes when
  a reply changes branch.
- **A preview is of the right post,** with the right notice, as [Previews](#previews) says, and no
  edit of that post is held back. Picking and Esc change nothing but the pick. That the posts then
  come in the same order and at the same times is only tested, as is which branch ← and → pick.
- **You resume where you stopped.** Your place reads back from its JSON as it was written, and is
  never refused as damaged. It gives the same post, history, skipped posts, last skip, favorite,
  speed and pause, whatever events are then received.

## What's only tested

- **Everything that's drawn is only tested, as is which key does what.** That includes the quotes,
  the notices, the branches' names and the words of a preview. Generated feeds, keys, waits, resizes
  and new days are played against a plain model, and every screen has to agree with it.
- **Reading the file is only tested,** so the proofs start once an event has been read. Generated
  files are written in generated steps, and have to give the same events and bad lines as when
  they're read at once. Generated copies come as often as every poll, and what each adds has to be
  read soon. A generated number's id has to keep every digit, but for a fraction of zeros.
- **A stalled terminal is only tested.** Through generated stalls, every page has to reach the
  terminal and then get its time, to within a tick of the clock.
- **Keeping your place on the disk is only tested,** through signals, power cuts, a failing disk and
  a second viewer. So are opening an older version's place, and telling that the file is the same
  conversation.
- **Speed is only tested,** on the built program, with a million posts.

A saved place is also checked each time that it's loaded. No id may be among its shown and skipped
posts twice, it has to point at a post that was shown, and it has to belong to this conversation.

## Fine points

NOTES.md has the smaller rules that aren't here.

### Branches

The direct replies that nobody has answered are one branch together, named "(lone replies)", with
one turn and one row. When a reply gets its first answer, it leaves and heads its own branch. A past
turn counts for the branch that its post is in now.

The replies to one missing post are a branch too, named "(missing)". That needs an opening post to
have been received, even one that's since been deleted. Until then the missing post may be the
opening one, so each reply to it starts a branch. So does each opening post, and each reply that
would close a loop.

### Skipping and undoing

`s` skips all that's waiting in one branch at that moment, and later replies take their turns as
usual.

`c` keeps all of the favorite's waiting posts and any waiting opening post. It goes through the
other waiting posts from the latest arrival to the earliest, and keeps each one unless its branch
has three kept already, until twenty are kept. It skips the rest, and drops the pick.

An `s` or a `c` that skips anything is your last skip. What `u` brings back depends on it:

- With a pick, `u` brings back all of that branch's skipped posts.
- After `s`, it brings back all of that branch's skipped posts, even those of an earlier `s` or `c`.
- After `c`, it brings back just those of its posts that are still skipped, wherever they are by
  then.
- With no pick and no last skip, it brings back those of the branch that you're reading.

With no pick, `u` uses up the last skip, even if it finds nothing to bring back.

### Previews

While you have a branch picked, the ruled line above its name gives a glimpse of the branch's latest
arrival that's ready, if there is one. So in a chain of unread replies, it's of the oldest.

    ─ preview bo: The clouds are clearing, an… ─

The line says "[Parent skipped]" if the parent was skipped, and "[Parent missing]" if that was
deleted, hasn't arrived or would close a loop. Gaps become single spaces, and what doesn't fit is
cut, though the author keeps up to half of the room. The preview keeps up with arrivals, edits,
deletions and releases, paused or not.

### Edits and deletions

An edit usually appears at once, marked "(edited)", and its post isn't released again. But while
you're past a post's first page, its pages and their times come from the text that you were reading,
and the top row says "edit waiting". The latest edit appears once you go to another post, go back to
the first page, start the post again by a resize, or come back another day.

When an edit gives your page more time, what you've spent on it still counts, so no run of edits
holds you longer than its longest text would. You've *finished* a post when its time has run out
with nothing to go on to. An edit then gets no time, and the clock doesn't turn to any pages that it
adds, though ↓ does.

If your post is deleted, a notice takes its place for the time that the page had left.

### The file

Ids are strings or numbers, `author` is optional, and other fields are ignored. Events may come in
any order, except that a post's last edit wins.

`7`, `7.0`, `7.00` and `"7"` are one id. Only a number's fraction of zeros is dropped, and otherwise
ids compare as they're written. So `1.5` and `1.50` differ, as do `1000` and `1e3`, and `7.0` and
`"7.0"`.

A line may hold several events, with nothing or only white space between them. They're taken in
order, for as long as each is whole and valid. Whatever is then left of a finished line is one bad
line, which is ignored with a warning.

The file may also be replaced by complete copies, as often as you like. It's best to rename each one
over it, so that it's never half written. At 100 MB, what a copy adds shows in about a second, or in
up to seven if it's an early change that keeps the length. If copies come faster than they can be
read, each is first taken into memory whole.

A file of a million posts opens in about 3 seconds and takes about 400 MB. That rises to 500 MB if
it's rewritten, and to 550 MB if you catch up on it.

### Your place

The file is only read. Your place is kept in `$XDG_STATE_HOME/calm-thread`, or else in
`~/.local/state/calm-thread`. It has the posts' ids, and none of their text.

### A stalled terminal

When the terminal stops taking output, as on a hung connection, the clock stops and the file isn't
read. The clock releases at most one more post, which gets its full time once it's drawn. Your place
is still saved, and the keys still work, so `n` and ↓ can pass over posts that haven't been drawn.

The viewer can't know what a terminal has taken but not displayed. A connection may take many
screens before it stops, and their posts count as shown. ↑ goes back to them.

## Limits

- Moving the file loses your place, with no warning, since a place belongs to the file's real path.
- A conversation is known by its first event alone. If that changes, even by mending a bad first
  line or erasing a deleted post's text, the screen keeps what it had, and nothing more is read
  without `--restart`. Another conversation with the same first event is mixed in with this one.
- If the state folder is removed while the viewer runs, saving fails with a warning, and quitting
  loses your place.
- On another day the file is taken as it is, so a post comes back if its deletion has been cut off.
  Undoing `c` while its posts are missing from the file uses up the undo. Picking their branches
  still brings them back.
- Posts that are each a branch can crowd out the others, as a flood of opening posts does. So can
  lone replies, if each is answered while you read it.
- Blank lines take time, so a post with a thousand of them holds you for minutes, unless you press
  `n`. A post that starts or ends with a long run of Unicode's spaces can leave its reply with none
  of its words in view.
- An author's name can look like a notice, or like "(lone replies)".
- A line is bad if even an ignored field has a repeated key, or isn't JSON, as `NaN` isn't.
- On a million posts, holding `n` down runs on for some seconds after you let go.
