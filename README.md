# Calm Live Thread

A terminal viewer for a conversation that's growing faster than you can read. It follows a file of
replies, releases them at reading speed, takes turns among the branches, quotes the context that
each reply needs and shows how much is waiting. Quit whenever you like: it keeps your place.

    stet build -o tmp/calm-thread
    tmp/calm-thread demo/eclipse.jsonl

`--restart` forgets your place and reads from the start. To watch a file as it grows:

    : > tmp/live.jsonl
    while read -r line; do printf '%s\n' "$line"; sleep 0.5; done < demo/eclipse.jsonl >> tmp/live.jsonl &
    tmp/calm-thread --restart tmp/live.jsonl

## Keys

| Key | What it does |
|-|-|
| Space | Pauses, or reads on from where you are |
| ↑ or `k` | Goes back a page, and pauses |
| ↓ or `j` | Goes on a page now, without waiting |
| `n` | Goes on to the next post, even in the middle of a long one |
| End or `G` | Goes to the newest post that has been shown |
| ← → | Picks a branch from the list. Esc drops the pick |
| `f` | Favors a branch, which then has two turns in three, or stops favoring it |
| `s` | Skips a branch's backlog |
| `u` | Brings back the skipped posts of the picked branch, or else of the last one that you skipped |
| `+` `-` | Changes the reading speed |
| `q` | Quits |

`f` and `s` apply to the branch that's named above the help: the one that you picked, or else the
one that you're reading. A branch is a direct reply to the opening post, with everything below it.

## Edits and deletions

- While you're past the first page of a post, paused or not, it keeps the text that you were
  reading. Its other pages, and their times, come from that text too.
- Meanwhile, if it has been edited, the top row of the screen says "edit waiting".
- The latest edit appears, marked "(edited)", once you go to another post, go back to this one's
  first page, start it again by a resize, or come back another day. The post isn't released again.
- A deletion never waits. The text and author disappear at once, as does "edit waiting". The page
  keeps the time that it had left, and then the next post comes.

An edit to any other post, or to this one while you're on its first page, appears at once.

## The file

Each line is a JSON object. Ids are strings or numbers, `author` is optional, and other fields are
ignored. Lines may come in any order, except that a post's last edit wins.

    {"id": 1, "author": "ann", "text": "It has started!"}
    {"id": 2, "parent": 1, "author": "bo", "text": "I see ti"}
    {"type": "edit", "id": 2, "text": "I see it"}
    {"type": "delete", "id": 2}

The file is only read. Your place is kept in `$XDG_STATE_HOME/calm-thread`, or else
`~/.local/state/calm-thread`. It has the posts' ids, and none of their text.

A file of a million posts opens in about 3 seconds and takes about 400 MB.

## What's proved

- Every received post is in exactly one of the four counts, and an id that's sent twice counts once.
- No post is released twice, or ahead of a parent that has arrived and is still waiting.
- Nothing that arrives, edits and deletions included, changes which post you're reading, your row
  in it or the time that's left for it.
- For as long as you're past a post's first page, only a deletion changes its text.
- Once a deletion is received, the post's text and author are erased, and so is any waiting edit.
- Time alone doesn't turn the page while you've paused, or before the page's time is up.
- Choosing the next post always finds one if any is ready. Favorites aside, no branch has two turns
  while a reply that's ready has waited in a branch that had none. A favorite has the turns that it
  can use, but never a third in a row while another branch is ready.

## What's only tested

Reading the file and linking replies to their parents, dividing posts into branches, how long a page
gets, that paging misses and repeats no line, when an edit appears, saving and resuming, and
everything that's drawn. That includes the quote or the notice above a reply, "edit waiting", and the
post that you're reading staying on its row of the screen.
