// The built program reads a million posts, previews them, skips half of them and resumes. That half
// is one chain of replies, written from its far end, and the other half is lone replies.
import io
import ./viewer { Viewer, feed }

const half = 500_000
const right = "\x1b[C"

fn reply(id: Int, parent: Int) -> Text {
  "\{\"id\":{id},\"parent\":{parent},\"text\":\"Reply {id}\"}\n"
}

fn main() {
  io.save_with(feed, add => {
    for id in reverse 1..=half { add(reply(id, id - 1)) }
    for id in half + 1..2 * half { add(reply(id, 0)) }
    add(`{"id":0,"text":"` + "Look up! ".repeat(10_000) + `"}`)
  })

  var first = Viewer.start()
  first.wait_for("999,999 waiting · 1 shown")
  first.press(" ")

  // The best of three counts, since the machine may be busy with other work.
  var to_chain = 1h, to_lone = 1h
  for _ in 0..3 {
    to_chain = min(to_chain, first.time_key(right, "preview anonymous: Reply 1 "))
    to_lone = min(to_lone, first.time_key(right, "preview anonymous: Reply 999999 "))
  }

  if max(to_chain, to_lone) >= 500ms { panic("picking took {to_chain} and {to_lone}") }
  first.press("{right}sn")
  first.wait_for("499,998 waiting · 2 shown · 500,000 skipped")
  first.quit()

  var second = Viewer.start()
  second.wait_for("499,998 waiting · 2 shown · 500,000 skipped")
  second.wait_for("┃ Reply 500001")
  second.quit()
}
