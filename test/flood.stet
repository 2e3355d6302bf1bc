// The built program reads a million posts, previews them, skips half of them and resumes. That half
// is one chain of replies, written from its far end, and the other half is lone replies.
import io
import ./viewer { Viewer, feed, reply }

const half = 500_000
const right = "\x1b[C"

fn main() {
  io.save_with(feed, add => {
    for id in reverse 1..=half { add(reply(id, id - 1)) }
    for id in half + 1..2 * half { add(reply(id, 0)) }
    add(`{"id":0,"text":"` + "Look up! ".repeat(10_000) + `"}`)
  })

  var first = Viewer.start()
  first.wait_for("999,999 waiting · 1 shown")
  first.press(" ")

  (to_chain, to_lone) = first.time_round_trip(
    (right, "preview anonymous: Reply 1 "),
    (right, "preview anonymous: Reply 999999 "),
  )
  if max(to_chain, to_lone) >= 500ms { panic("picking took {to_chain} and {to_lone}") }
  first.press("{right}sn")
  first.wait_for("499,998 waiting · 2 shown · 500,000 skipped")
  first.quit()

  var second = Viewer.start()
  second.wait_for("499,998 waiting · 2 shown · 500,000 skipped")
  second.wait_for("┃ Reply 500001")
  second.quit()
}
