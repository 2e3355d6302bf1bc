// The built program catches up on a million posts, and undoes that, at once and on another day.
// They're 400,000 branches of two, each with its answer first, and then lone replies.
import io
import ./viewer { Viewer, feed }

const branch_count = 400_000

const behind = "999,999 waiting · 1 shown · 0 skipped"
const caught_up = "20 waiting · 1 shown · 999,979 skipped"

fn reply(id: Int, parent: Int) -> Text {
  "\{\"id\":{id},\"parent\":{parent},\"text\":\"Reply {id}\"}\n"
}

fn main() {
  io.save_with(feed, add => {
    add(`{"id":0,"text":"` + "Look up! ".repeat(10_000) + "\"}\n")
    for id in 1..=branch_count { add(reply(branch_count + id, id)) }
    for id in reverse 1..=branch_count { add(reply(id, 0)) }
    for id in 2 * branch_count + 1..1_000_000 { add(reply(id, 0)) }
  })

  var first = Viewer.start()
  first.wait_for(behind)
  first.press(" ")

  // The best of three counts, since the machine may be busy with other work.
  var to_catch_up = 1h, to_undo = 1h
  for _ in 0..3 {
    to_catch_up = min(to_catch_up, first.time_key("c", caught_up))
    to_undo = min(to_undo, first.time_key("u", behind))
  }

  if max(to_catch_up, to_undo) >= 1s { panic("c took {to_catch_up}, and u took {to_undo}") }
  first.press("c")
  first.wait_for(caught_up)
  first.quit()

  var second = Viewer.start()
  second.wait_for(caught_up)
  second.press("u")
  second.wait_for(behind)
  second.quit()
}
