// The built program catches up on a million posts, and undoes that, at once and on another day.
// They're 400,000 branches of two, each with its answer first, and then lone replies.
import io
import ./viewer { Viewer, feed, reply }

const branch_count = 400_000

const behind = "999,999 waiting · 1 shown · 0 skipped"
const caught_up = "20 waiting · 1 shown · 999,979 skipped"

fn main() {
  io.save_with(feed, add => {
    add(`{"id":0,"text":"` + "Look up! ".repeat(10_000) + "\"}\n")
    for id in 1..=branch_count { add(reply(branch_count + id, id)) }
    for id in reverse 1..=branch_count { add(reply(id, 0)) }
    for id in 2 * branch_count + 1..1_000_000 { add(reply(id, 0)) }
  })

  var first = Viewer.start()
  first.wait_for(behind)
  first.press(" ")

  (to_catch_up, to_undo) = first.time_round_trip(("c", caught_up), ("u", behind))
  if max(to_catch_up, to_undo) >= 1s { panic("c took {to_catch_up}, and u took {to_undo}") }
  first.press("c")
  first.wait_for(caught_up)
  first.quit()

  var second = Viewer.start()
  second.wait_for(caught_up)
  second.press("u")
  second.wait_for(behind)
  second.quit()
}
