// The built program reads a million posts from one unfinished line. All but the last are replies to
// a lost post, and are skipped together.
import io
import ./viewer { Viewer, feed }

fn main() {
  io.save_with(feed, add => {
    for id in 1..1_000_000 {
      add("\{\"id\":{id},\"parent\":\"lost\",\"text\":\"Reply {id}\"}")
    }

    add(`{"id":0,"text":"` + "Look up! ".repeat(10_000) + `"}`)
  })

  var running = Viewer.start()
  running.wait_for("999,999 waiting · 1 shown")
  running.press(" \x1b[Cs")
  running.wait_for("0 waiting · 1 shown · 999,999 skipped")
  running.quit()
}
