// The built program shows a reply that's added while it runs.
import io
import ./viewer { Viewer, feed }

fn main() {
  io.append_lines(feed, `{"id":1,"author":"ann","text":"Is anyone there?"}` + "\n")
  var running = Viewer.start()
  running.wait_for("Is anyone there?")
  io.append_lines(feed, `{"id":2,"parent":1,"author":"bo","text":"I am."}` + "\n")
  running.wait_for("I am.")
  running.quit()
}
