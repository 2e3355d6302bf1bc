// The built program keeps up with a file of 41 MB, over which a new copy is renamed every 2
// seconds.
import io
import ./viewer { Viewer, feed }

const post_count = 20_000
const raw = "x".repeat(2000)

// Each copy has 200 more likes and one more reply, and all but the original delete reply 1.
fn save_copy(number: Int) {
  io.save_with(feed, durable: false, add => {
    for id in 0..post_count + number {
      parent = if id == 0 { "null" } else { "0" }
      likes = if id % 2000 < number { 20 } else { 0 }
      add(`{"id":` + "{id},\"parent\":{parent},\"text\":\"T{id}.\",")
      add("\"likes\":{likes},\"raw\":\"{raw}\"}\n")
    }

    if number > 0 { add(`{"type":"delete","id":1}` + "\n") }
  })
}

fn main() {
  save_copy(0)
  var running = Viewer.start()
  running.wait_for("┃ T1.")
  running.press(" ")
  running.wait_for("PAUSED")
  start = Clock.monotonic()
  for number in 1..=24 {
    if number <= 20 { save_copy(number) }
    took = running.time_key("+", "{220 + 20 * number} words/min")
    if took >= 1s { panic("a key took {took}") }
    screen = running.screen_at(start + 2s * number)

    // It's ten seconds since this copy came.
    due = number - 4
    if due < 1 { continue }
    (waiting, some(others)) = screen.lines()[1].cut_text(" waiting · ") else panic("no counts")
    has_replies = waiting.replace(",", "").to_int() is some(count)
      and 19_998 + due <= count <= 19_998 + min(number, 20)
    has_deletion = others.trim() == "1 shown · 0 skipped · 1 deleted" and not screen.contains("T1.")
    if not has_replies or not has_deletion { panic("copy {due} isn't shown in {screen}") }
  }

  running.quit()
}
