// Runs the built program, PROGRAM, on a terminal of its own, for the scripts beside this file.
import exec
import settings
import tasks
import extra/tui

pub const feed: Path = "feed.jsonl"

const time_limit = 60s

// Returns a line for the feed.
pub fn reply(id: Int, parent: Int) -> Text {
  "\{\"id\":{id},\"parent\":{parent},\"text\":\"Reply {id}\"}\n"
}

// `screen` is a terminal emulator, which the program's output is played on.
pub type Viewer { child: exec.Child, screen: tui.Pane }

pub fn Viewer.start() -> Viewer {
  program = settings.program("PROGRAM") else panic("PROGRAM isn't set")
  options = exec.Start {
    input: :terminal,
    output: :terminal,
    rows: 24,
    columns: 80,
    settings: [exec.EnvVar { name: "XDG_STATE_HOME", value: "state" }],
    input_permit: exec.any_input(),
  }

  :started(child) = exec.start("{program} feed.jsonl", options) else panic("it didn't start")
  Viewer { child, screen: tui.Pane.new(80, 24, 0) }
}

pub fn Viewer.press(self, keys: Str) {
  terminal = Exec.stream(@child, :input) else panic("it has no terminal")
  terminal.add(keys.bytes)
}

pub fn Viewer.wait_for(edit self, text: Str) {
  terminal = Exec.stream(@child, :input) else panic("it has no terminal")
  while not @screen.frame(0).text().contains(text) {
    output = tasks.limit_waits(time_limit, () => terminal.next()) catch _ { none }
    _ = @screen.push(output else panic("it didn't show {text}, but {@screen.frame(0).text()}"))
  }
}

// Plays the output until this time, and returns what's then on the screen.
pub fn Viewer.screen_at(edit self, time: MonotonicTime) -> Text {
  terminal = Exec.stream(@child, :input) else panic("it has no terminal")
  while Clock.monotonic() < time {
    output = tasks.limit_waits(time - Clock.monotonic(), () => terminal.next()) catch _ { none }
    _ = @screen.push(output else break)
  }

  @screen.frame(0).text()
}

pub fn Viewer.time_key(edit self, key: Str, outcome: Str) -> Duration {
  start = Clock.monotonic()
  @press(key)
  @wait_for(outcome)
  Clock.monotonic() - start
}

// Times two keys in turn, each until the screen has the text that's given with it. The best of
// three rounds counts, since the machine may be busy with other work.
pub fn Viewer.time_round_trip(
  edit self,
  there: (Str, Str),
  back: (Str, Str),
) -> (Duration, Duration) {
  var to_go = 1h, to_return = 1h
  for _ in 0..3 {
    to_go = min(to_go, @time_key(there.0, there.1))
    to_return = min(to_return, @time_key(back.0, back.1))
  }

  (to_go, to_return)
}

pub fn Viewer.quit(take self) {
  terminal = Exec.stream(@child, :input) else panic("it has no terminal")
  terminal.add("q".bytes)

  // Read to the end, since it can't end while the terminal's buffer is full.
  while tasks.limit_waits(time_limit, () => terminal.next()) is not none {}
  if not exec.wait_for_end(@child) is :exited(0) { panic("it didn't end cleanly") }
}
