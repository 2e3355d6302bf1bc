// calm-thread FILE
//
// Shows the conversation in a growing file at reading speed, until the user quits.
import cli
import io
import screen_io { ScreenIo }
import terminal
import extra/term_ui as ui
import ./feed { Feed }
import ./reader { Reader }
import ./view

// Shows the replies in FILE at reading speed, as they arrive.
data Options { file: cli.File }

Options is cli.Cli { file as "FILE" }

const tick_interval = 100ms
const poll_interval = 250ms

// How long the program has to finish after a signal such as SIGTERM.
const time_to_stop = 5s

type Failure { message: LogLine }

type App {
  title: Text,
  reader: Reader,
  feed: Feed,
  last_tick: Duration = 0s,
  // Why the last poll failed, if it did.
  feed_problem: Text? = none,
}

fn App.poll(edit self) {
  events = @feed.poll() catch e {
    fail Failure {
      message: match e {
        io.Error(problem) => "can't read {problem}"
        feed.OtherConversation(_) => "the file now holds another conversation"
      },
    }
  }

  @reader.receive(events)
}

fn App.open(options: Options) -> App {
  var app = App {
    title: options.file.text(),
    reader: Reader.new(),
    feed: Feed.new(options.file.path()),
  }

  // Read all that's there first, so that no parent seems to be missing just because it comes later.
  app.poll()
  while app.feed.is_behind { app.poll() }
  app
}

fn App.warning(self) -> Text {
  if @feed_problem is some(problem) { return problem }
  bad = @feed.bad_lines() else return ""
  "ignored {bad.count.with_noun("bad line", "bad lines")}; line {bad.last_number}: {bad.last_reason}"
}

// There's still a backlog to read when the file can't be, so that's only a warning.
fn App.run_timers(edit self) {
  if ui.every("poll", poll_interval) {
    @feed_problem = none
    @poll() catch failure { @feed_problem = "{failure.message}" }
  }

  if ui.every("tick", tick_interval) {
    now = ui.elapsed()
    @reader.tick(now - replace(edit @last_tick, now))
  }
}

// `ui.run` would copy the whole thread at each event, to be able to undo a panic.
fn App.run_on_screen(edit self) -> ui.Ending {
  options = ui.Options { uses_mouse: false, uses_alt: false }
  (ending, received) = terminal.full_screen(time_to_stop, screen => with ScreenIo = screen.io() {
    ui.run_without_undo(options, (edit provider) => with ui.View = edit provider {
      @run_timers()
      warning = @warning()
      view.show(edit @reader, @title, warning)
    })
  }) catch e {
    fail Failure { message: "can't use the terminal: {e}" }
  }

  // If a signal stopped the program, it exits by that signal once main has returned.
  if received is some(signal) { Signals.exit_with_signal(signal) }
  ending
}

fn run(options: Options) -> ui.Ending {
  var app = App.open(options)
  app.run_on_screen()
}

fn main() -> u8 {
  options = cli.read<Options>("calm-thread") catch e { return cli.report(e) }
  ending = run(options) catch failure { return io.report(1, "calm-thread: {failure.message}") }
  match ending {
    :quit => 0
    :interrupted => 130  // as a shell reports Ctrl-C
  }
}
