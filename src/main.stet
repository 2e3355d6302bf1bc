// calm-thread [--restart] FILE
//
// Shows the conversation in a growing file at reading speed, until the user quits.
import cli
import io
import json
import screen_io { ScreenIo }
import settings
import terminal
import extra/term_ui as ui
import ./feed { Feed }
import ./feed_identity { OtherConversation }
import ./place_file { PlaceFile, Saved }
import ./reader { Reader }
import ./stall { Frames, Output, WatchedScreen }
import ./view

// Shows the replies in FILE at reading speed, as they arrive.
data Options {
  file: cli.File,
  restart: Bool,  // forget the saved place, and read from the start
}

Options is cli.Cli { file as "FILE" }

const tick_interval = 100ms
const poll_interval = 250ms

// While there's more to read, this leaves just enough time for the keys and the clock.
const busy_poll_interval = 10ms
const save_interval = 3s

// How long the program has to finish after a signal such as SIGTERM.
const time_to_stop = 5s

type Failure { message: LogLine }

type App {
  title: Text,
  reader: Reader,
  feed: Feed,
  place_file: PlaceFile,
  // Why the last poll and the last save failed, if they did.
  feed_problem: Text? = none,
  save_problem: Text? = none,
}

fn App.poll(edit self) {
  events = @feed.poll() catch e {
    fail Failure {
      message: match e {
        io.Error(problem) => "can't read {problem}"
        OtherConversation(_) => "the file now holds another conversation; read it with --restart"
      },
    }
  }

  @reader.receive(events)
}

fn App.save(edit self) {
  @place_file.save(Saved { conversation: @feed.identity, place: @reader.place() }) catch e {
    fail Failure { message: "can't save your place: {e}" }
  }
}

fn open_place_file(feed_path: Path) -> PlaceFile {
  real_path = io.real_path(feed_path) catch e { fail Failure { message: "can't read {e}" } }
  PlaceFile.open(real_path) catch e {
    fail Failure {
      message: match e {
        place_file.InUse(_) => "that file is already open in another viewer"
        io.Error(problem) => "can't keep your place: {problem}"
        settings.Invalid(problem) => "can't keep your place: {problem}"
      },
    }
  }
}

// A place that can't be read stops the program, since carrying on would save over it.
fn resume(edit places: PlaceFile, feed_path: Path) -> (Reader, Feed) {
  damaged = Failure { message: "your place in {places.path} is damaged; start over with --restart" }
  loaded = places.load() catch e {
    match e {
      io.Error(problem) => fail Failure { message: "can't read your place: {problem}" }
      json.Error(_) => fail damaged
    }
  }

  saved = loaded else return (Reader.new(), Feed.new(feed_path))
  (Reader.resumed(saved.place) else fail damaged, Feed.new(feed_path, saved.conversation))
}

fn App.open(options: Options) -> App {
  path = options.file.path()
  var places = open_place_file(path)
  (reader, feed) = if options.restart {
    (Reader.new(), Feed.new(path))
  } else {
    resume(edit places, path)
  }

  var app = App { title: options.file.text(), reader, feed, place_file: places }

  // Read all that's there first, so that no parent seems to be missing just because it comes later.
  app.poll()
  while app.feed.is_behind { app.poll() }
  app
}

fn App.warning(self) -> Text {
  if (@save_problem else @feed_problem) is some(problem) { return problem }
  bad = @feed.bad_lines() else return ""
  "ignored {bad.count.with_noun("bad line", "bad lines")}; line {bad.last_number}: {bad.last_reason}"
}

// There's still a backlog to read when a poll or a save fails, so those are only warnings.
fn App.run_timers(edit self) {
  // Arrivals wait for a stalled terminal too. Otherwise one that's only slow would always have
  // another frame to take, and the clock would never run.
  is_stalled = Output.is_stalled()
  period = if @feed.is_behind { busy_poll_interval } else { poll_interval }
  if ui.every("poll", period) and not is_stalled {
    @feed_problem = none
    @poll() catch failure { @feed_problem = "{failure.message}" }
  }

  if ui.every("save", save_interval) {
    @save_problem = none
    @save() catch failure { @save_problem = "{failure.message}" }
  }

  // The ticks that are missed while the program is held up don't count, since the page may not have
  // been drawn yet. After a stall the timer starts afresh, so its first tick is a whole one.
  if not is_stalled and ui.every("tick", tick_interval) { @reader.tick(tick_interval) }
}

// `ui.run` would copy the whole thread at each event, to be able to undo a panic.
fn App.run_on_screen(edit self) -> ui.Ending {
  options = ui.Options { uses_mouse: false, uses_alt: false }
  (ending, received) = terminal.full_screen(time_to_stop, screen => {
    with Output = Frames.new(), ScreenIo = screen.io(), ScreenIo = WatchedScreen {} {
      ui.run_without_undo(options, (edit provider) => with ui.View = edit provider {
        @run_timers()
        warning = @warning()
        view.show(edit @reader, @title, warning)
      })
    }
  }) catch e {
    fail Failure { message: "can't use the terminal: {e}" }
  }

  // If a signal stopped the program, it exits by that signal once main has returned.
  if received is some(signal) { Signals.exit_with_signal(signal) }
  ending
}

fn run(options: Options) -> ui.Ending {
  var app = App.open(options)
  ending = app.run_on_screen()
  app.save()
  ending
}

fn main() -> u8 {
  options = cli.read<Options>("calm-thread") catch e { return cli.report(e) }
  ending = run(options) catch failure { return io.report(1, "calm-thread: {failure.message}") }
  match ending {
    :quit => 0
    :interrupted => 130  // as a shell reports Ctrl-C
  }
}
