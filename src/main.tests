// These tests run the real main on a simulated machine, where waiting takes no time.
import tasks
import extra/tui
import server/scenarios {
  HostProcess, becomes_true, main_host, power_loss, read_file, remove_file, run_command,
  start_command, wait, write_file,
}

with scenarios

// Plays a scene on a new machine, where each command that's started runs `program`.
fn on_machine_running(program: concurrent fn() -> u8, scene: fn()) {
  scenarios.run(program, autostart: false, settings: ["HOME=/home/reader"], scene)
}

fn on_machine(scene: fn()) { on_machine_running(main, scene) }

fn post(id: Str, parent: Str? = none) -> Text {
  link = if parent is some(parent_id) { ",\"parent\":\"{parent_id}\"" } else { "" }
  "\{\"id\":\"{id}\"{link},\"author\":\"@{id}\",\"text\":\"Text of {id}\"}\n"
}

fn screen(app: HostProcess) -> Text {
  var pane = tui.Pane.new(80, 24, 0)
  _ = pane.push(app.terminal_output().bytes)
  pane.frame(0).text()
}

fn shows(app: HostProcess, text: Str, limit: Duration = 1s) -> Bool {
  becomes_true(limit, () => screen(app).contains(text))
}

fn quit(app: HostProcess) {
  app.type_text("q")
  expect app.wait_for_exit(1s) == 0
}

test "replies are shown one at a time as the file grows" {
  on_machine(() => {
    write_file("feed", "")
    app = start_command("feed", has_terminal: true)
    expect shows(app, "Waiting for the first post")
    write_file("feed", post("r") + post("a", "r") + post("b", "r"))
    expect shows(app, "2 waiting · 1 shown")
    wait(1s)
    expect screen(app).contains("┃ Text of r")
    expect shows(app, "┃ Text of a") and shows(app, "┃ Text of b", 2s)
    quit(app)
  })
}

test "a reply whose parent never comes is shown under a notice" {
  on_machine(() => {
    write_file("feed", post("a", "lost"))
    app = start_command("feed", has_terminal: true)
    wait(4s)
    expect screen(app).contains("1 waiting · 0 shown")
    expect shows(app, "[Parent missing: it hasn't arrived]\n┃ @a", 2s)
    quit(app)
  })
}

test "trouble with the file is a warning, and the reading goes on" {
  on_machine(() => {
    write_file("feed", post("r") + "oops\n" + post("a", "r"))
    app = start_command("feed", has_terminal: true)
    expect shows(app, "ignored 1 bad line; line 2")
    remove_file("feed")
    expect shows(app, "can't read") and shows(app, "┃ Text of a", 2s)
    write_file("feed", post("other"))
    expect shows(app, "another conversation") and screen(app).contains("0 waiting · 2 shown")
    app.type_text("\x03")
    expect app.wait_for_exit(1s) == 130
  })
}

test "it says so if there's no file or no terminal" {
  on_machine(() => {
    no_file = run_command("feed", has_terminal: true)
    expect no_file.exit_code == 1 and "{no_file.stdout}{no_file.stderr}".contains("can't read")
    write_file("feed", post("r"))
    no_terminal = run_command("feed")
    expect no_terminal.exit_code == 1 and no_terminal.stderr.contains("can't use the terminal")
  })
}

fn pause_on_opening(file: Str) -> HostProcess {
  write_file("feed", file)
  app = start_command("feed", has_terminal: true)
  expect shows(app, "┃ @0")
  app.type_text(" ")
  expect shows(app, "PAUSED")
  app
}

const three_posts = post("r") + post("a", "r") + post("b", "r")

// Opens the feed, and pauses at the second of its three posts.
fn read_two_posts() -> HostProcess {
  write_file("feed", three_posts)
  app = start_command("feed", has_terminal: true)
  expect shows(app, "┃ Text of r")
  app.type_text(" j")
  expect shows(app, "┃ Text of a")
  app
}

fn place_path() -> Text {
  main_host()
    .edit_disk(disk => disk.files.keys().first_where(name => name.ends_with(".json")) else "")
}

fn refusal() -> Text {
  result = run_command("feed", has_terminal: true)
  expect result.exit_code == 1
  result.stdout + result.stderr
}

test "the reading carries on another day, however it ended" {
  on_machine(() => {
    for ending in ["quit", "Ctrl-C", "hangup", "power cut"] {
      first = read_two_posts()
      match ending {
        "quit" => first.type_text("q")
        "Ctrl-C" => first.type_text("\x03")
        "hangup" => first.signal(:hup)
        else => {
          wait(save_interval)
          power_loss()
        }
      }

      wait(24h)
      write_file("feed", three_posts + post("c", "a"))
      second = start_command("./feed", has_terminal: true)
      expect shows(second, "┃ Text of a") and screen(second).contains("2 waiting · 2 shown")
      expect screen(second).contains("PAUSED")
      quit(second)

      restarted = start_command("--restart feed", has_terminal: true)
      expect shows(restarted, "3 waiting · 1 shown")
      quit(restarted)
    }
  })
}

test "an edit that was waiting is there another day, and the place has no text" {
  on_machine(() => {
    steps = List.filled_by(60, at => "step {at + 1}")
    long_post = `{"id":1,"author":"ann","text":"` + steps.join(`\n`) + `"}` + "\n"
    write_file("feed", long_post)
    first = start_command("feed", has_terminal: true)
    expect shows(first, "┃ step 7")
    first.type_text(" jj")
    expect shows(first, "┃ step 23")
    write_file("feed", long_post + `{"type":"edit","id":1,"text":"` + steps[15..].join(`\n`) + `"}`)
    expect shows(first, "edit waiting")
    quit(first)
    expect read_file(place_path()) is some(place) and not place.contains("step")

    second = start_command("feed", has_terminal: true)
    expect shows(second, "┃ ann (edited)\n┃ step 16\n")
    expect not screen(second).contains("edit waiting")
    quit(second)
  })
}

test "the speed is kept for another day" {
  on_machine(() => {
    first = pause_on_opening(post("0") + post("a", "0"))
    first.type_text("==-")
    quit(first)

    second = start_command("feed", has_terminal: true)
    expect shows(second, "240 words/min\n1 waiting")
    quit(second)
  })
}

test "an edit that a copy drops stays until another day" {
  on_machine(() => {
    shorter = post("0") + `{"type":"edit","id":"0","text":"First."}` + "\n"
    first = pause_on_opening(shorter + `{"type":"edit","id":"0","text":"Second."}` + "\n")
    write_file("copy", shorter)
    io.rename("copy", "feed")
    wait(2s)
    expect screen(first).contains("┃ Second.") and not first.terminal_output().contains("First.")
    quit(first)

    second = start_command("feed", has_terminal: true)
    expect shows(second, "┃ First.")
    quit(second)
  })
}

test "the last skip can be undone another day" {
  on_machine(() => {
    write_file("feed", three_posts + post("c", "a"))
    first = start_command("feed", has_terminal: true)
    expect shows(first, "┃ Text of r")
    first.type_text(" jsj")
    expect shows(first, "┃ Text of b") and screen(first).contains("1 skipped")
    quit(first)

    second = start_command("feed", has_terminal: true)
    expect shows(second, "┃ Text of b")
    second.type_text("u")
    expect shows(second, "1 waiting · 3 shown · 0 skipped")
    quit(second)
  })
}

test "an older place opens, and its star and last skip go with their replies" {
  on_machine(() => {
    quit(read_two_posts())
    path = place_path()
    write_file(
      path,
      (read_file(path) else "").cut_text(`"place":`).0
        + `"place":{"shown":["r","a"],"skipped":["b"],"entry":1,"favorite":"a",`
        + `"last_skipped":"b","speed":240,"is_paused":true}}`,
    )

    write_file("feed", three_posts + post("c", "r"))
    first = start_command("feed", has_terminal: true)
    expect shows(first, "★ (lone replies)") and screen(first).contains("┃ Text of a")
    expect screen(first).contains("PAUSED   240 words/min\n1 waiting · 2 shown · 1 skipped")
    quit(first)

    write_file("feed", three_posts + post("c", "r") + post("x", "a") + post("y", "b"))
    second = start_command("feed", has_terminal: true)
    expect shows(second, "★ @a") and screen(second).contains("● (lone replies)")
    second.type_text("u")
    expect shows(second, "4 waiting · 2 shown · 0 skipped")
    quit(second)
  })
}

test "posts that share a line are still there another day" {
  on_machine(() => {
    write_file("feed", post("0").trim())
    first = start_command("feed", has_terminal: true)
    expect shows(first, "┃ Text of 0")
    first.type_text(" ")
    write_file("feed", post("0").trim() + post("1", "0") + post("2", "0") + post("3", "0"))
    expect shows(first, "3 waiting · 1 shown")
    first.type_text("n")
    expect shows(first, "2 waiting · 2 shown")
    quit(first)

    second = start_command("feed", has_terminal: true)
    expect shows(second, "┃ Text of 1") and screen(second).contains("2 waiting · 2 shown")
    expect not screen(second).contains("ignored")
    quit(second)
  })
}

test "a second viewer of the same file is refused" {
  on_machine(() => {
    first = read_two_posts()
    expect refusal().contains("already open")
    quit(first)
  })
}

test "a place isn't applied to another conversation, and is kept for its own" {
  on_machine(() => {
    quit(read_two_posts())
    write_file("feed", post("other") + post("a", "other"))
    expect refusal().contains("another conversation")
    write_file("feed", three_posts)
    app = start_command("feed", has_terminal: true)
    expect shows(app, "┃ Text of a")
    quit(app)
  })
}

test "a place outlasts a change to a field that's ignored" {
  on_machine(() => {
    quit(read_two_posts())
    write_file("feed", three_posts.replace("}", `,"likes":3}`))
    app = start_command("feed", has_terminal: true)
    expect shows(app, "┃ Text of a")
    quit(app)
  })
}

test "a number with a fraction of zeros is the same id, wherever it's used" {
  on_machine(() => {
    file = """
      \{"id":1,"parent":null,"author":"ann","text":"Open"}
      \{"id":2,"parent":1.0,"author":"bo","text":"Reply"}
      \{"id":3,"parent":2.00,"author":"cy","text":"Answer"}
      """
    write_file("feed", file)
    app = start_command("feed", has_terminal: true)
    expect shows(app, "┃ Open") and shows(app, "┃ Reply", 2s) and shows(app, "┃ Answer", 2s)
    expect not ["missing", "ignored"].any(word => app.terminal_output().contains(word))

    deleted = file + `{"type":"delete","id":2.0}`
    write_file("feed", deleted)
    expect shows(app, "0 waiting · 2 shown · 0 skipped · 1 deleted")
    expect not ["Reply", "bo"].any(gone => screen(app).contains(gone))

    write_file("feed", deleted.replace(`"id":1,`, `"id":1.0,`) + `{"id":4,"parent":3,"text":"On"}`)
    expect shows(app, "┃ On", 2s)
    quit(app)
  })
}

test "other numbers and strings stay different ids, to the last digit" {
  on_machine(() => {
    ids = ["1", "10", "1.5", `"1.0"`, "1000000000000000001.0", "1000000000000000002.0", "10.0"]
    lines = List.filled_by(ids.size, at => "\{\"id\":{ids[at]},\"text\":\"Post {at + 1}\"}\n")
    write_file("feed", lines[..6].join(""))
    app = start_command("feed", has_terminal: true)
    expect shows(app, "┃ Post 1")
    app.type_text(" nnnnn")
    expect shows(app, "0 waiting · 6 shown")
    write_file("feed", lines.join("") + `{"type":"delete","id":1000000000000000001}`)
    expect shows(app, "0 waiting · 5 shown · 0 skipped · 1 deleted")
    expect screen(app).contains("┃ Post 6") and not screen(app).contains("Post 5")
    quit(app)
  })
}

test "a damaged place is left alone" {
  on_machine(() => {
    quit(read_two_posts())
    path = place_path()
    contradictory = (read_file(path) else "").replace(`"a"`, `"r"`)
    for damaged in ["oops", contradictory[..]] {
      write_file(path, damaged)
      expect refusal().contains("damaged") and read_file(path) == damaged
    }
  })
}

test "a place that can't be read isn't saved over" {
  on_machine(() => {
    quit(read_two_posts())
    path = place_path()
    main_host().edit_disk(disk => disk.denied.push(path))
    expect refusal().contains("can't read your place")
    main_host().edit_disk(disk => disk.denied.clear())
    app = start_command("feed", has_terminal: true)
    expect shows(app, "┃ Text of a")
    quit(app)
  })
}

test "a post that's deleted far down the file is never drawn on coming back" {
  on_machine(() => {
    quit(read_two_posts())

    // This is more than one poll reads.
    write_file("feed", three_posts + " ".repeat(4 << 20) + `{"type":"delete","id":"a"}` + "\n")
    app = start_command("feed", has_terminal: true)
    expect shows(app, "┃ [This post was deleted]")
    expect not app.terminal_output().contains("@a")
    quit(app)
  })
}

test "an old edit doesn't come back while a large file is read again" {
  on_machine(() => {
    // More than one poll reads is between the two edits.
    edits = `{"type":"edit","id":"r","text":"Wrong."}`
      + "\n"
      + " ".repeat(4 << 20)
      + `{"type":"edit","id":"r","text":"Retracted."}`
      + "\n"
    write_file("feed", post("r") + edits)
    app = start_command("feed", has_terminal: true)
    expect shows(app, "┃ Retracted.")
    write_file("feed", post("r") + post("a", "r") + edits)
    expect shows(app, "┃ Text of a", 3s)
    expect not app.terminal_output().contains("Wrong.")
    quit(app)
  })
}

// How often a test that times the pages looks at the terminal, and so how late it may see one.
const look_interval = 50ms

// How much less than its time a page may seem to get. It can lose a tick that had begun, and it may
// be seen late.
const allowance = tick_interval + look_interval

// This looks more often than `shows` does.
fn time_until(app: HostProcess, text: Str) -> Duration {
  for steps in 0..400 {
    if app.terminal_output().contains(text) { return look_interval * steps }
    wait(look_interval)
  }

  panic("it didn't show {text}")
}

test "a post that returns to the file while I'm on it is read from its top" {
  on_machine(() => {
    lines = List.filled_by(20, at => "line {at + 1} of the long post has these words")
    file = post("0")
      + post("a", "0").replace("Text of a", lines.join(`\n`))
      + post("b", "0")
      + post("c", "0")
    write_file("feed", file)
    first = start_command("feed", has_terminal: true)
    _ = time_until(first, "line 1 ")
    quit(first)

    write_file("feed", each("", post("0")))
    second = start_command("feed", has_terminal: true)
    _ = time_until(second, "[This post is no longer in the file]")
    wait(each(4s, 500ms))
    write_file("feed", file)
    expect time_until(second, "line 1 ") <= poll_interval

    // The three pages take 39 seconds.
    for (next, time) in [("line 8 ", 13600ms), ("line 16 ", 15600ms), ("Text of b", 10200ms)] {
      expect time - allowance <= time_until(second, next) <= time + look_interval
    }

    quit(second)
  })
}

// Reads three posts on a slow disk. The first has this many columns, and the second needs 1.6 s.
fn check_second_post_gets_its_time(columns: Size, sync_time: Duration) {
  write_file("feed", three_posts.replace("Text of r", "x".repeat(columns)))
  app = start_command("--restart feed", has_terminal: true)
  expect shows(app, "┃ x")
  main_host().set_disk_fault(:slow(sync_time))
  _ = time_until(app, "Text of a")
  expect time_until(app, "Text of b") >= 1600ms - allowance
  main_host().set_disk_fault(:ok)
  quit(app)
}

test "a slow save doesn't use up the time of the post that comes with it" {
  on_machine(() => {
    // This page turns just as the first save is due.
    check_second_post_gets_its_time(36, 1s)
  })
}

test "a post gets its time wherever a hold-up falls, and however long that is" {
  on_machine(() => {
    // Two columns take less than a tick, so the page turns at each tick around the first save.
    for columns in 32..=40 by 2 {
      for sync_time in [70ms, 200ms, 2s] { check_second_post_gets_its_time(columns, sync_time) }
    }
  })
}

test "a place that can't be saved is a warning, and then an error" {
  on_machine(() => {
    app = read_two_posts()
    main_host().edit_disk(disk => disk.free_bytes = 0)
    expect shows(app, "can't save your place", 4s)
    app.type_text("q")
    expect app.wait_for_exit(1s) == 1
  })
}

// The viewer's terminal takes no output while there's a file of this name.
const stall_file = "stall"

type StallingOutput {}

StallingOutput is Stdout {
  fn write_unbuffered(self, bytes: [u8], more_ms: Int) -> Stdout.write_unbuffered {
    while read_file(stall_file) is not none {
      if tasks.sleep(10ms) is not :woke { return :canceled }
    }

    Stdout.write_unbuffered(bytes, more_ms)
  }

  forward write, flush
}

fn main_with_stalls() -> u8 {
  with Stdout = StallingOutput {} { main() }
}

fn reply(id: Int) -> Text {
  post("{id}", "0").replace("Text of {id}", "one two three four")
}

// Reads until reply 2 is up, and then stalls the terminal for 30 seconds.
fn stall_on_reply_2() -> HostProcess {
  write_file("feed", post("0") + List.filled_by(499, at => reply(at + 1)).join(""))
  app = start_command("feed", has_terminal: true)
  expect shows(app, "┃ @2\n", 5s)
  write_file(stall_file, "")
  wait(30s)
  app
}

test "no post goes by while the terminal is stalled" {
  on_machine_running(main_with_stalls, () => {
    app = stall_on_reply_2()
    remove_file(stall_file)
    expect time_until(app, "@3") <= look_interval
    expect screen(app).contains("┃ @3\n") and screen(app).contains("496 waiting · 4 shown")
    expect 1900ms <= time_until(app, "@4") <= 2200ms
    quit(app)
  })
}

test "if a stalled terminal is closed, my place is where it stalled" {
  on_machine_running(main_with_stalls, () => {
    first = stall_on_reply_2()
    first.signal(:hup)
    expect first.wait_for_exit(time_to_stop) is not none
    remove_file(stall_file)
    second = start_command("feed", has_terminal: true)
    expect shows(second, "┃ @3\n") and screen(second).contains("496 waiting · 4 shown")
    quit(second)
  })
}

test "the keys still work while the terminal is stalled" {
  on_machine_running(main_with_stalls, () => {
    app = pause_on_opening(post("0") + List.filled_by(9, at => reply(at + 1)).join(""))
    write_file(stall_file, "")
    for _ in 0..3 {
      app.type_text("n")
      wait(1s)
    }

    expect screen(app).contains("┃ @0\n")
    remove_file(stall_file)
    expect shows(app, "┃ @3\n")
    expect screen(app).contains("6 waiting · 4 shown · 0 skipped · 0 deleted")
    quit(app)
  })
}

// A spell lasts for this many looks at the terminal.
type Looks = Int where 0 <= it <= 80
type Spell = flowing(Looks) | stalled(Looks) | arrival
type Spells = List<Spell> where it.size <= 8

test "every page is drawn and then gets its time, whenever the terminal stalls" (spells: Spells) {
  on_machine_running(main_with_stalls, () => {
    // At 1,000 words a minute, each of these pages needs at least 0.6 s.
    pages = List.filled_by(60, at => "page {at}.")
    text = pages.map(page => page + " word".repeat(6)).join(`\n`.repeat(8))
    var file = post("0").replace("Text of 0", text)
    write_file("feed", file)
    app = start_command("feed", has_terminal: true)
    app.type_text("+".repeat(40))
    expect shows(app, "1000 words/min")

    // How long it is since each page after the first reached the terminal.
    var ages = List<Duration>()
    for at, spell in spells + [Spell.flowing(40)] {
      if spell is :stalled(_) { write_file(stall_file, "") }
      if spell is :flowing(_) and read_file(stall_file) is not none { remove_file(stall_file) }
      (:flowing(steps) | :stalled(steps)) = spell else {
        file.add(reply(at + 1))
        write_file("feed", file)
        continue
      }

      for _ in 0..steps {
        wait(look_interval)
        for edit age in ages { age += look_interval }
        if not app.terminal_output().contains(pages[ages.size + 1]) { continue }
        expect (ages.last() else 1h) >= 600ms - allowance
        ages.push(0s)
      }
    }

    expect ages.size >= 2 and screen(app).contains("┃ {pages[ages.size]}")
    quit(app)
  })
}

test "the reading goes on if the terminal is only slow, however many replies arrive" {
  on_machine_running(main_with_stalls, () => {
    var file = post("0")
    write_file("feed", file)
    app = start_command("feed", has_terminal: true)
    expect shows(app, "┃ Text of 0")
    for id in 1..=60 {
      write_file(stall_file, "")
      file.add(reply(id))
      write_file("feed", file)
      wait(900ms)
      remove_file(stall_file)
      wait(10ms)
    }

    expect app.terminal_output().contains("@2")
    quit(app)
  })
}
