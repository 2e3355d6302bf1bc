// These tests run the real main on a simulated machine, where waiting takes no time.
import extra/tui
import server/scenarios {
  HostProcess, becomes_true, remove_file, run_command, start_command, wait, write_file,
}

fn post(id: Str, parent: Str? = none) -> Text {
  link = if parent is some(parent_id) { ",\"parent\":\"{parent_id}\"" } else { "" }
  "\{\"id\":\"{id}\"{link},\"author\":\"@{id}\",\"text\":\"Text of {id}\"}\n"
}

fn screen(app: HostProcess) -> Text {
  var pane = tui.Pane.new(80, 24, 0)
  _ = pane.push(app.terminal_output().bytes)
  pane.frame(0).text()
}

fn shows(app: HostProcess, text: Str, limit: Duration = 1s) -> Bool {
  becomes_true(limit, () => screen(app).contains(text))
}

fn quit(app: HostProcess) {
  app.type_text("q")
  expect app.wait_for_exit(1s) == 0
}

test "replies are shown one at a time as the file grows" with scenarios {
  scenarios.run(main, autostart: false, () => {
    write_file("feed", "")
    app = start_command("feed", has_terminal: true)
    expect shows(app, "Waiting for the first post")
    write_file("feed", post("r") + post("a", "r") + post("b", "r"))
    expect shows(app, "2 waiting · 1 shown")
    wait(1s)
    expect screen(app).contains("┃ Text of r")
    expect shows(app, "┃ Text of a") and shows(app, "┃ Text of b", 2s)
    quit(app)
  })
}

test "a reply whose parent never comes is shown under a notice" with scenarios {
  scenarios.run(main, autostart: false, () => {
    write_file("feed", post("a", "lost"))
    app = start_command("feed", has_terminal: true)
    wait(4s)
    expect screen(app).contains("1 waiting · 0 shown")
    expect shows(app, "[Parent missing: it hasn't arrived]\n┃ @a", 2s)
    quit(app)
  })
}

test "trouble with the file is a warning, and the reading goes on" with scenarios {
  scenarios.run(main, autostart: false, () => {
    write_file("feed", post("r") + "oops\n" + post("a", "r"))
    app = start_command("feed", has_terminal: true)
    expect shows(app, "ignored 1 bad line; line 2")
    remove_file("feed")
    expect shows(app, "can't read") and shows(app, "┃ Text of a", 2s)
    write_file("feed", post("other"))
    expect shows(app, "another conversation") and screen(app).contains("0 waiting · 2 shown")
    app.type_text("\x03")
    expect app.wait_for_exit(1s) == 130
  })
}

test "it says so if there's no file or no terminal" with scenarios {
  scenarios.run(main, autostart: false, () => {
    no_file = run_command("feed", has_terminal: true)
    expect no_file.exit_code == 1 and "{no_file.stdout}{no_file.stderr}".contains("can't read")
    write_file("feed", post("r"))
    no_terminal = run_command("feed")
    expect no_terminal.exit_code == 1 and no_terminal.stderr.contains("can't use the terminal")
  })
}
