// These tests run the real main on a simulated machine, with a terminal.
import extra/tui
import server/scenarios { HostProcess, becomes_true, read_file, start_command, write_file }

const save = "\x13"
const toggle_answers = "\x14"
const overwrite = "\x0f"
const quit = "\x11"

fn with_page(contents: Str, scene: fn()) {
  scenarios.run(main, autostart: false, files: [("page.txt", contents)], scene)
}

fn open(arguments: Str = "page.txt") -> HostProcess {
  app = start_command(arguments, has_terminal: true)
  press(app, "", "Line ")
  app
}

fn screen(app: HostProcess) -> Text {
  var pane = tui.Pane.new(80, 24, 0)
  _ = pane.push(app.terminal_output().bytes)
  pane.frame(0).text()
}

// Types the keys, and waits for the screen to show the text.
fn press(app: HostProcess, keys: Str, expected: Str) {
  app.type_text(keys)
  expect becomes_true(5s, () => screen(app).contains(expected))
}

fn finish(app: HostProcess, keys: Str) {
  app.type_text(keys)
  expect app.wait_for_exit(5s) == 0
}

test "a page is saved with its answers, and opens again without them in the text" with scenarios {
  with_page("", () => {
    finish(open(""), "side = 2 m\rside x 4{toggle_answers}{save}{quit}")
    expect read_file("notepad.txt") == "side = 2 m .. => 2 m\nside x 4 .... => 8 m\n"

    again = open("")
    expect screen(again).contains("saved, with answers") and not screen(again).contains("=>")
    finish(again, "0{toggle_answers}{save}{quit}")
    expect read_file("notepad.txt") == "side = 2 m\nside x 40\n"
  })
}

test "quitting asks about unsaved changes" with scenarios {
  with_page("1\n", () => {
    app = open()
    press(app, "2\x03", "Save your changes?")
    finish(app, "\x033{quit}y")
    expect read_file("page.txt") == "123\n"

    finish(open(), "4{quit}n")
    expect read_file("page.txt") == "123\n"
  })
}

test "looking at a page writes nothing" with scenarios {
  with_page("1\r\n", () => {
    finish(open(), quit)
    finish(open("new.txt"), quit)
    expect read_file("page.txt") == "1\r\n" and read_file("new.txt") is none
  })
}

test "of two pads that save at once, one is asked before it overwrites the other" with scenarios {
  with_page("1\n", () => {
    (first, second) = (open(), open())
    first.type_text("2{save}")
    second.type_text("3{save}")
    expect becomes_true(
      5s,
      () => [first, second].count(app => screen(app).contains("has changed")) == 1,
    )

    is_first_refused = screen(first).contains("has changed")
    expect read_file("page.txt") == if is_first_refused { "13\n" } else { "12\n" }
    finish(if is_first_refused { first } else { second }, "{overwrite}{quit}")
    expect read_file("page.txt") == if is_first_refused { "12\n" } else { "13\n" }
  })
}

test "typing on after a save doesn't overwrite another program's changes" with scenarios {
  with_page("1\n", () => {
    app = open()
    write_file("page.txt", "theirs\n")
    press(app, "2{save}", "has changed")
    app.type_text("\rtotal")
    _ = app.wait_for_exit(5s)
    expect read_file("page.txt") == "theirs\n"
  })
}

test "a save that fails says so, and doesn't quit" with scenarios {
  with_page("", () => {
    app = open("missing/page.txt")
    press(app, "1 + 1{quit}y", "The page wasn't saved")
    press(app, "\x03{quit}", "Save your changes?")
  })
}

test "a kill, a power loss or a failing disk leaves the old page or the new one" with scenarios {
  with_page("1\n", () => {
    app = open()
    press(app, "2{quit}", "Save your changes?")
    simulate(() => {
      app.type_text("y")
      _ = app.wait_for_exit(10s)
    })

    // Once it has quit, the save has to outlast the power.
    has_quit = app.wait_for_exit(1s) == 0
    scenarios.power_loss()
    if has_quit {
      expect read_file("page.txt") == "12\n"
    } else {
      expect read_file("page.txt") is some("1\n" | "12\n")
    }
  })
}

test "a signal doesn't lose what was typed" with scenarios {
  with_page("1\n", () => {
    app = open()
    press(app, "2", "not saved")
    app.signal(each(:term, :hup))
    _ = app.wait_for_exit(10s)
    expect read_file("page.txt") == "12\n"
  })
}

test "after a signal, a page that can't be saved is printed" with scenarios {
  with_page("1\n", () => {
    app = open()
    press(app, "2\r34", "not saved")
    write_file("page.txt", "theirs\n")
    app.signal(:term)
    _ = app.wait_for_exit(10s)
    expect read_file("page.txt") == "theirs\n"
    expect screen(app).lines().map(row => row.trim())[..2] == ["12", "34"]
  })
}

// Adds a line to a page of panels. Then the file comes to hold `on_disk`, and the terminal closes.
fn hang_up_over(on_disk: Str) {
  write_file("fence.txt", "Panels $400\n")
  app = open("fence.txt")
  press(app, "\rGate $120", "Gate $120")
  write_file("fence.txt", on_disk)
  app.signal(:hup)
  _ = app.wait_for_exit(10s)
}

test "typing is rescued if the terminal closes after the file has changed" with scenarios {
  with_page("", () => {
    typed = "Panels $400\nGate $120\n"
    hang_up_over("Panels $400\n")
    expect read_file("fence.txt") == typed and read_file("reckon-rescued-1.txt") is none

    hang_up_over("theirs")
    expect read_file("fence.txt") == "theirs" and read_file("reckon-rescued-1.txt") == typed

    write_file("reckon-rescued-1.txt", "the first")
    hang_up_over("theirs")
    expect read_file("reckon-rescued-1.txt") == "the first"
    expect read_file("reckon-rescued-2.txt") == typed
  })
}

const typing = ["Gate $120", " + 2", "\r", " ", "木", " .. => 1", "total"]

type Choices = List<u8> where it.size <= 6
type Obstacle = changed | no_folder
type Stop = hang_up | terminate | end_of_input

data Loss { keys: Choices, has_answers: Bool, taken: Choices, obstacle: Obstacle, stop: Stop }

test "any page that can't be saved opens again from the first free rescue file" (loss: Loss)
    with scenarios {
  with_page("", () => {
    taken = loss.taken.map(choice => Int(choice % 4) + 1)
    for number in taken {
      write_file("reckon-rescued-{number}.txt", "x".repeat(number - 1))
    }

    keys = loss.keys.map(choice => typing[choice % typing.size]).join("")
    app = open(if loss.obstacle is :changed { "page.txt" } else { "missing/page.txt" })
    press(app, "1\r{keys}{if loss.has_answers { toggle_answers } else { "" }}{quit}", "Save your")
    write_file("page.txt", "theirs\n")
    match loss.stop {
      :hang_up => app.signal(:hup)
      :terminate => app.signal(:term)
      :end_of_input => app.close_input()
    }

    expect app.wait_for_exit(10s) is not none
    expect read_file("page.txt") == "theirs\n"
    expect taken.all(number => read_file("reckon-rescued-{number}.txt") == "x".repeat(number - 1))

    free = [1, 2, 3, 4].first_where(number => not taken.has(number)) else 5
    name = "reckon-rescued-{free}.txt"
    expect Document.new(read_file(name)).pad.text == "1\n{keys.replace("\r", "\n")}"
    expect app.stderr().contains(name)
  })
}

test "two pads that are rescued at once get a file each" with scenarios {
  with_page("1\n", () => {
    apps = [open(), open()]
    for at, app in apps { press(app, "{at}", "not saved") }
    write_file("page.txt", "theirs\n")
    for app in apps { app.signal(:hup) }
    for app in apps { _ = app.wait_for_exit(10s) }

    rescued = [1, 2].filter_map(number => read_file("reckon-rescued-{number}.txt"))
    expect rescued.sorted() == ["10\n", "11\n"]
  })
}

test "a rescue that fails says why, and the page is still printed" with scenarios {
  with_page("1\n", () => {
    app = open()
    press(app, "2", "not saved")
    scenarios.main_host().edit_disk(disk => { disk.free_bytes = 0 })
    app.signal(:term)
    _ = app.wait_for_exit(10s)
    expect read_file("reckon-rescued-1.txt") is none and screen(app).lines()[0].trim() == "12"
    expect app.stderr().lines().last() is some(line)
      and line.contains("can't rescue")
      and line.contains("full")
  })
}

test "a file that isn't text is left alone" with scenarios {
  with_page("", () => {
    write_file("page.txt", [0xff, 0xfe])
    result = scenarios.run_command("page.txt")
    expect result.exit_code == 1 and result.stderr.contains("can't open")
  })
}

test "the pad says so if there's no terminal" with scenarios {
  with_page("", () => {
    result = scenarios.run_command("page.txt")
    expect result.exit_code == 1 and result.stderr.contains("can't use the terminal")
  })
}
