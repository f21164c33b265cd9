// reckon [FILE]
//
// A notepad that calculates.
import cli
import file_changes { Snapshot }
import io
import printf
import screen_io { ScreenIo }
import terminal
import extra/term_ui as ui
import ./document { Document }
import ./view { App }

// Nothing is written except by the save that looks for another program's changes first, and by the
// rescue, which only takes a name that's free.
claim never uses files except [
  files.read,
  file_changes.snapshot,
  Snapshot.replace_if_unchanged,
  io.save_new,
]

claim never uses io.save_new except [write_rescue_file]
claim never uses Snapshot.replace_if_unchanged except [Document.save]

// A notepad that calculates. The page is kept in FILE, or else in notepad.txt.
data Options { file: cli.File? }

Options is cli.Cli { file as "FILE" }

// How long the program has to finish after a signal such as SIGTERM.
const time_to_stop = 5s

// With the mouse left to the terminal, answers can be selected and copied as usual.
const screen_options = ui.Options { uses_mouse: false }

// Takes over the terminal, runs the view until it ends, and then puts the terminal back.
fn run_on_screen(edit app: App, path: Path) -> ui.Ending {
  (ending, received) = terminal.full_screen(time_to_stop, screen => with ScreenIo = screen.io() {
    ui.run(edit app, screen_options, (edit draft, edit provider) => with ui.View = edit provider {
      view.show(edit draft, path)
    })
  })

  // If a signal stopped the program, it exits by that signal once main has returned.
  if received is some(signal) { Signals.exit_with_signal(signal) }
  ending
}

// After a signal or a lost terminal there's nobody to ask, so the typing is kept.
fn rescue(edit document: Document, path: Path) {
  if not document.has_unsaved_changes() { return }
  document.save(path) catch e {
    // The file comes first, since printing to a terminal that's gone can end the program.
    outcome: LogLine = {
      "it's rescued in {write_rescue_file(document)}"
    } catch failure {
      "can't rescue it either: {failure}"
    }

    for line in document.contents().lines() { Console.print(printf.replace_control_chars(line)) }
    Log.line("reckon: can't save the page, so it's printed above: {e}")
    Log.line("reckon: {outcome}")
  }
}

fn write_rescue_file(document: Document) -> Path {
  // The file that it names was given just what a save would have written.
  claim if succeeds { io.save_new(path: result) returned _ }
  claim before io.save_new(_, bytes, _) { bytes == document.contents() }

  contents = document.contents()
  var number = 0
  loop {
    number += 1
    path: Path = "reckon-rescued-{number}.txt"
    io.save_new(path, contents) catch io.Error { reason: :exists, .. } { continue }
    return path
  }
}

fn main() -> u8 {
  options = cli.read<Options>("reckon") catch e { return cli.report(e) }
  path: Path = if options.file is some(file) { file.path() } else { "notepad.txt" }
  document = Document.load(path) catch e { return io.report(1, "reckon: can't open {e}") }

  var app = App { document, file_name: "{path.display()}" }
  ending = run_on_screen(edit app, path) catch e {
    rescue(edit app.document, path)
    return io.report(1, "reckon: can't use the terminal: {e}")
  }

  if ending is :quit { return 0 }
  rescue(edit app.document, path)
  1
}
