// What the screen shows around the page, and the keys that aren't for editing.
import unicode
import extra/term_ui as ui
import extra/tui { Style }
import ./document { Document }
import ./grand_total
import ./help
import ./line { Line }
import ./pad { Pad }
import ./page_view

// `then_quit` is whether the save was on the way out.
pub type Dialog = help | confirm_quit | confirm_overwrite(then_quit: Bool) | save_failed(Text)

pub data App { document: Document, file_name: Text, dialog: Dialog? = none }

// This runs again after every key, so change the state only inside a handler.
pub fn show(edit app: App, path: Path) {
  shortcuts(edit app, path)
  page_view.show(edit app.document.pad)
  file_bar(app)
  ui.column(height: :fixed(2), padding: (1, 0), () => {
    cursor_line_detail(app.document.pad)
    ui.key_help()
  })

  match copy app.dialog {
    none => {}
    some(:help) => help_dialog(edit app)
    some(:confirm_quit) => quit_dialog(edit app, path)
    some(:confirm_overwrite(then_quit)) => overwrite_dialog(edit app, path, then_quit)
    some(:save_failed(reason)) => failure_dialog(edit app, reason)
  }
}

fn shortcuts(edit app: App, path: Path) {
  if ui.is_pressed(:function(1), help: "help") { app.dialog = :help }
  if ui.is_pressed(:char('s'), mods: :ctrl, help: "save") { save(edit app, path, then_quit: false) }
  if ui.is_pressed(:char('t'), mods: :ctrl, help: "answers in file") {
    app.document.includes_answers = not app.document.includes_answers
  }

  if ui.is_pressed(:char('q'), mods: :ctrl, help: "quit")
      or ui.is_pressed(:char('c'), mods: :ctrl) {
    if app.document.has_unsaved_changes() { app.dialog = :confirm_quit } else { ui.quit() }
  }
}

fn save(edit app: App, path: Path, then_quit: Bool, overwrites: Bool = false) {
  // Saving on the way out never quits without saving, and overwrites only if it's told to.
  claim before ui.quit() { then_quit and Document.save returned _ }
  claim if not overwrites { Document.overwrite never called }

  app.dialog = none
  (if overwrites { app.document.overwrite(path) } else { app.document.save(path) }) catch e {
    app.dialog = if e.reason is :changed {
      :confirm_overwrite(then_quit)
    } else {
      :save_failed("{e.unquoted()}")
    }

    return
  }

  if then_quit { ui.quit() }
}

fn file_bar(app: App) {
  document = app.document
  state = if document.has_unsaved_changes() {
    "not saved"
  } else if document.is_new() {
    "new"
  } else {
    "saved"
  }

  answers = if document.includes_answers { "with answers" } else { "without answers" }
  ui.canvas(height: :fixed(1), (edit frame) => {
    status = "{state}, {answers} "
    name = unicode.truncate_start(app.file_name, max(frame.columns - status.size - 3, 0))
    frame.put(
      0,
      0,
      unicode.pad_end(" {name}", max(frame.columns - status.size, 0)) + status,
      Style { reverse: true },
    )
  })
}

// Says more about the cursor's line than the margin has room for.
fn cursor_line_detail(pad: Pad) {
  position = pad.cursor().line
  line = pad.lines[position]
  detail = match line.outcome {
    :prose => ""
    :answer(_) => ": {line.margin()}"
    :error(problem) => ": {problem.message()}"
    :blocked(cause) => ": no answer, since it depends on the error on line {cause + 1}"
  }

  note = if line.origin.uses_grand_total { left_out_note(pad.lines[..position]) } else { "" }
  style = if line.outcome is :error(_) { page_view.error_style } else { Style {} }
  ui.label("Line {position + 1}{detail}{note}", style)
}

fn left_out_note(above: [Line]) -> Text {
  names = grand_total.names_left_out(above)
  if names.is_empty() { "" } else { ", leaving out {names.join(", ")}" }
}

fn help_dialog(edit app: App) {
  ui.dialog("help", "Help", width: :fixed(72), gap: 1, () => {
    help.show()
    dialog_keys(edit app)
  })
}

fn quit_dialog(edit app: App, path: Path) {
  ui.dialog("quit", "Save your changes?", () => {
    if ui.is_pressed(:char('y'), help: "save") { save(edit app, path, then_quit: true) }
    if ui.is_pressed(:char('n'), help: "discard") { ui.quit() }
    dialog_keys(edit app)
  })
}

fn overwrite_dialog(edit app: App, path: Path, then_quit: Bool) {
  ui.dialog("overwrite", "The file has changed", gap: 1, () => {
    ui.text("Another program has changed {app.file_name}. Saving will replace its changes.")

    // This question comes as a surprise, so no key that's just typed may answer it.
    if ui.is_pressed(:char('o'), mods: :ctrl, help: "overwrite") {
      save(edit app, path, then_quit, overwrites: true)
    }

    dialog_keys(edit app)
  })
}

fn failure_dialog(edit app: App, reason: Str) {
  ui.dialog("failure", "The page wasn't saved", gap: 1, () => {
    ui.text(reason)
    dialog_keys(edit app)
  })
}

// Ctrl-C would otherwise end the program, which saves the page without asking.
fn dialog_keys(edit app: App) {
  if ui.is_pressed(:escape, help: "go back") or ui.is_pressed(:char('c'), mods: :ctrl) {
    app.dialog = none
  }

  ui.key_help()
}
