// What the screen shows around the page, and the keys that aren't for editing.
import extra/term_ui as ui
import ./pad { Pad }
import ./page_view

// This runs again after every key, so change the state only inside a handler.
pub fn show(edit pad: Pad) {
  if ui.is_pressed(:char('q'), mods: :ctrl, help: "quit") { ui.quit() }
  page_view.show(edit pad)
  ui.separator()
  ui.column(height: :fixed(2), padding: (1, 0), () => {
    cursor_line_detail(pad)
    ui.key_help()
  })
}

// Says more about the cursor's line than the margin has room for.
fn cursor_line_detail(pad: Pad) {
  position = pad.cursor().line
  line = pad.lines[position]
  prefix = "Line {position + 1}"
  match line.outcome {
    :prose => ui.label(prefix)
    :answer(_) => ui.label("{prefix}: {line.margin()}")
    :error(problem) => ui.label("{prefix}: {problem.message()}", style: page_view.error_style)
    :blocked(cause) =>
      ui.label("{prefix}: no answer, since it depends on the error on line {cause + 1}")
  }
}
