// The page as it's being edited: its text, its answers, the cursor and how far it's scrolled.
import extra/tui
import ./layout { Layout, Place }
import ./line { Line }
import ./sheet { work_out }

// `lines` is frozen because the event loop copies the state for each key. `goal_column` is the
// column that a run of Ups and Downs began in.
pub type Pad {
  editor: tui.Editor,
  pub readonly text: Text,
  pub readonly lines: Frozen<List<Line>>,
  pub readonly top: Place = Place { line: 0, offset: 0 },
  goal_column: Size? = none,
}
  // The answers are always those of the text as it is now.
  claim identical(@lines.value, work_out(@text))

// The room that there is for the text.
pub data Window { columns: Size, rows: Size } where rows >= 1

// The cursor begins at the end, ready for the next line.
pub fn Pad.new(text: Str) -> Pad {
  Pad { editor: tui.Editor.with_text(text, []), text, lines: Frozen.of(work_out(text)) }
}

pub fn Pad.layout(self, window: Window) -> Layout {
  Layout { lines: @lines.value, columns: window.columns }
}

pub fn Pad.cursor(self) -> Place {
  before = @editor.before_cursor
  line_start = if before.find_last('\n') is some(at) { at + 1 } else { 0 }
  Place { line: before.count("\n"), offset: before.size - line_start }
}

pub fn Pad.scroll_to_cursor(edit self, window: Window) {
  @top = @layout(window).top_showing(@cursor(), @top, window.rows)
}

// Returns false for a key that it has no use for.
pub fn Pad.handle(edit self, event: tui.Event, window: Window) -> Bool {
  if rows_moved(event, window) is some(distance) {
    @move_by_rows(distance, window)
    return true
  }

  match event {
    :key(:enter, :plain) => _ = @editor.handle_event(:paste("\n"))
    :key(:home, :ctrl) => @editor.set_cursor(0)
    :key(:end, :ctrl) => @editor.set_cursor(@text.size)
    :key(:char('z'), :ctrl) => _ = @editor.undo()
    :key(:char('r'), :ctrl) => _ = @editor.redo()
    else => if not @editor.handle_event(event) { return false }
  }

  @goal_column = none
  text = @editor.text()
  if text != @text { (@lines, @text) = (Frozen.of(work_out(text)), text) }
  true
}

fn rows_moved(event: tui.Event, window: Window) -> Int? {
  match event {
    :key(:up, :plain) => -1
    :key(:down, :plain) => 1
    :key(:page_up, :plain) => -window.rows
    :key(:page_down, :plain) => window.rows
    else => none
  }
}

fn Pad.move_by_rows(edit self, distance: Int, window: Window) {
  layout = @layout(window)
  column = @goal_column else layout.column_of(@cursor())
  place = layout.place_at(layout.row_near(@cursor(), distance), column)
  line_start = @lines[..place.line].sum(line => line.text.size + 1)
  @editor.set_cursor(line_start + place.offset)
  @goal_column = column
}
