// A pad and the file that it's kept in.
import file_changes { Snapshot }
import io
import ./pad { Pad }
import ./plain_text
import ./sheet { work_out }

// `saved` is the page as it was last loaded or saved, and `on_disk` is what the file held then.
pub type Document {
  pub pad: Pad,
  pub includes_answers: Bool,
  saved: plain_text.Page,
  on_disk: Frozen<Snapshot>,
}

// `contents` is none for a file that doesn't exist yet.
pub fn Document.new(contents: Str?) -> Document {
  claim result.pad.text == plain_text.decode(contents else "").text
  claim result.includes_answers == plain_text.decode(contents else "").has_answers
  claim result.is_saved()

  saved = plain_text.decode(contents else "")
  Document {
    pad: Pad.new(saved.text),
    includes_answers: saved.has_answers,
    saved,
    on_disk: Frozen.of(Snapshot { bytes: contents.map(text => copy text.bytes) }),
  }
}

pub fn Document.load(path: Path) -> Document {
  contents = io.read_text(path) catch io.Error { reason: :missing, .. } {
    return Document.new(none)
  }

  Document.new(contents)
}

fn Document.page(self) -> plain_text.Page {
  plain_text.Page { text: @pad.text, has_answers: @includes_answers }
}

pub fn Document.is_new(self) -> Bool { @on_disk.bytes is none }

pub spec fn Document.is_saved(self) -> Bool {
  @saved.text == @pad.text and @saved.has_answers == @includes_answers
}

pub fn Document.has_unsaved_changes(self) -> Bool {
  claim result == (not @is_saved())

  @page() != @saved
}

pub fn Document.contents(self) -> Text {
  claim result == plain_text.encode(work_out(@pad.text), @includes_answers)

  plain_text.encode(@pad.lines.value, @includes_answers)
}

// Fails with `changed` if something else has written the file since this last read or wrote it.
pub fn Document.save(edit self, path: Path) {
  // A save that fails never leaves the page looking saved.
  claim if fails { identical(self, old self) }

  // One that succeeds wrote this page, over nothing but what was last read or written.
  claim if succeeds { Snapshot.replace_if_unchanged returned _ }
  claim before Snapshot.replace_if_unchanged(seen, file, bytes, _) {
    seen == (old self).on_disk.value and file == path and bytes == (old self).contents()
  }

  claim if succeeds {
    @is_saved() and @pad.text == old @pad.text and @on_disk.bytes == (old self).contents().bytes
  }

  contents = @contents()
  @on_disk.replace_if_unchanged(path, contents)
  @saved = @page()
  @on_disk = Frozen.of(Snapshot { bytes: contents.into_bytes() })
}

// Saves over whatever the file holds now.
pub fn Document.overwrite(edit self, path: Path) {
  claim if fails { identical(self, old self) }
  claim if succeeds {
    Document.save returned _ and @is_saved() and @pad.text == old @pad.text
  }

  var draft = Document { ..self, on_disk: Frozen.of(file_changes.snapshot(path)) }
  draft.save(path)
  self = draft
}
