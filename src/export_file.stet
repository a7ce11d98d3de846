// Exports the quote to a file.
import file_changes { Snapshot }
import file_details
import io
import ./app { App }
import ./export
import ./sheet_file

// The quote that's already in the file may have been sent, so the user is asked before it's lost.
pub fn export_if_asked(edit app: App, quote_path: Path, sheet_path: Path, is_sheet_new: Bool) {
  claim never uses files except [files.read, Snapshot.replace_if_unchanged]

  // What's written is the quote of the sheet as it stands, and it doesn't go in the sheet's file.
  claim before Snapshot.replace_if_unchanged(_, path, text, _) {
    path == quote_path
      and text == export.document(old app.book.sheet)
      and not is_sheet_new
      and io.is_same_file(quote_path, sheet_path) returned false
      and io.is_within(quote_path, sheet_path) returned false
  }

  // Unless the user has agreed, it only writes where there's no file, or one with the same text.
  claim before Snapshot.replace_if_unchanged(replaced, _, text, _) {
    old app.export_request == :replacing_old or (replaced.bytes else text) == text
  }

  request = app.export_request.take() else return

  // Until the sheet has a file, there's no telling which other paths will lead to that.
  if is_sheet_new {
    app.notice = "Not exported: nothing has been saved in this new sheet yet."
    return
  }

  document = export.document(app.book.sheet)
  {
    if is_the_sheet(quote_path, sheet_path) {
      app.notice = "Not exported: the quote would replace the sheet itself."
      return
    }

    found = snapshot(quote_path)
    if request is :keeping_old and found.bytes is some(contents) and contents != document {
      app.dialog = :replace_quote("{quote_path.display()}")
    } else {
      found.replace_if_unchanged(quote_path, document)
      app.notice = "Exported to {quote_path.display()}."
    }
  } catch e {
    app.notice = "Not exported: {e}"
  }
}

// If the sheet's file has been deleted meanwhile, only `is_within` can tell.
fn is_the_sheet(path: Path, sheet_path: Path) -> Bool {
  io.is_same_file(path, sheet_path) or io.is_within(path, sheet_path)
}

// Unlike `file_changes.snapshot`, this refuses a pipe or a terminal, whose end might never come.
fn snapshot(path: Path) -> Snapshot {
  file = file_details.open_regular_file(path) catch io.Error { reason: :missing, .. } {
    return Snapshot { bytes: none }
  }

  Snapshot { bytes: file.read_all() }
}

// For "plans/portal.json", this is "portal.quote.txt".
pub fn default_name(sheet_path: Str) -> Text { "{sheet_file.stem(sheet_path)}.quote.txt" }
