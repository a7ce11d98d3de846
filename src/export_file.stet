// Exports what's on the screen to a file: the offer while that's open, and otherwise the quote.
import file_changes { Snapshot }
import file_details
import io
import ./app { App }
import ./export
import ./sheet_file { SheetFile }

pub data Paths { sheet: Path, quote: Path, offer: Path }

// What's already in the file may have been sent, so the user is asked before it's lost.
pub fn export_if_asked(edit app: App, paths: Paths, file: SheetFile) {
  claim never uses files except [files.read, Snapshot.replace_if_unchanged]

  // What's written is the offer that's open, or else the quote of the sheet as it stands.
  claim before Snapshot.replace_if_unchanged(_, path, text, _) {
    if old app.offer is some(open) {
      path == paths.offer and text == open.priced.offer.document()
    } else {
      path == paths.quote and text == export.document(old app.book.sheet)
    }
  }

  // Nothing is written unless a check has just found that nobody has saved a different sheet.
  claim before Snapshot.replace_if_unchanged(_, _, _, _) {
    last SheetFile.read_standing(file, paths.sheet, old app.book.sheet) returned :current
  }

  // Neither goes in the sheet's file, and the offer doesn't go in the quote's.
  claim before Snapshot.replace_if_unchanged(_, path, _, _) {
    io.is_same_file(path, paths.sheet) returned false
      and io.is_within(path, paths.sheet) returned false
      and (old app.offer is none or is_the_quote(path, paths.quote) returned false)
  }

  // Unless the user has agreed, it only writes where there's no file, or one with the same text.
  claim before Snapshot.replace_if_unchanged(replaced, _, text, _) {
    old app.export_request == :replacing_old or (replaced.bytes else text) == text
  }

  // A new quote is as private as the sheet from the start.
  claim before Snapshot.replace_if_unchanged(_, _, _, mode) {
    old app.offer is not none or mode == file.mode_for_copies()
  }

  request = app.export_request.take() else return

  // A quote can take seconds to work out, so that comes before the checks.
  (path, document) = if app.offer is some(open) {
    (paths.offer, open.priced.offer.document())
  } else {
    (paths.quote, export.document(app.book.sheet))
  }

  {
    standing = file.read_standing(paths.sheet, app.book.sheet)
    if standing is :outdated {
      app.notice = "Not exported: the sheet's file has changed. Quit and open it again."
      return
    }

    // Until the sheet has a file, there's no telling which other paths will lead to that.
    if standing is :never_saved {
      app.notice = "Not exported: nothing has been saved in this new sheet yet."
      return
    }

    if is_the_sheet(path, paths.sheet) {
      app.notice = "Not exported: the {app.document_name()} would replace the sheet itself."
      return
    }

    if app.offer is not none and is_the_quote(path, paths.quote) {
      app.notice = "Not exported: the offer would go to the quote's file."
      return
    }

    found = sheet_file.read_snapshot(path)
    if request is :keeping_old and found.bytes is some(contents) and contents != document {
      app.dialog = :replace_export("{path.display()}")
    } else {
      // A file that's replaced keeps its own mode.
      mode: Int? = if app.offer is none { file.mode_for_copies() } else { none }
      found.replace_if_unchanged(path, document, mode)
      app.notice = "Exported to {path.display()}."
    }
  } catch e {
    app.notice = "Not exported: {e}"
  }
}

// If the sheet's file has been deleted meanwhile, only `is_within` can tell.
fn is_the_sheet(path: Path, sheet_path: Path) -> Bool {
  io.is_same_file(path, sheet_path) or io.is_within(path, sheet_path)
}

// The quote may have no file yet. Its path may also name a folder, which the offer can be in.
fn is_the_quote(path: Path, quote_path: Path) -> Bool {
  (offer, quote) = (destination(path), destination(quote_path))
  io.is_same_file(offer, quote) or (io.is_within(offer, quote) and io.is_within(quote, offer))
}

// An export follows a link to a missing file, but `is_within` doesn't. This is only for comparing.
fn destination(path: Path) -> Path {
  // A default name is `invalid` here, and an export follows no link that has one.
  file_details.resolve_link(path) catch io.Error { reason: :invalid, .. } { path }
}

// For "plans/portal.json" and "quote", this is "portal.quote.txt".
pub fn default_name(sheet_path: Str, document_name: Str) -> Text {
  "{sheet_file.stem(sheet_path)}.{document_name}.txt"
}
