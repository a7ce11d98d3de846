// Exports what's on the screen to a file: the offer while that's open, and otherwise the quote.
import file_changes { Snapshot }
import file_details
import io
import ./app { App, Document, ExportRequest }
import ./export
import ./sheet { Sheet }
import ./sheet_file { Mode, SheetFile }

pub data Paths { sheet: Path, quote: Path, offer: Path }

// `mode` is for a new file, and none means the usual one. A file that's replaced keeps its own.
type Export { document: Document, text: Text, path: Path, mode: Mode? }

type Refusal = outdated | never_saved | replaces_sheet(Document) | replaces_quote

fn Refusal.message(self) -> Text {
  match self {
    :outdated => "the sheet's file has changed. Quit and open it again"
    :never_saved => "nothing has been saved in this new sheet yet"
    :replaces_sheet(document) => "the {document.name} would replace the sheet itself"
    :replaces_quote => "the offer would go to the quote's file"
  }
}

pub fn export_if_asked(edit app: App, paths: Paths, file: SheetFile) {
  claim never uses files except [files.read, Snapshot.replace_if_unchanged]

  // What's written is the offer that's open, or else the quote of the sheet as it stands.
  claim before Snapshot.replace_if_unchanged(_, path, text, _) {
    if old app.offer is some(open) {
      path == paths.offer and text == open.priced.offer.document()
    } else {
      path == paths.quote and text == export.document(old app.book.sheet)
    }
  }

  // Nothing is written unless a check has just found that nobody has saved a different sheet.
  claim before Snapshot.replace_if_unchanged(_, _, _, _) {
    last SheetFile.read_standing(file, paths.sheet, old app.book.sheet) returned :current
  }

  // Neither goes in the sheet's file, and the offer doesn't go in the quote's.
  claim before Snapshot.replace_if_unchanged(_, path, _, _) {
    io.is_same_file(path, paths.sheet) returned false
      and io.is_within(path, paths.sheet) returned false
      and (old app.offer is none or is_the_quote(path, paths.quote) returned false)
  }

  // Unless the user has agreed, it only writes where there's no file, or one with the same text.
  claim before Snapshot.replace_if_unchanged(replaced, _, text, _) {
    old app.export_request == :replacing_old or (replaced.bytes else text) == text
  }

  // A new quote is as private as the sheet from the start.
  claim before Snapshot.replace_if_unchanged(_, _, _, mode) {
    old app.offer is not none or mode == file.mode_for_copies()
  }

  request = app.export_request.take() else return

  // A quote can take seconds to work out, so that comes before the checks.
  planned = Export.of(app, paths, file)
  is_written = {
    check_sheet(file, paths.sheet, app.book.sheet)
    planned.check_path(paths)
    planned.write(request)
  } catch e {
    app.notice = match e {
      Refusal(refusal) => "Not exported: {refusal.message()}."
      io.Error(error) => "Not exported: {error}"
    }

    return
  }

  if is_written {
    app.notice = "Exported to {planned.path.display()}."
  } else {
    app.dialog = :replace_export(planned.document, "{planned.path.display()}")
  }
}

fn Export.of(app: App, paths: Paths, file: SheetFile) -> Export {
  if app.offer is some(open) {
    Export { document: :offer, text: open.priced.offer.document(), path: paths.offer, mode: none }
  } else {
    text = export.document(app.book.sheet)
    Export { document: :quote, text, path: paths.quote, mode: file.mode_for_copies() }
  }
}

fn check_sheet(file: SheetFile, path: Path, sheet: Sheet) {
  match file.read_standing(path, sheet) {
    :current => {}
    :outdated => fail Refusal.outdated
    // Until the sheet has a file, there's no telling which other paths will lead to that.
    :never_saved => fail Refusal.never_saved
  }
}

fn Export.check_path(self, paths: Paths) {
  if is_the_sheet(@path, paths.sheet) { fail Refusal.replaces_sheet(@document) }
  if @document is :offer and is_the_quote(@path, paths.quote) { fail Refusal.replaces_quote }
}

// Returns false if the user has to be asked first, since other text in the file may have been sent.
fn Export.write(self, request: ExportRequest) -> Bool {
  found = sheet_file.read_snapshot(@path)
  if request is :keeping_old and found.bytes is some(bytes) and bytes != @text { return false }
  found.replace_if_unchanged(@path, @text, @mode)
  true
}

// If the sheet's file has been deleted meanwhile, only `is_within` can tell.
fn is_the_sheet(path: Path, sheet_path: Path) -> Bool {
  io.is_same_file(path, sheet_path) or io.is_within(path, sheet_path)
}

// The quote may have no file yet. Its path may also name a folder, which the offer can be in.
fn is_the_quote(path: Path, quote_path: Path) -> Bool {
  (offer, quote) = (destination(path), destination(quote_path))
  io.is_same_file(offer, quote) or (io.is_within(offer, quote) and io.is_within(quote, offer))
}

// An export follows a link to a missing file, but `is_within` doesn't. This is only for comparing.
fn destination(path: Path) -> Path {
  // A default name is `invalid` here, and an export follows no link that has one.
  file_details.resolve_link(path) catch io.Error { reason: :invalid, .. } { path }
}

// For "plans/portal.json" and the quote, this is "portal.quote.txt".
pub fn default_name(sheet_path: Str, document: Document) -> Text {
  "{sheet_file.stem(sheet_path)}.{document.name}.txt"
}
