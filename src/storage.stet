// Reads a catalog from its file, and saves a new one in its place, whole or not at all.
import cli
import file_changes { Snapshot }
import io
import ./catalog { Catalog }

// Why a file gets no report.
pub data BadFile { message: Text }

pub fn read_catalog(file: cli.File) -> Catalog {
  claim if succeeds {
    any io.read_text(path, _) returned text { path == file.path() and text == result.text }
  }

  text = io.read_text(file.path()) catch e { fail BadFile { message: e.unquoted() } }
  Catalog.new(text) catch e {
    fail BadFile { message: "{file.text()}:{e.line}: {e.message}" }
  }
}

// A pipe can't be read a second time, and has no editor to change it.
fn has_changed(file: cli.File, source: Catalog) -> Bool {
  stat = io.stat(file.path()) else return true
  stat.kind is :file and io.read(file.path()) != source.text.bytes
}

// Fails with `changed` unless the file still holds `from`.
fn replace_catalog(file: cli.File, from: Catalog, to: Catalog) {
  claim if succeeds { Snapshot.replace_if_unchanged returned _ }
  claim before Snapshot.replace_if_unchanged(seen, path, bytes) {
    seen.bytes is some(held)
      and held == from.text.bytes
      and path == file.path()
      and bytes == to.text.bytes
  }

  Snapshot { bytes: copy from.text.bytes }.replace_if_unchanged(file.path(), to.text)
}

// The disk can fail a save once the new file is in place. Returns false if that may have been left.
fn undo_save(file: cli.File, source: Catalog, changed: Catalog) -> Bool {
  {
    if has_changed(file, source) { replace_catalog(file, changed, source) }
  } catch _ {
    return false
  }

  true
}

fn not_saved(cause: io.Error) -> BadFile {
  BadFile { message: "{cause.unquoted()}; nothing was saved" }
}

pub fn save_catalog(file: cli.File, source: Catalog, changed: Catalog) {
  // It writes the new text over the old, or else puts the old one back.
  claim if succeeds { replace_catalog(file, source, changed) returned _ }
  claim before replace_catalog(target, from, to) {
    target == file and ((from, to) == (source, changed) or (from, to) == (changed, source))
  }

  replace_catalog(file, source, changed) catch e {
    if e.reason is :changed | :invalid or undo_save(file, source, changed) { fail not_saved(e) }
    fail BadFile { message: "{e.unquoted()}; it may hold the new numbers anyway" }
  }
}

// If she has edited the file while she was being asked, a report on what was read would mislead.
pub fn check_unchanged(file: cli.File, source: Catalog) {
  is_changed = has_changed(file, source) catch e { fail not_saved(e) }
  if is_changed { fail not_saved(io.error(file.path(), :changed)) }
}

// Every name for a file gives the same path. A pipe may have none, but it's only read once.
pub fn real_path(file: cli.File) -> Text {
  io.real_path(file.path()) catch _ { file.text() }
}
