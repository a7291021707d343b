// Saves tomorrow's four files in a new folder.
import allocator { Allocation }
import error
import file_trees
import io
import system { OpenFile }
import unix
import ./inputs { Inputs }
import ./renames { RenameWatcher }
import ./rewriting { Files }

// These must match how `file_trees` names the hidden folder of an unfinished save, or a save could
// remove one of its own inputs. end_to_end/failed_saves.tests checks that they do.
const hidden_prefix = ".partial-tree-of-"
const max_name_bytes = 255

fn by_name(files: Files) -> List<(Str, Str)> {
  [
    ("copies.csv", files.copies),
    ("courses.csv", files.courses),
    ("requests.csv", files.requests),
    ("reservations.csv", files.reservations),
  ]
}

// If the name can't be looked up, that's left for `save` to report. It never replaces anything.
pub fn is_taken(folder: Path) -> Bool {
  io.exists(folder) catch _ { false }
}

// Creates the folder, with the records as they stand after an allocation of today's desk.
pub fn save(folder: Path, today: Inputs, allocation: Allocation) {
  claim never uses files except [files.read, create_folder]

  for input in today.paths.all() { check_is_spared(folder, input) }
  after = allocator.records_after(today.desk, allocation) catch _ {
    panic("it's this desk's allocation")
  }

  create_folder(folder, today.originals.updated(after, today.changes))
}

// A save clears away the hidden folder that an unfinished one of that name left. This fails if the
// input is in there.
fn check_is_spared(folder: Path, input: Path) {
  real_path = io.real_path(input) catch e {
    if e.reason is not :missing | :denied { fail e }
    input.display()  // A pipe has no other path.
  }

  hidden = real_path.split('/').first_where(name => file_trees.is_unfinished(name)) else return
  if folder.name() is some(name) and may_hide_save_of(hidden, name.bytes) {
    path = system.unquoted_line(input.display())
    fail error.other("that would remove {path}, which an unfinished save left")
  }
}

// If a name doesn't fit in its hidden folder's, a number takes its place.
fn may_hide_save_of(hidden: Str, name: [u8]) -> Bool {
  match hidden.strip_prefix(hidden_prefix) {
    some(rest) => rest == system.decode_file_name(name)
    none => hidden_prefix.size + name.size > max_name_bytes
  }
}

// The folder appears whole or not at all. If the save then fails, it tries to take the folder back.
fn create_folder(folder: Path, files: Files) {
  var watcher = RenameWatcher {}
  write_folder(folder, files, edit watcher) catch e {
    if watcher.renamed is some(own) {
      // Only the last sync failed, so the folder is there, though a power cut could still lose it.
      take_back(folder, own, files) catch stuck {
        fail error.other("the disk failed, and what's there may have to be removed: {stuck}")
      }
    } else if e.had_no_effect() {
      fail e
    } else if io.exists(folder) catch _ { true } {
      // It may be another run's, or this one's after a rename that only seemed to fail.
      fail error.other(
        "the disk failed, and this run can't tell whether what's there is its own, so it left it"
      )
    }

    fail error.other("the disk failed")
  }
}

fn write_folder(folder: Path, files: Files, edit watcher: RenameWatcher) {
  options = system.TreeOptions { max_total_bytes: Size.largest(), mode: 0o666 }

  // allow(bypassed-provider): the watcher only has to see the rename.
  with FileControl = edit watcher {
    file_trees.save_tree_with(folder, options, tree => {
      for (name, text) in by_name(files) { tree.add_file(name, add => add(text)) }
    })
  }
}

// The files are removed through this run's own open folder, since its name may be another's by now.
fn take_back(folder: Path, own: OpenFile, files: Files) {
  for (name, _) in by_name(files) {
    remove_durably(own, name) catch reason { fail io.error("{folder}/{name}", reason) }
  }

  _ = io.remove_folder_if_empty(folder)
}

fn remove_durably(folder: OpenFile, name: Str) {
  if FileControl.remove_in(folder, name) is :failed(reason) { fail reason }
  folder.sync() catch :invalid {}  // Some disks can't sync a folder.
}
