// Saves tomorrow's four files in a new folder.
import allocator { Desk }
import error
import file_trees
import io
import system
import ./events { Changes }
import ./sheets { BadRow }

// The text of each file.
pub data Files { copies: Text, courses: Text, requests: Text, reservations: Text }

// Returns these files with the desk's requests and reservations, and without the withdrawn copies.
// The students who joined the line since the files were read get new rows.
pub fn Files.updated(self, desk: Desk, changes: Changes) -> Files fails BadRow {
  requests: List<List<Text>> = desk.requests.map((student, course) => [student, course])
  reservations: List<List<Text>> =
    desk.reservations.map((student, held) => [student, held.barcode, "{held.status.name}"])
  Files {
    ..self,
    copies: sheets.without_copies(@copies, Set.of(changes.withdrawn.keys())),
    requests: sheets.rewrite(:requests, @requests, requests, changes.joined),
    reservations: sheets.rewrite(:reservations, @reservations, reservations, changes.joined),
  }
}

fn Files.by_name(self) -> List<(Str, Str)> {
  [
    ("copies.csv", @copies),
    ("courses.csv", @courses),
    ("requests.csv", @requests),
    ("reservations.csv", @reservations),
  ]
}

// If the name can't be looked up, that's left for `save` to report. It never replaces anything.
pub fn is_taken(folder: Path) -> Bool {
  io.exists(folder) catch _ { false }
}

// The folder appears whole or not at all.
pub fn save(folder: Path, files: Files) {
  options = system.TreeOptions { max_total_bytes: Size.largest(), mode: 0o666 }
  file_trees.save_tree_with(folder, options, tree => {
    for (name, text) in files.by_name() { tree.add_file(name, add => add(text)) }
  }) catch e {
    if e.had_no_effect() { fail e }

    // If only the last sync failed, the folder is there, though a power cut could still lose it.
    take_back(folder, files) catch stuck {
      fail error.other("the disk failed, and what's there may have to be removed: {stuck}")
    }

    fail error.other("the disk failed")
  }
}

// Removes what a failed save left. A folder without these very files is someone else's.
fn take_back(folder: Path, files: Files) {
  for (name, text) in files.by_name() {
    found = io.read("{folder}/{name}") catch io.Error { reason: :missing, .. } { return }
    if found != text.bytes { return }
  }

  for (name, _) in files.by_name() { io.remove("{folder}/{name}") }
  _ = io.remove_folder_if_empty(folder)
}
