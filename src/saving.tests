import system { FakeDisk }
import unix

with Fs, Disk, FileInfo, FileControl = FakeDisk.new(), Process = unix.FakeProcess.new()

// A run that saves makes fewer calls to the disk than this.
pub const max_disk_calls = 130

const records = Files { copies: "a", courses: "b", requests: "c", reservations: "d" }

fn is_whole(folder: Str) -> Bool {
  by_name(records).all(((name, text)) => Fs.files.get("{folder}/{name}") == text.bytes)
}

test "a save that's repeated while the disk fails leaves the first one's folder" {
  create_folder("tue", records)
  expect is_whole("tue")
  Fs.failing_calls = [0]
  expect create_folder("tue", records) fails error.Error { .. }
  expect is_whole("tue")
}

fn outcome(folder: Path) -> Text {
  create_folder(folder, records) catch e { return "{e}" }
  "saved"
}

const left_alone =
  "the disk failed, and this run can't tell whether what's there is its own, so it left it"

test "a save says that it left a folder, even if it can't see whether there is one" {
  create_folder("tue", records)
  Fs.failing_calls = List.filled(each(1, 100), 0)
  expect outcome("tue") == left_alone
}

test "whichever call fails, a save leaves its whole folder just if it succeeds" {
  calls = each(0..=max_disk_calls)
  Fs.failing_calls = [calls]
  is_saved = outcome("tue") == "saved"
  if calls == max_disk_calls { expect not Fs.failing_calls.is_empty() }  // So no call was left out.
  expect is_whole("tue") == is_saved and Fs.is_folder("tue") == is_saved
}

test "if the disk fails for good, a save that leaves its folder says so" {
  Fs.failing_calls = [each(0..=max_disk_calls)] + List.filled(max_disk_calls, 0)
  message = outcome("tue")
  if Fs.is_folder("tue") and message != "saved" {
    expect message.starts_with("the disk failed, and what's there may have to be removed")
  }
}

test "taking a folder back spares one that has been saved in its place" {
  var watcher = RenameWatcher {}
  write_folder("tue", records, edit watcher)
  if each(true, false) { io.rename("tue", "moved") } else { io.remove_tree("tue") }
  create_folder("tue", records)
  own = watcher.renamed else panic("the folder was put in place")
  take_back("tue", own, records) catch io.Error { reason: :missing, .. } {}
  expect is_whole("tue")
}
