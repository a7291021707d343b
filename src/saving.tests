import system { FakeDisk }
import unix

with Fs, Disk, FileInfo, FileControl = FakeDisk.new(), Process = unix.FakeProcess.new()

const records = Files { copies: "a", courses: "b", requests: "c", reservations: "d" }

fn is_whole(folder: Str) -> Bool {
  records.by_name().all(((name, text)) => Fs.files.get("{folder}/{name}") == text.bytes)
}

test "a save that's repeated while the disk fails leaves the first one's folder" {
  save("tue", records)
  expect is_whole("tue")
  Fs.failing_calls = [0]
  expect save("tue", records) fails error.Error { .. }
  expect is_whole("tue")
}
