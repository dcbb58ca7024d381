import system { FakeDisk, FakeLog, FakeStdout }

fn disk_with_photos() -> FakeDisk {
  var disk = FakeDisk.new()
  for year in 0..12 {
    for month in 0..12 { disk.files["photos/{year}/{month}/cover.jpg"] = [] }
  }

  disk
}

with Console = FakeStdout.new(), Log = FakeLog.new()
with Fs, Disk, FileInfo, FileControl = disk_with_photos()

test "a scan knows its total partway through, and ends on it" {
  expect scan("photos")
  expect Console.out.utf8_lossy().lines()
    == ["66.33%: 199 entries seen, 101 ± 1 to go", "100.00%: 300 entries seen, 0 ± 0 to go"]
}

test "a folder that can't be read is skipped, and the scan says so" { expect not scan("missing") }
