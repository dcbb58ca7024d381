import system { FakeDisk, FakeLog, FakeStdout }

fn disk_with_photos() -> FakeDisk {
  var disk = FakeDisk.new()
  for year in 0..12 {
    for month in 0..12 { disk.files["photos/{year}/{month}/cover.jpg"] = [] }
  }

  disk
}

with Console = FakeStdout.new(), Log = FakeLog.new()
with Fs, Disk, FileInfo, FileControl = disk_with_photos()

test "a scan knows its total partway through, and ends on it" {
  expect scan("photos")
  expect Console.out.utf8_lossy().lines()
    == ["66.33%: 199 entries seen, 101 ± 1 to go", "100.00%: 300 entries seen, 0 ± 0 to go"]
}

test "a folder that can't be read is skipped, and the scan says so" { expect not scan("missing") }

// A folder to make inside an earlier one, with some files and subfolders of its own.
data Sprout { parent: u8, files: Count, subfolders: Count }
type Count = Int where 0 <= it <= 40
type Sprouts = List<Sprout> where it.size <= 12

test "whatever the folders' shape, a scan counts them all and reads none more than twice" (
  sprouts: Sprouts,
) {
  var folders: List<Text> = ["top"], entries = 1
  Fs.files["top/readme"] = []
  for number, Sprout { parent, files, subfolders } in sprouts {
    folder = "{folders[Int(parent) % folders.size]}/{number}"
    Fs.files["{folder}/readme"] = []
    for file in 0..files { Fs.files["{folder}/file{file}"] = [] }
    for subfolder in 0..subfolders { Fs.files["{folder}/sub{subfolder}/readme"] = [] }
    folders.push(folder)
    entries += 2 + files + 2 * subfolders
  }

  expect scan("top")
  expect Console.out.utf8_lossy().lines().last() == "100.00%: {entries} entries seen, 0 ± 0 to go"

  var reads = Map<Text, Int>()
  for call in Fs.list_with_stat.calls {
    :path(folder) = call.args.at else panic("the demo reads folders by path")
    reads.increment(folder.display())
  }

  expect reads.has("top") and reads.all((_, count) => count <= 2)
}

// Changes the photos when the first report is printed, by which time probes have been in every
// year, and the walk has yet to reach the first two.
type Meddler { lines: List<Text> = [] }

Meddler is Console {
  forward line

  fn print(edit self, line: Str) {
    if @lines.is_empty() {
      Fs.files.retain((path, _) => not path.starts_with("photos/0/"))
      Fs.folders.retain((path, _) => not "{path}/".starts_with("photos/0/"))
      Fs.files["photos/1/new.jpg"] = []
    }

    @lines.push(line)
  }
}

test "a folder that changes or goes after probes saw it counts as the walk finds it" {
  var meddler = Meddler {}
  with Console = edit meddler { expect not scan("photos") }
  expect meddler.lines.last() == "100.00%: {300 - 24 + 1} entries seen, 0 ± 0 to go"
  expect Log.lines == [`skipped "photos/0": no such file or folder`]
}

test "probes that keep copying a long list of subfolders wait for the walk to catch up" {
  var peeks = Peeks {}
  for _ in 0..1000 { expect peeks.peek("photos").children.size == 12 }
  expect not peeks.can_afford_more(119) and peeks.can_afford_more(120)
}
