import system { FakeDisk }
import ./nodes { Node, Rules }

with Fs, Disk, FileInfo, FileControl = FakeDisk.new()

// Records that can be told apart by their node's name.
fn version(name: Str) -> Record {
  rules = Rules { duration: 1s, restarts: 0, hang_after: 1s }
  Record.of(rules, [Node.new(name, rules)], none)
}

fn saved_as(name: Str) -> RecordFile {
  var file = open("rec")
  file.save(version(name))
  file
}

test "a record is only created by its first save, and can be read while it's in use" {
  var file = open("rec")
  expect file.last_saved() is none and Fs.files.is_empty()
  file.save(version("a"))
  expect read("rec") == version("a")
  _ = take file
  expect open("rec").last_saved() == version("a")
}

test "another run is kept out after each save, even through a link" {
  file_details.make_symlink("rec", "link")
  var file = open("link")
  for name in ["a", "b"] {
    file.save(version(name))
    expect open("rec") fails io.Error { reason: :busy, .. }
    expect open("link") fails io.Error { reason: :busy, .. }
    expect read("rec") == version(name)
  }
}

test "a folder is refused, and so is a new name that ends in a slash" {
  io.make_folders("folder")
  expect open("folder") fails io.Error { reason: :is_folder, .. }
  expect open("new/") fails io.Error { reason: :is_folder, .. }
}

test "of two runs that find no record, only the first to save gets it" {
  var late = open("rec")
  _first = saved_as("a")
  expect late.save_or_undo(version("b")) fails io.Error { reason: :exists, .. }
  expect read("rec") == version("a")
}

test "a record that was removed is made again, and so is one that was copied back" {
  var file = saved_as("a")
  contents = io.read("rec")
  io.remove("rec")
  if each(true, false) { io.save("rec", contents) }
  file.save(version("b"))
  expect read("rec") == version("b")
  expect open("rec") fails io.Error { reason: :busy, .. }
}

test "another record that has taken its place is left alone" {
  var file = saved_as("a")
  io.remove("rec")
  _ = saved_as("other")
  expect file.save(version("b")) fails io.Error { reason: :changed, .. }
  expect read("rec") == version("other")
}

// `Fs.files` also has the bytes of removed files that a power cut could bring back.
fn folder() -> List<(Text, List<u8>)> {
  io.list_names(".").map(name => (name, io.read("./{name}")))
}

test "a save that's undone leaves the folder as it was, whichever step failed" {
  if each(true, false) { _ = saved_as("a") }
  before = folder()
  var file = open("rec")
  Fs.failing_changes = [each(0..8)]
  file.save_or_undo(version("b")) catch _ {
    expect folder() == before
    return
  }

  expect read("rec") == version("b") and folder().size == 1
}

test "after a failed save the record is still locked, and the next save works" {
  var file = saved_as("a")
  Fs.failing_changes = [each(0..8)]
  file.save(version("b")) catch _ {}
  Fs.failing_changes = []
  expect open("rec") fails io.Error { reason: :busy, .. }
  file.save(version("c"))
  Disk.restart(0)
  expect read("rec") == version("c")
}

test "a power cut leaves the old record or the new one, and the new one once it's saved" {
  var file = saved_as("a")
  Disk.power_loss_after = each(0..8)
  var possible: List<Record> = [version("b")]
  file.save(version("b")) catch _ { possible.push(version("a")) }
  Disk.restart(each(0..10))
  expect possible.has(read("rec"))
}
