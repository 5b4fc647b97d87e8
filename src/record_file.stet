// The file that a record is kept in. Each save puts a whole new file in its place, so a reader or a
// power cut finds the old record or the new one.
//
// A run locks the record itself, and not a file beside it, so the lock holds by whatever name the
// record is reached. That rules out `io.save`, whose new file would be unlocked for a moment.
import file_details
import io
import system
import tasks
import ./record { Record }

pub type RecordFile {
  path: Path,
  held: Held?,  // There's none until a new record is first saved.
}

// A file that this run has locked.
type Held { file: io.File, contents: List<u8> }

// Reads the record as it was last saved, even if a run is using it.
pub fn read(path: Path) -> Record {
  record.decode(contents_of(file_details.open_regular_file(path)))
}

// Keeps other runs out until the result is dropped. Fails with `busy` if one is using the file.
pub fn open(path: Path) -> RecordFile {
  if path.display().ends_with("/") { fail io.error(path, :is_folder) }
  target = file_details.resolve_link(path)
  RecordFile { path: target, held: hold(target) }
}

// Returns none if the file doesn't exist yet.
pub fn RecordFile.last_saved(self) -> Record? {
  if @held is some(held) { record.decode(held.contents) } else { none }
}

// The record is durable when this returns. Ctrl-C doesn't stop it.
pub fn RecordFile.save(edit self, saved: Record) {
  tasks.uncanceled(forever, () => @replace(saved.encode()))
}

// A save can fail after its file is in place. This one then tries to put back what was there.
pub fn RecordFile.save_or_undo(edit self, saved: Record) {
  before: List<u8>? = if @held is some(held) { copy held.contents } else { none }
  @save(saved) catch e {
    @restore(before) catch _ {}  // `e` is the failure to report.
    fail e
  }
}

fn RecordFile.restore(edit self, before: List<u8>?) {
  if @held is not some(held) { return }
  match before {
    some(contents) => if contents != held.contents { @replace(contents) }
    none => io.remove(@path)
  }
}

// Only the beginning is read of a file that isn't a record, which could be of any size.
fn contents_of(file: io.File) -> List<u8> {
  if file.read_exact(0, record.heading.size) is some(start) and start != record.heading.bytes {
    return start
  }

  file.read_all()
}

fn is_at(path: Path, file: io.File) -> Bool {
  io.stat(path) is some(named) and named.is_same_file(file.stat())
}

// Returns none if there's no such file.
fn hold(path: Path) -> Held? {
  found = try io.stat(path)
  if found.kind is :folder { fail io.error(path, :is_folder) }
  if found.kind is not :file { fail io.error(path, :not_file) }
  file = io.open_to_write(path, create: false)
  file.lock(wait: 0s)

  // Another run may have saved since the file was opened, and so let go of this one.
  if not is_at(path, file) { fail io.error(path, :busy) }
  contents = contents_of(file)
  Held { file: take file, contents }
}

// Returns whether there's a file to replace. Someone may have removed the record, or put another in
// its place, and that one's results mustn't be lost.
fn RecordFile.check_unchanged(edit self) -> Bool {
  if @held is not some(held) { return false }
  if is_at(@path, held.file) { return true }
  other = hold(@path) else return false
  if other.contents != held.contents { fail io.error(@path, :changed) }
  @held = take other
  true
}

fn RecordFile.replace(edit self, contents: [u8]) {
  claim before io.sync_parent(_) { publish returned _ }
  claim if succeeds { io.sync_parent returned _ }

  overwrite: system.Overwrite = if @check_unchanged() { :writable } else { :nothing }
  name = @path.name() else fail io.error(@path, :is_folder)
  folder = match take Disk.open_to_change(:path(@path)) {
    :ok(opened) => opened
    :failed(reason) => fail io.error(@path, reason)
  }

  draft = match take Disk.draft(folder, name.bytes, overwrite, 0o666) {
    :ok(opened) => io.File.of(take opened, @path.display())
    :failed(reason) => fail io.error(@path, reason)
  }

  publish(draft, contents) catch e {
    // A failing disk may have given it the name anyway.
    if is_at(@path, draft) {
      @held = Held { file: take draft, contents: copy contents }
    } else {
      _ = Disk.unlink(draft.handle)
    }

    fail e
  }

  @held = Held { file: take draft, contents: copy contents }
  io.sync_parent(@path)
}

fn publish(draft: io.File, contents: [u8]) {
  // A file only gets the record's name once it's locked, and all of it is on the disk.
  claim before Disk.publish(_, _, _) { io.File.lock returned _ and io.File.sync returned _ }
  claim before io.File.sync(_) {
    last io.File.write_at(_, 0, written) returned _ and written == contents
  }

  draft.lock(wait: 0s)
  draft.write_at(0, contents)
  draft.sync()
  match Disk.publish(draft.handle, even_if_canceled: true, stays_open: true) {
    :done => {}
    :failed(reason) => fail draft.error(reason)
    :timed_out | :canceled | :malformed => fail draft.error(:other)
  }
}
