// Locks, reads and saves the file that keeps a mailing's progress between runs.
import file_changes { Snapshot }
import file_details
import io
import json
import ./progress { Entry, Progress, is_recovered, upgraded }

// The right to change a progress file, which one process has at a time.
pub type ProgressFile {
  path: Path,
  lock: io.Lock,
  known: Snapshot,  // what this run last loaded or saved
}

pub type FileError = in_use | damaged(json.Error) | lock_lost(path: Text) | changed(path: Text)

pub FileError is Shown {
  fn text(self) -> LogLine {
    match self {
      :in_use => "a server is using the progress file, so stop it first"
      :damaged(cause) => "the progress file is damaged: {cause}"
      :lock_lost(path) =>
        "can't save {path}, since it now leads elsewhere or its lock file was removed"
      :changed(path) => "can't save {path}, since something else has changed it"
    }
  }
}

pub fn ProgressFile.open(path: Path) -> ProgressFile {
  lock_file = lock_path(path)

  // The wait outlasts a command that only looks.
  lock = io.lock(lock_file, 1s) catch io.Error { reason: :busy, .. } { fail FileError.in_use }
  ProgressFile { path, lock, known: Snapshot { bytes: none } }
}

// An editor may have added a byte-order mark.
spec fn stands_for(contents: [u8], progress: Progress) -> Bool {
  text = json.unmarked(contents)
  is_utf8(text) and json.means_as_saved(text, progress)
}

spec fn has_read(saved: Progress) -> Bool {
  last io.read returned contents and stands_for(contents, saved)
}

pub fn ProgressFile.load(edit self) -> Progress {
  claim never uses files except [io.read]
  claim before io.read(path, _) { path == old @path }

  // Whatever was saved comes back, with its unfinished offer uncertain.
  claim every saved: Progress {
    if has_read(saved) { succeeds and is_recovered(upgraded(saved), result) }
  }

  // Only a missing file is a fresh start, and not one that's damaged or can't be read.
  claim if succeeds {
    (io.read failed io.Error { reason: :missing, .. } and result == Progress.new())
      or any saved: Progress { has_read(saved) }
  }

  claim if succeeds and @known.bytes is some(known) {
    last io.read returned contents and contents == known
  }

  @known = Snapshot { bytes: read_if_there(@path) }
  decode(@known.bytes, :ended)
}

pub fn ProgressFile.save(edit self, progress: Progress) {
  // This progress is in this file, atomically and durably, in the form that `load` reads.
  claim never uses files except [files.read, Snapshot.replace_if_unchanged]
  claim before Snapshot.replace_if_unchanged(_, path, contents, _) {
    path == old @path and stands_for(contents, progress)
  }

  // It replaces nothing but what this run loaded or saved.
  claim before Snapshot.replace_if_unchanged(expected, _, _, _) {
    last ProgressFile.holds_lock returned true
      and (expected.bytes is none or expected == old @known)
  }

  claim if succeeds {
    last Snapshot.replace_if_unchanged(_, _, contents, _) returned _
      and @known.bytes is some(known)
      and known == contents
  }

  // It's all written twice for each letter, so indenting it would slow a long mailing.
  contents = (json.encode(progress) + "\n").into_bytes()

  // A file that was only removed is put back.
  if not exists(@path) { @known.bytes = none }
  if not @holds_lock() { fail FileError.lock_lost("{@path}") }
  @known.replace_if_unchanged(@path, contents) catch io.Error { reason: :changed, .. } {
    fail FileError.changed("{@path}")
  }

  @known.bytes = contents
}

// Whether another run that opened this path now would be kept out by this run's lock.
fn ProgressFile.holds_lock(self) -> Bool {
  found = file_details.metadata(lock_path(@path), follow: true) else return false
  found.is_same_file(file_details.metadata_of(@lock.file))
}

// A link that leads nowhere is no progress file.
pub fn exists(path: Path) -> Bool { io.stat(path) is not none }

// Reads the file even if a server is running, in which case an offer is still open and isn't
// uncertain.
pub fn look_at(path: Path) -> Progress {
  claim every saved: Progress {
    if has_read(saved) and io.lock never failed {
      succeeds and is_recovered(upgraded(saved), result)
    }
  }

  // Don't leave a lock file beside a mistyped name.
  if not exists(path) { return Progress.new() }

  lock_file = lock_path(path)
  _lock = io.lock(lock_file, 0s, shared: true) catch io.Error { reason: :busy, .. } {
    return decode(read_if_there(path), :may_be_running)
  }

  decode(read_if_there(path), :ended)
}

// This needs no lock, since a save replaces the whole file at once, and an offer has no entry.
pub fn read_history(path: Path) -> List<Entry> {
  claim every saved: Progress {
    if has_read(saved) { succeeds and result == upgraded(saved).history }
  }

  decode(read_if_there(path), :may_be_running).history
}

// A save follows a link, so the lock is beside the file that the link leads to.
fn lock_path(path: Path) -> Path { "{file_details.resolve_link(path)}.lock" }

fn read_if_there(path: Path) -> List<u8>? {
  io.read(path) catch io.Error { reason: :missing, .. } { return none }
}

// The run that saved a file. It's only known to have ended while we hold the file's lock.
type LastRun = ended | may_be_running

// Every reading of the file comes through here. If the last run has ended, an offer that it left
// can never finish, so that letter becomes uncertain.
fn decode(contents: List<u8>?, last_run: LastRun) -> Progress {
  claim every saved: Progress {
    if contents is some(found) and stands_for(found, saved) {
      succeeds and match last_run {
        :ended => is_recovered(upgraded(saved), result)
        :may_be_running => identical(result, upgraded(saved))
      }
    }
  }

  proof maps_go_by_entries()
  saved = contents else return Progress.new()
  var progress = json.decode_saved<Progress>(saved) catch e { fail FileError.damaged(e) }
  progress.upgrade()
  if last_run == :ended { progress.recover() }
  progress
}
