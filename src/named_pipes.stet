// Pipes, on Linux. The private names are in the folder PATH.pipes, which is beside the public path
// because a hard link and a rename only work within one file system.
import exec
import file_details
import io
import net
import system
import tasks
import unix
import ./pipes { PipeId, Pipes, UnsafePipe }

// Letters are personal, and whoever can read a pipe can take them.
const owner_only = 0o600

// How long an open that has already found a pipe gets to finish. If it finished after the pipe's
// writing end had closed, it would wait for a writer forever.
const straggler_time = 100ms

// How long to wait for bytes that were just seen in a pipe, before asking if its reader took them.
const take_back_time = 10ms

// A byte that's in no UTF-8 text, and so in no letter.
const blank: u8 = 0xff

pub type NamedPipes {
  path: Path,
  folder: Path,
  lock: io.Lock,
  writers: Map<PipeId, net.Conn>,
  published: unix.Metadata?,  // the pipe of ours that was last at the public path
}

// Fails with `busy` if another server has this path.
pub fn NamedPipes.open(path: Path) -> NamedPipes {
  folder: Path = "{path}.pipes"
  io.make_private_folders(folder, durable: false)
  lock = io.lock("{folder}/", 0s)
  remove_pipes_in(folder)  // A crash leaves these, and they may hold parts of letters.
  NamedPipes { path, folder, lock, writers: Map(), published: none }
}

// Removes the pipes. A reader that's still waiting gets an end of file, with no bytes before it.
pub fn NamedPipes.shut_down(take self) {
  tasks.uncanceled(forever, () => {
    @withdraw()
    _ = tasks.sleep(straggler_time)
    @check_folder()
    remove_pipes_in(@folder)
    _ = io.remove_folder_if_empty(@folder)
  })
}

fn remove_pipes_in(folder: Path) {
  for name in io.list_names(folder) {
    entry: Path = "{folder}/{name}"
    if io.stat_no_follow(entry)?.kind == :pipe { unlink(entry) }
  }
}

// Unlike io's, these two never wait, so they still work after a signal, as the last reader
// finishes.
fn rename(from: Path, to: Path) {
  if Fs.rename(:path(from), :path(to)) is :failed(reason) { fail io.error(to, reason) }
}

fn unlink(path: Path) {
  name = path.name() else fail io.error(path, :invalid)
  removal = match FileInfo.open_parent(path, :manage) {
    :ok(parent) => FileControl.remove_in(parent, name.bytes)
    :failed(reason) => fail io.error(path, reason)
  }

  if removal is :failed(reason) { fail io.error(path, reason) }
}

// If a folder above it has been switched, the private names may be another server's.
fn NamedPipes.check_folder(self) {
  found = file_details.metadata(@folder, follow: true)
  if not is_same_file(found, file_details.metadata_of(@lock.file)) {
    fail io.error(@folder, if found is none { :missing } else { :changed })
  }
}

// A pipe's private name. Each call checks the folder on disk, and fails if it's no longer ours.
fn NamedPipes.checked_name(self, pipe: PipeId) -> Path {
  @check_folder()
  "{@folder}/{pipe}"
}

fn NamedPipes.at_path(self) -> unix.Metadata? { file_details.metadata(@path, follow: false) }

fn NamedPipes.is_ours(self, found: unix.Metadata?) -> Bool { is_same_file(found, @published) }

fn is_same_file(a: unix.Metadata?, b: unix.Metadata?) -> Bool {
  a is some(first) and b is some(second) and first.is_same_file(second)
}

// Doesn't wait. Opening the writing end fails with `closed` if nobody has the reading end.
fn open_end(name: Path, direction: exec.Direction) -> net.Conn {
  match Exec.open_stream(name, direction) {
    :ok(end) => end
    :failed(reason) => fail io.error(name, reason)
  }
}

// Only a reading end can tell. It's closed again at once, or `has_reader` would find it.
fn has_unread(name: Path) -> Bool {
  match Net.peek(open_end(name, :reads)) {
    :quiet => false
    :has_input => true
    :broken => fail io.error(name, :other)
  }
}

// A pipe only opens as a file by a name that's written in the source, so it's lent one.
fn NamedPipes.open_as_file(self, pipe: PipeId) -> system.OpenFile {
  link: Path = "{@folder}/late"
  file_details.make_hard_link(@checked_name(pipe), link)
  opened = Disk.open(:path(link), :read, :private)
  unlink(link)
  match take opened {
    :ok(file) => file
    :failed(reason) => fail io.error(link, reason)
  }
}

// Empties the pipe by one read. That takes a file, because a stream is read 64 KB at a time, and a
// reader can make its pipe hold more.
fn NamedPipes.discard(self, pipe: PipeId, max_bytes: Size) -> Size {
  name = @checked_name(pipe)
  reader = @open_as_file(pipe)
  var unread = List.filled(max_bytes, blank)
  while has_unread(name) {
    match tasks.uncanceled(take_back_time, () => Disk.read_at_yielding(reader, 0, edit unread)) {
      :ok(count) => return count

      // A read that's late may still have taken the bytes, which mustn't pass for drained.
      :timed_out | :canceled => if unread[0] != blank { return unread.find_or_end(blank) }
      :failed(reason) => fail io.error(name, reason)
      :malformed => fail io.error(name, :other)
    }
  }

  0
}

fn NamedPipes.hold(edit self, pipe: PipeId) {
  _reader = open_end(@checked_name(pipe), :reads)
  @writers[pipe] = open_end(@checked_name(pipe), :writes)
}

pub NamedPipes is Pipes {
  fn create(edit self, pipe: PipeId) fails io.Error {
    file_details.make_pipe(@checked_name(pipe), owner_only)
    @hold(pipe)
  }

  fn adopt(edit self, pipe: PipeId) -> Bool fails io.Error | UnsafePipe {
    found = @at_path() else return false
    if found.kind != :pipe { fail io.error(@path, :exists) }
    if found.user != Process.user() { fail io.error(@path, :denied) }
    if found.links > 1 { fail UnsafePipe.has_other_name }

    file_details.make_hard_link(@path, @checked_name(pipe))
    @hold(pipe)
    true
  }

  fn publish(edit self, pipe: PipeId) fails io.Error {
    found = @at_path()
    wanted = file_details.metadata(@checked_name(pipe), follow: false)
    if is_same_file(found, wanted) {
      // An adopted pipe isn't changed, or ours to remove, until now.
      if not @is_ours(found) { file_details.chmod(@checked_name(pipe), owner_only) }
    } else {
      if found is not none and not @is_ours(found) { fail io.error(@path, :exists) }

      link: Path = "{@folder}/next"
      file_details.make_hard_link(@checked_name(pipe), link)
      rename(link, @path)
    }

    @published = wanted
  }

  fn withdraw(self) fails io.Error {
    if @is_ours(@at_path()) { unlink(@path) }
  }

  fn has_reader(self, pipe: PipeId) -> Bool fails io.Error {
    _ = open_end(@checked_name(pipe), :writes) catch io.Error { reason: :closed, .. } {
      return false
    }

    true
  }

  fn has_other_name(self, pipe: PipeId) -> Bool fails io.Error {
    // Asked second, this could miss a removed name that had just been counted among the links.
    public = @at_path()
    name = @checked_name(pipe)
    found = file_details.metadata(name, follow: false) else fail io.error(name, :missing)
    found.links > if is_same_file(public, found) { 2 } else { 1 }
  }

  fn is_empty(self, pipe: PipeId) -> Bool fails io.Error {
    if has_unread(@checked_name(pipe)) { return false }
    @check_folder()  // This answer hands a letter over, so it mustn't be about another's pipe.
    true
  }

  fn write(self, pipe: PipeId, bytes: [u8]) -> Size fails io.Error {
    match Net.write_some(@writers[pipe], bytes) {
      :sent(count) => count
      :closed => 0
      :secured => panic("a pipe has no TLS")
    }
  }

  fn take_back(self, pipe: PipeId, max_bytes: Size) -> Pipes.take_back {
    :ok(@discard(pipe, max_bytes) catch e { return :failed(e) })
  }

  fn close(edit self, pipe: PipeId) fails io.Error {
    _ = @writers.swap_remove(pipe)
    unlink(@checked_name(pipe))
  }
}
