// Named pipes in memory, with a reader's side for tests to act on.
import io
import sim
import ./pipes { PipeId, Pipes, UnsafePipe }

// Small, so that a letter takes several writes.
pub const capacity = 8

data FakePipe {
  unread: List<u8> = [],
  readers: Int = 0,
  has_writer: Bool = true,
  has_other_name: Bool = false,
}

// An index into `all`. Unlike a PipeId, it outlasts a run of the server.
pub type Inode = Int

pub shared type FakePipes {
  all: List<FakePipe> = [],
  held: Map<PipeId, Inode> = Map(),
  pub at_path: Inode? = none,
  pub reads_before_take_back: Bool = false,  // whether a reader wakes at the last instant
}

pub fn FakePipes.new() -> FakePipes { FakePipes {} }

// In a simulation, any operation may fail.
fn may_fail(operation: Str) {
  if sim.should_fail(operation) { fail io.error("pipe", :other) }
}

pub FakePipes is Pipes {
  fn create(edit self, pipe: PipeId) fails io.Error {
    may_fail("create")
    @held[pipe] = @all.size
    @all.push(FakePipe {})
  }

  fn adopt(edit self, pipe: PipeId) -> Bool fails io.Error | UnsafePipe {
    may_fail("adopt")
    if sim.should_fail("second name") { fail UnsafePipe.has_other_name }
    inode = @at_path else return false
    @held[pipe] = inode
    @all[inode].has_writer = true
    true
  }

  fn publish(edit self, pipe: PipeId) fails io.Error {
    may_fail("publish")
    @at_path = @held[pipe]
  }

  fn withdraw(edit self) fails io.Error {
    may_fail("withdraw")
    @at_path = none
  }

  fn has_reader(self, pipe: PipeId) -> Bool {
    may_fail("has_reader")
    @all[@held[pipe]].readers > 0
  }

  fn has_other_name(self, pipe: PipeId) -> Bool {
    may_fail("has_other_name")
    @all[@held[pipe]].has_other_name
  }

  fn is_empty(self, pipe: PipeId) -> Bool {
    may_fail("is_empty")
    @all[@held[pipe]].unread.is_empty()
  }

  fn write(edit self, pipe: PipeId, bytes: [u8]) -> Size fails io.Error {
    may_fail("write")
    edit target = @all[@held[pipe]]
    if target.readers == 0 { return 0 }
    accepted = bytes.first_items(capacity - target.unread.size)
    target.unread.extend(accepted)
    accepted.size
  }

  fn take_back(edit self, pipe: PipeId, max_bytes: Size) -> Pipes.take_back {
    may_fail("take_back") catch e { return :failed(e) }

    // A simulation can deliver this call late, once the server has failed and its pipes are gone.
    inode = @held.get(pipe) else return :failed(io.error("pipe", :missing))
    edit target = @all[inode]
    if @reads_before_take_back { target.unread.clear() }
    count = min(max_bytes, target.unread.size)
    target.unread.remove_range(0, count)
    :ok(count)
  }

  fn close(edit self, pipe: PipeId) fails io.Error {
    may_fail("close")
    @all[@held[pipe]].has_writer = false
    @held.swap_remove(pipe)
  }
}

pub fn FakePipes.count(self) -> Int { @all.size }

// What the system does when the server's process ends.
pub fn FakePipes.close_all(edit self) {
  for edit pipe in @all { pipe.has_writer = false }
  @held.clear()
}

pub fn FakePipes.link(edit self, inode: Inode) { @all[inode].has_other_name = true }
pub fn FakePipes.enter(edit self, inode: Inode) { @all[inode].readers += 1 }
pub fn FakePipes.leave(edit self, inode: Inode) { @all[inode].readers -= 1 }

// Opens the pipe that's at the public path.
pub fn FakePipes.open(edit self) -> Inode? {
  inode = try @at_path
  @enter(inode)
  inode
}

// The same, for a reader that counts on finding a pipe there.
pub fn FakePipes.arrive(edit self) -> Inode { @open() else panic("there's no pipe at the path") }

// Returns the bytes that are ready, or none at the end of the file.
pub fn FakePipes.read(edit self, inode: Inode, max_bytes: Int) -> List<u8>? {
  edit pipe = @all[inode]
  if pipe.unread.is_empty() and not pipe.has_writer { return none }
  bytes = copy pipe.unread.first_items(max_bytes)
  pipe.unread.remove_range(0, bytes.size)
  bytes
}
