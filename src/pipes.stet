// What the server needs of the system's named pipes. It has several, each with a private name, and
// one of them is also at the public path. It holds the writing end of each until it closes it, so
// a reader waits for bytes and doesn't see an early end of file.
import io

pub type PipeId = Int

// Why a pipe could give a reader scraps.
pub type UnsafePipe =
  | not_empty       // those bytes would come before the first letter
  | has_other_name  // by that name, a reader could get back into the letter that it left

pub UnsafePipe is Shown {
  fn text(self) -> LogLine {
    match self {
      :not_empty => "another program has left something in the pipe, so remove the pipe first"
      :has_other_name =>
        "the pipe has a second name (a hard link, or it was moved), so remove the pipe first"
    }
  }
}

pub port Pipes {
  // Makes a pipe that no reader can reach yet.
  create(pipe: PipeId) fails io.Error

  // Holds a pipe that's already at the public path, where a reader may be waiting. Unless it's then
  // published, it's left as it was found. Returns false if the path is free.
  adopt(pipe: PipeId) -> Bool fails io.Error | UnsafePipe

  // Puts this pipe at the public path, unless it's there. It replaces the last one in one step.
  publish(pipe: PipeId) fails io.Error

  // Leaves nothing at the public path.
  withdraw() fails io.Error

  has_reader(pipe: PipeId) -> Bool fails io.Error

  // Whether it has a name besides its private one and the public path, as after `mv` or `ln`.
  has_other_name(pipe: PipeId) -> Bool fails io.Error

  // Whether all that was written has been read.
  is_empty(pipe: PipeId) -> Bool fails io.Error

  // Writes what fits, without waiting, and returns how many bytes that was.
  write(pipe: PipeId, bytes: [u8]) -> Size fails io.Error
    guarded claim if succeeds { result <= bytes.size }

  // Empties the pipe of up to `max_bytes`, and returns how many there were. That's one step, so a
  // reader that reads meanwhile is left with no gap in what it has.
  take_back(pipe: PipeId, max_bytes: Size) within forever -> ok(Size) | failed(io.Error)

  // Removes the pipe. Its reader gets what's still in it, and then an end of file.
  close(pipe: PipeId) fails io.Error
}
