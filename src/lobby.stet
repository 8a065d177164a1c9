// Keeps successive readers apart, by giving each a pipe of its own.
//
// Nothing is written to the pipe at the public path. When a reader opens it, another pipe takes its
// place, and only then may the reader have a turn. So one that reopens the path, however quickly,
// can't get back into the pipe that had its last letter.
import tasks
import ./pipes { PipeId, Pipes, UnsafePipe }

// How long a program that was waiting to write to an adopted pipe gets to show itself.
const writer_time = 100ms

pub type Lobby {
  front: PipeId,  // the pipe at the public path

  // Pipes that were at the front, oldest first. One whose reader has gone is kept as a spare, and
  // still watched: an open that found it just before it was replaced may not have finished yet.
  behind: List<PipeId>,
  next_id: PipeId,
}
  claim @front < @next_id and not @behind.has(@front)
  claim every pipe in @behind { pipe < @next_id }
  claim every i in 0..@behind.size {
    every j in 0..i { @behind[i] != @behind[j] }
  }
  claim every method { takes_none_back(old self, self) }

pub spec fn Lobby.has_given_out(self, pipe: PipeId) -> Bool {
  pipe < @next_id and pipe != @front and not @behind.has(pipe)
}

pub spec fn takes_none_back(was: Lobby, now: Lobby) -> Bool {
  every pipe: PipeId {
    if was.has_given_out(pipe) { now.has_given_out(pipe) }
  }
}

// The pipe has left the public path, and has since been found to have no other name.
pub spec fn is_out_of_reach(pipe: PipeId) -> Bool {
  last Pipes.publish(published) returned _
    and published != pipe
    and Pipes.has_other_name(pipe) returned false
    and after Pipes.publish(_) returned _ { Pipes.has_other_name(pipe) returned false }
}

pub fn Lobby.open() -> Lobby {
  // The first reader's pipe is a new one, or was found to have nothing in it.
  claim before Pipes.publish(pipe) {
    Pipes.create(pipe) returned _ or last Pipes.is_empty(pipe) returned true
  }

  if Pipes.adopt(0) {
    // A writer can only have been waiting if there's no reader. Adopting the pipe has let it in.
    if not Pipes.has_reader(0) { _ = tasks.sleep(writer_time) }
    if not Pipes.is_empty(0) { fail UnsafePipe.not_empty }
  } else {
    Pipes.create(0)
  }

  Pipes.publish(0)
  Lobby { front: 0, behind: [], next_id: 1 }
}

// Moves a newly arrived reader out of the next one's way.
pub fn Lobby.admit(edit self) {
  // A pipe that may have had a letter in it never comes back to the public path.
  claim before Pipes.publish(pipe) { not (old self).has_given_out(pipe) }
  claim if succeeds { last Pipes.publish(pipe) returned _ and pipe == @front }

  if Pipes.has_reader(@front) {
    var spare = @next_id
    if @find_behind(with_reader: false) is some(at) {
      spare = @behind.remove(at)
    } else {
      Pipes.create(spare)
      @next_id += 1
    }

    @behind.push(@front)
    @front = spare
  }

  // This also puts the pipe back if someone has removed it.
  Pipes.publish(@front)
}

// Gives out the pipe of the reader who has waited longest, for one letter.
pub fn Lobby.next_turn(edit self) -> PipeId? {
  // No pipe is given out twice, or while a reader could open it.
  claim if succeeds and result is some(pipe) {
    not (old self).has_given_out(pipe) and @has_given_out(pipe) and is_out_of_reach(pipe)
  }

  @admit()

  // This isn't part of `admit`, where it would cut off a letter that's being read.
  refuse_other_names(@behind + [@front])

  // The reader has to be seen after its pipe has left the front. One that was only seen before may
  // have gone, and be on its way back into the same pipe.
  at = try @find_behind(with_reader: true)
  @behind.remove(at)
}

fn refuse_other_names(held: [PipeId]) {
  claim if succeeds {
    every pipe in held { Pipes.has_other_name(pipe) returned false }
  }

  for pipe in held {
    if Pipes.has_other_name(pipe) { fail UnsafePipe.has_other_name }
  }
}

fn Lobby.find_behind(self, with_reader: Bool) -> Size? {
  for at, pipe in @behind {
    if Pipes.has_reader(pipe) == with_reader { return at }
  }

  none
}
