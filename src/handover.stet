// Offers one letter to one reader, and records how that ended.
import tasks
import ./lobby { Lobby, takes_none_back }
import ./pipes { PipeId, Pipes }
import ./progress { Entry, Outcome, Progress, keeps_handed_over, only_sets }
import ./progress_file { ProgressFile }
import ./timing { Deadline, StallWatch }

pub data Letter { id: Text, text: Text }

// The pipe is left open, so that its reader sees no end of file until the outcome has been saved.
pub fn offer(
  letter: Letter,
  pipe: PipeId,
  edit lobby: Lobby,
  edit progress: Progress,
  edit file: ProgressFile,
  time_limit: Duration?,
) -> Outcome {
  require not progress.marks.has(letter.id)

  // A crash can't hide that the letter may have gone out.
  claim before transfer(_, _, _, _) {
    last save(_, saved) returned _ and saved.marks.get(letter.id) == :offered
  }

  // Only this letter is written, and only to this pipe.
  claim before transfer(sent, to, _, _) { sent == letter and to == pipe and not transfer called }
  claim never uses Pipes except [transfer]
  claim before transfer(_, _, _, limit) { limit == time_limit }

  // Whatever the table of outcomes says, a letter that wasn't drained is never saved as handed
  // over, one whose reader quit or ran out of time is back in line, and one that a stop cut off is
  // left to the clerk.
  claim before save(_, saved) {
    if saved.marks.get(letter.id) == :handed_over { last transfer returned :drained }
  }

  claim if succeeds and result == :drained { progress.marks.get(letter.id) == :handed_over }
  claim if succeeds and result.is_lost_turn() { not progress.marks.has(letter.id) }
  claim if succeeds and result == :interrupted { progress.marks.get(letter.id) == :uncertain }

  // What's saved is what happened.
  claim before save(_, saved) {
    only_sets(old progress.marks, saved.marks, letter.id, :offered)
      or (last transfer returned ended
        and only_sets(old progress.marks, saved.marks, letter.id, ended.mark))
  }

  claim if succeeds {
    only_sets(old progress.marks, progress.marks, letter.id, result.mark)
  }

  // The letter's entry is in the very save that has it as handed over, so no crash can part them.
  claim before save(_, saved) {
    saved.history
      == if saved.marks.get(letter.id) == :handed_over {
        old progress.history + [Entry { id: letter.id }]
      } else {
        old progress.history
      }
  }

  claim if succeeds {
    progress.history
      == if result == :drained {
        old progress.history + [Entry { id: letter.id }]
      } else {
        old progress.history
      }
  }

  claim if succeeds { last transfer returned ended and ended == result }
  claim if succeeds {
    last save(_, saved) returned _ and identical(saved, progress)
  }

  claim keeps_handed_over(old progress.marks, progress.marks)
  claim progress.id_column == old progress.id_column
  claim takes_none_back(old lobby, lobby)

  progress.offer(letter.id)
  save(edit file, progress)
  outcome = transfer(letter, pipe, edit lobby, time_limit)
  progress.settle(letter.id, outcome)
  save(edit file, progress)
  outcome
}

// A signal mustn't cost the record of a letter.
fn save(edit file: ProgressFile, progress: Progress) {
  claim if succeeds {
    last ProgressFile.save(_, saved) returned _ and identical(saved, progress)
  }

  tasks.uncanceled(forever, () => file.save(progress))
}

// Whether the limit has passed between the first look at the clock and the latest.
spec fn is_overdue(time_limit: Duration?) -> Bool {
  time_limit is some(limit)
    and Clock.monotonic.calls.first()?.result is some(began)
    and last Clock.monotonic returned now
    and now >= began + limit
}

// Feeds the letter to the pipe until the reader has drained it, gone or run out of time.
fn transfer(letter: Letter, pipe: PipeId, edit lobby: Lobby, time_limit: Duration?) -> Outcome {
  // The pipe gets this letter from the top, with nothing skipped or repeated.
  claim before Pipes.write(to, bytes) {
    to == pipe and bytes == letter.text.bytes[Pipes.write.calls.sum(call => call.result else 0)..]
  }

  // It's drained only if the pipe was found empty after the last byte had gone in.
  claim before Pipes.is_empty(asked) {
    asked == pipe and Pipes.write.calls.sum(call => call.result else 0) == letter.text.size
  }

  claim if succeeds { (result == :drained) == (Pipes.is_empty returned true) }

  // It's abandoned only if its reader has gone.
  claim if succeeds and result == :abandoned {
    last Pipes.has_reader(asked) returned false and asked == pipe
  }

  // Nor is a letter that was read to the end taken for abandoned, and so printed twice: some of it
  // was never written, or was still in the pipe after its reader had gone.
  claim if succeeds and result == :abandoned {
    Pipes.write.calls.sum(call => call.result else 0) < letter.text.size
      or after Pipes.has_reader(_) returned _ { Pipes.is_empty returned false }
  }

  // However long a reader stalls, its letter is only left uncertain if the server has been told to
  // stop.
  claim if succeeds and result == :interrupted { is_stopping returned true }

  // Nothing is taken from a reader, and it doesn't lose its turn, until it has had all of its time.
  claim before Pipes.take_back(from, max_bytes) {
    from == pipe and max_bytes == letter.text.size and is_overdue(time_limit)
  }

  claim if succeeds and result == :out_of_time { is_overdue(time_limit) }

  // And then it isn't waited for, however much of the letter it has been taking.
  claim before pause(_) { not is_overdue(time_limit) }

  // A letter that's to be offered again was taken back, and its reader can't have had all of it.
  claim if succeeds and result == :out_of_time {
    last Pipes.take_back returned :ok(unread)
      and (unread > 0 or Pipes.write.calls.sum(call => call.result else 0) < letter.text.size)
  }

  // Nor does a pipe that the server emptied pass for one that its reader drained.
  claim if succeeds and result == :drained {
    every Pipes.take_back(_, _) returned taken { taken == :ok(0) }
  }

  claim takes_none_back(old lobby, lobby)

  text = letter.text.bytes
  began = Clock.monotonic()
  var deadline = Deadline.new(began, time_limit), watch = StallWatch { last_progress: began }
  var sent = 0
  loop {
    invariant sent == Pipes.write.calls.sum(call => call.result else 0) and 0 <= sent <= text.size
    invariant deadline.respects(began, time_limit)

    if sent < text.size {
      count = Pipes.write(pipe, text[sent..])
      sent += count
      if count > 0 { watch.last_progress = Clock.monotonic() }
    }

    // The order matters. Asked second, this would take a reader that finished and left between the
    // two questions for one that quit, and its letter would go out twice.
    has_reader = Pipes.has_reader(pipe)
    if sent == text.size and Pipes.is_empty(pipe) { return :drained }
    if not has_reader { return :abandoned }

    now = Clock.monotonic()
    if is_stopping() { deadline.shorten_for_stop(now) }
    match deadline.cutoff_by(now) {
      some(:stop) => return :interrupted
      some(:time_limit) => {
        // Left in the pipe, the letter could still be read, and so be printed twice. If the reader
        // has just drained it, the next round finds that.
        unread = take_back(pipe, text.size)
        if unread > 0 or sent < text.size { return :out_of_time }
      }
      none => {
        watch.warn_if_stalled(letter.id, now)
        lobby.admit()
        pause(now - watch.last_progress)
      }
    }
  }
}

// A signal mustn't leave the letter in the pipe.
fn take_back(pipe: PipeId, max_bytes: Size) -> Size {
  match tasks.uncanceled(forever, () => Pipes.take_back(pipe, max_bytes)) {
    :ok(count) => count
    :failed(e) => fail e
    else => fail NoAnswer {}
  }
}

// Whether the server has been told to stop. A claim can't name `tasks.is_canceled` itself.
pub fn is_stopping() -> Bool { tasks.is_canceled() }

// A writer isn't woken when its pipe gets a reader or runs empty, so the server looks: often just
// after something has happened, and less often as things stay quiet.
pub fn pause(quiet_for: Duration) {
  _ = tasks.uncanceled(forever, () => tasks.sleep(min(max(quiet_for / 10, 1ms), 20ms)))
}
