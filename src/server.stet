// Serves the letters that are in line, in the table's order, one to each reader.
import ./handover { Letter }
import ./lobby { Lobby, is_out_of_reach, takes_none_back }
import ./mailing { Mailing }
import ./pipes { PipeId, Pipes }
import ./progress { Outcome, Progress, keeps_entries, keeps_handed_over }
import ./progress_file { ProgressFile }
import ./recipients { Recipient }

spec fn none_in_line(mailing: Mailing, recipients: [Recipient], progress: Progress) -> Bool {
  every recipient in recipients {
    progress.marks.has(recipient.id) or mailing.is_set_aside(recipient, progress)
  }
}

// Returns when no letter is left in line, or when it's canceled.
pub fn offer_letters(
  mailing: Mailing,
  edit progress: Progress,
  edit file: ProgressFile,
  time_limit: Duration?,
) {
  claim keeps_handed_over(old progress.marks, progress.marks)

  // No letter is offered that counts as handed over or uncertain, from an earlier run or this one.
  claim before handover.offer(letter, _, _, current, _, _) {
    not (old progress.marks).has(letter.id) and not current.marks.has(letter.id)
  }

  // Each letter is filled from its own recipient's row, which has one cell for each column, and
  // every value that it needs.
  claim before handover.offer(letter, _, _, _, _, _) {
    any recipient in mailing.table.recipients {
      recipient.id == letter.id
        and recipient.cells.size == mailing.table.columns.size
        and mailing.table.is_complete(recipient, mailing.template)
        and letter.text.bytes == mailing.template.letter_for(recipient.cells)
    }
  }

  // Letters go in the table's order: nobody above this recipient is still in line.
  claim before handover.offer(letter, _, _, current, _, _) {
    any at, recipient in mailing.table.recipients {
      recipient.id == letter.id and none_in_line(mailing, mailing.table.recipients[..at], current)
    }
  }

  // A letter whose reader lost its turn is the very next one offered.
  claim before handover.offer(letter, _, _, _, _, _) {
    if last handover.offer(previous, _, _, _, _, _) returned outcome and outcome.is_lost_turn() {
      letter == previous
    }
  }

  // Whatever the marks say, nobody's letter is offered again unless its reader lost its turn.
  claim before handover.offer(letter, _, _, _, _, _) {
    every handover.offer(earlier, _, _, _, _, _) returned outcome {
      earlier.id != letter.id or outcome.is_lost_turn()
    }
  }

  // Nobody is passed over, whether for an abandoned letter or for another row's fault.
  claim if succeeds {
    last wait_for_turn returned none or none_in_line(mailing, mailing.table.recipients, progress)
  }

  // Every reader has the same time.
  claim before handover.offer(_, _, _, _, _, limit) { limit == time_limit }

  // Each offer has a newly given pipe.
  claim before handover.offer(_, pipe, _, _, _, _) {
    last wait_for_turn returned given
      and given == pipe
      and wait_for_turn.calls.size == handover.offer.calls.size + 1
  }

  // No pipe carries two offers.
  claim before handover.offer(_, pipe, _, _, _, _) {
    every handover.offer(_, used, _, _, _, _) returned _ { used != pipe }
  }

  // Nor has a reader any way back in: its pipe has left the public path, and has since been found
  // to have no name but its private one.
  claim before handover.offer(_, pipe, _, _, _, _) { is_out_of_reach(pipe) }

  // A reader sees no end of file until its offer has returned, with the outcome saved.
  claim before Pipes.close(pipe) {
    last handover.offer(_, used, _, _, _, _) returned _ and used == pipe
  }

  // And it does see one, without waiting for another reader to come.
  claim before wait_for_turn(_) { Pipes.close.calls.size == handover.offer.calls.size }
  claim if succeeds { Pipes.close.calls.size == handover.offer.calls.size }

  // No save loses the id column, or changes a mark that the run began with.
  claim never uses ProgressFile.save except [handover.offer]
  claim before ProgressFile.save(_, saved) {
    saved.id_column == old progress.id_column
      and every id, mark in old progress.marks { saved.marks.get(id) == mark }
  }

  // Nor does one change or lose an entry.
  claim before ProgressFile.save(_, saved) { keeps_entries(old progress.history, saved.history) }

  recipients = mailing.table.recipients
  var lobby = Lobby.open(), left = mailing.count_in_line(progress), at = 0

  // This stays at a recipient for as long as its letter is in line.
  while at < recipients.size {
    invariant 0 <= at <= recipients.size and none_in_line(mailing, recipients[..at], progress)

    // What the run began with is kept.
    invariant every id, mark in old progress.marks { progress.marks.get(id) == mark }
    invariant keeps_entries(old progress.history, progress.history)

    // Each offer so far has had a turn and a pipe of its own.
    invariant wait_for_turn.calls.size == handover.offer.calls.size
    invariant Pipes.close.calls.size == handover.offer.calls.size
    invariant every handover.offer(_, used, _, _, _, _) returned _ { lobby.has_given_out(used) }

    // Only a lost turn leaves a letter in line, and then it's still this recipient's.
    invariant every handover.offer(earlier, _, _, _, _, _) returned ended {
      ended.is_lost_turn() or progress.marks.has(earlier.id)
    }

    invariant if last handover.offer(letter: previous) returned ended and ended.is_lost_turn() {
      recipients.get(at) is some(current)
        and previous.id == current.id
        and previous.text.bytes == mailing.template.letter_for(current.cells)
        and mailing.standing(current, progress) is :in_line
    }

    recipient = recipients[at]
    if mailing.standing(recipient, progress) is not :in_line {
      at += 1
      continue
    }

    letter = Letter { id: recipient.id, text: mailing.template.fill(recipient.cells) }
    pipe = wait_for_turn(edit lobby) else return
    outcome = handover.offer(letter, pipe, edit lobby, edit progress, edit file, time_limit)
    if progress.marks.has(letter.id) { left -= 1 }

    // A script that reopens the path at the end of its last letter should find it gone.
    if left == 0 or handover.is_stopping() { Pipes.withdraw() }
    Pipes.close(pipe)
    log_outcome(letter.id, outcome, left)
  }
}

fn wait_for_turn(edit lobby: Lobby) -> PipeId? {
  claim takes_none_back(old lobby, lobby)
  claim if succeeds and result is some(pipe) {
    not (old lobby).has_given_out(pipe) and lobby.has_given_out(pipe) and is_out_of_reach(pipe)
  }

  // However long nobody comes, the server only gives up if it's been told to stop.
  claim if succeeds and result is none { handover.is_stopping returned true }

  since = Clock.monotonic()
  while not handover.is_stopping() {
    if lobby.next_turn() is some(pipe) { return pipe }
    handover.pause(Clock.monotonic() - since)
  }

  none
}

fn log_outcome(id: Str, outcome: Outcome, left: Int) {
  match outcome {
    :drained => Log.line("handed over {id}, {left} to go")
    :abandoned => Log.line("the reader of {id} left early, so it's still first in line")
    :out_of_time => Log.line("the reader of {id} ran out of time, so it's still first in line")
    :interrupted => Log.line("stopping while the reader of {id} still has it")
  }
}
