// Serves the letters that are in line, in the table's order, one to each reader.
import tasks
import ./handover { Letter }
import ./lobby { Lobby }
import ./mailing { Mailing }
import ./pipes { PipeId, Pipes }
import ./progress { Outcome, Progress, ProgressFile, keeps_handed_over }

// Returns when no letter is left in line, or when it's canceled.
pub fn serve(mailing: Mailing, edit progress: Progress, file: ProgressFile) {
  var lobby = Lobby.open(), left = mailing.count_in_line(progress)
  for recipient in mailing.table.recipients {
    while mailing.standing(recipient, progress) is :in_line {
      letter = Letter { id: recipient.id, text: mailing.template.fill(recipient.cells) }
      pipe = wait_for_turn(edit lobby) else return
      outcome = handover.offer(letter, pipe, edit lobby, edit progress, file)
      if outcome != :abandoned { left -= 1 }

      // A script that reopens the path at the end of its last letter should find it gone.
      if left == 0 or tasks.is_canceled() { Pipes.withdraw() }
      Pipes.close(pipe)
      log_outcome(letter.id, outcome, left)
    }
  }
}

fn wait_for_turn(edit lobby: Lobby) -> PipeId? {
  since = Clock.monotonic()
  while not tasks.is_canceled() {
    if lobby.next_turn() is some(pipe) { return pipe }
    handover.pause(Clock.monotonic() - since)
  }

  none
}

fn log_outcome(id: Str, outcome: Outcome, left: Int) {
  match outcome {
    :drained => Log.line("handed over {id}, {left} to go")
    :abandoned => Log.line("the reader of {id} left early, so it's still first in line")
    :interrupted => Log.line("stopping while the reader of {id} still has it")
  }
}
