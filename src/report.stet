// Tells the clerk which letters need her, and how far the mailing has got.
import ./mailing { Mailing }
import ./progress { Entry, Progress }
import ./recipients { Problem, Recipient }

// Returns whether any letter is uncertain or set aside.
pub fn print(mailing: Mailing, progress: Progress) -> Bool {
  // Every uncertain letter is listed, and no other.
  claim every id, mark in progress.marks {
    if mark == :uncertain { print_uncertain(id: id) called }
  }

  claim before print_uncertain(id, _) { progress.marks.get(id) == :uncertain }

  // So is every letter that awaits a reprint.
  claim every id: Text {
    if progress.awaits_reprint(id) { print_to_reprint(id: id) called }
  }

  claim before print_to_reprint(id, _) { progress.awaits_reprint(id) }

  // So is every recipient who's set aside, with the reason.
  claim every recipient in mailing.table.recipients {
    if mailing.is_set_aside(recipient, progress) { print_set_aside(recipient: recipient) called }
  }

  claim before print_set_aside(recipient, problem) {
    not progress.marks.has(recipient.id)
      and mailing.table.problem_with(recipient, mailing.template) == problem
  }

  claim result == mailing.needs_clerk(progress)

  // These come from the marks, so that one whose row has since been removed is still shown.
  uncertain = progress.ids_marked(:uncertain)
  for at, line in mailing.table.lines_of(uncertain) { print_uncertain(uncertain[at], line) }

  if not uncertain.is_empty() {
    Console.line("  See it with `show`, and then `confirm` it if it was printed, or `resend` it.")
  }

  being_read = progress.ids_marked(:offered)
  for at, line in mailing.table.lines_of(being_read) {
    Console.line("being read: {being_read[at]} ({describe_line(line)})")
  }

  to_reprint = progress.ids_to_reprint()
  for at, line in mailing.table.lines_of(to_reprint) { print_to_reprint(to_reprint[at], line) }

  var set_aside = 0
  for recipient in mailing.table.recipients {
    if mailing.standing(recipient, progress) is :set_aside(problem) {
      print_set_aside(recipient, problem)
      set_aside += 1
    }
  }

  handed_over = progress.ids_marked(:handed_over).size
  in_line = mailing.count_in_line(progress)
  Console.line(
    "{handed_over} handed over, {in_line} in line, {uncertain.size} uncertain, {set_aside} set aside"
  )

  uncertain.size > 0 or set_aside > 0
}

fn print_uncertain(id: Str, line: Size?) {
  claim Console.line called

  Console.line("uncertain: {id} ({describe_line(line)}) may or may not have reached its reader")
}

fn print_to_reprint(id: Str, line: Size?) {
  claim Console.line called

  Console.line("to reprint: {id} ({describe_line(line)})")
}

fn print_set_aside(recipient: Recipient, problem: Problem) {
  claim Console.line called

  Console.line("set aside: {recipient.id} (line {recipient.line}) has {problem}")
}

fn describe_line(line: Size?) -> LogLine {
  number = line else return "no longer in the table"
  "line {number}"
}

pub fn print_history(history: [Entry]) {
  claim Console.line.calls.size == history.size

  var copies = Map<Text, Int>()
  for at, entry in history {
    copies.increment(entry.id)
    count = copies[entry.id]
    var line: LogLine = "{at + 1}: {entry.id}"
    if count > 1 { line.add(", copy {count}") }
    if entry.confirmed { line.add(", confirmed") }
    Console.line(line)
  }
}
