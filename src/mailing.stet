// A template and its recipients, and where each recipient's letter stands.
import ./progress { Mark, Progress }
import ./recipients { Problem, Recipient, Table }
import ./template { Template }

pub data Mailing { template: Template, table: Table }

pub type Standing = in_line | set_aside(Problem) | marked(Mark)

pub spec fn Mailing.is_set_aside(self, recipient: Recipient, progress: Progress) -> Bool {
  not progress.marks.has(recipient.id) and not @table.is_complete(recipient, @template)
}

pub spec fn Mailing.needs_clerk(self, progress: Progress) -> Bool {
  (any _, mark in progress.marks { mark == :uncertain })
    or any recipient in @table.recipients { @is_set_aside(recipient, progress) }
}

// A mark comes first, since a later edit to a row doesn't undo what happened to its letter.
pub fn Mailing.standing(self, recipient: Recipient, progress: Progress) -> Standing {
  claim (result is :in_line)
    == (not progress.marks.has(recipient.id) and @table.problem_with(recipient, @template) is none)
  claim (result is :set_aside(_)) == @is_set_aside(recipient, progress)

  if progress.marks.get(recipient.id) is some(mark) { return :marked(mark) }
  if @table.problem_with(recipient, @template) is some(problem) { return :set_aside(problem) }
  :in_line
}

pub fn Mailing.count_in_line(self, progress: Progress) -> Int {
  @table.recipients.count(recipient => @standing(recipient, progress) is :in_line)
}

// The ids that are recorded, but that no row has any more.
pub fn Mailing.lost_ids(self, progress: Progress) -> List<Text> {
  claim every id: Text {
    result.has(id) == (progress.is_recorded(id) and not @table.has_id(id))
  }

  present = Set.of(@table.recipients.map(recipient => recipient.id))
  recorded = progress.marks.keys() + progress.ids_to_reprint()
  recorded.filter(id => id == "" or not present.has(id))
}
