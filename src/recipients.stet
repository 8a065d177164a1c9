// The recipient table: CSV with a header row. One column holds each recipient's id, which is how
// a later run knows them even if rows have been mended, added or sorted.
import csv
import system
import unicode
import ./template { Template }

// The id is "" if its cell is blank, or if the row has too many or too few cells to tell which one
// that is. `line` is where the row starts in the file.
pub data Recipient { line: Size, id: Text, cells: List<Text> }

pub type Table {
  pub readonly columns: List<Text>,
  pub readonly id_column: Text,
  pub readonly recipients: List<Recipient>,
}
  // The name that's saved for later runs picks out one column.
  claim @columns.count(name => name == @id_column) == 1

  // Each recipient's id is its own row's cell in that column, if its cells line up.
  claim every at, name in @columns {
    if name == @id_column {
      every recipient in @recipients { has_id_from(recipient, at, @columns.size) }
    }
  }

  // One recipient's mark can't be taken for another's.
  claim have_distinct_ids(@recipients)

spec fn has_id_from(recipient: Recipient, column: Int, width: Int) -> Bool {
  if recipient.cells.size == width {
    recipient.id == recipient.cells.get(column)
  } else {
    recipient.id == ""
  }
}

spec fn have_distinct_ids(recipients: [Recipient]) -> Bool {
  every i in 0..recipients.size {
    every j in 0..i {
      recipients[i].id == "" or recipients[i].id != recipients[j].id
    }
  }
}

pub type TableError =
  | not_csv(csv.ParseError)
  | no_header
  | repeated_column(Text)
  | no_id_column(Text)
  | ambiguous_id_column
  | repeated_id(id: Text, first_line: Size, second_line: Size)

pub TableError is Shown {
  fn text(self) -> LogLine {
    match self {
      :not_csv(cause) => "line {cause.line}: {cause.kind.message()}"
      :no_header => "the table has no header row"
      :repeated_column(name) => "two columns are named {name}"
      :no_id_column(name) => "there's no column named {name} to take the ids from"
      :ambiguous_id_column =>
        "the column of ids has no name, so every other column needs one to be told from it"
      :repeated_id(id, first, second) =>
        "lines {first} and {second} have the same id, {id}. Mend one, or choose a column with --id"
    }
  }
}

spec fn rows_read() -> List<List<Text>> { next_row.calls.filter_map(call => call.result else none) }

// The ids are in the first column, unless `id_column` names another.
pub fn Table.parse(source: Str, id_column: Str? = none) -> Table {
  claim if succeeds { result.id_column == (id_column else result.columns[0]) }

  // The first row is the header, and every later one is a recipient, in the same order.
  claim if succeeds {
    last next_row returned none
      and rows_read() == [result.columns] + result.recipients.map(recipient => recipient.cells)
  }

  var reader = csv.reader(source, ',')
  columns = next_row(edit reader) else fail TableError.no_header
  var names = Set<Text>()
  for name in columns {
    if name != "" and not names.add(name) { fail TableError.repeated_column(name) }
  }

  id_name = id_column else columns[0]
  id_at = columns.find_where(name => name == id_name) else fail TableError.no_id_column(id_name)

  // A later run finds the ids by this name, and only a blank one can be repeated.
  if columns[id_at + 1..].has(id_name) { fail TableError.ambiguous_id_column }

  var recipients = List<Recipient>(), line_of = Map<Text, Size>()
  while next_row(edit reader) is some(cells) {
    invariant rows_read() == [columns] + recipients.map(recipient => recipient.cells)
    invariant have_distinct_ids(recipients)
    invariant every recipient in recipients { has_id_from(recipient, id_at, columns.size) }
    invariant every recipient in recipients { recipient.id == "" or line_of.has(recipient.id) }

    // With a comma too many or too few, the id's column may hold another value, or part of one.
    id: Text = if cells.size == columns.size { cells[id_at] } else { "" }
    if id != "" and line_of.put(id, reader.line) is some(earlier) {
      fail TableError.repeated_id(id, earlier, reader.line)
    }

    recipients.push(Recipient { line: reader.line, id, cells })
  }

  Table { columns, id_column: id_name, recipients }
}

// Trims each cell, and skips the rows of bare commas that spreadsheets leave.
fn next_row(edit reader: csv.Reader) -> List<Text>? {
  while (reader.next() catch e { fail TableError.not_csv(e) }) {
    cells = reader.row.map(cell => Text(unicode.trim(cell)))
    if cells.any(cell => cell != "") { return cells }
  }

  none
}

pub spec fn Table.has_id(self, id: Str) -> Bool {
  id != "" and any recipient in @recipients { recipient.id == id }
}

pub fn Table.find(self, id: Str) -> read Recipient? {
  @recipients.first_where(recipient => recipient.id == id)
}

// Returns the line of each of these distinct ids, or none for one that has no row. It takes one
// pass, since they may be a whole mailing's, which is too many to search the table for.
pub fn Table.lines_of(self, ids: [Text]) -> List<Size?> {
  claim result.size == ids.size

  var position_of = Map<Text, Size>()
  position_of.reserve(ids.size)
  for at, id in ids { position_of[id] = at }

  var lines = List<Size?>.filled(ids.size, none), left = ids.size
  for recipient in @recipients {
    if left == 0 { break }
    if position_of.get(recipient.id) is some(at) and lines[at] is none {
      lines[at] = recipient.line
      left -= 1
    }
  }

  lines
}

// What the clerk is told that a row lacks.
pub type Label = Text where not it.is_empty()

// Why a recipient is set aside.
pub type Problem = missing(columns: List<Label>) | extra_cells | absent_cells

pub Problem is Shown {
  fn text(self) -> LogLine {
    match self {
      :missing(columns) => "no value for {system.unquoted_line(columns.join(", "))}"
      :extra_cells => "more cells than the header has (put quotes around a value with a comma)"
      :absent_cells =>
        "fewer cells than the header has (give every column a cell, even a blank one)"
    }
  }
}

pub spec fn Table.is_complete(self, recipient: Recipient, template: Template) -> Bool {
  recipient.id != ""
    and recipient.cells.size == @columns.size
    and template.can_fill(recipient.cells)
}

pub fn Table.problem_with(self, recipient: Recipient, template: Template) -> Problem? {
  claim (result is none) == @is_complete(recipient, template)

  // A stray comma or a lost cell moves every later value into the wrong column.
  if recipient.cells.size > @columns.size { return :extra_cells }
  if recipient.cells.size < @columns.size { return :absent_cells }

  var missing = template.missing_columns(recipient.cells).map(column => Label(@columns[column]))
  if recipient.id == "" {
    missing.push_unique(if @id_column == "" { "the id" } else { @id_column })
  }

  if missing.is_empty() { none } else { :missing(missing) }
}
