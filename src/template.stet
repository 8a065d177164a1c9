// A letter with blanks to fill. {{name}} stands for a recipient's value in the column "name".
import unicode

type Piece = text(Text) | value(column: Size)

pub type Template { pieces: List<Piece> }

pub type TemplateError = empty | unclosed(line: Int) | unknown_column(line: Int, name: Text)

pub TemplateError is Shown {
  fn text(self) -> LogLine {
    match self {
      :empty => "the template is empty"
      :unclosed(line) => "line {line}: \{\{ has no }} after it on that line"
      :unknown_column(line, name) => "line {line}: the table has no column named {name}"
    }
  }
}

// `columns` are the names in the table's header.
pub fn Template.parse(source: Str, columns: [Text]) -> Template {
  // A reader couldn't tell an empty letter from none at all.
  if source.is_empty() { fail TemplateError.empty }

  var pieces = List<Piece>(), at = 0
  while find_placeholder(source, at) is some(start) {
    pieces.push(:text(source[at..start]))
    (inside, after) = source[start + 2..].cut_text("}}")
    if after is none or inside.has('\n') { fail TemplateError.unclosed(line_at(source, start)) }

    name = unicode.trim(inside)
    if name.is_empty() {
      pieces.push(:text(`{{`))
    } else {
      column = columns.find_where(each_name => each_name == name)
        else fail TemplateError.unknown_column(line_at(source, start), name)
      pieces.push(:value(column))
    }

    at = start + inside.size + 4
  }

  pieces.push(:text(source[at..]))
  Template { pieces }
}

// In a longer run of braces it's the last two that open a placeholder, as in \textbf{{{name}}}.
fn find_placeholder(source: Str, from: Int) -> Int? {
  var start = from + (try source.bytes[from..].find_bytes(`{{`))
  while source.get(start + 2) == '{' { start += 1 }
  start
}

fn line_at(source: Str, at: Int) -> Int { source[..at].count("\n") + 1 }

spec fn Template.needs(self, column: Size) -> Bool { @pieces.has(:value(column)) }

// Returns the columns that the template needs and this row has no value for.
pub fn Template.missing_columns(self, cells: [Text]) -> List<Size> {
  claim every column: Size {
    result.has(column) == (@needs(column) and (column >= cells.size or cells[column] == ""))
  }

  var missing = List<Size>()
  for piece in @pieces {
    if piece is :value(column) and (cells.get(column) else "") == "" { missing.push_unique(column) }
  }

  missing
}

// A value goes in as it is, so braces in one aren't taken for a placeholder.
pub fn Template.fill(self, cells: [Text]) -> Text {
  require @missing_columns(cells).is_empty()

  var letter = ""
  for piece in @pieces {
    match piece {
      :text(text) => letter.add(text)
      :value(column) => letter.add(cells[column])
    }
  }

  letter
}
