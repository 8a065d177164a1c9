// A letter with blanks to fill. {{name}} stands for a recipient's value in the column "name".
import unicode

type Piece = text(Text) | value(column: Size)

pub type Template {
  pieces: List<Piece>,
  spellings: ProofOnly<List<List<u8>>>,  // how each piece was written in the source
}

pub type TemplateError = empty | unclosed(line: Int) | unknown_column(line: Int, name: Text)

pub TemplateError is Shown {
  fn text(self) -> LogLine {
    match self {
      :empty => "the template is empty"
      :unclosed(line) => "line {line}: \{\{ has no }} after it on that line"
      :unknown_column(line, name) => "line {line}: the table has no column named {name}"
    }
  }
}

spec fn is_placeholder(spelling: [u8], name: Str) -> Bool {
  any inside: Text {
    spelling == `{{`.bytes + inside.bytes + "}}".bytes and unicode.trim(inside) == name
  }
}

spec fn is_spelling_of(spelling: [u8], piece: Piece, columns: [Text]) -> Bool {
  match piece {
    :text(text) => spelling == text.bytes or (text == `{{` and is_placeholder(spelling, ""))
    :value(column) => column < columns.size and is_placeholder(spelling, columns[column])
  }
}

// `columns` are the names in the table's header.
pub fn Template.parse(source: Str, columns: [Text]) -> Template {
  // No part of the source is lost or moved, and each value is from the column that was named.
  claim if succeeds {
    result.spellings.flat_map(spelling => spelling) == source.bytes
      and result.spellings.size == result.pieces.size
      and every i, piece in result.pieces { is_spelling_of(result.spellings[i], piece, columns) }
  }

  // A reader couldn't tell an empty letter from none at all.
  if source.is_empty() { fail TemplateError.empty }

  var pieces = List<Piece>(), at = 0
  spec var spellings = List<List<u8>>()
  while find_placeholder(source, at) is some(start) {
    invariant 0 <= at <= source.size
      and spellings.flat_map(spelling => spelling) == source.bytes[..at]

    pieces.push(:text(source[at..start]))
    (inside, after) = source[start + 2..].cut_text("}}")
    if after is none or inside.has('\n') { fail TemplateError.unclosed(line_at(source, start)) }

    name = unicode.trim(inside)
    if name.is_empty() {
      pieces.push(:text(`{{`))
    } else {
      column = columns.find_where(each_name => each_name == name)
        else fail TemplateError.unknown_column(line_at(source, start), name)
      pieces.push(:value(column))
    }

    spec placeholder = source.bytes[start..start + inside.size + 4]
    spec spellings = spellings + [source.bytes[at..start], placeholder]
    at = start + inside.size + 4
  }

  pieces.push(:text(source[at..]))
  Template { pieces, spellings: proof_only(spellings + [source.bytes[at..]]) }
}

// In a longer run of braces it's the last two that open a placeholder, as in \textbf{{{name}}}.
fn find_placeholder(source: Str, from: Int) -> Int? {
  claim if result is some(found) { from <= found and appears_at(source, `{{`, found) }

  var start = from + (try source.bytes[from..].find_bytes(`{{`))
  while source.get(start + 2) == '{' { start += 1 }
  start
}

fn line_at(source: Str, at: Int) -> Int { source[..at].count("\n") + 1 }

spec fn Template.needs(self, column: Size) -> Bool { @pieces.has(:value(column)) }

pub spec fn Template.can_fill(self, cells: [Text]) -> Bool {
  every piece in @pieces {
    if piece is :value(column) { column < cells.size and cells[column] != "" }
  }
}

// Returns the columns that the template needs and this row has no value for.
pub fn Template.missing_columns(self, cells: [Text]) -> List<Size> {
  claim every column: Size {
    result.has(column) == (@needs(column) and (column >= cells.size or cells[column] == ""))
  }

  claim result.is_empty() == @can_fill(cells)

  var missing = List<Size>()
  for piece in @pieces {
    if piece is :value(column) and (cells.get(column) else "") == "" { missing.push_unique(column) }
  }

  missing
}

spec fn Piece.filled(self, cells: [Text]) -> [u8] {
  match self {
    :text(text) => text.bytes
    :value(column) => if column < cells.size { cells[column].bytes } else { [] }
  }
}

// The template's text in order, with this row's value at each placeholder, and nothing else.
pub spec fn Template.letter_for(self, cells: [Text]) -> [u8] {
  @pieces.flat_map(piece => piece.filled(cells))
}

// A value goes in as it is, so braces in one aren't taken for a placeholder.
pub fn Template.fill(self, cells: [Text]) -> Text {
  require @missing_columns(cells).is_empty()
  claim result.bytes == @letter_for(cells)

  var letter = ""
  for piece in @pieces {
    match piece {
      :text(text) => letter.add(text)
      :value(column) => letter.add(cells[column])
    }
  }

  letter
}
