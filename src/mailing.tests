type Column = Int where 0 <= it < 3

// Every value is a small number, so one that's out of place can pass for an id.
type Value = Int where 0 <= it < 4

type Slip = blank_value | blank_id | stray_comma(column: Column, after: Value) | dropped(Column)
data Row { value: Value, slip: Slip?, was_handed_over: Bool }

fn Row.written(self, id: Int, id_at: Column, width: Int) -> Text {
  var cells = List.filled_by(width, at => "{if at == id_at { id } else { @value }}")
  match @slip {
    some(:blank_value) => cells[(id_at + 1) % 3] = ""
    some(:blank_id) => cells[id_at] = ""
    some(:stray_comma(column, after)) => cells[column].add(",{after}")
    some(:dropped(column)) => _ = cells.remove(column)
    none => {}
  }

  cells.join(",") + "\n"
}

test "where a recipient stands depends on no other row" (rows: List<Row>, id_at: Column) {
  // The template doesn't use the fourth column, so a row can be short and still fill it.
  width = each(3, 4)
  var source = "{List.filled_by(width, at => "{at}").join(",")}\n", progress = Progress.new()
  for id, row in rows {
    source.add(row.written(id, id_at, width))
    if row.was_handed_over {
      progress.offer("{id}")
      progress.settle("{id}", :drained)
    }
  }

  table = Table.parse(source, "{id_at}")
  mailing = Mailing { template: Template.parse(`{{0}} {{1}} {{2}}`, table.columns), table }
  for at, row in rows {
    standing = mailing.standing(mailing.table.recipients[at], progress)
    if row.was_handed_over and row.slip is none | some(:blank_value) {
      expect standing == :marked(:handed_over)
    } else if row.slip is none {
      expect standing == :in_line
    } else {
      expect standing is :set_aside(_)
    }
  }
}
