fn problems(source: Str) -> List<Problem?> {
  table = Table.parse(source)
  template = Template.parse(`{{name}} owes {{fee}}`, table.columns)
  table.recipients.map(recipient => table.problem_with(recipient, template))
}

test "a spreadsheet's export is read, with each row's line" {
  table = Table.parse("\u{feff}id, name,,\r\n1,\"Lee,\nAnn\",,\r\n,,,\r\n\r\n 2 ,Bo,,\r\n")
  expect table.columns == ["id", "name", "", ""] and table.id_column == "id"
  expect table.recipients == [
    Recipient { line: 2, id: "1", cells: ["1", "Lee,\nAnn", "", ""] },
    Recipient { line: 6, id: "2", cells: ["2", "Bo", "", ""] },
  ]
}

test "another column can hold the ids" {
  source = "name,account\nAnn,7\nAnn,8\n"
  expect Table.parse(source) fails TableError.repeated_id("Ann", 2, 3)
  expect Table.parse(source, "account").find("8")?.line == 3
  expect Table.parse(source, "number") fails TableError.no_id_column("number")
}

test "each id's line is found, whatever their order, and one with no row has none" {
  table = Table.parse("id\na\nb\nc\n")
  expect table.lines_of(["c", "gone", "a"]) == [4, none, 2]
}

test "ids can be in a column with no name, unless another could be taken for it" {
  expect Table.parse(",name\n1,Ann\n").id_column == ""
  expect Table.parse("name,\nAnn,1\n", "").find("1")?.line == 2
  expect Table.parse(",name,\n1,Ann,x\n") fails TableError.ambiguous_id_column
  expect Table.parse("name,,\nAnn,x,1\n", "") fails TableError.ambiguous_id_column
}

test "a table that can't be trusted is refused whole" {
  expect Table.parse("\n") fails TableError.no_header
  expect Table.parse("id,name,name\n") fails TableError.repeated_column("name")
  expect Table.parse("id,name\n1,\"Ann\n2,Bo\n") fails TableError.not_csv(_)
}

test "a row is set aside for what it lacks, and not for a column that isn't used" {
  header = "id,name,fee,note\n"
  expect problems(header + "1,Ann,5,\n2,Bo,0,\n") == [none, none]
  expect problems(header + "1,\u{a0} ,5,x\n2,,,\n")
    == [Problem.missing(["name"]), Problem.missing(["name", "fee"])]
  expect problems(header + ",Ann,5,\n,Bo,5,\n")
    == [Problem.missing(["id"]), Problem.missing(["id"])]
  expect problems(header + "1,Lee, Ann,5,\n") == [Problem.extra_cells]
}

test "a short row is set aside whatever it lacks, unless all of its cells are empty" {
  expect problems("id,name,fee,note\n2,Bo,0\n2\n,\n \n,,,,,\n")
    == [Problem.absent_cells, Problem.absent_cells]
}

table Cell  | written: Str          | value: Str {
  plain     | "Ann"                 | "Ann"
  padded    | " Zoë\u{a0}"          | "Zoë"
  blank     | ""                    | ""
  spaces    | `" "`                 | ""
  comma     | `"Lee, ""Bo"""`       | `Lee, "Bo"`
  two_lines | "\"1 High St\nYork\"" | "1 High St\nYork"
}

test "each row keeps its own cells, id and line" (rows: List<(Cell, Cell)>) {
  var source = "before,id,after\n", expected = List<Recipient>()
  for at, row in rows {
    cells: List<Text> = [row.0.value, "{at}", row.1.value]
    expected.push(Recipient { line: source.count("\n") + 1, id: "{at}", cells })
    source.add("{row.0.written},{at},{row.1.written}\n")
  }

  expect Table.parse(source, "id").recipients == expected
}

expect Table.parse("id\n7\n8\n 7\n") fails TableError.repeated_id("7", 2, 4)
