const columns: List<Text> = ["name", "due date", "note"]

fn filled(source: Str, cells: [Text] = ["Zoë", "1 May", `{{name}}`]) -> Text {
  Template.parse(source, columns).fill(cells)
}

test "placeholders are replaced, and the rest is kept byte for byte" {
  expect filled(`{{name}}, renew by {{ due date }}. Thanks, {{name}}`)
    == "Zoë, renew by 1 May. Thanks, Zoë"
  expect filled(" é\r\n\u{c}\{ }} \n") == " é\r\n\u{c}\{ }} \n"
}

expect filled(`\textbf{{{name}}}`) == `\textbf{Zoë}`
expect filled(`{{}}name}}`) == `{{name}}`
expect filled(`{{note}}`) == `{{name}}`

test "a mistake is reported with its line" {
  expect filled("") fails TemplateError.empty
  expect filled("a\n\{\{name") fails TemplateError.unclosed(2)
  expect filled("\{\{name\n}}") fails TemplateError.unclosed(1)
  expect filled("\n\n\{\{nmae}}") fails TemplateError.unknown_column(3, "nmae")
  expect filled(`{{Name}}`) fails TemplateError.unknown_column(1, "Name")
}

test "only the values that the template uses can be missing, and each is named once" {
  template = Template.parse(`{{due date}} {{name}} {{due date}}`, columns)
  expect template.missing_columns(["Ann", "1 May", ""]).is_empty()
  expect template.missing_columns(["Ann"]) == [1]
  expect template.missing_columns(["", "", "x"]) == [1, 0]
}

table Token | source: Str {
  open      | `{`
  opens     | `{{`
  closes    | `}}`
  name      | "name"
  accent    | "é"
  newline   | "\n"
}

test "any template is either refused or makes a letter that isn't empty" (tokens: List<Token>) {
  letter = filled(tokens.map(token => token.source).join("")) catch _ { return }
  expect not letter.is_empty()
}

// Parts that mean the same whatever is beside them.
table Part   | source: Str       | in_letter: Str {
  words      | "Dear é,\r\n"     | "Dear é,\r\n"
  lone_brace | `{ `              | `{ `
  closes     | "}}"              | "}}"
  escape     | `{{}}`            | `{{`
  name       | `{{name}}`        | "Zoë"
  padded     | `{{ due date  }}` | "1 May"
  in_braces  | `{{{{name}}}}`    | `{{Zoë}}`
  note       | `{{note}}`        | `{{name}}`
}

test "every placeholder is found, wherever it stands" (parts: List<Part>) {
  if parts.is_empty() { return }
  expect filled(parts.map(part => part.source).join(""))
    == parts.map(part => part.in_letter).join("")
}
