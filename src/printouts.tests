// Reads a printed report, from its words alone.

// The differences, each with its number and all its lines.
pub fn entries_of(report: Str) -> List<Text> {
  report.split_text("\n\n")
    .filter(section => section.cut('.').0.to_int() is not none)
    .map(section => Text(section))
}

// An entry's first line, without its number.
pub fn headline_of(entry: Str) -> Text {
  entry.lines()[0].cut(' ').1 else panic("a headline follows its number")
}

// Such as "open s1, and close s2". This is none if the entry offers no change.
pub fn change_of(entry: Str) -> Text? {
  rest = try entry.cut_text("To remove it: ").1
  Text(rest.lines()[0])
}

// The lines below a note's title, which ends with these words. This is none if there's no such
// note.
pub fn note_of(report: Str, title_end: Str) -> Text? {
  rest = try report.cut_text("{title_end}\n").1
  Text(rest.cut_text("\n\n").0)
}

// A junction in the table. `owners` are the planned junctions that it's paired with.
pub data Row { owners: List<Text>, terminals: List<Text> }

pub fn rows_of(report: Str) -> List<Row> {
  (_, some(table)) = report.cut_text("In the plan") else panic("a report ends with its table")
  table.lines()[1..].map(row => {
    (start, some(terminals)) = row.cut_text(" kV") else panic("a row has a voltage")
    Row {
      owners: start.cut_last(' ').0.words().filter(word => word != "-").map(word => Text(word)),
      terminals: terminals.words().map(word => Text(word)),
    }
  })
}

pub fn rows_by_terminal(report: Str) -> Map<Text, Row> {
  var found = Map<Text, Row>()
  for row in rows_of(report) {
    for terminal in row.terminals { found[terminal] = row }
  }

  found
}
