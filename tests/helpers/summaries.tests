// Short ways to say what a table holds.

import /answers { Answers }
import /cells/values { Value }
import /guesser { Table, guess_with_answers }
import /refusals { Refusal }

pub fn schema(table: Table) -> Text {
  table.columns
    .map(column => {
      "{column.name}:{column.format.kind.name}{column.format.symbol?.text else ""}"
    })
    .join(" ")
}

// One letter for each line.
pub fn roles(table: Table) -> Text { table.lines.map(role => role.name[..1]).join("") }

pub fn role_names(table: Table) -> List<Text> { table.lines.map(role => copy role.name) }

pub fn questions(table: Table) -> Text {
  table.doubts.map(doubt => doubt.question.name + place(doubt.column)).join(" ")
}

pub fn doubts_about(table: Table, question: Str, column: Int? = none) -> Bool {
  table.doubts.any(doubt => doubt.question.name == question and doubt.column == column)
}

pub fn row_lines(table: Table) -> List<(Int, Int)> {
  table.rows.map(row => (row.first_line, row.last_line))
}

pub fn values_in(table: Table, column: Size) -> List<Value> {
  table.rows.map(row => row.values[column])
}

// Which answer is refused and why, or "obeyed".
pub fn verdict(bytes: [u8], answers: Answers) -> Text {
  _ = guess_with_answers(bytes, answers) catch Refusal(refusal) {
    return "{refusal.topic.name}{place(refusal.column)} {refusal.objection.name}"
  }

  "obeyed"
}

fn place(column: Int?) -> Text { column.map(at => "@{at}") else "" }
