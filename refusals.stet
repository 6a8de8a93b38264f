// Why an answer can't be obeyed.

// What an answer is about.
pub type Topic =
  | encoding
  | delimiter
  | quoting
  | start
  | kind
  | date_order
  | decimal_mark
  | earliest_year

pub table Objection | explanation: Str {
  not_allowed       | "That value isn't allowed."
  contradicts_mark  | "The file's byte order mark names another encoding."
  no_such_line      | "The file has no such line."
  blank_line        | "That line is blank."
  sep_line          | "That line is the sep= line, which only names a delimiter."
  broken_quotes     | "That line has broken quotes."
  no_such_column    | "The table has no such column."
  contradicts_kind  | "It doesn't apply to the type that's answered for that column."
  contradicts_dates | "It's for numbers, and another answer makes that column dates."
}

pub data Refusal {
  topic: Topic,
  // The column that was answered for, counted from 0, or none if it's about the whole file.
  column: Int?,
  objection: Objection,
  explanation: Text,
}

pub fn Refusal.new(topic: Topic, objection: Objection, column: Int? = none) -> Refusal {
  Refusal { topic, column, objection, explanation: objection.explanation }
}
