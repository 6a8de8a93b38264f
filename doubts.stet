// The guesses that the data may leave unsettled. doubts/ has the reasons for those about the whole
// file, and cells/columns.stet for those about one column.

pub table Question    | explanation: Str {
  encoding            | "The file isn't Unicode. It was read as Windows-1252, but may be in another code page."
  damaged_text        | "Some bytes aren't valid text, and were replaced by U+FFFD."
  delimiter           | "Another delimiter, or none, explains the lines nearly as well."
  quoting             | "Another quoting style fits nearly as well, and gives different cells."
  column_count        | "Half or more of the table's lines don't have the number of cells that was chosen."
  header              | "The cells don't show for sure which row, if any, names the columns."
  preamble            | "Some of the lines that were skipped as preamble look like data."
  column_kind         | "A large share of the cells fit a type, and a large share don't. Or the only boolean is NO, which may be a code."
  ambiguous_dates     | "The dates read equally well day-first and month-first, so they're left as text."
  mixed_date_orders   | "Some dates only read day-first, and others only month-first."
  short_years         | "Years have two digits. They were taken to come last, and to be from 1969 to 2068."
  ambiguous_numbers   | "The numbers read equally well with either decimal mark, so they're left as text."
  mixed_decimal_marks | "Some numbers only read with a decimal point, and others only with a comma."
  weak_date_order     | "Nearly all the dates read in both orders. The few that settled it may be typos."
  weak_decimal_mark   | "Nearly all the numbers read with either decimal mark. The few that settled it may be typos."
}

pub data Doubt {
  question: Question,
  // The column that it's about, counted from 0, or none if it's about the whole file.
  column: Int?,
  explanation: Text,
}

pub fn Doubt.new(question: Question, column: Int?) -> Doubt {
  Doubt { question, column, explanation: question.explanation }
}
