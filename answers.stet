// What a customer may say about their file, to overrule the guesses.

import ./cells/column_answers { ColumnAnswers }
import ./doubts { Doubt, Question }
import ./layout/dialects
import ./layout/encoding { Encoding }
import ./layout/records { Quoting }
import ./layout/starts { Start }
import ./refusals { Refusal }

// Whatever is left out is guessed.
pub data Answers {
  encoding: Encoding? = none,
  delimiter: Delimiter? = none,
  quoting: Quoting? = none,
  start: Start? = none,
  // By column, counted from 0.
  columns: Map<Int, ColumnAnswers> = Map(),
}

// It has no byte if the answer is that the file has no delimiter.
pub data Delimiter { byte: u8? }

// Which of the choices about the whole file were answered.
pub data Answered { encoding: Bool, delimiter: Bool, quoting: Bool, start: Bool }

pub fn Answers.answered(self) -> Answered {
  Answered {
    encoding: @encoding is not none,
    delimiter: @delimiter is not none,
    quoting: @quoting is not none,
    start: @start is not none,
  }
}

pub spec fn Answers.are_valid_for_columns(self) -> Bool {
  every _, answers in @columns { answers.are_valid() }
}

// None of the doubts asks what's answered here.
pub spec fn Answers.leave_open(self, doubts: [Doubt]) -> Bool {
  every doubt in doubts {
    match (doubt.column, doubt.question) {
      (some(column), _) => @about(column).leave_open(doubt.question)
      (none, :encoding) => @encoding is none
      (none, :delimiter) => @delimiter is none
      (none, :quoting) => @quoting is none
      (none, :header | :preamble | :column_count) => @start is none
      else => true
    }
  }
}

// Refuses the answers that would be wrong of any file.
pub fn Answers.check(self) fails Refusal {
  claim if succeeds { @are_valid_for_columns() }

  if @delimiter?.byte is some(byte) and not dialects.nameable_delimiters.has(byte) {
    fail Refusal(:delimiter, :not_allowed)
  }

  for column, answers in @columns { answers.check(column) }
}

// Refuses an answer about a column that the table lacks.
pub fn Answers.check_width(self, width: Size) fails Refusal {
  claim succeeds
    == every column, answers in @columns { 0 <= column < width or answers == ColumnAnswers {} }

  for column, answers in @columns {
    if not 0 <= column < width and answers.first_topic() is some(topic) {
      fail Refusal(topic, :no_such_column, column)
    }
  }
}

pub fn Answers.about(self, column: Int) -> ColumnAnswers {
  @columns.get(column) else ColumnAnswers {}
}

// Whether a question about the whole file has its answer here.
pub fn Answers.ends(self, question: Question) -> Bool {
  match question {
    :encoding => @encoding is not none
    :delimiter => @delimiter is not none
    :quoting => @quoting is not none
    :header | :preamble | :column_count => @start is not none
    else => false
  }
}
