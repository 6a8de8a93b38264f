// What a customer may say about one column.

import /refusals { Refusal, Topic }
import ./columns { Kind }
import ./shapes { Family }

// Whatever is left out is guessed.
pub data ColumnAnswers { kind: Kind? = none }

// Which of the choices about a column were answered.
pub data ColumnAnswered { kind: Bool }

pub fn ColumnAnswers.answered(self) -> ColumnAnswered { ColumnAnswered { kind: @kind is not none } }

// What the first of the answers is about, if there are any.
pub fn ColumnAnswers.first_topic(self) -> Topic? {
  if @kind is not none { :kind } else { none }
}

// What the answers say that the column holds, if there are any.
pub fn ColumnAnswers.family(self) -> Family? { family_of(try @kind) }

table family_of(kind: Kind) -> Family {
  :empty               => :nothing
  :text                => :text
  :boolean             => :boolean
  :integer or :decimal => :number
  :date or :timestamp  => :date
}

// Refuses the answers that would be wrong of any column.
pub fn ColumnAnswers.check(self, column: Int) fails Refusal {
  if @kind is some(:empty) { fail Refusal(:kind, :not_allowed, column) }
}
