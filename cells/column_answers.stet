// What a customer may say about one column.

import /doubts { Question }
import /refusals { Refusal, Topic }
import ./columns { Kind }
import ./dates { DateOrder, EarliestYear }
import ./numbers { DecimalMark }
import ./shapes { Family }

// Whatever is left out is guessed.
pub data ColumnAnswers {
  kind: Kind? = none,
  date_order: DateOrder? = none,
  decimal_mark: DecimalMark? = none,
  // It may be any number, so that a wrong one can be refused.
  earliest_year: Int? = none,
}

// Which of the choices about a column were answered.
pub data ColumnAnswered { kind: Bool, date_order: Bool, decimal_mark: Bool, earliest_year: Bool }

pub fn ColumnAnswers.answered(self) -> ColumnAnswered {
  ColumnAnswered {
    kind: @kind is not none,
    date_order: @date_order is not none,
    decimal_mark: @decimal_mark is not none,
    earliest_year: @earliest_year is not none,
  }
}

// The earliest year, if an allowed one is answered.
pub fn ColumnAnswers.earliest(self) -> EarliestYear? { EarliestYear.of(try @earliest_year) }

// What the first of the answers is about, if there are any.
pub fn ColumnAnswers.first_topic(self) -> Topic? {
  if @kind is not none { return :kind }
  if @date_order is not none { return :date_order }
  if @decimal_mark is not none { return :decimal_mark }
  if @earliest_year is not none { :earliest_year } else { none }
}

// What the answers say that the column holds, if there are any.
pub fn ColumnAnswers.family(self) -> Family? {
  if @kind is some(kind) { return family_of(kind) }
  if @date_order is not none or @earliest_year is not none { return :date }
  if @decimal_mark is not none { :number } else { none }
}

table family_of(kind: Kind) -> Family {
  :empty               => :nothing
  :text                => :text
  :boolean             => :boolean
  :integer or :decimal => :number
  :date or :timestamp  => :date
}

// Each value is allowed, and no answer contradicts another.
pub spec fn ColumnAnswers.are_valid(self) -> Bool {
  are_dates = @date_order is not none or @earliest_year is not none
  @kind is not some(:empty)
    and (if @earliest_year is some(year) { 1000 <= year <= 9900 })
    and (if are_dates {
      @kind is none | some(:date | :timestamp) and @decimal_mark is none
    })
    and if @decimal_mark is not none { @kind is none | some(:integer | :decimal) }
}

// Whether the customer may still be asked this about the column.
pub spec fn ColumnAnswers.leave_open(self, question: Question) -> Bool {
  could_be_dates = @kind is none | some(:date | :timestamp) and @decimal_mark is none
  could_be_numbers =
    @kind is none | some(:integer | :decimal) and @date_order is none and @earliest_year is none
  match question {
    :ambiguous_dates | :mixed_date_orders | :weak_date_order =>
      could_be_dates and @date_order is none
    :short_years => could_be_dates and @earliest_year is none
    :ambiguous_numbers | :mixed_decimal_marks | :weak_decimal_mark =>
      could_be_numbers and @decimal_mark is none
    :column_kind => @kind is none and could_be_dates and could_be_numbers
    else => false
  }
}

// Refuses the answers that would be wrong of any column.
pub fn ColumnAnswers.check(self, column: Int) fails Refusal {
  claim succeeds == @are_valid()

  if @kind is some(:empty) { fail Refusal(:kind, :not_allowed, column) }
  if @earliest_year is not none and @earliest() is none {
    fail Refusal(:earliest_year, :not_allowed, column)
  }

  if @date_order is not none and @family() is not some(:date) {
    fail Refusal(:date_order, :contradicts_kind, column)
  }

  if @earliest_year is not none and @family() is not some(:date) {
    fail Refusal(:earliest_year, :contradicts_kind, column)
  }

  if @decimal_mark is not none and @family() is not some(:number) {
    fail Refusal(
      :decimal_mark,
      if @kind is none { :contradicts_dates } else { :contradicts_kind },
      column,
    )
  }
}
