// Infers a column's type from all of its cells, in the light of any answers about it.

import unicode
import /doubts { Question }
import ./amounts { Symbol }
import ./column_answers { ColumnAnswers }
import ./dates { DateOrder, EarliestYear }
import ./numbers { DecimalMark }
import ./shapes { Family, Shape, shape_in_column, shape_of }
import ./symbols

// A column is `empty` if all its cells are blank.
pub type Kind = empty | text | boolean | integer | decimal | date | timestamp

// How many of a column's cells can be read in each way.
pub data Evidence {
  blank: Int,
  // Cells such as NULL and N/A. Like blanks, they count neither for a type nor against it.
  missing_markers: Int,
  // All the other cells. The counts below are out of these.
  filled: Int,
  booleans: Int,
  // The most amounts that share one symbol, and that symbol if they're over half of the cells. Then
  // only they count as codes and numbers, and otherwise no amount does.
  amounts: Int = 0,
  symbol: Symbol? = none,
  // Digits that a number wouldn't keep as they are, such as 007.
  codes: Int,
  numbers: Int,
  // Numbers that read the same with either decimal mark.
  plain_numbers: Int,
  fit_decimal_point: Int,
  fit_decimal_comma: Int,
  dates: Int,
  // Dates whose year leads or whose month is named.
  plain_dates: Int,
  fit_day_first: Int,
  fit_month_first: Int,
}

// How a column's cells are read. There's a mark or an order only if some cell needs one, or
// it was answered.
pub data Format {
  kind: Kind,
  decimal_mark: DecimalMark? = none,
  date_order: DateOrder? = none,
  // Only if it was answered.
  earliest_year: EarliestYear? = none,
  // Only for integers and decimals that are written as amounts.
  symbol: Symbol? = none,
}

pub data Guess { format: Format, evidence: Evidence, doubts: List<Question> }

pub spec fn reads_as_date(cell: Str, order: DateOrder, earliest: EarliestYear?) -> Bool {
  dates.parse(unicode.trim(cell)) is some(written) and written.date(order, earliest) is not none
}

// A date such as 01/02/2026 or 13/02/2026, and unlike 2026-02-01 or 1 Feb 2026.
pub spec fn needs_an_order(cell: Str, earliest: EarliestYear?) -> Bool {
  dates.parse(unicode.trim(cell)) is some(written)
    and written.needs_order
    and is_date(cell, earliest)
}

spec fn is_date(cell: Str, earliest: EarliestYear?) -> Bool {
  reads_as_date(cell, :day_first, earliest) or reads_as_date(cell, :month_first, earliest)
}

spec fn fit(cells: [Str], order: DateOrder, earliest: EarliestYear?) -> Int {
  cells.count(cell => reads_as_date(cell, order, earliest))
}

pub spec fn fit_equally(cells: [Str], earliest: EarliestYear?) -> Bool {
  fit(cells, :day_first, earliest) == fit(cells, :month_first, earliest)
}

// The column is answered to be dates, or has no answers and mostly dates. Some need an order, and
// neither order fits more of them.
pub spec fn are_ambiguous_dates(cells: [Str], answers: ColumnAnswers) -> Bool {
  opaque
  earliest = answers.earliest()
  are_most = cells.count(cell => is_date(cell, earliest)) * 2
    > cells.count(cell => is_filled(cell, earliest))
  (answers.family() is some(:date) or (answers.family() is none and are_most))
    and cells.any(cell => needs_an_order(cell, earliest))
    and fit_equally(cells, earliest)
}

spec fn is_filled(cell: Str, earliest: EarliestYear?) -> Bool {
  shape_of(cell, earliest).family is not :nothing
}

// Whenever the order matters, the one that's used fits more cells than the other.
pub spec fn Format.has_better_order(self, cells: [Str]) -> Bool {
  opaque
  day_first = fit(cells, :day_first, @earliest_year)
  month_first = fit(cells, :month_first, @earliest_year)
  if @kind is :date | :timestamp and cells.any(cell => needs_an_order(cell, @earliest_year)) {
    match @date_order {
      some(:day_first) => day_first > month_first
      some(:month_first) => month_first > day_first
      none => false
    }
  }
}

// Some cells read both ways, and they're ten or more times as many as read only in the way that's
// used.
spec fn Format.rests_on_few(self, cells: [Str], both_ways: Shape, only_as_used: Shape) -> Bool {
  shapes = shapes_of(cells, @earliest_year)
  both = count_of(shapes, both_ways)
  both > 0 and both >= 10 * count_of(shapes, only_as_used)
}

spec fn shapes_of(cells: [Str], earliest: EarliestYear?) -> [Shape] {
  cells.map(cell => shape_in_column(cell, earliest, symbols.majority_in(cells)))
}

spec fn count_of(shapes: [Shape], shape: Shape) -> Int { shapes.count(each => each == shape) }

pub spec fn Format.has_weak_order(self, cells: [Str]) -> Bool {
  opaque
  @kind is :date | :timestamp and match @date_order else :day_first {
    :day_first => @rests_on_few(cells, :either_order_date, :day_first_date)
    :month_first => @rests_on_few(cells, :either_order_date, :month_first_date)
  }
}

pub spec fn Format.has_weak_mark(self, cells: [Str]) -> Bool {
  opaque
  @kind is :integer | :decimal and match @decimal_mark else :point {
    :point => @rests_on_few(cells, :either_mark_number, :point_number)
    :comma => @rests_on_few(cells, :either_mark_number, :comma_number)
  }
}

// The column is answered to be numbers, some need a mark, and neither mark fits more of them.
pub spec fn are_tied_numbers(cells: [Str], answers: ColumnAnswers) -> Bool {
  opaque
  shapes = shapes_of(cells, answers.earliest())
  answers.family() is some(:number)
    and count_of(shapes, :either_mark_number) + count_of(shapes, :point_number) > 0
    and count_of(shapes, :point_number) == count_of(shapes, :comma_number)
}

// The format is what the answers say, unless a tie that they don't settle leaves it as text.
pub spec fn Format.obeys(self, answers: ColumnAnswers, cells: [Str]) -> Bool {
  opaque
  is_tie = (answers.date_order is none and are_ambiguous_dates(cells, answers))
    or (answers.decimal_mark is none and are_tied_numbers(cells, answers))
  (if is_tie { @kind is :text } else { @has_kind_of(answers) })
    and (answers.date_order is none or @date_order == answers.date_order)
    and (answers.decimal_mark is none or @decimal_mark == answers.decimal_mark)
    and @earliest_year.map(year => Int(year)) == answers.earliest_year
}

spec fn Format.has_kind_of(self, answers: ColumnAnswers) -> Bool {
  (answers.kind is none or @kind == answers.kind)
    and (if answers.date_order is not none or answers.earliest_year is not none {
      @kind is :date | :timestamp
    })
    and if answers.decimal_mark is not none { @kind is :integer | :decimal }
}

// A column of numbers has the symbol that most of its cells have, and no other column has one.
pub spec fn Format.has_symbol_of(self, cells: [Str]) -> Bool {
  @symbol == if @kind is :integer | :decimal { symbols.majority_in(cells) } else { none }
}

pub fn infer(cells: [Str], answers: ColumnAnswers = ColumnAnswers {}) -> Guess {
  proved require answers.are_valid()
  claim result.format.obeys(answers, cells) and result.format.earliest_year == answers.earliest()
  claim result.format.has_symbol_of(cells)
  claim every question in result.doubts { answers.leave_open(question) }
  claim if answers.decimal_mark is none and are_tied_numbers(cells, answers) {
    result.doubts.has(:ambiguous_numbers)
  }

  claim if answers.date_order is none and are_ambiguous_dates(cells, answers) {
    result.format.kind is :text and result.doubts.has(:ambiguous_dates)
  }

  claim if answers.date_order is none { result.format.has_better_order(cells) }
  claim result.doubts.has(:weak_date_order)
    == (answers.date_order is none
      and result.format.has_weak_order(cells)
      and not result.doubts.has(:mixed_date_orders))
  claim result.doubts.has(:weak_decimal_mark)
    == (answers.decimal_mark is none
      and result.format.has_weak_mark(cells)
      and not result.doubts.has(:mixed_decimal_marks))

  (most, symbol) = symbols.commonest(cells)
  evidence = Evidence { ..gather(cells, answers.earliest(), symbol), amounts: most, symbol }

  // The claims about ties speak of cells, and the code below only of these counts.
  prove evidence.adds_up(shapes_of(cells, answers.earliest()))
  proof ambiguous_dates_by_counts(cells, answers, evidence)

  var doubts = List<Question>()

  is_guessed = answers.family() is none
  format = match answers.family() else evidence.family(cells.size) {
    :nothing => Format { kind: :empty }
    :date => date_format(cells, evidence, answers, edit doubts)
    :number => number_format(cells, evidence, answers, edit doubts)
    :boolean => if is_guessed {
      boolean_format(cells, edit doubts)
    } else {
      Format { kind: :boolean }
    }
    :text => Format { kind: :text }
  }

  // This is the only question that has two reasons, so `boolean_format` may have raised it already.
  if is_guessed and evidence.is_split() { doubts.push_unique(:column_kind) }
  Guess { format, evidence, doubts }
}

proof fn ambiguous_dates_by_counts(cells: [Str], answers: ColumnAnswers, evidence: Evidence) {
  require evidence.fit_day_first == fit(cells, :day_first, answers.earliest())
  require evidence.fit_month_first == fit(cells, :month_first, answers.earliest())
  require evidence.dates == cells.count(cell => is_date(cell, answers.earliest()))
  require evidence.dates
    == evidence.plain_dates + cells.count(cell => needs_an_order(cell, answers.earliest()))
  require evidence.filled == cells.count(cell => is_filled(cell, answers.earliest()))
  claim are_ambiguous_dates(cells, answers)
    == ((answers.family() is some(:date)
        or (answers.family() is none and evidence.dates * 2 > evidence.filled))
      and evidence.dates > evidence.plain_dates
      and evidence.fit_day_first == evidence.fit_month_first)
}

// Each count of dates or numbers is the sum of those of the shapes that it covers.
spec fn Evidence.adds_up(self, shapes: [Shape]) -> Bool {
  any_order = @plain_dates + count_of(shapes, :either_order_date)
  any_mark = @plain_numbers + count_of(shapes, :either_mark_number)
  @fit_day_first == any_order + count_of(shapes, :day_first_date)
    and @fit_month_first == any_order + count_of(shapes, :month_first_date)
    and @dates == @fit_day_first + count_of(shapes, :month_first_date)
    and @fit_decimal_point == any_mark + count_of(shapes, :point_number)
    and @fit_decimal_comma == any_mark + count_of(shapes, :comma_number)
    and @numbers == @fit_decimal_point + count_of(shapes, :comma_number)
}

fn gather(cells: [Str], earliest: EarliestYear?, symbol: Symbol?) -> Evidence {
  claim result.fit_day_first == fit(cells, :day_first, earliest)
  claim result.fit_month_first == fit(cells, :month_first, earliest)
  claim result.dates == cells.count(cell => is_date(cell, earliest))
  claim result.dates == result.plain_dates + cells.count(cell => needs_an_order(cell, earliest))
  claim result.filled == cells.count(cell => is_filled(cell, earliest))
  claim result.dates + result.blank <= cells.size
  claim result.adds_up(cells.map(cell => shape_in_column(cell, earliest, symbol)))

  prove every cell in cells {
    shape = shape_in_column(cell, earliest, symbol)
    (shape.family is :date) == is_date(cell, earliest)
      and (shape.family is :date and shape is not :plain_date) == needs_an_order(cell, earliest)
      and (shape.family is not :nothing) == is_filled(cell, earliest)
      and (shape is :plain_date | :either_order_date | :day_first_date)
        == reads_as_date(cell, :day_first, earliest)
      and (shape is :plain_date | :either_order_date | :month_first_date)
        == reads_as_date(cell, :month_first, earliest)
  }

  count_shapes(cells.map(cell => shape_in_column(cell, earliest, symbol)))
}

fn count_shapes(shapes: [Shape]) -> Evidence {
  claim result.adds_up(shapes)
  claim result.dates
    == result.plain_dates
      + shapes.count(shape => shape.family is :date and shape is not :plain_date)

  Evidence {
    blank: shapes.count(shape => shape is :blank),
    missing_markers: shapes.count(shape => shape is :missing_marker),
    filled: shapes.count(shape => shape.family is not :nothing),
    booleans: shapes.count(shape => shape is :boolean),
    codes: shapes.count(shape => shape is :code),
    numbers: shapes.count(shape => shape.family is :number and shape is not :code),
    plain_numbers: shapes.count(shape => shape is :plain_number),
    fit_decimal_point: shapes.count(
      shape => shape is :plain_number | :either_mark_number | :point_number
    ),
    fit_decimal_comma: shapes.count(
      shape => shape is :plain_number | :either_mark_number | :comma_number
    ),
    dates: shapes.count(shape => shape.family is :date),
    plain_dates: shapes.count(shape => shape is :plain_date),
    fit_day_first: shapes.count(
      shape => shape is :plain_date | :either_order_date | :day_first_date
    ),
    fit_month_first: shapes.count(
      shape => shape is :plain_date | :either_order_date | :month_first_date
    ),
  }
}

fn Evidence.is_majority(self, count: Int) -> Bool { count * 2 > @filled }

// What most of a column's filled cells are.
fn Evidence.family(self, cell_count: Size) -> Family {
  if @blank == cell_count { return :nothing }
  if @is_majority(@dates) { return :date }
  if @has_numbers() { return :number }
  if @is_majority(@booleans) { :boolean } else { :text }
}

// Whether most cells are numbers. Codes and ties count, though their column is read as text.
pub fn Evidence.has_numbers(self) -> Bool { @is_majority(@numbers + @codes) }

// The same, or most are dates or booleans.
pub fn Evidence.has_values(self) -> Bool {
  @has_numbers() or @is_majority(@dates) or @is_majority(@booleans)
}

// Whether, the first `top_rows` cells aside, most are values. Codes and ambiguous dates count,
// though their column is read as text. Amounts don't if `top` is one, since it may be among them.
pub fn Evidence.has_values_below(self, top: Str, top_rows: Size) -> Bool {
  quantities = max(@numbers + @codes, if amounts.symbol_of(top) is none { @amounts } else { 0 })
  max(max(@dates, @booleans), quantities) * 2 > max(@filled - top_rows, 0)
}

// Whether the best type fits at least half of the cells, but fewer than four in five. Codes are
// text however many there are, so they leave nothing to doubt. Each symbol is a type of its own.
fn Evidence.is_split(self) -> Bool {
  quantities = if @symbol is not none {
    @numbers
  } else {
    max(@amounts, if @codes == 0 { @numbers } else { 0 })
  }

  best = max(max(@dates, @booleans), quantities)
  best * 2 >= @filled and best * 5 < @filled * 4
}

fn Evidence.is_order_weak(self) -> Bool {
  is_weak(@dates, @plain_dates, @fit_day_first, @fit_month_first)
}

fn Evidence.is_mark_weak(self) -> Bool {
  is_weak(@numbers, @plain_numbers, @fit_decimal_point, @fit_decimal_comma)
}

// A choice is weak if this many cells read both ways for each one that settles it.
const weak_ratio = 10

// Whether one of two readings fits all the values, but too few of them need it. Plain values need
// no choice, and are counted as fitting both.
fn is_weak(values: Int, plain: Int, fit_one: Int, fit_other: Int) -> Bool {
  fit_both = min(fit_one, fit_other)
  settling = values - fit_both
  max(fit_one, fit_other) == values and settling > 0 and fit_both - plain >= weak_ratio * settling
}

fn date_format(
  cells: [Str],
  evidence: Evidence,
  answers: ColumnAnswers,
  edit doubts: List<Question>,
) -> Format {
  proved require answers.kind is none | some(:date | :timestamp)
  claim if answers.date_order is none and evidence.dates > evidence.plain_dates {
    if evidence.fit_day_first == evidence.fit_month_first {
      result.kind is :text and doubts.has(:ambiguous_dates)
    } else {
      result.kind is :text
        or result.date_order
          == if evidence.fit_day_first > evidence.fit_month_first {
            DateOrder.day_first
          } else {
            DateOrder.month_first
          }
    }
  }

  claim result.kind is :text | :date | :timestamp and result.symbol is none
  claim result.kind is :text or answers.kind is none or result.kind == answers.kind
  claim answers.date_order is none or result.date_order == answers.date_order
  claim result.earliest_year == answers.earliest()
  claim if answers.family() is not none {
    (result.kind is :text)
      == (answers.date_order is none
        and evidence.dates > evidence.plain_dates
        and evidence.fit_day_first == evidence.fit_month_first)
  }

  claim every question in doubts {
    (old doubts).has(question)
      or (question is :short_years and answers.earliest() is none)
      or (question is :ambiguous_dates | :mixed_date_orders | :weak_date_order
        and answers.date_order is none)
  }

  claim if answers.date_order is none and (old doubts).is_empty() {
    is_mixed = max(evidence.fit_day_first, evidence.fit_month_first) < evidence.dates
    doubts.has(:weak_date_order) == (result.kind is not :text and evidence.is_order_weak())
      and not doubts.has(:weak_decimal_mark)
      and if result.kind is not :text { doubts.has(:mixed_date_orders) == is_mixed }
  }

  earliest_year = answers.earliest()
  order = answers.date_order
    else guess_order(evidence, answers.family() is none, edit doubts)
    else return Format { kind: :text, earliest_year }

  var has_times = false, has_short_years = false
  for cell in cells {
    if dates.parse(unicode.trim(cell)) is some(written)
        and written.date(order, earliest_year) is not none {
      if answers.kind is some(:date) and written.time is not none { continue }
      has_times = has_times or written.time is not none
      has_short_years = has_short_years or written.has_short_year
    }
  }

  if has_short_years and earliest_year is none { doubts.push(:short_years) }
  Format {
    kind: answers.kind else if has_times { :timestamp } else { :date },
    date_order: if evidence.dates > evidence.plain_dates { order } else { answers.date_order },
    earliest_year,
  }
}

// Returns none if the column stays text. Only a tie does that, unless it `could_be_text`.
fn guess_order(evidence: Evidence, could_be_text: Bool, edit doubts: List<Question>) -> DateOrder? {
  needs_order = evidence.dates > evidence.plain_dates
  if needs_order and evidence.fit_day_first == evidence.fit_month_first {
    doubts.push(:ambiguous_dates)
    return none
  }

  fit = max(evidence.fit_day_first, evidence.fit_month_first)
  if fit < evidence.dates { doubts.push(:mixed_date_orders) }
  if could_be_text and not evidence.is_majority(fit) { return none }
  if evidence.is_order_weak() { doubts.push(:weak_date_order) }
  if fit == evidence.fit_day_first { :day_first } else { :month_first }
}

fn number_format(
  cells: [Str],
  evidence: Evidence,
  answers: ColumnAnswers,
  edit doubts: List<Question>,
) -> Format {
  proved require answers.kind is none | some(:integer | :decimal)
  claim result.kind is :text | :integer | :decimal
  claim if answers.decimal_mark is none
      and result.kind is not :text
      and evidence.numbers > evidence.plain_numbers {
    match result.decimal_mark {
      some(:point) => evidence.fit_decimal_point > evidence.fit_decimal_comma
      some(:comma) => evidence.fit_decimal_comma > evidence.fit_decimal_point
      none => false
    }
  }

  claim result.kind is :text or answers.kind is none or result.kind == answers.kind
  claim answers.decimal_mark is none or result.decimal_mark == answers.decimal_mark
  claim result.earliest_year is none
  claim result.symbol == if result.kind is :text { none } else { evidence.symbol }
  claim if answers.family() is not none {
    is_tie = answers.decimal_mark is none
      and evidence.numbers > evidence.plain_numbers
      and evidence.fit_decimal_point == evidence.fit_decimal_comma
    (result.kind is :text) == is_tie and if is_tie { doubts.has(:ambiguous_numbers) }
  }

  claim every question in doubts {
    (old doubts).has(question)
      or (question is :ambiguous_numbers | :mixed_decimal_marks | :weak_decimal_mark
        and answers.decimal_mark is none)
  }

  claim if answers.decimal_mark is none and (old doubts).is_empty() {
    is_mixed = max(evidence.fit_decimal_point, evidence.fit_decimal_comma) < evidence.numbers
    doubts.has(:weak_decimal_mark) == (result.kind is not :text and evidence.is_mark_weak())
      and not doubts.has(:weak_date_order)
      and if result.kind is not :text { doubts.has(:mixed_decimal_marks) == is_mixed }
  }

  mark = answers.decimal_mark
    else guess_mark(evidence, answers.family() is none, edit doubts)
    else return Format { kind: :text }

  needs_decimals = cells.any(cell => {
    amounts.read(unicode.trim(cell), mark, evidence.symbol) is some(number)
      and number.integer() is none
  })

  Format {
    kind: answers.kind else if needs_decimals { :decimal } else { :integer },
    decimal_mark: if evidence.numbers > evidence.plain_numbers {
      mark
    } else {
      answers.decimal_mark
    },
    symbol: evidence.symbol,
  }
}

// Returns none if the column stays text. Only a tie does that, unless it `could_be_text`.
fn guess_mark(
  evidence: Evidence,
  could_be_text: Bool,
  edit doubts: List<Question>,
) -> DecimalMark? {
  // One postcode such as 02134 shows that 90210 is a postcode too. But $007 is only a misfit.
  if could_be_text and evidence.codes > 0 and evidence.symbol is none { return none }

  needs_mark = evidence.numbers > evidence.plain_numbers
  if needs_mark and evidence.fit_decimal_point == evidence.fit_decimal_comma {
    doubts.push(:ambiguous_numbers)
    return none
  }

  fit = max(evidence.fit_decimal_point, evidence.fit_decimal_comma)
  if fit < evidence.numbers { doubts.push(:mixed_decimal_marks) }
  if could_be_text and not evidence.is_majority(fit) { return none }
  if evidence.is_mark_weak() { doubts.push(:weak_decimal_mark) }
  if fit == evidence.fit_decimal_point { :point } else { :comma }
}

// NO is also Norway's code, so it takes another boolean to show that a column holds answers.
fn boolean_format(cells: [Str], edit doubts: List<Question>) -> Format {
  claim result.kind is :text | :boolean and result.earliest_year is none and result.symbol is none
  claim every question in doubts { (old doubts).has(question) or question is :column_kind }

  has_answer = cells.any(cell => {
    word = unicode.trim(cell)
    word != "NO" and shapes.read_boolean(word) is not none
  })

  if has_answer { return Format { kind: :boolean } }
  doubts.push(:column_kind)
  Format { kind: :text }
}
