// Tells a column of amounts from one that only has some in it.

import unicode
import ./amounts { Symbol, symbol_of }
import ./shapes { is_missing_marker }

// How many cells are filled, and how many are amounts with each symbol.
type Count { filled: Int = 0, amounts: [Int; 5] = [0; 5] }

// The symbol, if more than half of the filled cells are amounts with one.
pub spec fn majority_in(cells: [Str]) -> Symbol? {
  opaque
  Symbol.all.first_where(
    symbol => amounts_with(symbol, cells) * 2 > cells.count(cell => is_filled(cell))
  )
}

spec fn amounts_with(symbol: Symbol, cells: [Str]) -> Int {
  cells.count(cell => symbol_of(cell) == symbol)
}

// Returns the most amounts that share one symbol, and that symbol if they're over half of the
// filled cells.
pub fn commonest(cells: [Str]) -> (Int, Symbol?) {
  claim result.1 == majority_in(cells)

  if cells.all(cell => symbol_of(cell) is none) { return (0, none) }
  total = count(cells)
  (total.amounts.max() else panic("there are symbols"), total.majority())
}

fn count(cells: [Str]) -> Count {
  claim result.filled == cells.count(cell => is_filled(cell))
  claim every symbol: Symbol { result.amounts[Int(symbol)] == amounts_with(symbol, cells) }

  var total = Count {}
  for cell in cells { total.add(cell) }
  total
}

fn Count.add(edit self, cell: Str) {
  if is_filled(cell) { @filled += 1 }
  if symbol_of(cell) is some(symbol) { @amounts[Int(symbol)] += 1 }
}

fn is_filled(cell: Str) -> Bool {
  text = unicode.trim(cell)
  not text.is_empty() and not is_missing_marker(text)
}

// The symbol that more than half of the filled cells have.
fn Count.majority(self) -> Symbol? {
  Symbol.all.first_where(symbol => @amounts[Int(symbol)] * 2 > @filled)
}

// Whether the cells are a column of amounts, once up to half are left off the top as its preamble
// and header.
pub fn end_in_amounts(cells: [Str]) -> Bool {
  half = cells.size / 2
  var total = count(cells[half..])
  for cell in reverse cells[..half] {
    if total.majority() is not none { return true }
    total.add(cell)
  }

  total.majority() is not none
}

// Whether the cells are a column of amounts, or would be if they stopped after `enough` or more
// that are filled.
pub fn begin_with_amounts(cells: [Str], enough: Int) -> Bool {
  var total = Count {}
  for cell in cells {
    total.add(cell)
    if total.filled >= enough and total.majority() is not none { return true }
  }

  total.majority() is not none
}
