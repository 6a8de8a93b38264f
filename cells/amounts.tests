// The cell's symbol, and then its value with a decimal point and with a decimal comma, or "-".
fn readings(cell: Str) -> Text {
  symbol = symbol_of(cell) else return "no amount"
  values = DecimalMark.all.map(mark => read(cell, mark, symbol).map(each => each.plain()) else "-")
  "{symbol.text} {values.join(" ")}"
}

expect readings(each("$5", "5$", "$ 5", "5\u{a0}$", "5 \u{202f}$", "+$5", "$+5")) == "$ 5 5"
expect readings("45.2%") == "% 45.2 -"
expect readings("1.200,00 €") == "€ - 1200.00"
expect readings("£1,250") == "£ 1250 1.250"
expect readings("¥.5") == "¥ 0.5 -"
expect readings("0,5 %") == "% - 0.5"

test "a minus or brackets may go inside or outside the symbol" {
  cell = each(
    "-€5",
    "€-5",
    "−€5",
    "€ −5",
    "- € 5",
    "€5-",
    "(€5)",
    "€(5)",
    "€ (5)",
    "-5 €",
    "5-€",
    "5 €-",
    "(5 €)",
    "(5) €",
  )

  expect readings(cell) == "€ -5 -5"
}

test "what only looks a little like an amount isn't one" {
  cell = each(
    "",
    "5",
    "$",
    "$-",
    "$.",
    "R$5",
    "5 EUR",
    "$5%",
    "$$5",
    "$5$",
    "5$5",
    "1 € 234",
    "5\t€",
    "$5.",
    "-$-5",
    "($-5)",
    "-$5-",
    "+$5-",
    "($5",
    "($)5",
    "-$(5)",
    "- 5 €",
    "5€+",
    "$1,2,3",
    "$1e+3",
    "5 ¬",
    "5 ₣",
    "ã5",
    "$5 each",
  )

  expect readings(cell) == "no amount"
  expect read(cell, each(DecimalMark.all), each(Symbol.all)) is none
}

// The symbol shows that these are quantities.
expect readings("+1 234 567 €") == "€ 1234567 1234567"
expect readings("$192.168.100.101") == "$ - 192168100101"

// These are amounts, but would lose their zeros.
expect readings(each("$007", "-$01.50", "$(05)", "05$")) == "$ - -"

test "an amount is only read with its own symbol" {
  written = each(Symbol.all)
  for cell in ["{written.text}5", "5 {written.text}"] {
    expect read(cell, :point, none) is none
    for symbol in Symbol.all {
      expect (read(cell, :point, symbol) is not none) == (symbol == written)
    }
  }
}

// S stands for the symbol, and N for the digits.
const negative_forms: List<Text> = ["-SN", "S-N", "(SN)", "S (N)", "−N S", "N S-", "(N)\u{a0}S"]
const positive_forms: List<Text> = ["SN", "S N", "+SN", "S+N", "NS", "+N\u{202f}S"]

test "every digit and the sign come back" (whole: u64, fraction: u32, symbol: Symbol) {
  form = each(negative_forms + positive_forms)
  (mark, separator) = each((DecimalMark.point, ","), (DecimalMark.comma, "."))
  grouped = Int(whole / 2).with_commas().replace(",", separator)
  cell = form.replace("S", symbol.text).replace("N", "{grouped}{Char(mark.byte)}{fraction}0")
  sign = if negative_forms.has(form) { "-" } else { "" }
  expect read(cell, mark, symbol)?.plain() == "{sign}{whole / 2}.{fraction}0"
}
