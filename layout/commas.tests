// Gives the tests that a text passes, outside a column of amounts.
fn readings(text: Str) -> Text {
  [
    ("number", is_number(text, false)),
    ("line", is_line_of_one_number(text)),
    ("cell", is_number_or_timestamp(text, false)),
    ("decimal", is_line_of_one_decimal(text)),
    ("prose", are_prose(text)),
  ]
    .filter(((_, passes)) => passes)
    .map(((name, _)) => name)
    .join(" ")
}

test readings {
  "1,5"              => "number line cell decimal"
  "1,100.5"          => "number line cell"
  "01,5"             => "number line cell"
  "1,50 €"           => "line decimal"
  "\u{a0}1,5"        => "cell decimal"
  "1/2/2026, 10:00"  => "cell prose"
  "30/2/2026, 10:00" => "prose"
  "Jan 5, 2026"      => "prose"
  "Smith, J,"        => ""
}

expect is_number("1,50 €", true) and is_number_or_timestamp("1,50 €", true)
