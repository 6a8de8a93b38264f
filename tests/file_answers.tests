// Answers about the whole file.

import /answers { Answers }
import /guesser { guess, guess_with_answers }
import /layout/encoding { Encoding }
import ./summaries { questions, schema, values_in, verdict }

fn encoded(text: Str, encoding: Encoding) -> List<u8> {
  if encoding is :utf8 { return copy text.bytes }
  var bytes = List<u8>()
  for unit in text.to_utf16() {
    if encoding is :utf16_le { bytes.put_le16(unit) } else { bytes.put_be16(unit) }
  }

  bytes
}

test "an answered encoding ends its doubt, but not the one about damage" {
  bytes = concat(["name,qty\nM", [0xfc], "ller,5"])
  expect not guess(bytes).answered.encoding

  (encoding, name, doubts) =
    each((Encoding.windows_1252, "Müller", ""), (Encoding.utf8, "M\u{fffd}ller", "damaged_text"))
  table = guess_with_answers(bytes, Answers { encoding })
  expect table.encoding.encoding == encoding and table.answered.encoding
  expect values_in(table, 0) == [:text(name)] and questions(table) == doubts
}

test "an answer overrules an encoding that wasn't in doubt" {
  table = guess_with_answers("name,qty\nZoë,5", Answers { encoding: :windows_1252 })
  expect values_in(table, 0) == [:text("ZoÃ«")] and questions(table) == ""
}

test "answered UTF-16 needs no byte order mark" {
  encoding = each(Encoding.utf16_le, Encoding.utf16_be)
  bytes = encoded("Фамилия,Количество\nДостоевский,5", encoding)
  table = guess_with_answers(bytes, Answers { encoding })
  expect schema(table) == "Фамилия:text Количество:integer" and questions(table) == ""
  expect not table.encoding.has_byte_order_mark
}

test "an encoding is refused just if the byte order mark names another" {
  written = each(Encoding.utf8, Encoding.utf16_le, Encoding.utf16_be)
  encoding = each(Encoding.all)
  expect verdict(encoded("\u{feff}a,b\n1,2", written), Answers { encoding })
    == if encoding == written { "obeyed" } else { "encoding contradicts_mark" }
}

test "a workbook is refused in any encoding" {
  expect guess_with_answers("PK\u{3}\u{4}", Answers {
    encoding: each(Encoding.all),
  }) fails encoding.NotText.workbook
}
