// Answers about the whole file.

import /answers { Answers }
import /guesser { guess, guess_with_answers }
import /layout/encoding { Encoding }
import /layout/records { Quoting }
import ./helpers/answering { split_at }
import ./helpers/summaries { questions, roles, row_lines, schema, values_in, verdict }
import ./helpers/texts { encoded }

test "an answered encoding ends its doubt, but not the one about damage" {
  bytes = concat(["name,qty\nM", [0xfc], "ller,5"])
  expect not guess(bytes).answered.encoding

  (encoding, name, doubts) =
    each((Encoding.windows_1252, "Müller", ""), (Encoding.utf8, "M\u{fffd}ller", "damaged_text"))
  table = guess_with_answers(bytes, Answers { encoding })
  expect table.encoding.encoding == encoding and table.answered.encoding
  expect values_in(table, 0) == [:text(name)] and questions(table) == doubts
}

test "an answer overrules an encoding that wasn't in doubt" {
  table = guess_with_answers("name,qty\nZoë,5", Answers { encoding: :windows_1252 })
  expect values_in(table, 0) == [:text("ZoÃ«")] and questions(table) == ""
}

test "answered UTF-16 needs no byte order mark" {
  encoding = each(Encoding.utf16_le, Encoding.utf16_be)
  bytes = encoded("Фамилия,Количество\nДостоевский,5", encoding)
  table = guess_with_answers(bytes, Answers { encoding })
  expect schema(table) == "Фамилия:text Количество:integer" and questions(table) == ""
  expect not table.encoding.has_byte_order_mark
}

test "an encoding is refused just if the byte order mark names another" {
  written = each(Encoding.utf8, Encoding.utf16_le, Encoding.utf16_be)
  encoding = each(Encoding.all)
  expect verdict(encoded("\u{feff}a,b\n1,2", written), Answers { encoding })
    == if encoding == written { "obeyed" } else { "encoding contradicts_mark" }
}

test "a workbook is refused in any encoding" {
  expect guess_with_answers("PK\u{3}\u{4}", Answers {
    encoding: each(Encoding.all),
  }) fails encoding.NotText.workbook
}

const stray_quotes = "id,item,qty\n1,Nut,5\n2,\"Big bolt,6\n3,Washer,7\n4,Pipe 5\",8"

test "stray quotes stay in their cells if the file is answered as unquoted" {
  table = guess_with_answers(stray_quotes, Answers { quoting: :unquoted })
  expect values_in(table, 1)
    == [:text("Nut"), :text(`"Big bolt`), :text("Washer"), :text(`Pipe 5"`)]
  expect questions(table) == "" and table.answered.quoting and not table.answered.delimiter
}

test "answered quotes join lines with no doubt" {
  table = guess_with_answers(stray_quotes, Answers { quoting: :double })
  expect row_lines(table) == [(2, 2), (3, 5)]
  expect questions(table) == ""
}

test "a style is obeyed though its quotes never come up" {
  quoting = each(Quoting.all)
  table = guess_with_answers("a,b\n1,2", Answers { quoting })
  expect table.dialect.chosen.dialect.quoting == quoting and roles(table) == "hd"
}

test "quotes that are answered to be text don't count against the delimiter" {
  table = guess_with_answers("\"a\",b\n\"x;y\",1\n" + "\"z\",2\n".repeat(8), Answers {
    quoting: :unquoted,
  })

  expect schema(table) == `"a":text b:integer` and questions(table) == ""
}

const names = "Smith, Ann\nJones, Bob\nWu, Cy"

test "a file that's answered to have no delimiter is one column" {
  table = guess_with_answers(names, split_at(none))
  expect schema(table) == "Smith, Ann:text" and questions(table) == "header"
  expect table.answered.delimiter and not table.answered.quoting
}

test "an answered delimiter outranks a sep= line, which stays preamble" {
  table = guess_with_answers("sep=;\na;x~b\n1;2~3", split_at('~'))
  expect schema(table) == "a;x:text b:integer" and roles(table) == "phd" and questions(table) == ""
}

test "an answered delimiter that splits no row gives one column" {
  text = each("qty\n5\n6", "qty\n\"5,5\"\n\"6,5\"")
  table = guess_with_answers(text, split_at(','))
  expect table.dialect.chosen.dialect.delimiter == ','
  expect table.columns.size == 1 and roles(table) == "hdd"
}

test "an answered delimiter leaves the other doubts" {
  (text, doubt) = each(("a,b\n1,2\n1,2,3\n1,2,3,4", "column_count"), (stray_quotes, "quoting"))
  expect questions(guess_with_answers(text, split_at(','))) == doubt
}

test "a delimiter is allowed just if sep= may name it" {
  byte = u8(each(0..256))
  expect verdict("a,b\n1,2", split_at(byte))
    == if ",;\t|:~^#!".bytes.has(byte) { "obeyed" } else { "delimiter not_allowed" }
}
