import /tests/helpers/texts { encoded }

test "UTF-8 is read with or without its mark" {
  mark = each("", "\u{feff}")
  decoded = decode("{mark}naïve,€")
  expect decoded.text == "naïve,€"
  expect decoded.choice
    == EncodingChoice { encoding: :utf8, has_byte_order_mark: mark != "", is_damaged: false }
}

test "UTF-16 is read in either order, with or without its mark" {
  mark = each("", "\u{feff}")
  encoding = each(Encoding.utf16_le, Encoding.utf16_be)
  decoded = decode(encoded("{mark}name\tcity\r\nZoë\t東京 😀\r\n", encoding))
  expect decoded.text == "name\tcity\r\nZoë\t東京 😀\r\n"
  expect decoded.choice
    == EncodingChoice { encoding, has_byte_order_mark: mark != "", is_damaged: false }
}

test "UTF-16 that's cut off is damaged" {
  whole = encoded("\u{feff}a😀", :utf16_le)
  decoded = decode(whole[..whole.size - each(2, 3)])
  expect decoded.text == "a\u{fffd}" and decoded.choice.is_damaged
}

test "bytes that aren't UTF-8 are Windows-1252" {
  decoded = decode([0x80, '5', ';', 'c', 'a', 'f', 0xe9, ';', 0x9f, ';', 0x93])
  expect decoded.text == "€5;café;Ÿ;“"
  expect decoded.choice.encoding == :windows_1252
}

test "one bad byte doesn't garble a file of UTF-8" {
  decoded = decode(concat(["Zoë,Köln,", [0xff]]))
  expect decoded.text == "Zoë,Köln,\u{fffd}"
  expect decoded.choice.encoding == :utf8 and decoded.choice.is_damaged
}

test "workbooks and other binary files are refused" {
  expect decode(concat([zip_signature, "xl/workbook.xml"])) fails :workbook
  expect decode(xls_signature) fails :workbook
  expect decode("%PDF-1.7\n") fails :binary
  expect decode(List.filled_by(512, i => u8(i % 256))) fails :binary
}

expect decode("").text == ""
expect decode("name,note\nAnn,a stray \u{0} byte\n").text == "name,note\nAnn,a stray \u{0} byte\n"
