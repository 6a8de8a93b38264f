// A byte order mark may begin any line, as it does where files were joined end to end.

import /cells/values { Value }
import /guesser { guess }
import /layout/encoding { Encoding }
import ./helpers/texts { encoded }
import ./helpers/writer { Export }

const mark = "\u{feff}"

type Unicode = Encoding where it is not :windows_1252

test "the second export's header is a repeat" {
  header = mark + "\"name\",\"qty\"\n"
  text = "{header}\"Ann\",1\n\"Bob\",2\n{header}\"Cy\",3\n\"Di\",4\n"
  table = guess(encoded(text, each(:utf8, :utf16_le, :utf16_be)))
  expect table.lines == [:header, :data, :data, :rejected, :data, :data]
  expect table.rejected[0].reason is :repeated_header
  expect table.rows.size == 4 and table.misfits.is_empty() and table.doubts.is_empty()
  expect table.encoding.has_byte_order_mark
}

test "the second export's first number is a number" {
  table = guess("1,Ann\n2,Bob\n{mark}3,Cy\n4,Di\n5,Ed")
  expect table.rows.map(row => row.values[0]) == [1, 2, 3, 4, 5].map(n => Value.integer(n))
  expect not table.has_header and table.misfits.is_empty() and table.doubts.is_empty()
  expect not table.encoding.has_byte_order_mark
}

test "a line of only a mark is blank, and keeps its number" {
  expect guess("a,b\r{mark}\n1,2\n{mark}").lines == [:header, :blank, :data, :blank]
}

test "only a mark that begins a line is dropped, even inside quotes" {
  table = guess("{mark}{mark}a,1\n{mark}{mark}b,2\nc{mark},3\n\"d\r{mark}\n{mark}e\",4")
  expect table.rows.map(row => row.values[0])
    == [:text("{mark}a"), :text("{mark}b"), :text("c{mark}"), :text("d\r\ne")]
  expect table.rows[3].last_line == 6
}

test "marks at the starts of any lines of an export change nothing" (
  file: Export,
  form: Unicode,
  marked_lines: u64,
) {
  plain = each("", mark) + file.text()
  ending = file.style.ending.text
  var marked = List<Text>()
  for at, line in plain.trim_suffix(ending).split_text(ending) {
    has_mark = at > 0 and (marked_lines >> (at % 64)) % 2 == 1
    marked.push(if has_mark { mark + line } else { line })
  }

  if marked.size > 1 {
    expect guess(encoded(marked.join(ending) + ending, form)) == guess(encoded(plain, form))
  }
}
