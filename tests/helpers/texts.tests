// Short ways to write a file.

import /layout/encoding { Encoding }

// A line for each number from `first` to `last`, which takes the place of N.
pub fn numbered(line: Str, first: Int, last: Int) -> Text {
  List.filled_by(last - first + 1, at => line.replace("N", "{first + at}") + "\n").join("")
}

// This shares no code with the decoder. Of Windows-1252, it only writes Latin-1 and the euro.
pub fn encoded(text: Str, encoding: Encoding) -> List<u8> {
  match encoding {
    :utf8 => copy text.bytes
    :utf16_le => text.to_utf16().flat_map(unit => unit.le_bytes())
    :utf16_be => text.to_utf16().flat_map(unit => unit.be_bytes())
    :windows_1252 => text.char_list().map(char => if char == '€' { 0x80 } else { u8(Int(char)) })
  }
}
