// Turns an upload's bytes into text.

import /refusals { Refusal }

pub type Encoding = utf8 | utf16_le | utf16_be | windows_1252

pub data EncodingChoice {
  encoding: Encoding,
  // The file begins with a mark that names its encoding.
  has_byte_order_mark: Bool,
  // Some bytes weren't valid in this encoding, and each such place now holds U+FFFD.
  is_damaged: Bool,
}

// Why a file can't be read as a table at all.
pub type NotText = workbook | binary

pub data Decoded { text: Text, choice: EncodingChoice }

const utf8_mark: [u8; 3] = [0xef, 0xbb, 0xbf]
const zip_signature: [u8; 4] = ['P', 'K', 3, 4]
const xls_signature: [u8; 4] = [0xd0, 0xcf, 0x11, 0xe0]

// The characters for bytes 0x80 to 0x9f, which is where Windows-1252 differs from Latin-1.
const windows_1252_extras: List<Char> =
  "€\u{81}‚ƒ„…†‡ˆ‰Š‹Œ\u{8d}Ž\u{8f}\u{90}‘’“”•–—˜™š›œ\u{9d}žŸ".char_list()

pub fn decode(bytes: [u8], answer: Encoding? = none) -> Decoded fails NotText | Refusal {
  claim if succeeds { answer is none or result.choice.encoding == answer }

  if bytes.starts_with(zip_signature) or bytes.starts_with(xls_signature) { fail NotText.workbook }

  decoded = decode_any(bytes, answer)
  if answer is some(encoding) and encoding != decoded.choice.encoding {
    fail Refusal(:encoding, :contradicts_mark)
  }

  if is_binary(decoded.text.bytes) { fail NotText.binary }
  decoded
}

// Goes by the byte order mark, or else by the answer, or else by a guess.
fn decode_any(bytes: [u8], answer: Encoding?) -> Decoded {
  if bytes.strip_prefix(utf8_mark) is some(rest) { return from_utf8(rest, true) }
  if bytes.be16(0) == 0xfffe { return from_utf16(bytes[2..], :utf16_le, true) }
  if bytes.be16(0) == 0xfeff { return from_utf16(bytes[2..], :utf16_be, true) }

  encoding = answer else guess_unmarked(bytes)
  match encoding {
    :utf8 => from_utf8(bytes, false)
    :utf16_le | :utf16_be => from_utf16(bytes, encoding, false)
    :windows_1252 => from_windows_1252(bytes)
  }
}

fn guess_unmarked(bytes: [u8]) -> Encoding {
  if unmarked_utf16(bytes) is some(encoding) { return encoding }
  if is_mostly_utf8(bytes) { :utf8 } else { :windows_1252 }
}

// A stray NUL in a cell is common in database exports, so one alone doesn't make a file binary.
// In compressed data, about one byte in ten is a control character.
fn is_binary(text: [u8]) -> Bool {
  text.starts_with("%PDF-")
    or (text.has(0) and text.count(byte => byte < ' ' and not byte.is_space()) * 20 > text.size)
}

// In UTF-16, every digit and delimiter has a zero byte, and always on the same side.
fn unmarked_utf16(bytes: [u8]) -> Encoding? {
  if not bytes.has(0) { return none }

  units = bytes.size / 2
  var zero_first = 0, zero_second = 0
  for unit in 0..units {
    if bytes[2 * unit] == 0 { zero_first += 1 }
    if bytes[2 * unit + 1] == 0 { zero_second += 1 }
  }

  if (zero_second - zero_first) * 3 > units { return :utf16_le }
  if (zero_first - zero_second) * 3 > units { return :utf16_be }
  none
}

// Other encodings seldom form UTF-8 by chance. So a few bad bytes among good sequences are damage,
// and are no reason to garble the rest of the file.
fn is_mostly_utf8(bytes: [u8]) -> Bool {
  if bytes.find_invalid_utf8() is none { return true }

  var sequences = 0, bad_bytes = 0, at = 0
  while at < bytes.size {
    if bytes.decode_char(at) is some((_, size)) {
      if size > 1 { sequences += 1 }
      at += size
    } else {
      bad_bytes += 1
      at += 1
    }
  }

  sequences >= bad_bytes
}

fn from_utf8(bytes: [u8], has_byte_order_mark: Bool) -> Decoded {
  is_damaged = bytes.find_invalid_utf8() is not none
  Decoded {
    text: bytes.utf8_lossy(),
    choice: EncodingChoice { encoding: :utf8, has_byte_order_mark, is_damaged },
  }
}

fn from_utf16(bytes: [u8], encoding: Encoding, has_byte_order_mark: Bool) -> Decoded {
  units = List.filled_by(bytes.size / 2, unit => {
    if encoding is :utf16_le { bytes.load_le16(2 * unit) } else { bytes.load_be16(2 * unit) }
  })

  var text = Text.from_utf16(units)
  if bytes.size % 2 == 1 { text.add("\u{fffd}") }
  is_damaged = text.count("\u{fffd}") > units.count(unit => unit == 0xfffd)
  Decoded { text, choice: EncodingChoice { encoding, has_byte_order_mark, is_damaged } }
}

fn from_windows_1252(bytes: [u8]) -> Decoded {
  var text = ""
  for byte in bytes {
    text.push_char(if 0x80 <= byte < 0xa0 { windows_1252_extras[byte - 0x80] } else { Char(byte) })
  }

  choice = EncodingChoice { encoding: :windows_1252, has_byte_order_mark: false, is_damaged: false }
  Decoded { text, choice }
}
