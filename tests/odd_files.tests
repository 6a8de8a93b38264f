// Whatever the bytes, nothing panics and nothing is lost.

import /guesser { guess }
import ./helpers/drawing { Piece, jumble }
import ./helpers/line_checks { check_lines }

test "every line of a jumble is accounted for" (pieces: List<Piece>) {
  text = jumble(pieces)
  check_lines(text, guess(text))
}

test "every line of every tiny file is accounted for" {
  pieces: List<Text> = ["", ",", "\"", "\n", "a", "1"]
  for n in 0..Int(6).pow(6) {
    text = List.filled_by(6, place => pieces[n / Int(6).pow(place) % 6]).join("")
    check_lines(text, guess(text))
  }
}

test "any bytes are read or refused" (bytes: List<u8>) {
  table = guess(bytes) catch _ { return }
  expect table.rows.all(row => row.values.size == table.columns.size)
}
