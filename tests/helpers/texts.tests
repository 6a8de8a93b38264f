// Short ways to write a file.

// A line for each number from `first` to `last`, which takes the place of N.
pub fn numbered(line: Str, first: Int, last: Int) -> Text {
  List.filled_by(last - first + 1, at => line.replace("N", "{first + at}") + "\n").join("")
}
