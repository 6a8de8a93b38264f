fn lines_of(text: Str) -> List<Text> {
  source = Source(text)
  source.lines.map(line => copy source.text_of(line))
}

expect lines_of("").is_empty()
expect lines_of("\n") == [""]
expect lines_of("a") == ["a"]
expect lines_of("a\nb\r\nc\rd\r\n") == ["a", "b", "c", "d"]
expect lines_of("a\n\r\r\nb") == ["a", "", "", "b"]

test "each line but the first loses one leading mark, and keeps its number, in every tiny text" {
  pieces: List<Text> = ["", "a", "\r", "\n", "\u{feff}"]
  for n in 0..Int(5).pow(6) {
    text = List.filled_by(6, place => pieces[n / Int(5).pow(place) % 5]).join("")
    var written = text.replace("\r\n", "\n").replace("\r", "\n").split('\n').map(line => copy line)
    if written.last() == "" { _ = written.pop() }
    expect lines_of(text) == List.filled_by(written.size, at => {
      copy written[at].trim_prefix(if at == 0 { "" } else { "\u{feff}" })
    })
  }
}
