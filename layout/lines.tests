fn lines_of(text: Str) -> List<Text> {
  source = Source(text)
  source.lines.map(line => copy source.text_of(line))
}

expect lines_of("").is_empty()
expect lines_of("\n") == [""]
expect lines_of("a") == ["a"]
expect lines_of("a\nb\r\nc\rd\r\n") == ["a", "b", "c", "d"]
expect lines_of("a\n\r\r\nb") == ["a", "", "", "b"]
