test "any text is joined back from its pieces" (text: Text) {
  expect pieces_of(text).join("") == text
}

test "a glyph or a mark is a piece of its own" {
  expect pieces_of("1½ Cups (175°C)") == ["1", "½", " ", "Cups", " ", "(", "175", "°", "C", ")"]
}
