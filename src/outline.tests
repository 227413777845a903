test "the outline is a thin yellow line with a black border, so it shows against any color" {
  (side, width) = each((200, 1), (600, 2), (2160, 9))
  white = Rgb { red: 255, green: 255, blue: 255 }
  across = List.filled_by(reach(side) + 1, at => painted_over(white, side, (at + 1) * (at + 1)))
  expect across.count(color => color == dial.highlight) == width
  expect across[width].blue < 64 and across[width].red < 128

  // It has faded out by the end of its reach, which would otherwise cut it off square.
  expect across.last() == white
}
