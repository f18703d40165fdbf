// Reads a printed table back, for the tests to share.

// The cells of each line. Two spaces or more separate them.
pub fn cells_in(text: Str) -> List<List<Text>> {
  text.lines().map(line => {
    line.split_text("  ").filter_map(cell => if cell == "" { none } else { copy cell.trim() })
  })
}
