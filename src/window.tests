test "it finds what a scan of the window finds" (moves: List<(u8, u8)>) {
  var window = Window()
  for (value, advance) in moves {
    window.push(value)
    start = min(window.start + advance % 3, window.values.size - 1)
    found = window.find_min_from(start)
    expect found >= start and window.values[start..].min() == window.values[found]
  }
}
