// The smallest value in a window that slides forward over a growing list, in constant time on
// average.

// `queue[head..]` has the position of each value in the window that's smaller than all later ones.
pub type Window {
  pub readonly values: List<Int> = [],
  pub readonly start: Size = 0,
  queue: List<Size> = [],
  head: Size = 0,
}

pub fn Window.new() -> Window { Window {} }

pub fn Window.push(edit self, value: Int) {
  while @queue.size > @head and @values[@queue[@queue.size - 1]] >= value { _ = @queue.pop() }
  @queue.push(@values.size)
  @values.push(value)
}

// Moves the window's start, and returns the position of the smallest value from there on.
pub fn Window.find_min_from(edit self, start: Size) -> Size {
  require @start <= start < @values.size

  while @queue[@head] < start { @head += 1 }
  @start = start
  @queue[@head]
}
