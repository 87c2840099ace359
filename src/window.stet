// The smallest value in a window that slides forward over a growing list, in constant time on
// average.

// `queue[head..]` has the position of each value in the window that's smaller than all later ones.
pub type Window {
  pub readonly values: List<Int> = [],
  pub readonly start: Size = 0,
  queue: List<Size> = [],
  head: Size = 0,
}
  claim @head <= @queue.size
  claim every k in 0..@queue.size { @queue[k] < @values.size }
  claim every j in @head..@queue.size {
    every k in j + 1..@queue.size {
      @queue[j] < @queue[k] and @values[@queue[j]] < @values[@queue[k]]
    }
  }
  claim every i in @start..@values.size {
    any k in @head..@queue.size { i <= @queue[k] and @values[@queue[k]] <= @values[i] }
  }

pub fn Window.new() -> Window {
  claim result.values.is_empty() and result.start == 0

  Window {}
}

pub fn Window.push(edit self, value: Int) {
  claim @values == old @values + [value] and @start == old @start

  while @queue.size > @head and @values[@queue[@queue.size - 1]] >= value { _ = @queue.pop() }
  @queue.push(@values.size)
  @values.push(value)
}

// Moves the window's start, and returns the position of the smallest value from there on.
pub fn Window.find_min_from(edit self, start: Size) -> Size {
  require @start <= start < @values.size
  claim @values == old @values and @start == start
  claim start <= result < @values.size
  claim every i in start..@values.size { @values[result] <= @values[i] }

  while @queue[@head] < start { @head += 1 }
  @start = start
  @queue[@head]
}
