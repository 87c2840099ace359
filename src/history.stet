// The numbers that describe a run's checkpoints.

// Every JSON reader keeps a number of this size exact.
pub const max_number = 1_000_000_000_000_000

pub type Step = Int where 0 <= it <= max_number
pub type Seconds = Int where 0 <= it <= max_number
pub type ByteCount = Int where 0 <= it <= max_number
