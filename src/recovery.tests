import ./history { max_number }

// The pace changes from 1 second a step to 3, and then to a half. Step 200 was discarded.
const sample: List<Entry> = [
  Entry { step: 100, compute_seconds: 1_000, bytes: 1 },
  Entry { step: 200, compute_seconds: 1_100, bytes: 0, is_stored: false },
  Entry { step: 300, compute_seconds: 1_400, bytes: 1 },
  Entry { step: 400, compute_seconds: 1_450, bytes: 1 },
]

expect recover([], 5) is none
expect recover(sample, 99) is none
expect recover(sample, 100) == Recovery { source: 0, cost: :exact(0) }
expect recover(sample, 150) == Recovery { source: 0, cost: :estimated(50) }
expect recover(sample, 200) == Recovery { source: 0, cost: :exact(100) }
expect recover(sample, 299) == Recovery { source: 0, cost: :estimated(397) }
expect recover(sample, 300) == Recovery { source: 2, cost: :exact(0) }
expect recover(sample, 301) == Recovery { source: 2, cost: :estimated(1) }
expect recover(sample, 1_400) == Recovery { source: 3, cost: :estimated(500) }
expect recover(sample[..1], 101) == Recovery { source: 0, cost: :unknown }

test "an estimate that's too large is unknown, and doesn't overflow" {
  history = [
    Entry { step: 0, compute_seconds: 0, bytes: 1 },
    Entry { step: 1, compute_seconds: max_number, bytes: 1 },
  ]

  expect recover(history, 2)?.cost == :estimated(max_number)
  expect recover(history, each(3, max_number))?.cost == :unknown
}
