// What the answer for a step has to be, in terms of the stored rows. A run's past is its own
// checkpoints, and its ancestors' up to where it left each of them.
part of steps

spec fn start_of(state: State, key: RunKey) -> Int { state.origin_of(key)?.step else -1 }

// The run or ancestor that computed this step of the run's past.
spec fn owner_of(state: State, key: RunKey, step: Step) -> RunKey {
  claim result.0 == key.0 and result.1.size <= max(key.1.size, 100)
  decreases start_of(state, key) + 1

  origin = state.origin_of(key) else return key
  parent: RunKey = (key.0, origin.run)

  // In a valid state, a parent always starts earlier. Saying so here shows that this ends.
  if step <= origin.step and start_of(state, parent) < origin.step {
    owner_of(state, parent, step)
  } else {
    key
  }
}

spec fn past_at(state: State, key: RunKey, step: Step) -> Checkpoint? {
  state.checkpoint_at(owner_of(state, key, step), step)
}

spec fn is_too_early(state: State, key: RunKey, step: Step) -> Bool {
  every earlier: Step {
    if earlier <= step { past_at(state, key, earlier) is none }
  }
}

spec fn is_answer(state: State, key: RunKey, step: Step, view: StepView) -> Bool {
  from = view.checkpoint.step
  0 <= from <= step
    and names_the_nearest(state, key, step, from, view)
    and past_at(state, key, from) is some(source)
    and has_the_cost(state, key, step, source.compute_seconds, view)
    and is_estimate(state, key, step, source.compute_seconds, view)
}

// `from` is the last stored step of the past that isn't after `step`, and the view leads to its
// file.
spec fn names_the_nearest(
  state: State,
  key: RunKey,
  step: Step,
  from: Step,
  view: StepView,
) -> Bool {
  owner = owner_of(state, key, from).1
  past_at(state, key, from)?.file is some(file)
    and view.checkpoint.run == owner
    and view.checkpoint.bytes == file.blob.size
    and view.checkpoint.path == "/groups/{key.0}/runs/{owner}/checkpoints/{from}"
    and view.recompute_steps == step - from
    and every later: Step {
      if from < later <= step { past_at(state, key, later)?.file is none }
    }
}

// A step that was uploaded costs what it took the first time, and no other cost is called exact.
spec fn has_the_cost(
  state: State,
  key: RunKey,
  step: Step,
  from_seconds: Int,
  view: StepView,
) -> Bool {
  reached = past_at(state, key, step) else return not view.is_exact
  view.is_exact
    and view.recompute_seconds is some(seconds)
    and seconds == reached.compute_seconds - from_seconds
}

spec fn is_estimate(
  state: State,
  key: RunKey,
  step: Step,
  from_seconds: Int,
  view: StepView,
) -> Bool {
  every left: Step {
    every right: Step {
      if is_line_for(state, key, step, left, right) {
        is_on_line(
          view.recompute_seconds,
          step,
          point_at(state, key, left, from_seconds),
          point_at(state, key, right, from_seconds),
        )
      }
    }
  }
}

// These are the uploaded steps on either side of `step`, or the last two from the run's origin on.
spec fn is_line_for(state: State, key: RunKey, step: Step, left: Step, right: Step) -> Bool {
  past_at(state, key, left) is not none
    and past_at(state, key, right) is not none
    and (left < step < right or (start_of(state, key) <= left < right < step))
    and every other: Step {
      if other > left and past_at(state, key, other) is not none {
        other == right or (other > right and step < right)
      }
    }
}

spec fn point_at(state: State, key: RunKey, step: Step, from_seconds: Int) -> Point {
  Point { step, seconds: (past_at(state, key, step)?.compute_seconds else 0) - from_seconds }
}

// ## For the proofs

// The two runs have the same past, up to an uploaded step that's after `step`.
spec fn can_answer_for(state: State, found: RunKey, key: RunKey, step: Step) -> Bool {
  found == key
    or (step < start_of(state, key)
      and any end: Step { shares_past(state, found, key, end) and step < end })
}

spec fn shares_past(state: State, found: RunKey, key: RunKey, end: Step) -> Bool {
  found.0 == key.0
    and end > start_of(state, found)
    and past_at(state, found, end) is not none
    and every step: Step {
      if step <= end { owner_of(state, found, step) == owner_of(state, key, step) }
    }
}

// The history is the run's past, from its origin on.
spec fn is_past_from_origin(state: State, key: RunKey, history: [Entry]) -> Bool {
  has_ascending_steps(history)
    and (if state.origin_of(key) is some(origin) { history.first()?.step == origin.step })
    and (every entry in history {
      entry.step >= start_of(state, key)
        and past_at(state, key, entry.step) is some(row)
        and row.is_described_by(entry)
    })
    and every step: Step {
      if step >= start_of(state, key) and past_at(state, key, step) is not none {
        any entry in history { entry.step == step }
      }
    }
}

proof fn line_is_in_history(
  state: State,
  key: RunKey,
  history: [Entry],
  step: Step,
  left: Step,
  right: Step,
) {
  require is_past_from_origin(state, key, history) and start_of(state, key) <= step
  require is_line_for(state, key, step, left, right)
  claim any at in 1..history.size {
    history[at - 1].step == left
      and history[at].step == right
      and (step < right or at == history.size - 1)
  }
}
