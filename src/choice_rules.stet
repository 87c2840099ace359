// What it means for a choice to be right for a run's history, in terms of what a caller is shown.
part of choice

pub spec fn is_right(choice: Choice, history: [Entry]) -> Bool {
  opaque
  splits_the_files(choice, history)
    and spares_what_always_stays(choice, history)
    and fills_the_budget(choice, history)
    and is_best(choice, history)
}

// Each stored file is on exactly one list. The lists have nothing else, and are in order.
spec fn splits_the_files(choice: Choice, history: [Entry]) -> Bool {
  Choice { retain, discard, .. } = choice
  is_ascending(retain)
    and is_ascending(discard)
    and (every entry in history {
      if entry.is_stored { retain.has(entry.step) != discard.has(entry.step) }
    })
    and every step in retain + discard {
      any entry in history { entry.step == step and entry.is_stored }
    }
}

spec fn spares_what_always_stays(choice: Choice, history: [Entry]) -> Bool {
  every at, entry in history {
    if at == 0 or at == history.size - 1 or entry.is_pinned or entry.is_branch_point {
      not choice.discard.has(entry.step)
    }
  }
}

// `retained_bytes` is the size of the files in `retain`. They fit, and not one more would.
spec fn fills_the_budget(choice: Choice, history: [Entry]) -> Bool {
  Choice { retain, discard, retained_bytes, budget_bytes, .. } = choice
  retained_bytes == history.sum(entry => if retain.has(entry.step) { entry.bytes } else { 0 })
    and retained_bytes <= budget_bytes
    and every entry in history {
      if discard.has(entry.step) { retained_bytes + entry.bytes > budget_bytes }
    }
}

// No step costs more than the figure that's shown. No choice, even this one, stays under it.
spec fn is_best(choice: Choice, history: [Entry]) -> Bool {
  (retains, worst) = (retains_of(history, choice.retain), choice.worst_recompute_seconds)
  fits(history, retains, choice.budget_bytes)
    and recovers_within(history, retains, worst)
    and (worst == 0 or every other: [Bool] {
      if fits(history, other, choice.budget_bytes) {
        not recovers_within(history, other, worst - 1)
      }
    })
}

// Says for each entry whether its step is listed, which is how thinning_rules.stet writes a choice.
spec fn retains_of(history: [Entry], retain: [Step]) -> [Bool] {
  history.map(entry => retain.has(entry.step))
}
