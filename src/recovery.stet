// Works out where to resume from to reach a step, and what catching up costs.
import ./history { Entry, is_valid, Seconds, Step }

// A cost is exact for a step that was once uploaded. For any other, it's read off a straight line
// through the uploaded steps on either side, or else through the last two. It's unknown if there's
// only one, or if the estimate is too large to send.
pub type Cost = exact(Seconds) | estimated(Seconds) | unknown

// `source` is a position in the history.
pub data Recovery { source: Size, cost: Cost }

// Returns none if no checkpoint is that early.
pub fn recover(history: [Entry], step: Step) -> Recovery? {
  require is_valid(history)
  claim (result is none) == history.all(entry => entry.step > step)
  claim if result is some(found) {
    found.source < history.size
      and history[found.source].is_stored
      and history[found.source].step <= step
      and every entry in history {
        if entry.is_stored and entry.step <= step { entry.step <= history[found.source].step }
      }
  }

  // For a step that was uploaded, the cost is what it took the first time.
  claim if result is some(found) {
    every entry in history {
      if entry.step == step {
        found.cost is :exact(seconds)
          and seconds == entry.compute_seconds - history[found.source].compute_seconds
      }
    }
  }

  // A guess is never passed off as exact.
  claim if result is some(found) and found.cost is :exact(_) {
    history.any(entry => entry.step == step)
  }

  latest = try history.find_last_where(entry => entry.step <= step)
  source = history.find_last_where(entry => entry.step <= step and entry.is_stored)
    else panic("the first step has its file")
  Recovery { source, cost: cost_of(history, source, latest, step) }
}

// `latest` is the position of the last uploaded step that isn't after `step`.
fn cost_of(history: [Entry], source: Size, latest: Size, step: Step) -> Cost {
  recorded = history[latest].compute_seconds - history[source].compute_seconds
  further_steps = step - history[latest].step
  if further_steps == 0 { return :exact(recorded) }
  if history.size == 1 { return :unknown }

  at = min(latest, history.size - 2)
  (left, right) = (history[at], history[at + 1])
  seconds = right.compute_seconds - left.compute_seconds
  further = further_steps.mul_div(seconds, right.step - left.step, :ceiling) else return :unknown
  total = recorded.checked_add(further) else return :unknown
  :estimated(Seconds.of(total) else return :unknown)
}
