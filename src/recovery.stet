// Works out where to resume from to reach a step, and what catching up costs.
import ./history { Entry, is_valid, is_well_formed, max_number, Seconds, Step }

// A cost is exact for a step that was once uploaded. For any other, it's read off a straight line
// through the uploaded steps on either side, or else through the last two. It's unknown if there's
// only one, or if the estimate is too large to send.
pub type Cost = exact(Seconds) | estimated(Seconds) | unknown

// `source` is a position in the history.
pub data Recovery { source: Size, cost: Cost }

pub fn Cost.seconds(self) -> Seconds? {
  match self {
    :exact(seconds) | :estimated(seconds) => seconds
    :unknown => none
  }
}

// A step, and the seconds from the checkpoint that's resumed from to there.
pub spec data Point { step: Int, seconds: Int }

// The estimate is the line's height at `step`, rounded up. It's none only if that's too large.
pub spec fn is_on_line(estimate: Int?, step: Int, left: Point, right: Point) -> Bool {
  width = right.step - left.step
  scaled_height = left.seconds * width + (right.seconds - left.seconds) * (step - left.step)
  seconds = estimate else return scaled_height > max_number * width
  (seconds - 1) * width < scaled_height <= seconds * width
}

spec fn point_of(entry: Entry, source: Entry) -> Point {
  Point { step: entry.step, seconds: entry.compute_seconds - source.compute_seconds }
}

// Returns none if no checkpoint is that early.
pub fn recover(history: [Entry], step: Step) -> Recovery? {
  require is_valid(history)
  claim (result is none) == history.all(entry => entry.step > step)
  claim if result is some(found) {
    found.source < history.size
      and history[found.source].is_stored
      and history[found.source].step <= step
      and every entry in history {
        if entry.is_stored and entry.step <= step { entry.step <= history[found.source].step }
      }
  }

  // For a step that was uploaded, the cost is what it took the first time.
  claim if result is some(found) {
    every entry in history {
      if entry.step == step {
        found.cost is :exact(seconds)
          and seconds == entry.compute_seconds - history[found.source].compute_seconds
      }
    }
  }

  // A guess is never passed off as exact.
  claim if result is some(found) and found.cost is :exact(_) {
    history.any(entry => entry.step == step)
  }

  // Any other is read off the line through the steps on either side, or else the last two.
  claim if result is some(found) {
    every at in 1..history.size {
      (left, right, source) = (history[at - 1], history[at], history[found.source])
      if left.step < step < right.step or (at == history.size - 1 and right.step < step) {
        is_on_line(found.cost.seconds(), step, point_of(left, source), point_of(right, source))
      }
    }
  }

  claim if result is some(found) and history.size == 1 and history[0].step != step {
    found.cost is :unknown
  }

  // However it's worked out, a cost is never less than an earlier step really took, nor more than a
  // later one did. If there is a later one, the cost is known.
  claim if result is some(found) {
    every entry in history {
      took = entry.compute_seconds - history[found.source].compute_seconds
      if found.cost.seconds() is some(seconds) {
        (entry.step > step or took <= seconds) and (entry.step < step or seconds <= took)
      } else {
        entry.step < step
      }
    }
  }

  latest = try history.find_last_where(entry => entry.step <= step)
  source = history.find_last_where(entry => entry.step <= step and entry.is_stored)
    else panic("the first step has its file")
  Recovery { source, cost: cost_of(history, source, latest, step) }
}

// `latest` is the position of the last uploaded step that isn't after `step`.
fn cost_of(history: [Entry], source: Size, latest: Size, step: Step) -> Cost {
  proved require is_well_formed(history)
    and source <= latest < history.size
    and history[latest].step <= step
  claim if step > history[latest].step and history.size > 1 {
    at = min(latest, history.size - 2)
    is_on_line(
      result.seconds(),
      step,
      point_of(history[at], history[source]),
      point_of(history[at + 1], history[source]),
    )
  }

  recorded = history[latest].compute_seconds - history[source].compute_seconds
  further_steps = step - history[latest].step
  if further_steps == 0 { return :exact(recorded) }
  if history.size == 1 { return :unknown }

  at = min(latest, history.size - 2)
  (left, right) = (history[at], history[at + 1])
  seconds = right.compute_seconds - left.compute_seconds
  total = go_on(recorded, further_steps, seconds, right.step - left.step)
  :estimated(total else return :unknown)
}

// Adds the time of some further steps, at a pace of `seconds` for every `steps`.
fn go_on(recorded: Seconds, further_steps: Step, seconds: Seconds, steps: Step) -> Seconds? {
  proved require steps > 0
  spec scaled = recorded * steps + seconds * further_steps
  claim if result is some(total) {
    (total - 1) * steps < scaled <= total * steps
  } else {
    scaled > max_number * steps
  }

  claim if result is some(total) { total >= recorded }
  claim if further_steps <= steps and recorded + seconds <= max_number {
    result is some(total) and total <= recorded + seconds
  }

  further = try further_steps.mul_div(seconds, steps, :ceiling)
  Seconds.of(try recorded.checked_add(further))
}
