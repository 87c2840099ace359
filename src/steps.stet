// The route by which an engineer asks for any step of a run.
part step_rules

import error
import json { Json }
import server/http { Request, SignedIn }
import server/verbs { Verbs }
import ./accounts
import ./history { Entry, has_ascending_steps, Step }
import ./recovery { is_on_line, Point }
import ./state { Checkpoint, database, FoundRun, Name, Origin, RunKey, State }

pub fn add_routes(edit router: http.Router<Text>) {
  router.with(
    accounts.open_to_keys,
    jobs => jobs.read("GET /groups/:group/runs/:run/steps/:step", show),
  )
}

// `run` is an ancestor of the one that was asked about, if the checkpoint is from before a branch.
data Source { run: Text, step: Int, bytes: Int, path: Text }

data StepView { checkpoint: Source, recompute_steps: Int, recompute_seconds: Int?, is_exact: Bool }

StepView is Json { writes_null = true }

fn show(caller: SignedIn<Text>, request: Request, group: Name, run: Name, step: Step) -> StepView {
  database.read(request, state => {
    found = state.as_reader(caller, group).find_run(state, run)
    answer(state, found, step)
  })
}

fn answer(state: State, run: FoundRun, step: Step) -> StepView {
  claim if state.is_valid() {
    if succeeds {
      is_answer(state, run.key, step, result)
    } else {
      is_too_early(state, run.key, step)
    }
  }

  view_of(state, run_that_has(state, run, step), step)
}

// A branch shares its parent's steps up to its origin. A parent is always older, so this ends.
fn run_that_has(state: State, run: FoundRun, step: Step) -> FoundRun {
  claim if state.is_valid() {
    start_of(state, result.key) <= step and can_answer_for(state, result.key, run.key, step)
  }

  var found = copy run
  while found.row(state).origin is some(origin) and step < origin.step {
    invariant if state.is_valid() { can_answer_for(state, found.key, run.key, step) }

    prove if state.is_valid() {
      can_answer_for(state, (found.key.0, origin.run), run.key, step)
    }

    found = found.parent(origin)
  }

  found
}

// The run's own checkpoints, after the one that it branched from.
fn history_from_origin(state: State, run: FoundRun) -> List<Entry> {
  claim if state.is_valid() { is_past_from_origin(state, run.key, result) }

  var history = run.history(state)
  if run.row(state).origin is some(start) {
    history.insert(0, run.branch_point(state, start).entry(start.step))
  }

  history
}

fn view_of(state: State, run: FoundRun, step: Step) -> StepView {
  claim if state.is_valid() and start_of(state, run.key) <= step {
    if succeeds {
      is_answer(state, run.key, step, result)
    } else {
      is_too_early(state, run.key, step)
    }
  }

  (group, name) = run.key
  history = history_from_origin(state, run)
  found = recovery.recover(history, step)
    else fail error.not_found("The run has no checkpoint that early.")
  entry = history[found.source]
  owner = if run.row(state).origin is some(start) and found.source == 0 { start.run } else { name }
  path = "/groups/{group}/runs/{owner}/checkpoints/{entry.step}"
  view = StepView {
    checkpoint: Source { run: owner, step: entry.step, bytes: entry.bytes, path },
    recompute_steps: step - entry.step,
    recompute_seconds: found.cost.seconds(),
    is_exact: found.cost is :exact(_),
  }

  // `recover` has shown this of the history, and the history is the run's past.
  spec applies = state.is_valid() and start_of(state, run.key) <= step
  prove if applies { names_the_nearest(state, run.key, step, entry.step, view) }

  prove if applies {
    is_estimate(state, run.key, step, entry.compute_seconds, view)
  } by {
    prove every left: Step {
      every right: Step {
        if is_line_for(state, run.key, step, left, right) {
          is_on_line(
            view.recompute_seconds,
            step,
            point_at(state, run.key, left, entry.compute_seconds),
            point_at(state, run.key, right, entry.compute_seconds),
          )
        }
      }
    } by {
      line_is_in_history(state, run.key, history, step, left, right)
    }
  }

  view
}
