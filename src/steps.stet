// The route by which an engineer asks for any step of a run.
import error
import json { Json }
import server/http { Request, SignedIn }
import server/verbs { Verbs }
import ./accounts
import ./history { Entry, Step }
import ./recovery
import ./state { database, FoundRun, Name, State }

pub fn add_routes(edit router: http.Router<Text>) {
  router.with(
    accounts.open_to_keys,
    jobs => jobs.read("GET /groups/:group/runs/:run/steps/:step", show),
  )
}

// `run` is an ancestor of the one that was asked about, if the checkpoint is from before a branch.
data Source { run: Text, step: Int, bytes: Int, path: Text }

data StepView { checkpoint: Source, recompute_steps: Int, recompute_seconds: Int?, is_exact: Bool }

StepView is Json { writes_null = true }

fn show(caller: SignedIn<Text>, request: Request, group: Name, run: Name, step: Step) -> StepView {
  database.read(request, state => {
    found = state.as_reader(caller, group).find_run(state, run)
    view_of(state, run_that_has(state, found, step), step)
  })
}

// A branch shares its parent's steps up to its origin. A parent is always older, so this ends.
fn run_that_has(state: State, run: FoundRun, step: Step) -> FoundRun {
  var found = copy run
  while found.row(state).origin is some(origin) and step < origin.step {
    found = found.parent(origin)
  }

  found
}

fn view_of(state: State, run: FoundRun, step: Step) -> StepView {
  (group, name) = run.key
  origin = run.row(state).origin
  var history = run.history(state)
  if origin is some(start) {
    history.insert(0, run.branch_point(state, start).entry(start.step))
  }

  found = recovery.recover(history, step)
    else fail error.not_found("The run has no checkpoint that early.")
  entry = history[found.source]
  owner = if origin is some(start) and found.source == 0 { start.run } else { name }
  path = "/groups/{group}/runs/{owner}/checkpoints/{entry.step}"
  StepView {
    checkpoint: Source { run: owner, step: entry.step, bytes: entry.bytes, path },
    recompute_steps: step - entry.step,
    recompute_seconds: found.cost.seconds(),
    is_exact: found.cost is :exact(_),
  }
}
