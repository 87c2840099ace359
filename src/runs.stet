// The routes for a group's runs.
import error
import json { Json }
import server/http { Created, Reply, Request, Response, SignedIn }
import server/verbs { Verbs }
import ./history { Seconds }
import ./state { database, Name, Origin, Run }

const max_runs_per_group = 100_000

pub fn add_routes(edit router: http.Router<Text>) {
  router.write("POST /groups/:group/runs", create)
  router.read("GET /groups/:group/runs", list)
  router.read("GET /groups/:group/runs/:run", show)
  router.write("PUT /groups/:group/runs/:run/auto-thin", turn_on_auto_thin)
  router.write("DELETE /groups/:group/runs/:run/auto-thin", turn_off_auto_thin)
}

pub data RunView {
  name: Text,
  origin: Origin?,
  budget_bytes: Int?,
  stored_bytes: Int,
  max_recompute_seconds: Int?,
}

pub RunView is Json { writes_null = true }

pub fn view_of(name: Str, run: Run) -> RunView {
  RunView {
    name,
    origin: run.origin,
    budget_bytes: run.budget_bytes,
    stored_bytes: run.stored_bytes,
    max_recompute_seconds: run.max_recompute_seconds,
  }
}

data NewRun is Json { name: Name, origin: Origin? }

fn create(caller: SignedIn<Text>, request: Request, group: Name, new: NewRun) -> Response {
  database.write(request, caller, (state, tx) => {
    membership = state.as_member(tx, group)
    if membership.has_run(state, new.name) {
      fail error.conflict("That name is taken.", code: "taken")
    }

    if membership.run_count(state) >= max_runs_per_group {
      fail error.conflict("A group can have {max_runs_per_group} runs.", code: "too_many_runs")
    }

    if new.origin is some(origin) {
      parent = membership.find_run(state, origin.run)
      var checkpoint = parent.stored_checkpoint(state, origin.step)
      checkpoint.is_branch_point = true
      parent.put_checkpoint(edit state, origin.step, checkpoint)
    }

    run = Run { origin: new.origin }
    membership.add_run(edit state, new.name, run)
    Created(view_of(new.name, run)).respond()
  })
}

type PageSize = Int where 1 <= it <= 1_000
pub data Paging is http.Query { from: Text = "", limit: PageSize = 100 }

data RunList { runs: List<RunView>, next: Text? }
RunList is Json { writes_null = true }

fn list(caller: SignedIn<Text>, request: Request, group: Name, paging: Paging) -> RunList {
  database.read(request, state => {
    page = state.as_reader(caller, group).runs(state, paging.from, paging.limit)
    RunList { runs: page.items.map(((name, run)) => view_of(name, run)), next: page.next }
  })
}

fn show(caller: SignedIn<Text>, request: Request, group: Name, run: Name) -> RunView {
  database.read(request, state => {
    found = state.as_reader(caller, group).find_run(state, run)
    view_of(run, found.row(state))
  })
}

data AutoThin is Json { max_recompute_seconds: Seconds }

fn turn_on_auto_thin(
  caller: SignedIn<Text>,
  request: Request,
  group: Name,
  run: Name,
  new: AutoThin,
) -> Response {
  database.write(request, caller, (state, tx) => {
    found = state.as_lead(tx, group).find_run(state, run)
    if found.row(state).budget_bytes is none {
      fail error.conflict("The run has no budget to thin to.", code: "no_budget")
    }

    found.set_max_recompute(edit state, new.max_recompute_seconds)
    http.json_of(200, view_of(run, found.row(state)))
  })
}

fn turn_off_auto_thin(
  caller: SignedIn<Text>,
  request: Request,
  group: Name,
  run: Name,
) -> Response {
  database.write(request, caller, (state, tx) => {
    found = state.as_lead(tx, group).find_run(state, run)
    found.set_max_recompute(edit state, none)
    http.json_of(200, view_of(run, found.row(state)))
  })
}
