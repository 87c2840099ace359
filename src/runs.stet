// The routes for a group's runs.
import error
import json { Json }
import server/http { Created, Reply, Request, Response, SignedIn }
import server/verbs { Verbs }
import ./access
import ./state { database, Name, Origin, Run }

const max_runs_per_group = 100_000

pub fn add_routes(edit router: http.Router<Text>) {
  router.write("POST /groups/:group/runs", create)
  router.read("GET /groups/:group/runs", list)
  router.read("GET /groups/:group/runs/:run", show)
}

pub data RunView { name: Text, origin: Origin?, budget_bytes: Int?, stored_bytes: Int }
pub RunView is Json { writes_null = true }

pub fn view_of(name: Str, run: Run) -> RunView {
  RunView {
    name,
    origin: run.origin,
    budget_bytes: run.budget_bytes,
    stored_bytes: run.stored_bytes,
  }
}

data NewRun is Json { name: Name, origin: Origin? }

fn create(caller: SignedIn<Text>, request: Request, group: Name, new: NewRun) -> Response {
  database.write(request, caller, (state, tx) => {
    membership = access.as_member(state, tx.user_id, group)
    key = (membership.group, new.name)
    if state.runs.has(key) { fail error.conflict("That name is taken.", code: "taken") }
    if state.runs.count_under(membership.group) >= max_runs_per_group {
      fail error.conflict("A group can have {max_runs_per_group} runs.", code: "too_many_runs")
    }

    if new.origin is some(origin) {
      var checkpoint = state.stored_checkpoint(membership.find_run(state, origin.run), origin.step)
      checkpoint.is_branch_point = true
      state.put_checkpoint(origin.step, checkpoint)
    }

    run = Run { origin: new.origin }
    state.runs.insert(key, run)
    Created(view_of(new.name, run)).respond()
  })
}

type PageSize = Int where 1 <= it <= 1_000
pub data Paging is http.Query { from: Text = "", limit: PageSize = 100 }

data RunList { runs: List<RunView>, next: Text? }
RunList is Json { writes_null = true }

fn list(caller: SignedIn<Text>, request: Request, group: Name, paging: Paging) -> RunList {
  database.read(request, state => {
    membership = access.as_member(state, caller.id, group)
    rows = state.runs.all().under(membership.group)
    page = rows.page(paging.from, paging.limit, ((_, name), run) => view_of(name, run))
    RunList { runs: page.items, next: page.next }
  })
}

fn show(caller: SignedIn<Text>, request: Request, group: Name, run: Name) -> RunView {
  database.read(request, state => {
    key = access.as_member(state, caller.id, group).find_run(state, run)
    view_of(run, state.run(key))
  })
}
