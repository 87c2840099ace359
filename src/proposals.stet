// The routes by which a lead sets a run's budget. The service proposes which files to retain, and
// nothing changes until a lead accepts that.
import error
import json { Json }
import server/http { Created, Reply, Request, Response, SignedIn }
import server/verbs { Verbs }
import ./choice { best_choice }
import ./history { ByteCount }
import ./runs
import ./state { database, Name, Proposal }

// A thinning is one change, so that nothing can be pinned or uploaded partway through. For the
// longest run allowed, that holds up other writers for about ten seconds. A thinning that's stopped
// frees nothing, so these limits leave room for a much slower machine.
pub const thinning_limits = http.Options { cpu: 60s, memory: 1 << 30 }

pub fn add_routes(edit router: http.Router<Text>) {
  router.read("GET /groups/:group/runs/:run/proposal", show)
  router.with(thinning_limits, slow => {
    slow.write("POST /groups/:group/runs/:run/proposal", propose)
    slow.write("POST /groups/:group/runs/:run/proposal/:id/accept", accept)
  })
}

data NewBudget is Json { budget_bytes: ByteCount }

fn propose(
  caller: SignedIn<Text>,
  request: Request,
  group: Name,
  run: Name,
  new: NewBudget,
) -> Response {
  database.write(request, caller, (state, tx) => {
    found = state.as_lead(tx, group).find_run(state, run)
    choice = best_choice(found.history(state), new.budget_bytes) catch e {
      fail error.new(
        422,
        "The first, last, pinned and branching checkpoints need {e.needed_bytes} bytes.",
        code: "budget_too_small",
      )
    }

    proposal = Proposal(tx.new_id(), choice)
    found.put_proposal(edit state, proposal)
    Created(proposal).respond()
  })
}

fn show(caller: SignedIn<Text>, request: Request, group: Name, run: Name) -> Proposal {
  database.read(request, state => {
    found = state.as_reader(caller, group).find_run(state, run)
    found.proposal(state) else fail error.not_found("The run has no open proposal.")
  })
}

fn accept(caller: SignedIn<Text>, request: Request, group: Name, run: Name, id: Str) -> Response {
  database.write(request, caller, (state, tx) => {
    found = state.as_lead(tx, group).find_run(state, run)
    found.accept(edit state, id)
    http.json_of(200, runs.view_of(run, found.row(state)))
  })
}
