// The routes by which a lead sets a run's budget. The service proposes which files to retain, and
// nothing changes until a lead accepts that.
import error
import json { Json }
import server/http { Created, Reply, Request, Response, SignedIn }
import server/verbs { Verbs }
import ./history { ByteCount, Entry, is_ascending, Step }
import ./proposal_rules { choice_of, is_right }
import ./runs
import ./state { database, Name, Proposal }
import ./thinning { fits }

// A thinning is one change, so that nothing can be pinned or uploaded partway through. For the
// longest run allowed, that holds up other writers for about ten seconds. A thinning that's stopped
// frees nothing, so these limits leave room for a much slower machine.
pub const thinning_limits = http.Options { cpu: 60s, memory: 1 << 30 }

pub fn add_routes(edit router: http.Router<Text>) {
  router.read("GET /groups/:group/runs/:run/proposal", show)
  router.with(thinning_limits, slow => {
    slow.write("POST /groups/:group/runs/:run/proposal", propose)
    slow.write("POST /groups/:group/runs/:run/proposal/:id/accept", accept)
  })
}

data NewBudget is Json { budget_bytes: ByteCount }

fn propose(
  caller: SignedIn<Text>,
  request: Request,
  group: Name,
  run: Name,
  new: NewBudget,
) -> Response {
  database.write(request, caller, (state, tx) => {
    found = state.as_lead(tx, group).find_run(state, run)
    proposal = proposal_for(found.history(state), new.budget_bytes, tx.new_id()) catch e {
      fail error.new(
        422,
        "The first, last, pinned and branching checkpoints need {e.needed_bytes} bytes.",
        code: "budget_too_small",
      )
    }

    found.put_proposal(edit state, proposal)
    Created(proposal).respond()
  })
}

pub fn proposal_for(history: [Entry], budget_bytes: ByteCount, id: Str) -> Proposal {
  claim if succeeds {
    is_right(result, history) and result.budget_bytes == budget_bytes
  }

  // A budget is refused only if no allowed choice fits it.
  claim if fails {
    every other: [Bool] { not fits(history, other, budget_bytes) }
  }

  plan = thinning.plan(history, budget_bytes)
  var retain = List<Step>(), discard = List<Step>()
  for at, entry in history {
    invariant every i in 0..history.size {
      retain.has(history[i].step) == (i < at and plan.retains[i])
        and discard.has(history[i].step)
          == (i < at and not plan.retains[i] and history[i].is_stored)
    }

    invariant every step in retain + discard {
      any i in 0..at { history[i].step == step and history[i].is_stored }
    }

    invariant is_ascending(retain) and is_ascending(discard)

    if plan.retains[at] {
      retain.push(entry.step)
    } else if entry.is_stored {
      discard.push(entry.step)
    }
  }

  prove every count in 0..=history.size {
    thinning.bytes_before(history, plan.retains, count)
      == history[..count].sum(entry => if retain.has(entry.step) { entry.bytes } else { 0 })
  }

  Proposal {
    id,
    budget_bytes,
    retained_bytes: thinning.total_bytes(history, plan.retains),
    worst_recompute_seconds: plan.worst_seconds,
    retain,
    discard,
  }
}

fn show(caller: SignedIn<Text>, request: Request, group: Name, run: Name) -> Proposal {
  database.read(request, state => {
    found = state.as_reader(caller, group).find_run(state, run)
    found.proposal(state) else fail error.not_found("The run has no open proposal.")
  })
}

fn accept(caller: SignedIn<Text>, request: Request, group: Name, run: Name, id: Str) -> Response {
  database.write(request, caller, (state, tx) => {
    found = state.as_lead(tx, group).find_run(state, run)
    found.accept(edit state, id)
    http.json_of(200, runs.view_of(run, found.row(state)))
  })
}
