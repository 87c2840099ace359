// The routes by which a lead sets a run's budget. The service proposes which files to retain, and
// nothing changes until a lead accepts that.
import error
import json { Json }
import server/http { Created, Reply, Request, Response, SignedIn }
import server/verbs { Verbs }
import ./history { ByteCount, Entry, is_ascending, Step }
import ./runs
import ./state { database, Name, Proposal }
import ./thinning { fits, recovers_within }

pub fn add_routes(edit router: http.Router<Text>) {
  router.read("GET /groups/:group/runs/:run/proposal", show)

  // Each of these is one change, so that nothing can be pinned or uploaded partway through. For the
  // longest run allowed, that holds up other writers for a few seconds.
  router.with(http.Options { cpu: 20s }, slow => {
    slow.write("POST /groups/:group/runs/:run/proposal", propose)
    slow.write("POST /groups/:group/runs/:run/proposal/:id/accept", accept)
  })
}

data NewBudget is Json { budget_bytes: ByteCount }

fn propose(
  caller: SignedIn<Text>,
  request: Request,
  group: Name,
  run: Name,
  new: NewBudget,
) -> Response {
  database.write(request, caller, (state, tx) => {
    found = state.as_lead(tx, group).find_run(state, run)
    proposal = proposal_for(found.history(state), new.budget_bytes, tx.new_id())
    found.put_proposal(edit state, proposal)
    Created(proposal).respond()
  })
}

// The choice of files that a proposal's `retain` stands for, in the terms of thinning_rules.stet.
spec fn choice_of(history: [Entry], retain: [Step]) -> [Bool] {
  history.map(entry => retain.has(entry.step))
}

fn proposal_for(history: [Entry], budget_bytes: ByteCount, id: Str) -> Proposal {
  // No step that always stays is up for deletion, and each stored file is on exactly one list.
  claim if succeeds {
    every at, entry in history {
      if at == 0 or at == history.size - 1 or entry.is_pinned or entry.is_branch_point {
        not result.discard.has(entry.step)
      }
    }
  }

  claim if succeeds {
    every entry in history {
      if entry.is_stored {
        result.retain.has(entry.step) != result.discard.has(entry.step)
      }
    }
  }

  claim if succeeds {
    result.retained_bytes <= result.budget_bytes and result.budget_bytes == budget_bytes
  }

  // The lists have nothing else on them, and are in order.
  claim if succeeds {
    every step in result.retain + result.discard {
      any entry in history { entry.step == step and entry.is_stored }
    }
  }

  claim if succeeds { is_ascending(result.retain) and is_ascending(result.discard) }

  // The sizes that a lead is shown are those of the files on the lists.
  claim if succeeds {
    result.retained_bytes
      == history.sum(entry => if result.retain.has(entry.step) { entry.bytes } else { 0 })
  }

  // A budget is refused if no allowed choice fits it, and only then.
  claim if fails {
    every other: [Bool] { not fits(history, other, budget_bytes) }
  }

  claim if succeeds {
    fits(history, choice_of(history, result.retain), budget_bytes)
  }

  // No step costs more than the figure that's shown, and no choice, even this one, does better.
  claim if succeeds {
    recovers_within(history, choice_of(history, result.retain), result.worst_recompute_seconds)
  }

  claim if succeeds and result.worst_recompute_seconds > 0 {
    every other: [Bool] {
      if fits(history, other, budget_bytes) {
        not recovers_within(history, other, result.worst_recompute_seconds - 1)
      }
    }
  }

  // No file is discarded that there was room for.
  claim if succeeds {
    every entry in history {
      if result.discard.has(entry.step) { result.retained_bytes + entry.bytes > budget_bytes }
    }
  }

  plan = thinning.plan(history, budget_bytes) catch e {
    fail error.new(
      422,
      "The first, last, pinned and branching checkpoints need {e.needed_bytes} bytes.",
      code: "budget_too_small",
    )
  }

  var retain = List<Step>(), discard = List<Step>()
  for at, entry in history {
    invariant every i in 0..history.size {
      retain.has(history[i].step) == (i < at and plan.retains[i])
        and discard.has(history[i].step)
          == (i < at and not plan.retains[i] and history[i].is_stored)
    }

    invariant every step in retain + discard {
      any i in 0..at { history[i].step == step and history[i].is_stored }
    }

    invariant is_ascending(retain) and is_ascending(discard)

    if plan.retains[at] {
      retain.push(entry.step)
    } else if entry.is_stored {
      discard.push(entry.step)
    }
  }

  prove choice_of(history, retain) == plan.retains
  prove every count in 0..=history.size {
    thinning.bytes_before(history, plan.retains, count)
      == history[..count].sum(entry => if retain.has(entry.step) { entry.bytes } else { 0 })
  }

  Proposal {
    id,
    budget_bytes,
    retained_bytes: thinning.total_bytes(history, plan.retains),
    worst_recompute_seconds: plan.worst_seconds,
    retain,
    discard,
  }
}

fn show(caller: SignedIn<Text>, request: Request, group: Name, run: Name) -> Proposal {
  database.read(request, state => {
    found = state.as_reader(caller, group).find_run(state, run)
    found.proposal(state) else fail error.not_found("The run has no open proposal.")
  })
}

fn accept(caller: SignedIn<Text>, request: Request, group: Name, run: Name, id: Str) -> Response {
  database.write(request, caller, (state, tx) => {
    found = state.as_lead(tx, group).find_run(state, run)
    proposal = found.proposal(state) else fail not_open()
    if proposal.id != id { fail not_open() }
    found.carry_out(edit state, proposal)
    http.json_of(200, runs.view_of(run, found.row(state)))
  })
}

fn not_open() -> error.Error {
  error.conflict(
    "That proposal isn't open. The run may have changed since it was made.",
    code: "not_open",
  )
}
