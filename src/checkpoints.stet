// The routes that list, pin and discard a run's checkpoints. Their files go through transfers.stet.
import json { Json }
import server/http { Request, Response, SignedIn }
import server/verbs { Verbs }
import ./history { Step }
import ./runs { Paging }
import ./state { Checkpoint, database, Name }

pub fn add_routes(edit router: http.Router<Text>) {
  router.read("GET /groups/:group/runs/:run/checkpoints", list)
  router.write("PATCH /groups/:group/runs/:run/checkpoints/:step", set_pin)
  router.write("DELETE /groups/:group/runs/:run/checkpoints/:step", discard)
}

// `bytes` and `sha256` are null once the file has been discarded.
pub data CheckpointView {
  step: Int,
  compute_seconds: Int,
  bytes: Int?,
  sha256: Text?,
  is_pinned: Bool,
  is_branch_point: Bool,
  discarded_for: Int?,
}

pub CheckpointView is Json { writes_null = true }

pub fn view_of(step: Int, checkpoint: Checkpoint) -> CheckpointView {
  CheckpointView {
    step,
    compute_seconds: checkpoint.compute_seconds,
    bytes: checkpoint.file?.blob.size,
    sha256: checkpoint.file?.sha256,
    is_pinned: checkpoint.is_pinned,
    is_branch_point: checkpoint.is_branch_point,
    discarded_for: checkpoint.discarded_for,
  }
}

data CheckpointList { checkpoints: List<CheckpointView>, next: Text? }
CheckpointList is Json { writes_null = true }

fn list(
  caller: SignedIn<Text>,
  request: Request,
  group: Name,
  run: Name,
  paging: Paging,
) -> CheckpointList {
  database.read(request, state => {
    found = state.as_reader(caller, group).find_run(state, run)
    page = found.checkpoints(state, paging.from, paging.limit)
    checkpoints = page.items.map(((step, checkpoint)) => view_of(step, checkpoint))
    CheckpointList { checkpoints, next: page.next }
  })
}

data Pin is Json { is_pinned: Bool }

fn set_pin(
  caller: SignedIn<Text>,
  request: Request,
  group: Name,
  run: Name,
  step: Step,
  pin: Pin,
) -> Response {
  database.write(request, caller, (state, tx) => {
    found = state.as_member(tx, group).find_run(state, run)
    var checkpoint = found.stored_checkpoint(state, step)
    checkpoint.is_pinned = pin.is_pinned
    found.put_checkpoint(edit state, step, checkpoint)
    http.json_of(200, view_of(step, checkpoint))
  })
}

fn discard(
  caller: SignedIn<Text>,
  request: Request,
  group: Name,
  run: Name,
  step: Step,
) -> Response {
  database.write(request, caller, (state, tx) => {
    found = state.as_lead(tx, group).find_run(state, run)
    http.json_of(200, view_of(step, found.discard_as_bad(edit state, step)))
  })
}
