// The routes that upload, list, download, pin and discard a run's checkpoints.
import error
import format
import json { Json }
import server/attachments
import server/http { Created, Reply, Request, Response, SignedIn }
import server/rules
import server/verbs { Verbs }
import ./accounts
import ./choice { Choice }
import ./history { Seconds, Step, upload_entry }
import ./proposals
import ./room
import ./runs { Paging }
import ./state { Checkpoint, database, FoundRun, Name, not_in_group, State, was_discarded }

const max_file_bytes = 1 << 40
pub const max_checkpoints_per_run = 100_000

pub fn add_routes(edit router: http.Router<Text>) {
  router.read("GET /groups/:group/runs/:run/checkpoints", list)
  router.write("PATCH /groups/:group/runs/:run/checkpoints/:step", set_pin)
  router.write("DELETE /groups/:group/runs/:run/checkpoints/:step", discard)
  router.with(accounts.open_to_keys, jobs => {
    jobs.stream("GET /groups/:group/runs/:run/checkpoints/:step", download)
    jobs.with(http.Options { max_body: max_file_bytes, stream_body: true }, uploads => {
      uploads.with(proposals.thinning_limits, slow => {
        slow.write_stream("PUT /groups/:group/runs/:run/checkpoints/:step", upload)
      })
    })
  })
}

// `bytes` and `sha256` are null once the file has been discarded.
data CheckpointView {
  step: Int,
  compute_seconds: Int,
  bytes: Int?,
  sha256: Text?,
  is_pinned: Bool,
  is_branch_point: Bool,
  discarded_for: Int?,
}

CheckpointView is Json { writes_null = true }

fn view_of(step: Int, checkpoint: Checkpoint) -> CheckpointView {
  CheckpointView {
    step,
    compute_seconds: checkpoint.compute_seconds,
    bytes: checkpoint.file?.blob.size,
    sha256: checkpoint.file?.sha256,
    is_pinned: checkpoint.is_pinned,
    is_branch_point: checkpoint.is_branch_point,
    discarded_for: checkpoint.discarded_for,
  }
}

data UploadView {
  checkpoint: format.Flat<CheckpointView>,
  discarded: List<Step> = [],
  worst_recompute_seconds: Int? = none,
}

UploadView is Json { writes_null = true }

data Progress is http.Query { compute_seconds: Seconds }

fn upload(
  caller: SignedIn<Text>,
  edit out: http.Stream,
  request: Request,
  group: Name,
  run: Name,
  step: Step,
  progress: Progress,
) {
  declared_bytes = request.header("content-length")?.to_int()

  // An upload ends when its sender is removed. One that an outsider begins takes no quota or disk,
  // so it's left to get its 404, or its 409 if it's a repeat.
  was_member = is_member(caller, group)
  out.abort_unless(
    1s,
    () => not was_member or is_member(caller, group),
    stream => {
      attachments.receive(
        request,
        rules.caller(caller),
        database.upload_folder(),
        max_file_bytes,
        edit stream,
        database,
        // This runs before the body is read, to save sending a huge file in vain, and again in the
        // change that saves it.
        (state, tx) => {
          // Even if they've just joined, since nothing would end this upload if they left again.
          if not was_member { fail not_in_group() }
          found = state.as_member(tx, group).find_run(state, run)
          check_upload(state, found, step, progress.compute_seconds)

          // A bad file is refused as such even if there's no room, and only its body can tell.
          if declared_bytes is some(bytes) and not found.has_bad_file_of_size(state, step, bytes) {
            _ = room.thinning_for(state, found, step, progress.compute_seconds, bytes)
          }

          group
        },
        (state, tx, file) => {
          found = state.as_member(tx, group).find_run(state, run)
          checkpoint = Checkpoint {
            run: found.key,
            compute_seconds: progress.compute_seconds,
            file,
          }

          Created(store(edit state, found, step, checkpoint)).respond()
        },
      )
    },
  ) catch e {
    // One that was cut off gets the same answer as one that finished just after the removal.
    if e.status == 504 and not is_member(caller, group) { fail not_in_group() }
    fail e
  }
}

fn store(edit state: State, run: FoundRun, step: Step, checkpoint: Checkpoint) -> UploadView {
  // The reply lists just the files that went, and shows the figure of the choice that they went by.
  claim if succeeds {
    state.has_stored(old state, step, checkpoint, result.discarded)
  }

  claim if succeeds and not result.discarded.is_empty() {
    any chosen: Choice {
      (old state).may_thin_for(
        run.key,
        upload_entry(step, checkpoint.compute_seconds, checkpoint.bytes()),
        chosen,
      )
        and result.discarded == chosen.discard
        and result.worst_recompute_seconds == chosen.worst_recompute_seconds
    }
  }

  // `upload` has just checked this, but the proofs of the store's rules don't see that.
  check_upload(state, run, step, checkpoint.compute_seconds)

  if checkpoint.file is some(file) and run.is_bad_file(state, step, file) {
    fail error.conflict("A lead discarded that file from that step.", code: "discarded_file")
  }

  // A job that failed to write its file mustn't leave a last checkpoint that can't be resumed.
  error.check(checkpoint.bytes() > 0, "A checkpoint can't be empty.", code: "empty")

  view = format.Flat(view_of(step, checkpoint))
  choice = room.thinning_for(
    state,
    run,
    step,
    checkpoint.compute_seconds,
    checkpoint.bytes(),
  ) else {
    run.put_checkpoint(edit state, step, checkpoint)
    return UploadView { checkpoint: view }
  }

  run.put_and_thin(edit state, step, checkpoint, choice)
  UploadView {
    checkpoint: view,
    discarded: choice.discard,
    worst_recompute_seconds: choice.worst_recompute_seconds,
  }
}

// Fails unless the run can take a checkpoint with this step and computing time.
fn check_upload(state: State, run: FoundRun, step: Step, compute_seconds: Seconds) {
  if run.checkpoint(state, step) is some(earlier) {
    if earlier.file is not none {
      fail error.conflict("That step is already stored.", code: "already_stored")
    }

    // A discarded step has been recomputed. It keeps its time, which its neighbors' count on from.
    if compute_seconds == earlier.compute_seconds { return }
    fail error.conflict(
      "That step was first reached after {earlier.compute_seconds} seconds.",
      code: "time_differs",
    )
  }

  if run.checkpoint_count(state) >= max_checkpoints_per_run {
    fail error.conflict(
      "A run can have {max_checkpoints_per_run} checkpoints.",
      code: "too_many_checkpoints",
    )
  }

  if not run.is_in_order(state, step, compute_seconds) {
    fail error.conflict(
      "Computing time can't go back, and a branch's steps come after its origin.",
      code: "out_of_order",
    )
  }
}

data CheckpointList { checkpoints: List<CheckpointView>, next: Text? }
CheckpointList is Json { writes_null = true }

fn list(
  caller: SignedIn<Text>,
  request: Request,
  group: Name,
  run: Name,
  paging: Paging,
) -> CheckpointList {
  database.read(request, state => {
    found = state.as_reader(caller, group).find_run(state, run)
    page = found.checkpoints(state, paging.from, paging.limit)
    checkpoints = page.items.map(((step, checkpoint)) => view_of(step, checkpoint))
    CheckpointList { checkpoints, next: page.next }
  })
}

fn download(
  caller: SignedIn<Text>,
  edit out: http.Stream,
  request: Request,
  group: Name,
  run: Name,
  step: Step,
) {
  file = stored_file(caller, request, group, run, step)
  name = "{run}-{step}.checkpoint"
  out.abort_unless(
    1s,
    () => refusal_to_send(caller, group, run, step, file) is none,
    stream => {
      attachments.send(
        request,
        database.upload_folder(),
        file,
        "application/octet-stream",
        name,
        edit stream,
      )
    },
  ) catch e {
    if refusal_to_send(caller, group, run, step, file) is some(refusal) { fail refusal }

    // If the file was thinned before it could be opened, a second look fails with 410.
    if e.status == 503 { _ = stored_file(caller, request, group, run, step) }
    fail e
  }
}

fn stored_file(
  caller: SignedIn<Text>,
  request: Request,
  group: Name,
  run: Name,
  step: Step,
) -> attachments.File {
  database.read(request, state => {
    found = state.as_reader(caller, group).find_run(state, run)
    error.found(found.stored_checkpoint(state, step).file)
  })
}

// Why a download that has begun has to stop, if it does. It goes by the file that's being sent, and
// not by what the step holds now.
fn refusal_to_send(
  caller: SignedIn<Text>,
  group: Name,
  run: Name,
  step: Step,
  file: attachments.File,
) -> error.Error? {
  state = database.state()
  found = state.as_reader(caller, group).find_run(state, run) catch refusal { return refusal }
  if found.is_bad_file(state, step, file) { was_discarded() } else { none }
}

fn is_member(caller: SignedIn<Text>, group: Name) -> Bool {
  _ = database.state().as_reader(caller, group) catch _ { return false }
  true
}

data Pin is Json { is_pinned: Bool }

fn set_pin(
  caller: SignedIn<Text>,
  request: Request,
  group: Name,
  run: Name,
  step: Step,
  pin: Pin,
) -> Response {
  database.write(request, caller, (state, tx) => {
    found = state.as_member(tx, group).find_run(state, run)
    var checkpoint = found.stored_checkpoint(state, step)
    checkpoint.is_pinned = pin.is_pinned
    found.put_checkpoint(edit state, step, checkpoint)
    http.json_of(200, view_of(step, checkpoint))
  })
}

fn discard(
  caller: SignedIn<Text>,
  request: Request,
  group: Name,
  run: Name,
  step: Step,
) -> Response {
  database.write(request, caller, (state, tx) => {
    found = state.as_lead(tx, group).find_run(state, run)
    http.json_of(200, view_of(step, found.discard_as_bad(edit state, step)))
  })
}
