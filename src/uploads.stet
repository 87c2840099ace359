// Judges an upload, and stores it.
import error
import format
import json { Json }
import ./checkpoints { CheckpointView, view_of }
import ./choice { Choice }
import ./history { Seconds, Step, upload_entry }
import ./room
import ./state { Checkpoint, FoundRun, State }

pub const max_checkpoints_per_run = 100_000

pub data UploadView {
  checkpoint: format.Flat<CheckpointView>,
  discarded: List<Step> = [],
  worst_recompute_seconds: Int? = none,
}

pub UploadView is Json { writes_null = true }

pub fn store(edit state: State, run: FoundRun, step: Step, checkpoint: Checkpoint) -> UploadView {
  // The reply lists just the files that went, and shows the figure of the choice that they went by.
  claim if succeeds {
    state.has_stored(old state, step, checkpoint, result.discarded)
  }

  claim if succeeds and not result.discarded.is_empty() {
    any chosen: Choice {
      (old state).may_thin_for(
        run.key,
        upload_entry(step, checkpoint.compute_seconds, checkpoint.bytes()),
        chosen,
      )
        and result.discarded == chosen.discard
        and result.worst_recompute_seconds == chosen.worst_recompute_seconds
    }
  }

  // `upload` has just checked this, but the proofs of the store's rules don't see that.
  check_upload(state, run, step, checkpoint.compute_seconds)

  if checkpoint.file is some(file) and run.is_bad_file(state, step, file) {
    fail error.conflict("A lead discarded that file from that step.", code: "discarded_file")
  }

  // A job that failed to write its file mustn't leave a last checkpoint that can't be resumed.
  error.check(checkpoint.bytes() > 0, "A checkpoint can't be empty.", code: "empty")

  view = format.Flat(view_of(step, checkpoint))
  choice = room.thinning_for(
    state,
    run,
    step,
    checkpoint.compute_seconds,
    checkpoint.bytes(),
  ) else {
    run.put_checkpoint(edit state, step, checkpoint)
    return UploadView { checkpoint: view }
  }

  run.put_and_thin(edit state, step, checkpoint, choice)
  UploadView {
    checkpoint: view,
    discarded: choice.discard,
    worst_recompute_seconds: choice.worst_recompute_seconds,
  }
}

// Fails unless the run can take a checkpoint with this step and computing time.
pub fn check_upload(state: State, run: FoundRun, step: Step, compute_seconds: Seconds) {
  if run.checkpoint(state, step) is some(earlier) {
    if earlier.file is not none {
      fail error.conflict("That step is already stored.", code: "already_stored")
    }

    // A discarded step has been recomputed. It keeps its time, which its neighbors' count on from.
    if compute_seconds == earlier.compute_seconds { return }
    fail error.conflict(
      "That step was first reached after {earlier.compute_seconds} seconds.",
      code: "time_differs",
    )
  }

  if run.checkpoint_count(state) >= max_checkpoints_per_run {
    fail error.conflict(
      "A run can have {max_checkpoints_per_run} checkpoints.",
      code: "too_many_checkpoints",
    )
  }

  if not run.is_in_order(state, step, compute_seconds) {
    fail error.conflict(
      "Computing time can't go back, and a branch's steps come after its origin.",
      code: "out_of_order",
    )
  }
}
