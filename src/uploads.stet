// Judges an upload, and stores it. `Upload.judge` has the order of its refusals.
import error
import format
import json { Json }
import server/attachments
import server/saved_state { Tx }
import ./checkpoints { CheckpointView, view_of }
import ./choice { Choice }
import ./history { Seconds, Step, upload_entry }
import ./room
import ./state { Checkpoint, FoundRun, Name, not_in_group, State }

pub const max_checkpoints_per_run = 100_000

// Whether an upload's sender was in the group when it began. An outsider's upload is never stored,
// even if they join a moment later, so it takes no quota or disk and needn't be cut off.
pub type Sender = member | outsider

pub data Upload { sender: Sender, group: Name, run: Name, step: Step, compute_seconds: Seconds }

// What's known of an upload's file so far.
pub type Body = unknown_size | declared_size(Int) | received(attachments.File)

// ## Judging

// Fails with the first refusal that the upload has earned. Otherwise, it returns the run, and the
// thinning that would make room if one is known to be needed. An upload is judged before its body
// is read, to save sending a huge file in vain, and again as it's stored.
//
// The library checks the group's quota after each of those: first against a declared size, and then
// against what's left once the file has been stored and others displaced.
pub fn Upload.judge(self, state: State, tx: Tx, body: Body) -> (FoundRun, Choice?) {
  // 1. not_found
  if @sender is :outsider { fail not_in_group() }
  run = state.as_member(tx, @group).find_run(state, @run)

  // 2. already_stored, time_differs, too_many_checkpoints or out_of_order
  check_step(state, run, @step, @compute_seconds)

  // 3. discarded_file or empty. If only the body can tell, then what follows waits for it too.
  bytes = check_file(state, run, @step, body) else return (run, none)

  // 4. over_budget or over_recompute_limit
  thinning = room.thinning_for(state, run, @step, @compute_seconds, bytes)
  (run, thinning)
}

// Fails unless the run can take a checkpoint with this step and computing time.
fn check_step(state: State, run: FoundRun, step: Step, compute_seconds: Seconds) {
  if run.checkpoint(state, step) is some(earlier) {
    if earlier.file is not none {
      fail error.conflict("That step is already stored.", code: "already_stored")
    }

    // A discarded step has been recomputed. It keeps its time, which its neighbors' count on from.
    if compute_seconds == earlier.compute_seconds { return }
    fail error.conflict(
      "That step was first reached after {earlier.compute_seconds} seconds.",
      code: "time_differs",
    )
  }

  if run.checkpoint_count(state) >= max_checkpoints_per_run {
    fail error.conflict(
      "A run can have {max_checkpoints_per_run} checkpoints.",
      code: "too_many_checkpoints",
    )
  }

  if not run.is_in_order(state, step, compute_seconds) {
    fail error.conflict(
      "Computing time can't go back, and a branch's steps come after its origin.",
      code: "out_of_order",
    )
  }
}

// Fails if this step can't take the file. Returns the file's size, or none if it's too soon to
// tell.
fn check_file(state: State, run: FoundRun, step: Step, body: Body) -> Int? {
  match body {
    :unknown_size => none
    :declared_size(bytes) => if run.has_bad_file_of_size(state, step, bytes) { none } else { bytes }
    :received(file) => {
      if run.is_bad_file(state, step, file) {
        fail error.conflict("A lead discarded that file from that step.", code: "discarded_file")
      }

      // A job that failed to write its file mustn't leave a last checkpoint that can't be resumed.
      error.check(file.blob.size > 0, "A checkpoint can't be empty.", code: "empty")
      file.blob.size
    }
  }
}

// ## Storing

pub data UploadView {
  checkpoint: format.Flat<CheckpointView>,
  discarded: List<Step> = [],
  worst_recompute_seconds: Int? = none,
}

pub UploadView is Json { writes_null = true }

pub fn Upload.store(self, edit state: State, tx: Tx, file: attachments.File) -> UploadView {
  spec key = (@group, @run)

  // The reply lists just the files that went, and shows the figure of the choice that they went by.
  claim if succeeds {
    stored = Checkpoint { run: key, compute_seconds: @compute_seconds, file }
    state.has_stored(old state, @step, stored, result.discarded)
  }

  claim if succeeds and not result.discarded.is_empty() {
    any chosen: Choice {
      (old state).may_thin_for(key, upload_entry(@step, @compute_seconds, file.blob.size), chosen)
        and result.discarded == chosen.discard
        and result.worst_recompute_seconds == chosen.worst_recompute_seconds
    }
  }

  (run, thinning) = @judge(state, tx, :received(file))
  checkpoint = Checkpoint { run: run.key, compute_seconds: @compute_seconds, file }
  view = format.Flat(view_of(@step, checkpoint))
  choice = thinning else {
    run.put_checkpoint(edit state, @step, checkpoint)
    return UploadView { checkpoint: view }
  }

  run.put_and_thin(edit state, @step, checkpoint, choice)
  UploadView {
    checkpoint: view,
    discarded: choice.discard,
    worst_recompute_seconds: choice.worst_recompute_seconds,
  }
}
