// The routes that upload and download a checkpoint's file.
import error
import server/attachments
import server/http { Created, Reply, Request, SignedIn }
import server/rules
import server/verbs { Verbs }
import ./accounts
import ./history { Seconds, Step }
import ./proposals
import ./room
import ./state { Checkpoint, database, Name, not_in_group, was_discarded }
import ./uploads { check_upload, store }

const max_file_bytes = 1 << 40

pub fn add_routes(edit router: http.Router<Text>) {
  router.with(accounts.open_to_keys, jobs => {
    jobs.stream("GET /groups/:group/runs/:run/checkpoints/:step", download)
    jobs.with(http.Options { max_body: max_file_bytes, stream_body: true }, uploads => {
      uploads.with(proposals.thinning_limits, slow => {
        slow.write_stream("PUT /groups/:group/runs/:run/checkpoints/:step", upload)
      })
    })
  })
}

data Progress is http.Query { compute_seconds: Seconds }

fn upload(
  caller: SignedIn<Text>,
  edit out: http.Stream,
  request: Request,
  group: Name,
  run: Name,
  step: Step,
  progress: Progress,
) {
  declared_bytes = request.header("content-length")?.to_int()

  // An upload ends when its sender is removed. One that an outsider begins takes no quota or disk,
  // so it's left to get its 404, or its 409 if it's a repeat.
  was_member = is_member(caller, group)
  out.abort_unless(
    1s,
    () => not was_member or is_member(caller, group),
    stream => {
      attachments.receive(
        request,
        rules.caller(caller),
        database.upload_folder(),
        max_file_bytes,
        edit stream,
        database,
        // This runs before the body is read, to save sending a huge file in vain, and again in the
        // change that saves it.
        (state, tx) => {
          // Even if they've just joined, since nothing would end this upload if they left again.
          if not was_member { fail not_in_group() }
          found = state.as_member(tx, group).find_run(state, run)
          check_upload(state, found, step, progress.compute_seconds)

          // A bad file is refused as such even if there's no room, and only its body can tell.
          if declared_bytes is some(bytes) and not found.has_bad_file_of_size(state, step, bytes) {
            _ = room.thinning_for(state, found, step, progress.compute_seconds, bytes)
          }

          group
        },
        (state, tx, file) => {
          found = state.as_member(tx, group).find_run(state, run)
          checkpoint = Checkpoint {
            run: found.key,
            compute_seconds: progress.compute_seconds,
            file,
          }

          Created(store(edit state, found, step, checkpoint)).respond()
        },
      )
    },
  ) catch e {
    // One that was cut off gets the same answer as one that finished just after the removal.
    if e.status == 504 and not is_member(caller, group) { fail not_in_group() }
    fail e
  }
}

fn download(
  caller: SignedIn<Text>,
  edit out: http.Stream,
  request: Request,
  group: Name,
  run: Name,
  step: Step,
) {
  file = stored_file(caller, request, group, run, step)
  name = "{run}-{step}.checkpoint"
  out.abort_unless(
    1s,
    () => refusal_to_send(caller, group, run, step, file) is none,
    stream => {
      attachments.send(
        request,
        database.upload_folder(),
        file,
        "application/octet-stream",
        name,
        edit stream,
      )
    },
  ) catch e {
    if refusal_to_send(caller, group, run, step, file) is some(refusal) { fail refusal }

    // If the file was thinned before it could be opened, a second look fails with 410.
    if e.status == 503 { _ = stored_file(caller, request, group, run, step) }
    fail e
  }
}

fn stored_file(
  caller: SignedIn<Text>,
  request: Request,
  group: Name,
  run: Name,
  step: Step,
) -> attachments.File {
  database.read(request, state => {
    found = state.as_reader(caller, group).find_run(state, run)
    error.found(found.stored_checkpoint(state, step).file)
  })
}

// Why a download that has begun has to stop, if it does. It goes by the file that's being sent, and
// not by what the step holds now.
fn refusal_to_send(
  caller: SignedIn<Text>,
  group: Name,
  run: Name,
  step: Step,
  file: attachments.File,
) -> error.Error? {
  state = database.state()
  found = state.as_reader(caller, group).find_run(state, run) catch refusal { return refusal }
  if found.is_bad_file(state, step, file) { was_discarded() } else { none }
}

fn is_member(caller: SignedIn<Text>, group: Name) -> Bool {
  _ = database.state().as_reader(caller, group) catch _ { return false }
  true
}
