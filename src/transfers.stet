// The routes that upload and download a checkpoint's file. A transfer can last for days, so each
// keeps asking whether it has a reason to stop, and answers with that reason if it's cut off.
import error
import server/attachments
import server/http { Created, Reply, Request, SignedIn }
import server/rules
import server/verbs { Verbs }
import ./accounts
import ./history { Seconds, Step }
import ./proposals
import ./state { database, Name, was_discarded }
import ./uploads { Body, Sender, Upload }

const max_file_bytes = 1 << 40
const check_interval = 1s

pub fn add_routes(edit router: http.Router<Text>) {
  router.with(accounts.open_to_keys, jobs => {
    jobs.stream("GET /groups/:group/runs/:run/checkpoints/:step", download)
    jobs.with(http.Options { max_body: max_file_bytes, stream_body: true }, uploads => {
      uploads.with(proposals.thinning_limits, slow => {
        slow.write_stream("PUT /groups/:group/runs/:run/checkpoints/:step", upload)
      })
    })
  })
}

// ## Uploads

// When `abort_unless` cuts off a write, it can't tell whether anything was saved. So it fails with
// 504, the library's status for an unknown outcome.
const cut_off_status = 504

data Progress is http.Query { compute_seconds: Seconds }

fn upload(
  caller: SignedIn<Text>,
  edit out: http.Stream,
  request: Request,
  group: Name,
  run: Name,
  step: Step,
  progress: Progress,
) {
  sender: Sender = if reason_to_stop_upload(caller, group) is none { :member } else { :outsider }
  sent = Upload { sender, group, run, step, compute_seconds: progress.compute_seconds }
  out.abort_unless(
    check_interval,
    // An outsider is left to get their 404, or a 409 if they're repeating a stored upload.
    () => sender is :outsider or reason_to_stop_upload(caller, group) is none,
    stream => receive(caller, edit stream, request, sent),
  ) catch e {
    if e.status == cut_off_status and reason_to_stop_upload(caller, group) is some(reason) {
      fail reason
    }

    fail e
  }
}

// An upload has to stop once its sender has left the group.
fn reason_to_stop_upload(caller: SignedIn<Text>, group: Name) -> error.Error? {
  _ = database.state().as_reader(caller, group) catch refusal { return refusal }
  none
}

fn receive(caller: SignedIn<Text>, edit out: http.Stream, request: Request, sent: Upload) {
  body: Body = match request.header("content-length")?.to_int() {
    some(bytes) => :declared_size(bytes)
    none => :unknown_size
  }

  attachments.receive(
    request,
    rules.caller(caller),
    database.upload_folder(),
    max_file_bytes,
    edit out,
    database,
    // This runs both before and after the body is read, and returns whose quota to charge.
    (state, tx) => {
      _ = sent.judge(state, tx, body)
      sent.group
    },
    (state, tx, file) => Created(sent.store(edit state, tx, file)).respond(),
  )
}

// ## Downloads

fn download(
  caller: SignedIn<Text>,
  edit out: http.Stream,
  request: Request,
  group: Name,
  run: Name,
  step: Step,
) {
  file = stored_file(caller, request, group, run, step)
  name = "{run}-{step}.checkpoint"
  out.abort_unless(
    check_interval,
    () => reason_to_stop_download(caller, group, run, step, file) is none,
    stream => {
      attachments.send(
        request,
        database.upload_folder(),
        file,
        "application/octet-stream",
        name,
        edit stream,
      )
    },
  ) catch e {
    if reason_to_stop_download(caller, group, run, step, file) is some(reason) { fail reason }

    // If the file was thinned before it could be opened, a second look fails with 410.
    if e.status == 503 { _ = stored_file(caller, request, group, run, step) }
    fail e
  }
}

fn stored_file(
  caller: SignedIn<Text>,
  request: Request,
  group: Name,
  run: Name,
  step: Step,
) -> attachments.File {
  database.read(request, state => {
    found = state.as_reader(caller, group).find_run(state, run)
    error.found(found.stored_checkpoint(state, step).file)
  })
}

// A download has to stop once its reader has left the group, or a lead has discarded its file. That
// goes by the file that's being sent, and not by what the step holds now.
fn reason_to_stop_download(
  caller: SignedIn<Text>,
  group: Name,
  run: Name,
  step: Step,
  file: attachments.File,
) -> error.Error? {
  state = database.state()
  found = state.as_reader(caller, group).find_run(state, run) catch refusal { return refusal }
  if found.is_bad_file(state, step, file) { was_discarded() } else { none }
}
