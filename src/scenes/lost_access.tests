// Scenes in which a member is removed, or their key is revoked. The scripts test/lost_access.py and
// test/removed_upload.py cover their open downloads, and the disk that their uploads took.
import server/scenarios { wait, write_bytes }
import ../main { with_quota, with_server }
import ./helpers {
  begin_upload, create_key, five_steps, job_with, listed_files, refusal_in, remove_member,
  revoke_key, send, set_role, set_up_wing, sign_up, upload, upload_step, wing, wing_as_shown,
  with_half_an_upload,
}

test "a key stops working once it's revoked, or its maker leaves the group" with scenarios {
  with_server(() => {
    (ann, eve) = set_up_wing()
    job = job_with(create_key(eve, "eve"))
    expect upload(job, wing, 1, 1, "a").status() == 201
    remove_member(ann, "eve")
    expect upload(job, wing, 2, 2, "a").status() == 404
    revoke_key(eve)
    expect upload(job, wing, 2, 2, "a").status() == 401
  })
}

test "a key works again once its maker is added back" with scenarios {
  with_server(() => {
    (ann, _) = set_up_wing(five_steps)
    bo = sign_up("bo")
    set_role(ann, "bo", "engineer")
    job = job_with(create_key(bo, "bo"))
    remove_member(ann, "bo")
    expect upload_step(job, 50, 450).status() == 404
    set_role(ann, "bo", "engineer")
    expect upload_step(job, 50, 450).status() == 201
  })
}

test "a removed member's retry of an upload is told that it was done" with scenarios {
  with_server(() => {
    (ann, eve) = set_up_wing()
    retrying = eve.with_header("idempotency-key", "step-0")
    expect upload_step(retrying, 0, 0).status() == 201
    remove_member(ann, "eve")
    expect refusal_in(upload_step(retrying, 0, 0)) == (409, "already_done")
  })
}

// ## Uploads that are still open

// Sends a piece of an upload every second for this long. Returns false once the server has ended
// it.
fn goes_on(seconds: Int, piece: Str) -> Bool {
  for _ in 0..seconds {
    reply = write_bytes("job", piece, 1s)
    if reply.is_closed() or not reply.bytes().is_empty() {
      expect not reply.bytes().starts_with("HTTP/1.1 2")
      return false
    }
  }

  true
}

test "any upload goes on while its sender is a member, and ends once they're removed"
    with scenarios {
  with_server(() => {
    (ann, eve) = set_up_wing(five_steps)
    key = create_key(eve, "eve")
    (size_header, piece) =
      each(("content-length: 1000", "a"), ("transfer-encoding: chunked", "1\r\na\r\n"))

    // A repeat's body is read too, to compare it with the first.
    if each(false, true) {
      first = job_with(key).with_header("idempotency-key", "step-45")
      expect upload(first, wing, 45, 400, "a".repeat(1_000)).status() == 201
    }

    shown = wing_as_shown(ann)
    expect begin_upload(key, "idempotency-key: step-45\r\n{size_header}", step: 45) == ""
    set_role(ann, "eve", "lead")
    expect goes_on(each(1, 40), piece)
    remove_member(ann, "eve")
    expect not goes_on(4, each(piece, ""))
    expect wing_as_shown(ann) == shown
  })
}

test "a removed member's open upload gives back the group's quota" with scenarios {
  with_quota(100_000_000, () => {
    (ann, eve) = set_up_wing(five_steps)
    key = create_key(eve, "eve")
    expect begin_upload(key, "content-length: 100000000", step: 45) == "" and send("a") == ""
    remove_member(ann, "eve")
    wait(5s)
    expect upload_step(ann, 50, 450).status() == 201
    expect send("").starts_with("HTTP/1.1 404")
    expect ann.get("{wing}/checkpoints/45").status() == 404
    expect upload_step(job_with(key), 45, 400).status() == 404
  })
}

test "an upload whose job loses access partway discards nothing" with scenarios {
  with_half_an_upload((ann, eve) => {
    if each(true, false) {
      remove_member(ann, "eve")
      expect send("67890").starts_with("HTTP/1.1 404")
    } else {
      revoke_key(eve)
      expect send("67890").starts_with("HTTP/1.1 401")
    }

    expect listed_files(ann) == [0, 10, 20, 30]
  })
}
