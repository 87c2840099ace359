// Scenes about a group's quota. What a removed member gives back is in lost_access.tests.
import server/scenarios
import ../main { with_quota }
import ./helpers {
  discard, displaced_by, five_steps, four_steps, listed_files, refusal_in, set_budget, set_limit,
  set_up_wing, upload, upload_step, wing,
}

test "a group can't store more than its quota" with scenarios {
  with_quota(5, () => {
    (_, eve) = set_up_wing()
    expect upload(eve, wing, 1, 1, "12345").status() == 201
    expect refusal_in(upload(eve, wing, 2, 2, "6")) == (403, "over_quota")
  })
}

test "the quota counts what's left after an upload's discards" with scenarios {
  with_quota(40, () => {
    (ann, eve) = set_up_wing(four_steps, budget: 40)
    expect set_limit(ann, wing, 100).status() == 200
    expect displaced_by(upload_step(eve, 40, 400)) == ([20], 30)

    // This would fit the budget once it had thinned the run, but not the quota.
    set_budget(ann, wing, 41)
    expect refusal_in(upload(eve, wing, 50, 450, "a".repeat(11))) == (403, "over_quota")
    expect listed_files(eve) == [0, 10, 30, 40]
    expect displaced_by(upload_step(eve, 50, 450)) == ([40], 100)
  })
}

test "a discard frees its bytes from the group's quota" with scenarios {
  with_quota(50, () => {
    (ann, eve) = set_up_wing(five_steps)
    expect refusal_in(upload_step(eve, 50, 450)) == (403, "over_quota")
    expect discard(ann, wing, 20).status() == 200
    expect upload_step(eve, 50, 450).status() == 201
  })
}
