// Scenes in which an engineer asks for a step.
import server/scenarios
import ../main { with_server }
import ./helpers {
  ask_for, branch, fill_wing, flap, set_budget, set_up_wing, seven_even_steps, ten_bytes, upload,
  wing,
}

test "any step leads to the nearest earlier checkpoint, with the cost of catching up"
    with scenarios {
  with_server(() => {
    (ann, eve) = set_up_wing()
    expect eve.get("{wing}/steps/0").status() == 404
    fill_wing(eve, seven_even_steps)
    expect ask_for(eve, "wing", 500) == ("wing", 500, 0)
    set_budget(ann, wing, 30)
    expect ask_for(eve, "wing", 500) == ("wing", 300, 120)
    expect eve.get("{wing}/steps/500").json_at("is_exact") == "true"
    expect ask_for(eve, "wing", 700) == ("wing", 600, 60)

    between = eve.get("{wing}/steps/550")
    expect between.int_at("recompute_steps") == 250 and between.int_at("recompute_seconds") == 150
    expect between.json_at("is_exact") == "false"
    expect eve.get(between.text_at("checkpoint.path")).body == ten_bytes(300)
  })
}

test "a branch resumes from its ancestors, but never from past where it left them" with scenarios {
  with_server(() => {
    (_, eve) = set_up_wing(seven_even_steps)
    expect branch(eve, "flap", "wing", 200).status() == 201
    expect eve.get("/groups/aero/runs/flap/steps/350").json_at("recompute_seconds") == "null"
    expect upload(eve, flap, 400, 520, "flap").status() == 201
    expect branch(eve, "slat", "flap", 400).status() == 201

    run = each("flap", "slat")
    expect ask_for(eve, run, 150) == ("wing", 100, 30)
    expect ask_for(eve, run, 200) == ("wing", 200, 0)
    expect ask_for(eve, run, 350) == ("wing", 200, 300)
    expect ask_for(eve, run, 400) == ("flap", 400, 0)
  })
}
