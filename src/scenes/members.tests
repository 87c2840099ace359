// Scenes about accounts, keys, groups and their members.
import json
import tasks
import server/scenarios { Reply, anonymous, as_user, kill, start }
import ../main { with_server }
import ./helpers {
  accept, ask_for, create_group, create_key, downloadable, fill_wing, job_with, log_in, propose,
  refusal_in, remove_member, set_pin, set_role, set_up_aero, set_up_wing, seven_even_steps, sign_up,
  wing,
}

// ## Accounts and keys

fn join_as(name: Str) -> Reply {
  anonymous()
    .post("/join", json.object().put("name", name).put("password", "a long password").finish())
}

test "an email address is refused as a name, and gets no account" with scenarios {
  with_server(() => {
    expect refusal_in(join_as("bo@example.com")) == (400, "email_name")
    login = `{"name":"bo@example.com","password":"a long password"}`
    expect anonymous().post("/login", login).status() == 401
  })
}

test "any name that gets an account can be added to a group and removed" with scenarios {
  set_time_limit(120s)

  marks = ` !"#$%&'()*+,-./:;<=>?@[\]^_{|}~Aé名`.char_list()
  with_server(() => {
    (ann, _) = set_up_aero()
    for mark in marks {
      for name in ["{mark}", "{mark}bo", "bo{mark}", "bo{mark}example.com"] {
        joined = join_as(name)
        if joined.status() == 400 and mark is not 'A' | 'é' | '名' { continue }

        (user, member) =
          (as_user(name).with_login(joined), "/groups/aero/members/{name.percent_encode()}")
        expect ann.put(member, `{"role":"engineer"}`).status() == 204
        expect user.get("/groups/aero/runs").status() == 200
        expect ann.delete(member).status() == 204
        expect user.get("/groups/aero/runs").status() == 404
      }
    }
  })
}

test "a job's key uploads and resumes, but can't pin or thin" with scenarios {
  with_server(() => {
    (ann, _) = set_up_wing()
    expect ann.post("/keys", `{"label":"solver","password":"a wrong one"}`).status() == 403
    job = job_with(create_key(ann, "ann"))
    fill_wing(job, seven_even_steps)
    expect ask_for(job, "wing", 150) == ("wing", 100, 30)
    expect downloadable(job, seven_even_steps).size == 7
    expect set_pin(job, wing, 100, false).status() == 401
    expect propose(job, wing, 20).status() == 401
    expect accept(job, wing, propose(ann, wing, 20)).status() == 401
  })
}

// ## Groups

test "only an admin creates a group, and its name stays taken after a crash" with scenarios {
  with_server(() => {
    (admin, ann) = (log_in("root"), sign_up("ann"))
    expect create_group(ann, "aero", "ann").status() == 403
    expect create_group(admin, "aero", "nobody").status() == 404
    for name in ["", "..", "a/b", "Aero", "a".repeat(101)] {
      expect create_group(admin, name, "ann").status() == 400
    }

    expect create_group(admin, "aero", "ann").status() == 201
    kill()
    start([])
    expect refusal_in(create_group(admin, "aero", "root")) == (409, "taken")
  })
}

test "a lead adds and removes members, but can't leave the group without a lead" with scenarios {
  with_server(() => {
    (ann, eve) = set_up_aero()
    expect eve.get("/groups/aero/members").json_at("members")
      == `[{"name":"ann","role":"lead"},{"name":"eve","role":"engineer"}]`
    expect log_in("root").get("/groups/aero/members").status() == 404
    expect eve.put("/groups/aero/members/eve", `{"role":"lead"}`).status() == 403
    expect refusal_in(ann.put("/groups/aero/members/ann", `{"role":"engineer"}`))
      == (409, "last_lead")
    expect refusal_in(ann.delete("/groups/aero/members/ann")) == (409, "last_lead")
    remove_member(ann, "eve")
    expect eve.get("/groups/aero/members").status() == 404
  })
}

test "when two leads remove each other at once, one stays" with scenarios {
  with_server(() => {
    (ann, eve) = set_up_aero()
    set_role(ann, "eve", "lead")
    statuses = simulate(only: [], () => tasks.map_index(2, i => {
      (lead, other) = if i == 0 { (ann, "eve") } else { (eve, "ann") }
      lead.delete("/groups/aero/members/{other}").status()
    }))

    expect statuses.sorted() == [204, 404]
  })
}
