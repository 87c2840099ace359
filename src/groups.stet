// The routes for groups and their members.
import error
import json { Json }
import server/http { Created, Reply, Request, Response, Staff }
import server/verbs { Verbs }
import ./state { database, Name }

pub fn add_routes(edit router: http.Router<Text>) { router.write("POST /groups", create) }

data NewGroup is Json { name: Name, lead: Text }

// Only an admin may do this, since a group can store a great deal and anyone can sign up.
fn create(admin: Staff<Text>, request: Request, new: NewGroup) -> Response {
  database.write(request, admin, (state, tx) => {
    if state.has_group(new.name) { fail error.conflict("That name is taken.", code: "taken") }
    lead = tx.members.by_name(new.lead) else fail error.not_found("Nobody has that name.")
    state.roles.insert((new.name, lead.id), :lead)
    Created(new).respond()
  })
}
