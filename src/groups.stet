// The routes for groups and their members.
import error
import json { Json }
import server/http { Created, Reply, Request, Response, SignedIn, Staff }
import server/saved_state { Tx }
import server/verbs { Verbs }
import ./state { database, Membership, Name, Role, State }

pub fn add_routes(edit router: http.Router<Text>) {
  router.write("POST /groups", create)
  router.read("GET /groups/:group/members", list_members)
  router.write("PUT /groups/:group/members/:name", set_role)
  router.write("DELETE /groups/:group/members/:name", remove_member)
}

data NewGroup is Json { name: Name, lead: Text }

// Only an admin may do this, since a group can store a great deal and anyone can sign up.
fn create(admin: Staff<Text>, request: Request, new: NewGroup) -> Response {
  database.write(request, admin, (state, tx) => {
    state.check_name_is_free(admin, new.name)
    state.found_group(admin, new.name, member_id(tx, new.lead))
    Created(new).respond()
  })
}

fn member_id(tx: Tx, name: Str) -> Text {
  member = tx.members.by_name(name) else fail error.not_found("Nobody has that name.")
  member.id
}

data MemberView is Json { name: Text, role: Role }
data MemberList is Json { members: List<MemberView> }

fn list_members(caller: SignedIn<Text>, request: Request, group: Name) -> MemberList {
  roles = database.read(request, state => state.as_reader(caller, group).roles(state))

  accounts = database.members()
  members = roles.map(((id, role)) => {
    account = accounts.get(id) else panic("accounts are never removed")
    MemberView { name: account.name, role }
  })

  MemberList { members: members.sorted_by(member => member.name[..]) }
}

data NewRole is Json { role: Role }

fn set_role(
  caller: SignedIn<Text>,
  request: Request,
  group: Name,
  name: Str,
  new: NewRole,
) -> Response {
  database.write(request, caller, (state, tx) => {
    membership = state.as_lead(tx, group)
    membership.set_role(edit state, member_id(tx, name), new.role)
    check_has_lead(state, membership)
    http.empty(204)
  })
}

fn remove_member(caller: SignedIn<Text>, request: Request, group: Name, name: Str) -> Response {
  database.write(request, caller, (state, tx) => {
    membership = state.as_lead(tx, group)
    id = member_id(tx, name)
    if membership.role_of(state, id) is none { fail error.not_found("They aren't in the group.") }

    membership.remove_member(edit state, id)
    check_has_lead(state, membership)
    tx.withhold_stored_responses(id)
    http.empty(204)
  })
}

fn check_has_lead(state: State, membership: Membership) {
  if not membership.has_lead(state) {
    fail error.conflict("A group needs a lead.", code: "last_lead")
  }
}
