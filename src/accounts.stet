// Accounts. Nobody signs up alone: a supervisor adds each member, and disables those who leave.
import json { Json }
import settings
import server/account
import server/http { Anyone, Created, NoLimit, Reply, Request, Response, SignedIn, Staff }
import server/members
import server/verbs { Verbs }
import ./state { database }

pub table Role | rank: Int {
  carrier      | 0
  supervisor   | 1
}

pub fn add_supervisor_from_settings() {
  everyone = database.members()
  is_known = settings.text("SUPERVISOR_NAME") is some(name) and everyone.by_name(name) is not none

  // A known name is never added again, but the library warns if its member is below this rank.
  role = if is_known { Role.supervisor.rank } else { rank_above(everyone.list().items) }
  members.add_admin_from_env("SUPERVISOR_NAME", "SUPERVISOR_PASSWORD", database, role: role)
}

// A member can disable just those of a lower rank. This one is above everyone so far, and above any
// that `POST /members` gives.
fn rank_above(existing: [members.Member]) -> Int {
  claim every member in existing { result > member.role }
  claim every role: Role { result > role.rank }

  highest = existing.map(member => member.role).max() else Role.supervisor.rank
  max(highest, Role.supervisor.rank) + 1
}

pub fn add_routes(edit router: http.Router<Text>) {
  router.write("POST /logout", log_out)
  router.read("GET /members", list_members)
  router.write("POST /members/:id/disable", disable_member)

  // These hash a password, so they get a longer time limit.
  router.with(members.slow, group => {
    group.write("POST /login", log_in)
    group.write("POST /password", change_password)
    group.with(http.Options { sensitive: true }, inner => inner.write("POST /members", add_member))
  })
}

// server/members limits wrong guesses itself.
fn log_in(_: Anyone<NoLimit>, request: Request) -> Response {
  members.log_in_by_name(request, database)
}

fn log_out(caller: SignedIn<Text>, request: Request) -> Response {
  members.log_out(request, caller, database)
}

data PasswordChange is Json { password: account.Password, new_password: account.Password }

fn change_password(caller: SignedIn<Text>, request: Request, form: PasswordChange) -> Response {
  members.new_password(request, caller, form.password, form.new_password, database, (_, member) => {
    http.json_of(200, member_reply(member))
  })
}

data MemberReply is Json { id: Text, name: Text, role: Role, is_disabled: Bool }
data MembersReply is Json { members: List<MemberReply> }

fn member_reply(member: members.Member) -> MemberReply {
  role: Role = if member.role >= Role.supervisor.rank { :supervisor } else { :carrier }
  MemberReply { id: member.id, name: member.name, role, is_disabled: member.disabled }
}

fn list_members(_: Staff<Text>) -> MembersReply {
  MembersReply { members: database.members().list().items.map(member_reply) }
}

data NewMember is Json { name: Text, password: Text, role: Role }

fn add_member(caller: Staff<Text>, request: Request, new: NewMember) -> Response {
  password = members.hash_password(new.password, database)
  database.write(request, caller, (_, tx) => {
    id = members.add_account(edit tx, new.name, password, database).id
    members.set_role(edit tx, id, new.role.rank, members.as_staff(caller), database)
    Created(MemberReply { id, name: new.name, role: new.role, is_disabled: false }).respond()
  })
}

// What the member mapped stays on the map.
fn disable_member(caller: Staff<Text>, request: Request, id: Str) -> Response {
  database.write(request, caller, (_, tx) => {
    members.disable(edit tx, id, members.as_staff(caller), database)
    http.empty(204)
  })
}
