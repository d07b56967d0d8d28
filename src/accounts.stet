// Accounts, and logging in and out. Nobody joins by themselves: an admin adds each person.
import error
import json { Json }
import server/account { Password }
import server/http { Anyone, Created, NoLimit, Reply, Request, Response }
import server/members { Member }
import server/verbs { Verbs }
import ./access { Admin, Crew, Role }
import ./state { database }

pub fn add_routes(edit router: http.Router<Text>) {
  router.write("POST /logout", log_out)
  router.read("GET /members", list)
  router.write("PUT /members/:name", set_access)

  // These hash a password, so they get a longer time limit.
  router.with(members.slow, group => {
    group.write("POST /login", log_in)
    group.write("POST /members", add)
    group.write("PUT /me/password", change_password)
  })
}

// server/members limits the rate of this itself.
fn log_in(_: Anyone<NoLimit>, request: Request) -> Response {
  members.log_in_by_name(request, database)
}

fn log_out(caller: Crew, request: Request) -> Response {
  members.log_out(request, caller, database)
}

data MemberView is Json { name: Text, role: Role, disabled: Bool }
data MemberList is Json { members: List<MemberView> }

fn view(member: Member) -> MemberView {
  MemberView { name: member.name, role: access.role_of(member.role), disabled: member.disabled }
}

fn list(_: Admin) -> MemberList {
  MemberList { members: database.members().list().items.map(view) }
}

// The admins come from the server's settings.
type GivenRole = Role where it is not :admin, "must be crew or forester"

// The admin chooses a first password, which its owner should then change.
data NewMember is Json { name: Text, password: Text, role: GivenRole }

fn add(admin: Admin, request: Request, new: NewMember) -> Response {
  hash = members.hash_password(new.password, database)
  database.write(request, admin, (_, tx) => {
    member = members.add_account(edit tx, new.name, hash, database)
    members.set_role(edit tx, member.id, new.role.rank, members.as_staff(admin), database)
    Created(MemberView { name: member.name, role: new.role, disabled: false }).respond()
  })
}

data Access is Json { role: GivenRole, disabled: Bool }

// An account is disabled and never removed, so a name in a report always means the same person.
fn set_access(admin: Admin, request: Request, name: Str, wanted: Access) -> Response {
  database.write(request, admin, (_, tx) => {
    member = error.found(tx.members.by_name(name))
    permission = members.as_staff(admin)
    members.set_role(edit tx, member.id, wanted.role.rank, permission, database)
    if wanted.disabled {
      members.disable(edit tx, member.id, permission, database)
    } else {
      members.enable(edit tx, member.id, permission, database)
    }

    http.json_of(200, MemberView {
      name: member.name,
      role: wanted.role,
      disabled: wanted.disabled,
    })
  })
}

data PasswordChange is Json { old_password: Password, password: Password }

// This ends all of the caller's sessions, and its response has a new token.
fn change_password(caller: Crew, request: Request, change: PasswordChange) -> Response {
  members.new_password(
    request,
    caller,
    change.old_password,
    change.password,
    database,
    (_, member) => { http.json_of(200, view(member)) },
  )
}
