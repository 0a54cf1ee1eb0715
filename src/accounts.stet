// Accounts. Nobody signs up by themselves: an administrator adds each registrar and notary.
import error
import json { Json }
import server/account
import server/http { Anyone, NoLimit, Request, Response, SignedIn, Staff }
import server/members
import server/verbs { Verbs }
import ./access { Role }
import ./paging { Page, PageRequest }
import ./state { database }

pub fn add_routes(edit router: http.Router<Text>) {
  router.write("POST /logout", log_out)
  router.read("GET /members", list)
  router.write("POST /members/:id/disable", disable)
  router.write("POST /members/:id/enable", enable)

  // These hash a password, so they get a longer time limit.
  router.with(members.slow, group => {
    group.write("POST /login", log_in)
    group.write("POST /password", change_password)
    group.write("POST /members", add)
  })
}

// Adds the administrator whom the server's settings name, above all the others, unless that name
// has been used before.
pub fn add_administrator() {
  rank = access.next_administrator_rank(database.members().list().items.map(member => member.role))
  members.add_admin_from_env("ADMIN_NAME", "ADMIN_PASSWORD", database, rank)
}

// server/members limits the rate of logins itself.
fn log_in(_: Anyone<NoLimit>, request: Request) -> Response {
  members.log_in_by_name(request, database)
}

fn log_out(caller: SignedIn<Text>, request: Request) -> Response {
  members.log_out(request, caller, database)
}

data PasswordChange is Json { old_password: account.Password, new_password: account.Password }

fn change_password(caller: SignedIn<Text>, request: Request, body: PasswordChange) -> Response {
  members.new_password(
    request,
    caller,
    body.old_password,
    body.new_password,
    database,
    (_, member) => { http.json_of(200, view(member)) },
  )
}

data MemberView is Json { id: Text, name: Text, role: Role, disabled: Bool }

fn view(member: members.Member) -> MemberView {
  MemberView {
    id: member.id,
    name: member.name,
    role: Role.of_rank(member.role),
    disabled: member.disabled,
  }
}

fn list(_: Staff<Text>, wanted: PageRequest) -> Page<MemberView> {
  page = database.members().list(wanted.from, wanted.limit)
  Page { items: page.items.map(member => view(member)), next: page.next }
}

data NewMember is Json { name: Text, password: Text, role: Role }

fn add(admin: Staff<Text>, request: Request, new: NewMember) -> Response {
  // A new administrator outranks all the others, so a stolen session mustn't be able to add one.
  if new.role == :administrator {
    fail error.bad_request("an administrator is added by the server's settings", code: "bad_role")
  }

  password = members.hash_password(new.password, database)
  database.write(request, admin, (_, tx) => {
    member = members.add_account(edit tx, new.name, password, database)
    members.set_role(edit tx, member.id, new.role.rank, members.as_staff(admin), database)
    http.json_of(201, MemberView {
      id: member.id,
      name: member.name,
      role: new.role,
      disabled: false,
    })
  })
}

fn disable(admin: Staff<Text>, request: Request, id: Str) -> Response {
  database.write(request, admin, (_, tx) => {
    members.disable(edit tx, id, members.as_staff(admin), database)
    http.empty(204)
  })
}

fn enable(admin: Staff<Text>, request: Request, id: Str) -> Response {
  database.write(request, admin, (_, tx) => {
    members.enable(edit tx, id, members.as_staff(admin), database)
    http.empty(204)
  })
}
