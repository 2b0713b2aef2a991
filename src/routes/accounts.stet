// Planners' accounts. Nobody signs up: the administrator comes from the settings and adds the rest.
import json { Json }
import server/account
import server/http { Anyone, Created, NoLimit, Reply, Request, Response, SignedIn, Staff }
import server/members { Member }
import server/verbs { Verbs }
import /src/state { database }
import ./common/query_names

pub const admin_role = 1

pub fn add_routes(edit router: http.Router<Text>) {
  router.write("POST /logout", log_out)
  router.read("GET /planners", list)
  router.write("DELETE /planners/:id", remove)

  // These hash a password, so they get a longer time limit.
  router.with(members.slow, group => {
    group.write("POST /login", log_in)
    group.write("PUT /me/password", change_password)
    group.write("POST /planners", add)
  })
}

// server/members limits guessing itself.
fn log_in(_: Anyone<NoLimit>, request: Request) -> Response {
  query_names.check(request, takes: [])
  members.log_in_by_name(request, database)
}

fn log_out(caller: SignedIn<Text>, request: Request) -> Response {
  query_names.check(request, takes: [])
  members.log_out(request, caller, database)
}

data Passwords is Json { old_password: account.Password, new_password: account.Password }

fn change_password(caller: SignedIn<Text>, request: Request, sent: Passwords) -> Response {
  query_names.check(request, takes: [])
  members.new_password(
    request,
    caller,
    sent.old_password,
    sent.new_password,
    database,
    (_, member) => { member.to_response() },
  )
}

data Planner is Json { id: Text, name: Text, is_admin: Bool }
data Planners is Json { planners: List<Planner> }

fn Planner.of(member: Member) -> Planner {
  Planner { id: member.id, name: member.name, is_admin: member.role >= admin_role }
}

fn list(_: SignedIn<Text>, request: Request) -> Planners {
  query_names.check(request, takes: [])
  Planners { planners: database.members().list().items.map(member => Planner.of(member)) }
}

data NewPlanner is Json { name: Text, password: Text }

fn add(admin: Staff<Text>, request: Request, new: NewPlanner) -> Response {
  query_names.check(request, takes: [])
  password = members.hash_password(new.password, database)
  database.write(request, admin, (_, tx) => {
    member = members.add_account(edit tx, new.name, password, database)
    Created(Planner.of(member.to_member())).respond()
  })
}

// What a planner saved belongs to the city, so it stays.
fn remove(admin: Staff<Text>, request: Request, id: Str) -> Response {
  query_names.check(request, takes: [])
  database.write(request, admin, (_, tx) => {
    members.remove_account(edit tx, id, members.as_staff(admin), database)
    http.empty(204)
  })
}
