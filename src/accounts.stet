// Logging in, and the agents' accounts. Nobody can sign themselves up: a coordinator adds them.
import json { Json }
import server/account { Password }
import server/http { Anyone, NoLimit, Request, Response, SignedIn, Staff }
import server/members { Member }
import server/verbs { Verbs }
import ./state { database }

pub fn add_routes(edit router: http.Router<Text>) {
  router.write("POST /logout", log_out)
  router.read("GET /agents", list_agents)
  router.write("DELETE /agents/:id", disable_agent)

  // These hash a password, so they get a longer time limit.
  router.with(members.slow, group => {
    group.write("POST /login", log_in)
    group.write("PUT /password", change_password)
    group.write("POST /agents", add_agent)
  })
}

// server/members limits the rate of logins itself.
fn log_in(_: Anyone<NoLimit>, request: Request) -> Response {
  members.log_in_by_name(request, database)
}

fn log_out(caller: SignedIn<Text>, request: Request) -> Response {
  members.log_out(request, caller, database)
}

data PasswordChange is Json { old_password: Password, password: Password }

fn change_password(caller: SignedIn<Text>, request: Request, change: PasswordChange) -> Response {
  members.new_password(
    request,
    caller,
    change.old_password,
    change.password,
    database,
    (_, member) => member.to_response(),
  )
}

data NewAgent is Json { name: Text, password: Text }

fn add_agent(coordinator: Staff<Text>, request: Request, new: NewAgent) -> Response {
  hash = members.hash_password(new.password, database)
  database.write(request, coordinator, (_, tx) => {
    members.add_account(edit tx, new.name, hash, database).to_member().to_response(201)
  })
}

data Agents is Json { agents: List<Member> }

fn list_agents(_: Staff<Text>) -> Agents { Agents { agents: database.members().list().items } }

// Their listings stay, and go on being exported.
fn disable_agent(coordinator: Staff<Text>, request: Request, id: Str) -> Response {
  database.write(request, coordinator, (_, tx) => {
    members.disable(edit tx, id, members.as_staff(coordinator), database)
    http.empty(204)
  })
}
