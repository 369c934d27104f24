// Logging in and out, and the administrator's routes for accounts. Nobody can sign themselves up.
import json { Json }
import server/account { Password }
import server/http { Anyone, Created, NoLimit, Reply, Request, Response, SignedIn, Staff }
import server/members
import server/verbs { Verbs }
import ./access { Role }
import ./state { database }

pub fn add_routes(edit router: http.Router<Text>) {
  router.write("POST /logout", log_out)
  router.read("GET /accounts", list)
  router.write("DELETE /accounts/:id", remove)

  // These hash a password, so they get a longer time limit.
  router.with(members.slow, group => {
    group.write("POST /login", log_in)
    group.write("POST /password", change_password)
    group.write("POST /accounts", add)
  })
}

data Account is Json { id: Text, name: Text, role: Role }

fn account_of(member: members.Member) -> Account {
  Account { id: member.id, name: member.name, role: access.role_with_number(member.role) }
}

// server/members limits the rate of guesses itself.
fn log_in(_: Anyone<NoLimit>, request: Request) -> Response {
  login = members.login_in(request, "name")
  members.log_in(request, login, database, (_, member) => http.json_of(200, account_of(member)))
}

fn log_out(caller: SignedIn<Text>, request: Request) -> Response {
  members.log_out(request, caller, database)
}

data PasswordChange is Json { old_password: Password, new_password: Password }

// This ends all of the caller's sessions, and responds with a new token.
fn change_password(caller: SignedIn<Text>, request: Request, change: PasswordChange) -> Response {
  members.new_password(
    request,
    caller,
    change.old_password,
    change.new_password,
    database,
    (_, member) => { http.json_of(200, account_of(member)) },
  )
}

data AccountList is Json { accounts: List<Account> }

fn list(_: Staff<Text>) -> AccountList {
  AccountList { accounts: database.members().list().items.map(account_of) }
}

type WorkingRole = Role where it is not :administrator, "must be operator or contracts"
data NewAccount is Json { name: Text, password: Text, role: WorkingRole }

fn add(caller: Staff<Text>, request: Request, new: NewAccount) -> Response {
  password = members.hash_password(new.password, database)
  database.write(request, caller, (_, tx) => {
    member = members.add_account(edit tx, new.name, password, database)
    members.set_role(edit tx, member.id, new.role.number, members.as_staff(caller), database)
    Created(Account { id: member.id, name: member.name, role: new.role }).respond()
  })
}

// `as_staff` refuses to remove the caller or a later administrator. What the member stored is the
// bank's, so it stays.
fn remove(caller: Staff<Text>, request: Request, id: Str) -> Response {
  database.write(request, caller, (_, tx) => {
    members.remove_account(edit tx, id, members.as_staff(caller), database)
    http.empty(204)
  })
}
