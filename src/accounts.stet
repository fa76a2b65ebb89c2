// Accounts and logging in. Nobody signs up: the operator's account comes from the settings, and the
// operator opens the others.
import error
import json { Json }
import server/account
import server/http { Anyone, Created, NoLimit, Reply, Request, Response, SignedIn }
import server/members
import server/verbs { Verbs }
import ./access { Operator, Role }
import ./state { database }

pub const max_accounts = 20

pub fn add_routes(edit router: http.Router<Text>) {
  router.write("POST /logout", log_out)
  router.read("GET /accounts", list)

  // These hash a password, so they get a longer time limit.
  router.with(members.slow, group => {
    group.write("POST /login", log_in)
    group.write("POST /accounts", open)
    group.write("PUT /accounts/:id/password", reset_password)
    group.write("PUT /password", change_password)
  })
}

// server/members limits guessing itself.
fn log_in(_: Anyone<NoLimit>, request: Request) -> Response {
  members.log_in_by_name(request, database)
}

fn log_out(caller: SignedIn<Text>, request: Request) -> Response {
  members.log_out(request, caller, database)
}

data AccountView is Json { id: Text, name: Text, role: Role }
data AccountList is Json { accounts: List<AccountView> }

fn list(_: SignedIn<Text>) -> AccountList {
  accounts = database.members().list().items.map(member => {
    AccountView { id: member.id, name: member.name, role: access.role_of(member.role) }
  })

  AccountList { accounts }
}

data NewAccount is Json { name: Text, password: Text, role: Role }

fn open(operator: Operator, request: Request, new: NewAccount) -> Response {
  // Otherwise an operator who is leaving, or a stolen session, could keep a second such account.
  if new.role is :operator {
    fail error.bad_request("an operator is added by the settings")
  }

  password = members.hash_password(new.password, database)
  database.write(request, operator, (_, tx) => {
    member = members.add_account(edit tx, new.name, password, database)
    members.set_role(edit tx, member.id, new.role.number, members.as_staff(operator), database)
    Created(AccountView { id: member.id, name: member.name, role: new.role }).respond()
  })
}

data PasswordReset is Json { password: Text }

// This also ends the account's sessions, so it shuts out someone who has left the job.
fn reset_password(operator: Operator, request: Request, id: Str, reset: PasswordReset) -> Response {
  password = members.hash_password(reset.password, database)
  database.write(request, operator, (_, tx) => {
    members.set_password(edit tx, id, password, access.permission_to_reset(operator, id), database)
    http.empty(204)
  })
}

data PasswordChange is Json { old_password: account.Password, password: account.Password }

fn change_password(caller: SignedIn<Text>, request: Request, change: PasswordChange) -> Response {
  members.new_password(
    request,
    caller,
    change.old_password,
    change.password,
    database,
    (_, member) => member.to_response(),
  )
}
