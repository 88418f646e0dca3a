// Signing in and out, and the accounts that a manager keeps.
import error
import json { Json }
import server/account { Password }
import server/auth
import server/db { Tx }
import server/http { Anyone, NoLimit, Request, Response }
import server/members
import server/members_sql
import server/verbs { Verbs }
import ./access { Manager, Person, Role }

// A session lasts for a double shift, so one that's left open on a shared terminal doesn't go on
// putting its owner's name to other people's readings.
const accounts: members_sql.Accounts = members_sql.Accounts {
  options: members.Options { token_transport: :bearer, lifetime: 16h, idle_timeout: 16h },
}

pub fn add_routes(edit router: http.Router<Text>) {
  router.write("POST /logout", log_out)
  router.read("GET /me", show_me)
  router.read("GET /accounts", list_accounts)
  router.change("PUT /accounts/:id/role", set_role)
  router.change("PUT /accounts/:id/disabled", set_disabled)

  // These hash a password, so they get a longer time limit.
  router.with(members.slow, group => {
    group.write("POST /login", log_in)
    group.write("PUT /me/password", change_password)
    group.change_after("POST /accounts", hash_first_password, add_account)
    group.change_after("PUT /accounts/:id/password", hash_new_password, reset_password)
  })
}

pub fn identify(request: http.SignInRequest) -> auth.SignIn<Text> {
  members_sql.identify_caller(request, accounts)
}

// Does nothing if the settings have used that name before. A new manager outranks everyone, and so
// can disable them or reset their passwords, even if they were added in this way too.
pub fn add_manager_from_settings() {
  highest = members_sql.list().items.map(member => member.role).max() else 0
  rank = max(highest, Role.manager.rank()) + 1
  members.add_admin_from_env("MANAGER_NAME", "MANAGER_PASSWORD", accounts, rank)
}

data Account is Json { id: Text, name: Text, role: Role, is_disabled: Bool }

fn Account.of(member: members.Member) -> Account {
  Account {
    id: member.id,
    name: member.name,
    role: access.role_with_rank(member.role),
    is_disabled: member.disabled,
  }
}

// server/members slows down anyone who guesses at passwords.
fn log_in(_: Anyone<NoLimit>, request: Request) -> Response {
  members.log_in(request, members.login_in(request, "name"), accounts, (_, member) => {
    http.json(200, json.encode(Account.of(member)))
  })
}

fn log_out(person: Person, request: Request) -> Response {
  members.log_out(request, person, accounts)
}

fn show_me(person: Person) -> Account { Account.of(error.found(members_sql.get(person.id))) }

data PasswordChange is Json { old_password: Password, password: Password }

// This ends all of the caller's sessions, and the reply has the token of a new one.
fn change_password(person: Person, request: Request, change: PasswordChange) -> Response {
  members.new_password(
    request,
    person,
    change.old_password,
    change.password,
    accounts,
    (_, member) => { http.json(200, json.encode(Account.of(member))) },
  )
}

data AccountList is Json { accounts: List<Account> }

fn list_accounts(_: Manager) -> AccountList {
  AccountList { accounts: members_sql.list().items.map(member => Account.of(member)) }
}

data NewRole is Json { role: Role }

fn set_role(manager: Manager, edit tx: Tx, id: Str, new: NewRole) {
  members.set_role(edit tx, id, new.role.rank(), members.as_staff(manager), accounts)
}

data Disabled is Json { is_disabled: Bool }

// Someone who has left is disabled and not removed, since their name is on the sheets.
fn set_disabled(manager: Manager, edit tx: Tx, id: Str, wanted: Disabled) {
  if wanted.is_disabled {
    members.disable(edit tx, id, members.as_staff(manager), accounts)
  } else {
    members.enable(edit tx, id, members.as_staff(manager), accounts)
  }
}

data NewAccount is Json { name: Text, role: Role, password: Text }
data HashedAccount { name: Text, role: Role, hash: members.PasswordHash }

// Hashing is slow, so it's done before the transaction begins.
fn hash_first_password(_: Manager, take _key: http.CallKey, new: NewAccount) -> HashedAccount {
  HashedAccount {
    name: new.name,
    role: new.role,
    hash: members.hash_password(new.password, accounts),
  }
}

fn add_account(manager: Manager, edit tx: Tx, new: HashedAccount) -> Response {
  added = members.add_account(edit tx, new.name, new.hash, accounts)
  members.set_role(edit tx, added.id, new.role.rank(), members.as_staff(manager), accounts)
  http.json(201, json.encode(Account { ..Account.of(added.to_member()), role: new.role }))
}

data NewPassword is Json { password: Text }
data PasswordReset { id: Text, hash: members.PasswordHash }

fn hash_new_password(
  _: Manager,
  take _key: http.CallKey,
  id: Str,
  new: NewPassword,
) -> PasswordReset {
  PasswordReset { id, hash: members.hash_password(new.password, accounts) }
}

fn reset_password(manager: Manager, edit tx: Tx, reset: PasswordReset) {
  members.set_password(edit tx, reset.id, reset.hash, members.as_staff(manager), accounts)
}
