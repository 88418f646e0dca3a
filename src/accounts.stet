// Signing in.
import json { Json }
import server/auth
import server/http { Anyone, NoLimit, Request, Response }
import server/members
import server/members_sql
import server/verbs { Verbs }
import ./access { Role }

// A session lasts for a double shift, so one that's left open on a shared terminal doesn't go on
// putting its owner's name to other people's readings.
const accounts: members_sql.Accounts = members_sql.Accounts {
  options: members.Options { token_transport: :bearer, lifetime: 16h, idle_timeout: 16h },
}

pub fn add_routes(edit router: http.Router<Text>) {
  // These hash a password, so they get a longer time limit.
  router.with(members.slow, group => { group.write("POST /login", log_in) })
}

pub fn identify(request: http.SignInRequest) -> auth.SignIn<Text> {
  members_sql.identify_caller(request, accounts)
}

pub fn add_first_manager() {
  members.add_admin_from_env(
    "MANAGER_NAME",
    "MANAGER_PASSWORD",
    accounts,
    access.first_manager_rank,
  )
}

data Account is Json { id: Text, name: Text, role: Role, is_disabled: Bool }

fn Account.of(member: members.Member) -> Account {
  Account {
    id: member.id,
    name: member.name,
    role: access.role_with_rank(member.role),
    is_disabled: member.disabled,
  }
}

// server/members slows down anyone who guesses at passwords.
fn log_in(_: Anyone<NoLimit>, request: Request) -> Response {
  members.log_in(request, members.login_in(request, "name"), accounts, (_, member) => {
    http.json(200, json.encode(Account.of(member)))
  })
}
