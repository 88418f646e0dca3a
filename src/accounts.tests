import keys
import server/scenarios { TestClient, anonymous, as_user, kill, start, wait }
import server/two_worlds
import ./scene {
  account_path, hire, signed_in, manager, password_of, try_add_account, try_login, with_server,
}

with scenarios, Keys, keys.KeyChecks = scene.database_keys()

test "the first manager signs in with the password from the settings, and no other" {
  with_server(() => {
    reply = try_login("meg", password_of("meg"))
    expect reply.status() == 200 and reply.text_at("role") == "manager"
    expect try_login("meg", "a wrong guess").status() == 401
    expect try_login("nobody", password_of("meg")).status() == 401
  })
}

test "only a manager adds accounts" {
  with_server(() => {
    (oli, sue) = (hire("oli", "operator"), hire("sue", "supervisor"))
    expect oli.get("/me").text_at("role") == "operator"
    expect sue.get("/me").text_at("role") == "supervisor"
    expect try_add_account(anonymous(), "eve", "operator").status() == 401
    expect try_add_account(oli, "eve", "operator").status() == 403
    expect try_add_account(sue, "eve", "operator").status() == 403
    expect try_add_account(manager(), "OLI", "operator").status() == 409
    expect manager().get("/accounts").int_at("accounts.size") == 3
  })
}

test "signing out of the terminal leaves the tablet signed in" {
  with_server(() => {
    (terminal, tablet) = (hire("oli", "operator"), signed_in("oli"))
    expect terminal.post("/logout", "").status() == 204
    expect terminal.get("/me").status() == 401 and tablet.get("/me").status() == 200
  })
}

test "a session outlasts a restart, and ends after 16 hours" {
  with_server(() => {
    oli = hire("oli", "operator")
    kill()
    wait(15h + 59m)
    start([])
    expect oli.get("/me").status() == 200
    wait(2m)
    expect oli.get("/me").status() == 401
  })
}

test "a new role applies at once, and a disabled account is shut out until it's enabled" {
  with_server(() => {
    (meg, oli) = (manager(), hire("oli", "operator"))
    path = account_path(oli)
    expect meg.put("{path}/role", `{"role":"supervisor"}`).status() == 204
    expect oli.get("/me").text_at("role") == "supervisor"

    expect meg.put("{path}/disabled", `{"is_disabled":true}`).status() == 204
    expect oli.get("/me").status() == 401
    expect try_login("oli", password_of("oli")).status() == 403
    expect meg.put("{path}/disabled", `{"is_disabled":false}`).status() == 204
    expect signed_in("oli").get("/me").status() == 200
  })
}

test "the first manager can disable another, but not the other way round" {
  with_server(() => {
    (meg, max) = (manager(), hire("max", "manager"))
    expect max.put("{account_path(meg)}/disabled", `{"is_disabled":true}`).status() == 403
    expect max.put("{account_path(meg)}/password", `{"password":"now it's mine"}`).status() == 403
    expect meg.put("{account_path(max)}/disabled", `{"is_disabled":true}`).status() == 204
  })
}

// Restarts the server with settings that name a manager, and returns them, signed in.
fn appoint(name: Str) -> TestClient {
  start(["MANAGER_NAME={name}", "MANAGER_PASSWORD={password_of(name)}"])
  signed_in(name)
}

test "when the first manager leaves, their successor can shut them out" {
  with_server(() => {
    meg = manager()
    path = account_path(meg)
    expect appoint("max").put("{path}/disabled", `{"is_disabled":true}`).status() == 204
    expect meg.get("/me").status() == 401
  })
}

type Staffing = appoint_by_settings | hire_manager | restart
type Staffings = List<Staffing> where it.size <= 5

test "whoever has come before, the manager that the settings last added can shut them all out" (
  history: Staffings,
) {
  set_time_limit(2m)
  with_server(() => {
    var head = manager(), others = List<TestClient>()
    for i, step in history {
      match step {
        :appoint_by_settings => others.push(replace(edit head, appoint("m{i}")))
        :hire_manager => {
          expect try_add_account(head, "m{i}", "manager").status() == 201
          others.push(signed_in("m{i}"))
        }
        :restart => start([])
      }
    }

    expect head.get("/me").text_at("role") == "manager"
    for other in others {
      expect other.put("{account_path(head)}/disabled", `{"is_disabled":true}`).status() == 403
      expect head.put("{account_path(other)}/disabled", `{"is_disabled":true}`).status() == 204
      expect other.get("/me").status() == 401
    }
  })
}

test "a new password ends the old one and its sessions" {
  with_server(() => {
    oli = hire("oli", "operator")
    path = account_path(oli)
    expect oli.put("/me/password", `{"old_password":"a guess","password":"floc and foam"}`).status()
      == 403
    changed =
      oli.put("/me/password", `{"old_password":"the password of oli","password":"floc and foam"}`)
    renewed = as_user("oli").with_login(changed)
    expect oli.get("/me").status() == 401 and renewed.get("/me").status() == 200

    expect manager().put("{path}/password", `{"password":"short"}`).status() == 400
    expect manager().put("{path}/password", `{"password":"a fresh start"}`).status() == 204
    expect renewed.get("/me").status() == 401
    expect try_login("oli", "floc and foam").status() == 401
    expect try_login("oli", "a fresh start").status() == 200
  })
}

test "nothing that anyone else is sent depends on what a person's password is" {
  set_time_limit(5m)

  // A login with the right password is meant to tell. One with a wrong guess is in the scene.
  two_worlds.run(with_server, except: ["POST /login"], scene: worlds => {
    (meg, oli, sue) = (manager(), hire("oli", "operator"), hire("sue", "supervisor"))
    _ = scene.enter(oli, "waste_flow", "100", "2027-03-01T01:00")
    _ = worlds.secretly_either(
      owner: oli,
      outsiders: [meg, sue, anonymous()],
      () => oli.put(
        "/me/password",
        `{"old_password":"the password of oli","password":"floc and foam"}`,
      ),
      () => oli.put(
        "/me/password",
        `{"old_password":"the password of oli","password":"a much longer secret"}`,
      ),
    )
    _ = try_login("oli", "a wrong guess")

    // Its owner can tell which it is, by signing in with it.
    _ = oli.post("/login", `{"name":"oli","password":"floc and foam"}`)
    worlds.also_get(["/days/2027-03-01", "/sheets/2027-03"])
  })
}
