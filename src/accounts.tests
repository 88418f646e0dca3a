import server/scenarios
import ./scene { password_of, try_login, with_server }

with scenarios

test "the first manager signs in with the password from the settings, and no other" {
  with_server(() => {
    reply = try_login("meg", password_of("meg"))
    expect reply.status() == 200 and reply.text_at("role") == "manager"
    expect try_login("meg", "a wrong guess").status() == 401
    expect try_login("nobody", password_of("meg")).status() == 401
  })
}
