// Gets scenes their people. Someone's address is their name at example.com.
//
// `Server.FILE.NAME(…)` makes the call that the page would. A client's `send` sends it and returns
// the result, or fails as it would on the page. `post_call` returns the whole reply.
import server/scenarios {
  Checkpoint, TestClient, anonymous, as_user, becomes_true, checkpoint, last_as_reply,
}
import ../account
import ../people
import ../reset
import ../roles { Role }

// The settings in `play` add a manager, who is `signed_in("admin")`.
pub fn signed_in(name: Str) -> TestClient {
  signing_in = Server.account.sign_in("{name}@example.com", "a-password")
  as_user(name).with_login(anonymous().post_call(signing_in))
}

// Returns someone who has accepted the first manager's invitation, and their account's id.
pub fn invited(name: Str, role: Role = :driver, full_name: Str? = none) -> (TestClient, Text) {
  admin = signed_in("admin")
  expect accepts(invite(admin, name, role, full_name))
  (signed_in(name), id_of(admin, name))
}

// Returns the code in the link that's mailed to them.
pub fn invite(manager: TestClient, name: Str, role: Role, full_name: Str? = none) -> Text {
  since = checkpoint()
  manager.send(Server.people.invite(full_name else name, "{name}@example.com", role))
  mailed_code(name, since)
}

// Follows the link, and says whether it worked.
pub fn accepts(code: Str) -> Bool {
  anonymous().send(Server.reset.set_password(code, "a-password")) catch e {
    expect e.code == "bad-link"
    return false
  }

  true
}

// The newest mail to them starts with a link, and this returns the code at its end.
pub fn mailed_code(name: Str, since: Checkpoint) -> Text {
  to_them: Text = "MAIL {name.lower_ascii()}@example.com"
  expect becomes_true(20s, () => not since.outgoing_calls(to_them).is_empty())
  line = copy last_as_reply(since.outgoing_calls(to_them)).body.lines()[0]
  Text(line.cut('#').1 else panic("that isn't a link"))
}

pub fn id_of(staff: TestClient, name: Str) -> Text {
  everyone = staff.send(Server.people.list())
  copy (everyone.first_where(it => it.email == "{name}@example.com") else panic("not listed")).id
}
