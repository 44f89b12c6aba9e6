// What becomes of a manager's invitations when they stop being a manager.
import server/scenarios { TestClient, anonymous, checkpoint, kill, start, wait }
import ./account { mailed_code, signed_in }
import ./main { play }
import ./people { id_of, invited }
import ./reset
import ./roles { Role }

with scenarios

// Returns the code in the link that's mailed to them.
fn invite(manager: TestClient, name: Str, role: Role) -> Text {
  since = checkpoint()
  manager.send(Server.people.invite(name, "{name}@example.com", role))
  mailed_code(name, since)
}

// Follows the link, and says whether it worked.
fn accepts(code: Str) -> Bool {
  anonymous().send(Server.reset.set_password(code, "a-password")) catch e {
    expect e.code == "bad-link"
    return false
  }

  true
}

fn people_listed(manager: TestClient) -> List<Text> {
  manager.send(Server.people.list()).map(person => person.email.replace("@example.com", ""))
}

test "disabling a manager withdraws the open invitations that they were the last to send" {
  play(() => {
    (pat, (ann, ann_id)) = (signed_in("admin"), invited("ann", :manager))
    bo_code = invite(ann, "bo", :manager)
    _ = invite(ann, "cy", :driver)
    expect accepts(invite(ann, "di", :mechanic))
    cy_code = invite(pat, "cy", :driver)
    kill()
    start([])

    pat.send(Server.people.set_disabled(ann_id, true))
    expect not accepts(bo_code)
    expect people_listed(pat) == ["admin", "ann", "cy", "di"]

    wait(11m)  // Nobody is mailed a second link within ten minutes.
    since = checkpoint()
    anonymous().send(Server.reset.send_link("bo@example.com"))
    wait(1m)
    expect since.outgoing_calls("MAIL").is_empty()
    expect accepts(cy_code) and signed_in("di").send(Server.account.me()).role == :mechanic

    pat.send(Server.people.set_disabled(ann_id, false))
    expect not accepts(bo_code)
    expect accepts(invite(pat, "bo", :manager))
  })
}

test "giving a manager another role withdraws them too, and other changes don't" {
  play(() => {
    (pat, (ann, ann_id), _) = (signed_in("admin"), invited("ann", :manager), invited("dee"))
    code = invite(ann, "bo", :driver)
    (change, still_works) = each(
      (Server.people.set_role(ann_id, :mechanic), false),
      (Server.people.set_role(ann_id, :driver), false),
      (Server.people.set_role(ann_id, :manager), true),
      (Server.people.set_disabled(ann_id, false), true),
      (Server.people.set_disabled(id_of(pat, "dee"), true), true),
    )

    pat.send(change)
    expect accepts(code) == still_works
  })
}
