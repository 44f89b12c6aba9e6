// What becomes of a manager's invitations when they stop being a manager.
import tasks
import server/scenarios { TestClient, anonymous, checkpoint, kill, start, wait }
import ./account
import ./helpers/accounts { accepts, id_of, invite, invited, mailed_code, signed_in }
import ./main { play }
import ./people
import ./reset
import ./roles { Role }

with scenarios

fn people_listed(manager: TestClient) -> List<Text> {
  manager.send(Server.people.list()).map(person => person.email.replace("@example.com", ""))
}

test "disabling a manager withdraws the open invitations that they were the last to send" {
  play(() => {
    (pat, (ann, ann_id)) = (signed_in("admin"), invited("ann", :manager))
    bo_code = invite(ann, "bo", :manager)
    _ = invite(ann, "cy", :driver)
    expect accepts(invite(ann, "di", :mechanic))
    cy_code = invite(pat, "cy", :driver)
    kill()
    start([])

    pat.send(Server.people.set_disabled(ann_id, true))
    expect not accepts(bo_code)
    expect people_listed(pat) == ["admin", "ann", "cy", "di"]

    wait(11m)  // Nobody is mailed a second link within ten minutes.
    since = checkpoint()
    anonymous().send(Server.reset.send_link("bo@example.com"))
    wait(1m)
    expect since.outgoing_calls("MAIL").is_empty()
    expect accepts(cy_code) and signed_in("di").send(Server.account.me()).role == :mechanic

    pat.send(Server.people.set_disabled(ann_id, false))
    expect not accepts(bo_code)
    expect accepts(invite(pat, "bo", :manager))
  })
}

test "giving a manager another role withdraws them too, and other changes don't" {
  play(() => {
    (pat, (ann, ann_id), _) = (signed_in("admin"), invited("ann", :manager), invited("dee"))
    code = invite(ann, "bo", :driver)
    (change, still_works) = each(
      (Server.people.set_role(ann_id, :mechanic), false),
      (Server.people.set_role(ann_id, :driver), false),
      (Server.people.set_role(ann_id, :manager), true),
      (Server.people.set_disabled(ann_id, false), true),
      (Server.people.set_disabled(id_of(pat, "dee"), true), true),
    )

    pat.send(change)
    expect accepts(code) == still_works
  })
}

test "an invitation is withdrawn even if it's expired, disabled or was first sent by someone else" {
  play(() => {
    (ann, ann_id) = invited("ann", :manager)
    _ = invite(signed_in("admin"), "bo", :manager)
    _ = invite(ann, "bo", :manager)
    match each("open", "expired", "disabled") {
      "expired" => wait(24h * 8)
      "disabled" => ann.send(Server.people.set_disabled(id_of(ann, "bo"), true))
      else => {}
    }

    pat = signed_in("admin")
    pat.send(Server.people.set_disabled(ann_id, true))
    expect people_listed(pat) == ["admin", "ann"]
  })
}

test "a new role or another link doesn't make an invitation someone else's" {
  play(() => {
    (pat, (ann, ann_id)) = (signed_in("admin"), invited("ann", :manager))
    first_code = invite(ann, "bo", :driver)
    pat.send(Server.people.set_role(id_of(pat, "bo"), :mechanic))
    wait(11m)
    since = checkpoint()
    anonymous().send(Server.reset.send_link("bo@example.com"))
    second_code = mailed_code("bo", since)

    pat.send(Server.people.set_disabled(ann_id, true))
    expect not accepts(first_code) and not accepts(second_code)
    expect people_listed(pat) == ["admin", "ann"]
  })
}

test "someone who has accepted stays, and so do the invitations that they've sent" {
  play(() => {
    (pat, (ann, ann_id)) = (signed_in("admin"), invited("ann", :manager))
    expect accepts(invite(ann, "bo", :manager))
    code = invite(signed_in("bo"), "cy", :driver)
    pat.send(Server.people.set_disabled(ann_id, true))
    expect accepts(code) and people_listed(signed_in("bo")) == ["admin", "ann", "bo", "cy"]
  })
}

// ## Drawn histories

type Sender = ann | max
type Guest = bo | cy

type Step =
  | invite(Sender, Guest, Role)
  | accept(Guest)
  | withdraw(Guest)
  | set_role(Sender, Role)
  | set_disabled(Sender, Bool)

// Every history starts with an invitation, or few would have one to lose.
data Story { first: (Sender, Guest, Role), steps: Steps }
type Steps = List<Step> where it.size <= 10

data Sent { guest: Guest, sender: Sender, code: Text }

test "a link works only if whoever last sent it has been an active manager ever since" (
  story: Story,
) {
  set_time_limit(3m)
  play(() => {
    pat = signed_in("admin")
    ids = Sender.all.map(it => invited(it.name, :manager).1)
    var demoted = Set<Sender>(), disabled = Set<Sender>(), joined = Set<Guest>()
    var codes = List<Text>(), open = List<Sent>()
    first: List<Step> = [:invite(story.first.0, story.first.1, story.first.2)]
    for step in first + story.steps {
      match step {
        :invite(sender, guest, role) => {
          if demoted.has(sender) or disabled.has(sender) or joined.has(guest) { continue }
          code = invite(signed_in(sender.name), guest.name, role)
          codes.push(code)
          open.retain(it => it.guest != guest)
          open.push(Sent { guest, sender, code })
        }
        :accept(guest) => if open.first_where(it => it.guest == guest) is some(sent) {
          expect accepts(sent.code)
          joined.add(guest)
          codes.retain(code => code != sent.code)
          open.retain(it => it.guest != guest)
        }
        :withdraw(guest) => if open.any(it => it.guest == guest) {
          pat.send(Server.people.withdraw(id_of(pat, guest.name)))
          open.retain(it => it.guest != guest)
        }
        :set_role(sender, role) => {
          pat.send(Server.people.set_role(ids[Int(sender)], role))
          if role == :manager { demoted.swap_remove(sender) } else { demoted.add(sender) }
        }
        :set_disabled(sender, is_disabled) => {
          pat.send(Server.people.set_disabled(ids[Int(sender)], is_disabled))
          if is_disabled { disabled.add(sender) } else { disabled.swap_remove(sender) }
        }
      }

      open.retain(it => not demoted.has(it.sender) and not disabled.has(it.sender))
      listed = people_listed(pat)
      for guest in Guest.all {
        expect listed.has(guest.name) == (joined.has(guest) or open.any(it => it.guest == guest))
      }
    }

    for code in codes { expect accepts(code) == open.any(it => it.code == code) }
  })
}

test "an invitation that races its sender's removal is refused or withdrawn" {
  set_time_limit(3m)
  play(() => {
    (pat, (ann, ann_id)) = (signed_in("admin"), invited("ann", :manager))
    code = invite(ann, "cy", :manager)
    removal =
      each(Server.people.set_disabled(ann_id, true), Server.people.set_role(ann_id, :driver))
    simulate(only: [], () => {
      statuses = tasks.map_index(3, i => match i {
        0 => ann.post_call(Server.people.invite("bo", "bo@example.com", :manager)).status()
        1 => anonymous().post_call(Server.reset.set_password(code, "a-password")).status()
        else => pat.post_call(removal).status()
      })

      expect statuses[0] is 200 | 401 | 403 and statuses[2] == 200
      expect people_listed(pat).has("cy") == (statuses[1] == 200)
    })

    expect not people_listed(pat).has("bo")
    expect pat.send(Server.people.list()).all(person => not person.is_invited)
  })
}
