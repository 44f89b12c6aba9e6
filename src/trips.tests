import tasks
import test_tabs { css }
import server/scenarios { anonymous, wait }
import ./board
import ./helpers/accounts { invited }
import ./helpers/browsing { fill_in_trip }
import ./helpers/depot { Depot, all_trips, hours_ago, open_depot, open_depot_with_lookalikes }
import ./main { play }

with scenarios

test "a driver reports a trip, and the form is cleared for the next" with test_tabs {
  play(() => {
    tab = open_depot().dee.open_tab("/report")
    expect tab.value("When did you set off?") == ""
    fill_in_trip(tab, "A", "X", "2027-02-28T06:30")
    tab.click("Shake")
    tab.click("Send report")
    expect tab.is_visible("Thanks. Your trip has been reported.")
    expect tab.value("Trailer") == "" and not tab.is_checked("Shake")
  })
}

test "a driver finds a trailer however they space its number" with test_tabs {
  play(() => {
    var depot = open_depot()
    depot.add(:trailer, ["R-12"])
    tab = depot.dee.open_tab("/report")
    tab.type("Trailer", each("r12", "R 12", "R-12 "))
    expect tab.texts(css("[role=option]")) == ["R-12"]
  })
}

test "a driver finds a whole number whatever its leading zeros, but a part only as it's written"
    with test_tabs {
  play(() => {
    tab = open_depot_with_lookalikes().dee.open_tab("/report")
    for (typed, number) in [
      ("012", "12"), ("Trailer 012", "12"), ("R-012", "R-12"), ("01", "5301"),
    ] {
      tab.type("Trailer", typed)
      expect tab.texts(css("[role=option]")) == [number]
    }
  })
}

test "a mistake in a report is explained, and what was typed stays" with test_tabs {
  (trailer, set_off, message) = each(
    ("Q", "2027-02-28T06:30", "Choose a trailer from the list."),
    ("B", "2027-02-28T06:30", "Choose a trailer from the list."),
    ("X", "2027-03-01T10:00", "That's in the future. Enter the time that you set off."),
  )

  play(() => {
    tab = open_depot().dee.open_tab("/report")
    fill_in_trip(tab, "A", trailer, set_off)
    tab.click("Send report")
    expect tab.is_visible(message) and tab.value("Tractor") == "A"
  })
}

test "the server refuses a trip that isn't a tractor and a trailer, or is a visitor's" {
  play(() => {
    depot = open_depot()
    expect depot.drive("XY", hours_ago(1)) fails e
      and e.message == "Choose a tractor from the list."
    expect depot.drive("AA", hours_ago(1)) fails e
      and e.message == "Choose a trailer from the list."
    unknown = Report { ..depot.trip("AX", hours_ago(1)), trailer_id: "unknown" }
    expect depot.dee.send(Server.trips.report(unknown)) fails e and e.kind is :invalid
    expect anonymous().send(Server.trips.report(depot.trip("AX", hours_ago(1)))) fails e
      and e.kind is :signed_out
  })
}

test "a driver can't report the same trip twice, but their co-driver can report it too" {
  play(() => {
    depot = open_depot()
    depot.drive("AX", hours_ago(5))
    expect depot.drive("AX", hours_ago(5), [:pull]) fails e
      and e.message.contains("already reported")
    _ = depot.mo.send(Server.trips.report(depot.trip("AX", hours_ago(5))))
  })
}

// ## One partner at a time

const taken_by_a_and_x = "Tractor A and Trailer X are on record as setting off together at that time. If that's wrong, that trip's driver or a manager can take it back."

fn suspects(depot: Depot) -> List<Text> {
  named = depot.mo.send(Server.board.current()).suspects
  named.map(it => "{it.unit.number} for {it.symptom.name}")
}

test "a second partner at the same time is refused, in the same words whoever drove"
    with test_tabs {
  play(() => {
    (depot, (eve, _)) = (open_depot(), invited("eve"))
    depot.drive("AX", hours_ago(25), [:shake])
    for driver in [depot.dee, eve] {
      tab = driver.open_tab("/report")
      tab.click("Shake")
      for (tractor, trailer) in [("A", "Y"), ("B", "X")] {
        fill_in_trip(tab, tractor, trailer, "2027-02-28T08:00")
        tab.click("Send report")
        expect tab.is_visible(taken_by_a_and_x)
        expect tab.value("Tractor") == tractor and tab.value("Trailer") == trailer
        expect tab.value("When did you set off?") == "2027-02-28T08:00" and tab.is_checked("Shake")
      }
    }

    expect suspects(depot).is_empty()
    expect depot.mo.open_tab("/").texts(css(".toss-up h3")) == ["Tractor A or Trailer X?"]
    _ = eve.send(Server.trips.report(depot.trip("AX", hours_ago(25))))
    _ = depot.manager.send(Server.trips.report(depot.trip("BY", hours_ago(25))))
  })
}

test "a phone's bottom bar doesn't cover the refusal" with test_tabs {
  play(() => {
    depot = open_depot()
    depot.drive("AX", hours_ago(25))
    tab = depot.dee.open_tab("/report")
    tab.resize(390, 667)
    fill_in_trip(tab, "A", "Y", "2027-02-28T08:00")
    tab.click("Send report")
    wait(2s)
    refusal = tab.bounding_box(css("form *", text: taken_by_a_and_x))
    expect refusal.y + refusal.height <= tab.bounding_box(css("nav")).y
  })
}

test "taking a report back frees its units, and reports a minute apart are two trips" {
  play(() => {
    depot = open_depot()
    mistake = depot.trip("AX", hours_ago(25), [:shake])
    depot.dee.send(Server.trips.take_back(depot.dee.send(Server.trips.report(mistake)).id))
    depot.drive("AY", hours_ago(25), [:shake])
    expect suspects(depot).is_empty()
    _ = depot.dee.send(Server.trips.report(Report { ..mistake, set_off: mistake.set_off + 1m }))
    expect suspects(depot) == ["A for shake"]
  })
}

// ## Between people, and through failures

test "of two drivers who give a unit different partners at once, one is refused" {
  set_time_limit(3m)
  play(() => {
    depot = open_depot()
    (drivers, pairs) = ([depot.dee, invited("eve").0], ["AX", each("AY", "BX")])
    simulate(only: [], () => {
      replies = tasks.map_index(2, i => {
        drivers[i].post_call(Server.trips.report(depot.trip(pairs[i], hours_ago(25), [:shake])))
      })

      expect replies.count(reply => reply.contains("are on record")) == 1
    })

    expect all_trips(depot.mo).size == 1 and suspects(depot).is_empty()
  })
}

test "a trip is reported once, whatever the network does" with test_tabs {
  play(() => {
    depot = open_depot()
    tab = depot.dee.open_tab("/report")
    fill_in_trip(tab, "A", "X", "2027-02-28T06:30")
    tab.set_network(each(:lost_request(1), :lost_reply(1), :repeat(5s)))
    tab.click("Send report")
    wait(45s)
    expect all_trips(depot.mo).size == 1 and tab.value("Tractor") == ""
  })
}

test "a report that was typed with no signal is still there after a reload" with test_tabs {
  play(() => {
    depot = open_depot()
    tab = depot.dee.open_tab("/report")
    fill_in_trip(tab, "A", "X", "2027-02-28T06:30")
    tab.click("Shake")
    tab.set_network(:offline)
    tab.click("Send report")
    wait(2m)
    expect tab.has_text(css("body"), "can't be reached")
    tab.set_network(:ok)
    tab.reload()
    tab.click("Send report")
    expect all_trips(depot.mo).map(trip => trip.symptoms) == [[:shake]]
  })
}

test "a trip and its note are saved once, even if the server crashes or its disk fails" {
  set_time_limit(3m)
  play(() => {
    depot = open_depot()
    same_call = depot.dee.with_header("idempotency-key", "first-report")
    reporting = Server.trips.report(depot.trip("AX", hours_ago(1), [:pull], "To the left"))
    _ = simulate(() => same_call.post_call(reporting))
    _ = same_call.send(reporting)
    expect all_trips(depot.mo).map(trip => trip.note) == ["To the left"]
  })
}

test "of a driver and a manager who take a trip back at once, one is told that it's gone" {
  set_time_limit(3m)
  play(() => {
    depot = open_depot()
    id = depot.dee.send(Server.trips.report(depot.trip("AX", hours_ago(1)))).id
    callers = [depot.dee, depot.manager]
    simulate(only: [], () => {
      replies = tasks.map_index(2, i => callers[i].post_call(Server.trips.take_back(id)))
      expect replies.count(reply => reply.contains("has already been taken back")) == 1
    })

    expect all_trips(depot.mo).is_empty()
  })
}
