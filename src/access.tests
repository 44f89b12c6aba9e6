import server/access_test { Customer }
import server/scenarios { anonymous }
import server/two_worlds
import ./board
import ./helpers/accounts { invited, signed_in }
import ./helpers/depot { all_trips, hours_ago, open_depot }
import ./main { play }
import ./people
import ./repairs
import ./trips { Report }
import ./units

// This fails if a driver can see or change what's another's, or use what's only for mechanics and
// managers. It finds each export by itself.
test "each route keeps users apart" with scenarios {
  set_time_limit(5m)
  access_test.run(play, set_up_users, [
    :shared("/_calls/account/join"),
    :shared("/_calls/reset/*"),
    :shared("/_calls/board/*"),
    :shared("/_calls/pairings/drawing"),
    :shared("/_calls/repairs/list"),
    :shared("/_calls/trip_log/page"),
    :shared("/_calls/units/list"),
    :shared("/_calls/units/profile"),
    :shared("/_calls/units/tags"),
  ])
}

// The test above lets a `:shared` route send anything. This one plays a scene twice, changing only
// a secret, and fails if any route then sends an outsider something different.
test "only a manager can tell what someone's email address is" with scenarios {
  set_time_limit(5m)
  two_worlds.run(play, worlds => {
    depot = open_depot()
    (admin, bo) = (depot.manager, depot.dee)
    depot.drive("AX", hours_ago(1))
    _ = worlds.secretly_either(
      owner: admin,
      outsiders: [bo, anonymous()],
      () => admin.post_call(Server.people.invite("Ann", "ann@example.com", :driver)),
      () => admin.post_call(Server.people.invite("Ann", "amy@example.com", :driver)),
    )
  })
}

test "a driver can't tell who drove someone else's trip, or what they wrote" with scenarios {
  set_time_limit(5m)
  two_worlds.run(play, worlds => {
    (depot, (dan, _), (di, _)) = (open_depot(), invited("dan"), invited("di"))
    _ = worlds.secretly_either(
      owner: depot.mo,
      outsiders: [depot.dee, anonymous()],
      () => dan.post_call(
        Server.trips.report(depot.trip("AX", hours_ago(5), [:shake], "Slept in Reno"))
      ),
      () => di.post_call(
        Server.trips.report(depot.trip("AX", hours_ago(5), [:shake], "Hit a curb"))
      ),
    )

    depot.drive("AX", hours_ago(5), [:shake])
    expect all_trips(depot.dee).size == 2
  })
}

// The first test's `leavers` may use whatever is shared, and that's nearly everything here.
test "a disabled mechanic can't read or take back even their own records" with scenarios {
  play(() => {
    (depot, (max, max_id)) = (open_depot(), invited("max", :mechanic))
    trip_id = max.send(Server.trips.report(depot.trip("AX", hours_ago(1)))).id
    max.send(Server.repairs.record(depot.id("X"), "Fixed it", none))
    repair_id = copy max.send(Server.repairs.list(none))[0].id
    depot.manager.send(Server.people.set_disabled(max_id, true))

    expect max.send(Server.trips.take_back(trip_id)) fails e and e.kind is :signed_out
    expect max.send(Server.repairs.take_back(repair_id)) fails e and e.kind is :signed_out
    expect max.send(Server.board.verdict(depot.id("X"))) fails e and e.kind is :signed_out
    expect all_trips(max) fails e and e.kind is :signed_out
  })
}

// This is called for each of two users, on one server. If the test can't make an export work, it
// prints a line to add here, and a release waits for that.
fn set_up_users(name: Str) -> Customer {
  (user, signed_out, admin) = (invited(name).0, invited("old-{name}").0, signed_in("admin"))
  expect signed_out.post("/_calls/sign_out", "").status() == 204
  (mechanic, _) = invited("mechanic-{name}", :mechanic)
  (leaver, leaver_id) = invited("left-{name}", :mechanic)

  // Everyone may see a unit's number, so it mustn't have the user's name in it.
  number = "{admin.send(Server.units.tags()).size}"
  admin.send(Server.units.add(:tractor, [number], ""))
  admin.send(Server.units.add(:trailer, [number], ""))
  ids = admin.send(Server.units.tags()).filter(unit => unit.number == number).map(unit => unit.id)
  trip = Report { tractor_id: ids[0], trailer_id: ids[1], set_off: hours_ago(1), note: "By {name}" }
  for driver in [copy user, copy leaver] { _ = driver.send(Server.trips.report(trip)) }
  mechanic.send(Server.repairs.record(ids[0], "Fixed it", none))
  Customer {
    people: [user],
    staff: [copy admin, copy mechanic],  // They may see every user's data.
    staff_only: [
      "/_calls/people/*",
      "/_calls/repairs/* except /_calls/repairs/list",
      "/_calls/units/* except /_calls/units/list /_calls/units/profile /_calls/units/tags",
    ],
    refused: [
      (signed_out, "/_calls/account/me"),
      (mechanic, "/_calls/people/*"),
      (copy admin, "/_calls/repairs/* except /_calls/repairs/list"),
    ],
    leavers: [(leaver, admin.new_call(Server.people.set_disabled(leaver_id, true)))],
  }
}
