// The trips that have been reported.
import widgets/tabs
import ../../src/account
import ../../src/trip_log { Scope }
import ./layout { Shell }
import ./trip_table { TripTable }

view TripsScreen() at "/trips" in Shell {
  live me = await Server.account.me()
  var scope = if @me.may.has(:read_reports) { Scope.everyone } else { Scope.mine }

  <title>"Trips"</title>
  <header>
    <hgroup>
      <h1>"Trips"</h1>
      <p>
        if @me.may.has(:read_reports) {
          "Search by a unit's number, a driver's name or a note. "
        } else {
          "Search by a unit's number, or by the name or note on your own trips. "
        }
        "To correct a report, take it back and send it again."
      </p>
    </hgroup>
    <a class="button primary" href="/report">"Report a trip"</a>
  </header>
  <tabs.Tabs
    id="whose"
    aria-label="Whose trips"
    items={[Scope.mine, Scope.everyone]}
    selected={@scope}
    on.select={@scope = value}
  >
    view label(choice) {
      if choice is :mine { "Yours" } else { "Everyone's" }
    }
  </tabs.Tabs>
  <tabs.Panel id="whose">
    <TripTable key={@scope == :mine} scope={@scope} empty="No trips have been reported yet."/>
  </tabs.Panel>
}
