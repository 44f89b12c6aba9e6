// Which tractors ran with which trailers, for the page to draw in two columns.
import server/backend { Now, User }
import ../share/terms { Period, Symptom, UnitTag }
import ./evidence { is_discounted }
import ./findings { Dossier, Survey, Suspect, TossUp }
import ./records { Trip, count_trips }
import ./state { State }

// `trouble` is the suspects and the toss-ups that aren't quiet, or the whole fleet if there are
// none.
pub type Focus = trouble | fleet | unit(Text)

pub data Node { unit: UnitTag, suspect_for: List<Symptom> = [], undecided_for: List<Symptom> = [] }

// All of one pair's bad trips, or all of its good ones.
pub data Link { tractor: End, trailer: End, is_bad: Bool, trips: Size }

pub data End { unit: UnitTag, bearing: Bearing }

// How a link's trips bear on the unit at one end. The line is dashed there unless they count.
pub type Bearing =
  | counts          // One of them counts for it. If it's bad, a symptom that's drawn weighs on it.
  | repaired_since  // They all set off before its own repair.
  | explained       // Some didn't, but its partner has been repaired since, and that explains them.

// `left_out` is how many more links there were than could be drawn.
pub data Drawing { nodes: List<Node>, links: List<Link>, left_out: Int }

// More lines than this can't be told apart.
const max_links = 150

// With a `symptom`, only a trip that had it is bad.
export query drawing(
  _: User,
  db: State,
  now: Now,
  focus: Focus,
  symptom: Symptom?,
  period: Period,
) -> Drawing {
  since = period.days.map(days => now - 24h * days)
  draw(db, Choice { focus, symptom, since }, max_links)
}

data Choice { focus: Focus = :fleet, symptom: Symptom? = none, since: Moment? = none }

fn Choice.covers(self, symptom: Symptom) -> Bool { @symptom is none or @symptom == symptom }

fn draw(db: State, choice: Choice, limit: Size) -> Drawing {
  survey = Survey(db)
  var suspects = survey.suspects().filter(it => choice.covers(it.symptom))
  var pairs = survey.toss_ups().filter(it => choice.covers(it.symptom))
  marked = nodes_in_question(survey, suspects, pairs)

  // On the board, what has gone quiet is marked but has no say in which trips are drawn.
  if choice.focus is not :unit(_) {
    suspects.retain(it => not it.is_quiet)
    pairs.retain(it => not it.is_quiet)
  }

  in_question = nodes_in_question(survey, suspects, pairs)
  var bundles = bundled(chosen_reports(db, survey, choice, in_question), choice)
  left_out = max(0, bundles.size - limit)
  bundles.sort_by(it => (not it.is_evidence(survey, in_question), not it.is_bad))
  bundles.truncate(limit)
  links = bundles.map(it => it.link(survey, choice))

  var nodes = Map<Text, Node>()
  for unit in links.flat_map(link => [link.tractor.unit, link.trailer.unit]) {
    nodes[unit.id] = marked.get(unit.id) else Node { unit }
  }

  Drawing { nodes: nodes.values(), links, left_out }
}

// The units in service that are among these suspects or in these pairs, by id.
fn nodes_in_question(survey: Survey, suspects: [Suspect], pairs: [TossUp]) -> Map<Text, Node> {
  var nodes = Map<Text, Node>()
  for suspect in suspects {
    nodes.get_or_insert(suspect.unit.id, Node { unit: suspect.unit }).suspect_for
      .push(suspect.symptom)
  }

  for pair in pairs {
    for unit in [pair.tractor, pair.trailer] {
      dossier = survey.dossier(unit.id)
      if dossier.is_retired { continue }
      edit node = nodes.get_or_insert(unit.id, Node { unit })
      if not dossier.evidence.is_suspect(pair.symptom) { node.undecided_for.push(pair.symptom) }
    }
  }

  nodes
}

// ## Choosing the reports

// The latest come first.
fn chosen_reports(
  db: State,
  survey: Survey,
  choice: Choice,
  in_question: Map<Text, Node>,
) -> List<Trip> {
  var chosen = List<Trip>()
  for row in db.trips.all_by(it => it.time).reversed() {
    report = row.value()
    if not is_in_focus(report, choice.focus, in_question) { continue }
    is_old = choice.since is some(since) and report.set_off < since
    if not is_old or is_behind_a_finding(report, survey, in_question) { chosen.push(report) }
  }

  chosen
}

fn is_in_focus(report: Trip, focus: Focus, in_question: Map<Text, Node>) -> Bool {
  match focus {
    :trouble => in_question.size == 0
      or in_question.has(report.tractor_id)
      or in_question.has(report.trailer_id)
    :fleet => true
    :unit(id) => report.tractor_id == id or report.trailer_id == id
  }
}

// Such a trip is drawn however old it is, and is the last to be left out.
fn is_behind_a_finding(report: Trip, survey: Survey, in_question: Map<Text, Node>) -> Bool {
  report.symptoms.any(symptom => [report.tractor_id, report.trailer_id].any(id => {
    in_question.get(id) is some(node)
      and (node.suspect_for.has(symptom) or node.undecided_for.has(symptom))
      and survey.dossier(id).evidence.weighs(report, symptom)
  }))
}

// ## Making links of them

// The reports that one link is drawn for. There's always at least one.
data Bundle { is_bad: Bool, reports: List<Trip> = [] }

// The bundles are in the order of their first reports.
fn bundled(take reports: List<Trip>, choice: Choice) -> List<Bundle> {
  var bundles = Map<(Text, Text, Bool), Bundle>()
  for report in take reports {
    is_bad = report.symptoms.any(symptom => choice.covers(symptom))
    edit bundle =
      bundles.get_or_insert((report.tractor_id, report.trailer_id, is_bad), Bundle { is_bad })
    bundle.reports.push(report)
  }

  var in_order = List<Bundle>()
  for _, bundle in take bundles { in_order.push(bundle) }  // `values` would copy every report.
  in_order
}

fn Bundle.is_evidence(self, survey: Survey, in_question: Map<Text, Node>) -> Bool {
  @reports.any(report => is_behind_a_finding(report, survey, in_question))
}

fn Bundle.link(self, survey: Survey, choice: Choice) -> Link {
  Link {
    tractor: @end_at(survey.dossier(@reports[0].tractor_id), choice),
    trailer: @end_at(survey.dossier(@reports[0].trailer_id), choice),
    is_bad: @is_bad,
    trips: count_trips(@reports),
  }
}

fn Bundle.end_at(self, dossier: Dossier, choice: Choice) -> End {
  known = dossier.evidence
  counts = @reports.any(report => if @is_bad {
    report.symptoms.any(symptom => choice.covers(symptom) and known.weighs(report, symptom))
  } else {
    known.counts(report)
  })

  bearing: Bearing = if counts {
    :counts
  } else if @reports.all(report => is_discounted(report, known.repaired_at)) {
    :repaired_since
  } else {
    :explained
  }

  End { unit: dossier.unit, bearing }
}
