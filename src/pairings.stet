// Which tractors ran with which trailers, for the page to draw in two columns.
import server/backend { Now, User }
import ../share/terms { Kind, Period, Symptom, UnitTag }
import ./evidence { Evidence, is_discounted }
import ./findings { Survey, Suspect, TossUp }
import ./records { Trip }
import ./state { State }

// `trouble` is the suspects and the toss-ups that aren't quiet, or the whole fleet if there are
// none.
pub type Focus = trouble | fleet | unit(Text)

pub data Node { unit: UnitTag, suspect_for: List<Symptom> = [], undecided_for: List<Symptom> = [] }

// All of one pair's bad trips, or all of its good ones. A good link counts for a unit if any of its
// trips does, and a bad one if any symptom that it's drawn for weighs on the unit.
pub data Link {
  tractor: UnitTag,
  trailer: UnitTag,
  is_bad: Bool,
  trips: Size = 0,
  counts_for_tractor: Bool = false,
  counts_for_trailer: Bool = false,
  explained_by: Kind? = none,  // Its repair is why one of the trips doesn't count for the other.
  is_evidence: Bool = false,   // A suspect or a toss-up rests on one of its trips.
}

// `left_out` is how many more links there were than could be drawn.
pub data Drawing { nodes: List<Node>, links: List<Link>, left_out: Int }

// More lines than this can't be told apart.
const max_links = 150

// With a `symptom`, only a trip that had it is bad.
export query drawing(
  _: User,
  db: State,
  now: Now,
  focus: Focus,
  symptom: Symptom?,
  period: Period,
) -> Drawing {
  since = period.days.map(days => now - 24h * days)
  draw(db, Choice { focus, symptom, since }, max_links)
}

data Choice { focus: Focus = :fleet, symptom: Symptom? = none, since: Moment? = none }

fn Choice.covers(self, symptom: Symptom) -> Bool { @symptom is none or @symptom == symptom }

fn draw(db: State, choice: Choice, limit: Size) -> Drawing {
  survey = Survey(db)
  var suspects = survey.suspects().filter(it => choice.covers(it.symptom))
  var pairs = survey.toss_ups().filter(it => choice.covers(it.symptom))
  marked = nodes_in_question(survey, suspects, pairs)

  // On the board, what has gone quiet is marked but has no say in which trips are drawn.
  if choice.focus is not :unit(_) {
    suspects.retain(it => not it.is_quiet)
    pairs.retain(it => not it.is_quiet)
  }

  var links = links_of(db, survey, choice, nodes_in_question(survey, suspects, pairs))
  left_out = max(0, links.size - limit)
  links.sort_by(link => (not link.is_evidence, not link.is_bad))
  links.truncate(limit)

  var nodes = Map<Text, Node>()
  for unit in links.flat_map(link => [link.tractor, link.trailer]) {
    nodes[unit.id] = marked.get(unit.id) else Node { unit }
  }

  Drawing { nodes: nodes.values(), links, left_out }
}

// The units in service that are among these suspects or in these pairs, by id.
fn nodes_in_question(survey: Survey, suspects: [Suspect], pairs: [TossUp]) -> Map<Text, Node> {
  var nodes = Map<Text, Node>()
  for suspect in suspects {
    nodes.get_or_insert(suspect.unit.id, Node { unit: suspect.unit }).suspect_for
      .push(suspect.symptom)
  }

  for pair in pairs {
    for unit in [pair.tractor, pair.trailer] {
      dossier = survey.dossier(unit.id)
      if dossier.is_retired { continue }
      edit node = nodes.get_or_insert(unit.id, Node { unit })
      if not dossier.evidence.is_suspect(pair.symptom) { node.undecided_for.push(pair.symptom) }
    }
  }

  nodes
}

// `last_counted` is when the trip that was last added to the link set off.
data GrowingLink { link: Link, last_counted: Moment? = none }

// The links that were last driven come first.
fn links_of(db: State, survey: Survey, choice: Choice, in_question: Map<Text, Node>) -> List<Link> {
  var links = Map<(Text, Text, Bool), GrowingLink>()
  for row in db.trips.all_by(it => it.time).reversed() {
    trip = row.value()
    if not is_in_focus(trip, choice.focus, in_question) { continue }
    is_old = choice.since is some(since) and trip.set_off < since
    is_evidence = is_behind_a_finding(trip, survey, in_question)
    if is_old and not is_evidence { continue }

    tractor = survey.dossier(trip.tractor_id)
    trailer = survey.dossier(trip.trailer_id)
    drawn_for = trip.symptoms.filter(symptom => choice.covers(symptom))
    is_bad = not drawn_for.is_empty()
    edit growing = links.get_or_insert((trip.tractor_id, trip.trailer_id, is_bad), GrowingLink {
      link: Link { tractor: tractor.unit, trailer: trailer.unit, is_bad },
    })

    // The walk is in order of time, so a link gets co-drivers' reports one after the other.
    if growing.last_counted != trip.set_off { growing.link.trips += 1 }
    growing.last_counted = trip.set_off

    edit link = growing.link
    if is_evidence { link.is_evidence = true }
    if is_solid(tractor.evidence, trip, drawn_for) {
      link.counts_for_tractor = true
    } else if not is_discounted(trip, tractor.evidence.repaired_at) {
      link.explained_by = :trailer
    }

    if is_solid(trailer.evidence, trip, drawn_for) {
      link.counts_for_trailer = true
    } else if not is_discounted(trip, trailer.evidence.repaired_at) {
      link.explained_by = :tractor
    }
  }

  links.map((_, growing) => growing.link)
}

fn is_solid(known: Evidence, trip: Trip, drawn_for: [Symptom]) -> Bool {
  if drawn_for.is_empty() {
    known.counts(trip)
  } else {
    drawn_for.any(it => known.weighs(trip, it))
  }
}

fn is_in_focus(trip: Trip, focus: Focus, in_question: Map<Text, Node>) -> Bool {
  match focus {
    :trouble =>
      in_question.size == 0 or in_question.has(trip.tractor_id) or in_question.has(trip.trailer_id)
    :fleet => true
    :unit(id) => trip.tractor_id == id or trip.trailer_id == id
  }
}

// Such a trip is drawn however old it is, and is the last to be left out.
fn is_behind_a_finding(trip: Trip, survey: Survey, in_question: Map<Text, Node>) -> Bool {
  trip.symptoms.any(symptom => [trip.tractor_id, trip.trailer_id].any(id => {
    in_question.get(id) is some(node)
      and (node.suspect_for.has(symptom) or node.undecided_for.has(symptom))
      and survey.dossier(id).evidence.weighs(trip, symptom)
  }))
}
