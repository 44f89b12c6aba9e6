// Tractors on the left and trailers on the right, joined by their trips.
import icons { Icon }
import locale
import ../../src/pairings { Drawing, Link, Node }
import ./arrangement { Arrangement }
import ./labels

pub view PairingChart(drawing: Drawing) {
  live placed =
    arrangement.arrange(drawing.links.map(link => (link.tractor.unit.id, link.trailer.unit.id)))

  // The id of the unit that has the pointer or the focus. Other units' lines fade.
  var picked: Text? = none

  <div class="chart">
    <div class="heads"><span>"Tractors"</span><span>"Trailers"</span></div>
    <div class="plot" style.height="{@placed.height}px">
      <svg class="lines" viewBox="0 0 100 {@placed.height}" preserveAspectRatio="none">
        // The bad trips are drawn last, so that they're on top.
        for link in drawing.links.reversed()
            key (link.tractor.unit.id, link.trailer.unit.id, link.is_bad) {
          is_faded =
            @picked is some(id) and id != link.tractor.unit.id and id != link.trailer.unit.id
          <Line
            link={link}
            left={@placed.center(link.tractor.unit.id)}
            right={@placed.center(link.trailer.unit.id)}
            is_faded={is_faded}
          />
        }
      </svg>
      for node in in_reading_order(drawing.nodes, @placed) key node.unit.id {
        <Plate
          node={node}
          style.top="{@placed.center(node.unit.id)}px"
          on.pointerenter={@picked = node.unit.id}
          on.pointerleave={@picked = none}
          on.focus={@picked = node.unit.id}
          on.blur={@picked = none}
        />
      }
    </div>
  </div>
}

fn in_reading_order(nodes: [Node], placed: Arrangement) -> List<Node> {
  nodes.sorted_by(node => (Int(node.unit.kind), placed.center(node.unit.id)))
}

view Plate(node: Node, ...a) {
  live is_suspect = not node.suspect_for.is_empty()
  live symptoms = if @is_suspect { node.suspect_for } else { node.undecided_for }
  live verdict = if @is_suspect { "Suspect" } else { "Undecided" }
  live summary = if @symptoms.is_empty() {
    node.unit.name()
  } else {
    "{node.unit.name()}. {@verdict}: {locale.list(@symptoms.map(it => it.title.lower_ascii()))}"
  }

  <a
    class="plate {node.unit.kind.name}"
    class.suspect={@is_suspect}
    class.undecided={not @is_suspect and not @symptoms.is_empty()}
    href="/fleet/{node.unit.id}"
    aria-label={@summary}
    title={@summary}
    ...
  >
    <Icon class="wide-only" name={labels.kind_icon(node.unit.kind)}/>
    <span>
      <b>{node.unit.number}</b>
      if not @symptoms.is_empty() { <small>{@verdict}</small> }
    </span>
    for symptom in @symptoms {
      <Icon class="wide-only" name={labels.symptom_icon(symptom)}/>
    }
  </a>
}

// A line has two halves, since a trip may count for just one of its units.
view Line(link: Link, left: Int, right: Int, is_faded: Bool) {
  // This keeps a pair's bad line from hiding its good one.
  live shift = if link.is_bad { -4 } else { 4 }
  live start = left + @shift
  live end = right + @shift
  live middle = (@start + @end) / 2

  <g
    class="line"
    class.bad={link.is_bad}
    class.faded={is_faded}
    role="img"
    stroke-width={thickness(link)}
  >
    <title>{describe(link)}</title>
    <path
      class.discounted={link.tractor.bearing != :counts}
      d="M 0 {@start} Q 28 {@start} 50 {@middle}"
    />
    <path
      class.discounted={link.trailer.bearing != :counts}
      d="M 100 {@end} Q 72 {@end} 50 {@middle}"
    />
  </g>
}

// Every bad line is thicker than any good one, so that they differ by more than their color.
fn thickness(link: Link) -> F64 {
  extra = F64(min(link.trips, 3) - 1)
  if link.is_bad { 3.5 + extra } else { 1.5 + extra / 2.0 }
}

fn describe(link: Link) -> Text {
  outcome = if link.is_bad { "bad" } else { "good" }
  trips = link.trips.with_noun("{outcome} trip", "{outcome} trips")
  var text = "{link.tractor.unit.name()} with {link.trailer.unit.name()}: {trips}"
  ends = [link.tractor, link.trailer]
  for end in ends {
    if end.bearing == :repaired_since { text.add(", before the {end.unit.kind.name}'s repair") }
  }

  if ends.any(end => end.bearing == :explained) { text.add(", which explains what went wrong") }
  text
}
