// Puts the units of a drawing in two columns, so that few of its lines cross.

pub const row_height = 48

// `centers` has each unit's distance from the top, in pixels, by its id.
pub data Arrangement { centers: Map<Text, Int>, height: Int }

pub fn Arrangement.center(self, id: Str) -> Int { @centers.get(id) else panic("it has no link") }

// Each pair is a tractor's id and a trailer's. Earlier pairs tend to be nearer the top.
pub fn arrange(pairs: [(Text, Text)]) -> Arrangement {
  partners = partners_by_unit(pairs)
  tractors = Set.of(pairs.map(pair => pair.0))
  order = in_groups(partners)
  var long = order.filter(id => tractors.has(id)), short = order.filter(id => not tractors.has(id))
  if long.size < short.size { (long, short) = (short, long) }

  // Each column is sorted by where its units' partners are. A few rounds of that settle it.
  var centers = Map<Text, Int>()
  for _ in 0..4 {
    stack(edit centers, long)
    short.sort_by(id => middle_of_partners(id, partners, centers))
    stack(edit centers, short)
    long.sort_by(id => middle_of_partners(id, partners, centers))
  }

  height = long.size * row_height
  stack(edit centers, long)
  spread(edit centers, short, partners, height)
  Arrangement { centers, height }
}

fn partners_by_unit(pairs: [(Text, Text)]) -> Map<Text, List<Text>> {
  var partners = Map<Text, List<Text>>()
  for (tractor, trailer) in pairs {
    partners.get_or_insert(tractor, []).push(trailer)
    partners.get_or_insert(trailer, []).push(tractor)
  }

  partners
}

// Lists the units so that those which are joined, even through others, are next to each other.
fn in_groups(partners: Map<Text, List<Text>>) -> List<Text> {
  var order = List<Text>(), seen = Set<Text>()
  var waiting = partners.keys().reversed()
  while waiting.pop() is some(id) {
    if not seen.add(id) { continue }
    waiting.extend((partners.get(id) else []).reversed())
    order.push(id)
  }

  order
}

fn stack(edit centers: Map<Text, Int>, column: [Text]) {
  for row, id in column { centers[id] = row * row_height + row_height / 2 }
}

// Moves each unit of the shorter column level with its partners, as far as there's room.
fn spread(
  edit centers: Map<Text, Int>,
  column: [Text],
  partners: Map<Text, List<Text>>,
  height: Int,
) {
  var highest = row_height / 2
  for row, id in column {
    lowest = height - (column.size - row) * row_height + row_height / 2
    center = min(lowest, max(highest, middle_of_partners(id, partners, centers)))
    centers[id] = center
    highest = center + row_height
  }
}

fn middle_of_partners(id: Str, partners: Map<Text, List<Text>>, centers: Map<Text, Int>) -> Int {
  placed = (partners.get(id) else []).filter_map(partner => centers.get(partner))
  placed.sum() / placed.size
}
