// Finds the cheapest routes through the streets, for any way of pricing them.
import ./streets { Street }
import ./town { Address }

// A route is the positions of its streets in the town's list, in the order that they're driven.
pub type Route = List<Int>

// What it costs to use a street. A list of tolls has none for a street that's closed.
pub type Toll = Int where 0 <= it <= 1_000_000

// Whether the route's streets join up, end to end, from `start` to `end`.
pub spec fn leads(streets: [Street], route: [Int], start: Address, end: Address) -> Bool {
  claim if result {
    every id in route { 0 <= id < streets.size }
  }

  last = route.last() else return start == end
  street = streets.get(last) else return false
  street.touches(end) and leads(streets, route[..route.size - 1], start, street.other_end(end))
}

pub spec fn is_open(tolls: [Toll?], route: [Int]) -> Bool {
  every id in route { 0 <= id < tolls.size and tolls[id] is not none }
}

pub spec fn total_toll(tolls: [Toll?], route: [Int]) -> Int {
  route.sum(id => if tolls.get(id) is some(some(toll)) { toll } else { 0 })
}

// What the route costs if a street that's used again is free, as it is once it has been paved.
pub spec fn toll_paid_once(tolls: [Toll?], route: [Int]) -> Int {
  range_list(0, tolls.size).sum(id => toll_if_used(tolls, route, id))
}

pub spec fn toll_if_used(tolls: [Toll?], route: [Int], id: Int) -> Int {
  if route.has(id) and tolls.get(id) is some(some(toll)) { toll } else { 0 }
}

pub data Found { route: Route, cost: Int }

// The cheapest open route from `start` to each address, in the order of `Address.all`.
pub fn cheapest_routes(streets: [Street], tolls: [Toll?], start: Address) -> List<Found?> {
  require tolls.size == streets.size
  claim terminates
  claim is_sound(streets, tolls, start, result)
  claim every end: Address {
    every other: Route {
      if leads(streets, other, start, end) and is_open(tolls, other) {
        result[Int(end)] is some(found) and found.cost <= total_toll(tolls, other)
      }
    }
  }

  claim every end: Address {
    every other: Route {
      if leads(streets, other, start, end) and is_open(tolls, other) {
        is_within(result, end, toll_paid_once(tolls, other))
      }
    }
  }

  var best: List<Found?> = List.filled(Address.all.size, none)
  best[Int(start)] = Found { route: [], cost: 0 }

  // This is the Bellman-Ford search, which goes over the streets until none is a shortcut.
  while try_every_street(streets, tolls, start, edit best) {
    decreases (unreached(best), total_cost(best))
  }

  prove every end: Address {
    every other: Route {
      if leads(streets, other, start, end) and is_open(tolls, other) {
        best[Int(end)] is some(found) and found.cost <= total_toll(tolls, other)
      }
    }
  } by {
    nothing_is_cheaper(streets, tolls, start, best, other, end)
  }

  prove every end: Address {
    every other: Route {
      if leads(streets, other, start, end) and is_open(tolls, other) {
        is_within(best, end, toll_paid_once(tolls, other))
      }
    }
  } by {
    doubling_back_saves_nothing(streets, tolls, start, best, other, end)
  }

  best
}

// Every route found so far is a real one, and costs what it says.
pub spec fn is_sound(streets: [Street], tolls: [Toll?], start: Address, best: [Found?]) -> Bool {
  best.size == Address.all.size
    and best[Int(start)] is some(first)
    and first.cost == 0
    and every end: Address {
      if best[Int(end)] is some(found) {
        leads(streets, found.route, start, end)
          and is_open(tolls, found.route)
          and 0 <= found.cost == total_toll(tolls, found.route)
      }
    }
}

pub spec fn is_within(best: [Found?], end: Address, cost: Int) -> Bool {
  best.get(Int(end)) is some(some(found)) and found.cost <= cost
}

fn is_shortcut(best: [Found?], from: Address, to: Address, toll: Toll) -> Bool {
  near = best[Int(from)] else return false
  far = best[Int(to)] else return true
  near.cost < far.cost - toll
}

spec fn is_settled(best: [Found?], street: Street, toll: Toll?) -> Bool {
  if toll is some(cost) {
    not is_shortcut(best, street.from, street.to, cost)
      and not is_shortcut(best, street.to, street.from, cost)
  }
}

spec fn unreached(best: [Found?]) -> Int { best.count(found => found is none) }

spec fn total_cost(best: [Found?]) -> Int { best.sum(found => max(found?.cost else 0, 0)) }

// Either another address has been reached, or the same ones are reached for less.
spec fn is_progress(after: [Found?], before: [Found?]) -> Bool {
  unreached(after) < unreached(before)
    or (unreached(after) == unreached(before) and total_cost(after) < total_cost(before))
}

// Returns whether any route improved.
fn try_every_street(
  streets: [Street],
  tolls: [Toll?],
  start: Address,
  edit best: List<Found?>,
) -> Bool {
  proved require tolls.size == streets.size and is_sound(streets, tolls, start, best)
  claim is_sound(streets, tolls, start, best)
  claim result or every id in 0..streets.size { is_settled(best, streets[id], tolls[id]) }
  claim if result { is_progress(best, old best) }

  var has_improved = false
  for id, street in streets {
    invariant if has_improved { is_progress(best, old best) } else { best == old best }

    toll = tolls[id] else continue
    from = if is_shortcut(best, street.from, street.to, toll) { street.from } else { street.to }
    to = street.other_end(from)
    if is_shortcut(best, from, to, toll) and best[Int(from)] is some(near) {
      best[Int(to)] = Found { route: near.route + [id], cost: near.cost + toll }
      has_improved = true
    }
  }

  has_improved
}

// Once no street is a shortcut, no route beats the one that was found, by induction on its length.
proof fn nothing_is_cheaper(
  streets: [Street],
  tolls: [Toll?],
  start: Address,
  best: [Found?],
  other: [Int],
  end: Address,
) {
  require tolls.size == streets.size and is_sound(streets, tolls, start, best)
  require every id in 0..streets.size { is_settled(best, streets[id], tolls[id]) }
  claim if leads(streets, other, start, end) and is_open(tolls, other) {
    best[Int(end)] is some(found) and found.cost <= total_toll(tolls, other)
  }

  if other.last() is some(last) and streets.get(last) is some(street) {
    nothing_is_cheaper(streets, tolls, start, best, other[..other.size - 1], street.other_end(end))
  }
}

// A route that uses a street again only comes back to a corner that it has already paid to reach.
proof fn doubling_back_saves_nothing(
  streets: [Street],
  tolls: [Toll?],
  start: Address,
  best: [Found?],
  other: [Int],
  end: Address,
) {
  require tolls.size == streets.size and is_sound(streets, tolls, start, best)
  require every id in 0..streets.size { is_settled(best, streets[id], tolls[id]) }
  require leads(streets, other, start, end) and is_open(tolls, other)

  spec paid = toll_paid_once(tolls, other)
  claim is_within(best, end, paid)
  claim every id in other {
    is_within(best, streets[id].from, paid) and is_within(best, streets[id].to, paid)
  }

  if other.last() is some(last) {
    before = other[..other.size - 1]
    doubling_back_saves_nothing(streets, tolls, start, best, before, streets[last].other_end(end))
    last_toll_is_paid_if_new(tolls, other)
  }
}

pub proof fn paying_once_is_no_dearer(tolls: [Toll?], route: [Int]) {
  require is_open(tolls, route)
  claim toll_paid_once(tolls, route) <= total_toll(tolls, route)

  if route.size > 0 { paying_once_is_no_dearer(tolls, route[..route.size - 1]) }
}

proof fn last_toll_is_paid_if_new(tolls: [Toll?], route: [Int]) {
  require route.size > 0 and is_open(tolls, route)

  spec before = route[..route.size - 1]
  spec last = route[route.size - 1]
  claim toll_paid_once(tolls, route) - toll_paid_once(tolls, before)
    == if before.has(last) { 0 } else { toll_if_used(tolls, route, last) }

  sum_differs_at(
    range_list(0, tolls.size),
    last,
    id => toll_if_used(tolls, route, id),
    id => toll_if_used(tolls, before, id),
  )
}
