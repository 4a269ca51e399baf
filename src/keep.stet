// Decides which chunks a trim keeps.
import ./geometry { Position, Rectangle }
import ./links { Links, are_linked, leads_to }
import ./margin
import ./world { Chunk, World }

pub data Policy {
  margin: margin.Width,
  min_visit: Duration,
  drop: Rectangle? = none,  // Visits don't count here. Changes, margins and links still do.
}

// A chunk is given the first reason that fits it.
pub table Reason | description: Str {
  changed        | "changed by a player"
  nearby         | "in the margin"
  visited        | "visited"
  linked         | "linked"
}

// The chunks that are kept. Any other is dropped.
pub type Plan = Map<Position, Reason>

pub fn plan(world: World, policy: Policy) -> Plan {
  // A changed chunk is kept, and so is everything in its margin.
  claim every home, built in world {
    every position, _ in world {
      if built.player_changes > 0 and margin.is_within(home, position, policy.margin) {
        result.has(position)
      }
    }
  }

  claim every position, chunk in world {
    if Duration.from_seconds(chunk.visit_seconds) >= policy.min_visit {
      result.has(position) or (policy.drop is some(area) and area.has(position))
    }
  }

  // No link is cut.
  claim every a: Position {
    every b: Position {
      if leads_to(world, a, b) { result.has(a) == result.has(b) }
    }
  }

  claim parts_no_objects(world, result)

  // Nothing is kept without a reason.
  claim every position, reason in result {
    world.get(position) is some(chunk) and match reason {
      :changed => chunk.player_changes > 0
      :nearby => margin.is_near_change(world, position, policy.margin)
      :visited => Duration.from_seconds(chunk.visit_seconds) >= policy.min_visit
        and not (policy.drop is some(area) and area.has(position))
      :linked => any other, _ in result { are_linked(world, other, position) }
    }
  }

  var kept = kept_for_own_sake(world, policy)
  follow_links(edit kept, world)
  proof links.follows_identities(world)
  kept
}

// Whether an object and the one that it links to are always kept or dropped together, wherever they
// are. This is about objects alone, so that it holds the rules in links.stet to account.
pub spec fn parts_no_objects<T>(world: World, kept: Map<Position, T>) -> Bool {
  every a, first in world {
    every b, second in world {
      every object in first.objects {
        every other in second.objects {
          if object.link is some(link) and link.id == other.id { kept.has(a) == kept.has(b) }
        }
      }
    }
  }
}

fn kept_for_own_sake(world: World, policy: Policy) -> Plan {
  claim every position, _ in result { world.has(position) }
  claim every position, chunk in world {
    result.get(position)
      == own_reason(position, chunk, margin.is_near_change(world, position, policy.margin), policy)
  }

  near = margin.around_changes(world, policy.margin)
  var kept = Plan()
  for position, chunk in world {
    invariant every done, _ in kept { world.has(done) and not _rest.has(done) }
    invariant every done, found in world {
      _rest.has(done) or kept.get(done) == own_reason(done, found, near.has(done), policy)
    }

    if own_reason(position, chunk, near.has(position), policy) is some(reason) {
      kept[position] = reason
    }
  }

  kept
}

fn own_reason(position: Position, chunk: Chunk, is_in_margin: Bool, policy: Policy) -> Reason? {
  if chunk.is_changed() { return :changed }
  if is_in_margin { return :nearby }
  if policy.drop is some(area) and area.has(position) { return none }
  if Duration.from_seconds(chunk.visit_seconds) >= policy.min_visit { return :visited }
  none
}

// Adds every chunk that a chain of links joins to a kept one.
fn follow_links(edit kept: Plan, world: World) {
  claim every position, reason in old kept { kept.get(position) == reason }
  claim every a, _ in kept {
    every b: Position {
      if are_linked(world, a, b) { kept.has(b) }
    }
  }

  claim adds_only_linked(world, old kept, kept)

  graph = Links(world)
  var pending = kept.keys()
  while pending.pop() is some(current) {
    invariant every position, reason in old kept { kept.get(position) == reason }
    invariant every position in pending { kept.has(position) }
    invariant every a, _ in kept {
      pending.has(a) or every b: Position {
        if graph.has(a, b) { kept.has(b) }
      }
    }

    invariant adds_only_linked(world, old kept, kept)

    neighbors = graph.neighbors.get(current) else continue
    for index, neighbor in neighbors {
      invariant every position, reason in old kept { kept.get(position) == reason }
      invariant kept.has(current) and every position in pending { kept.has(position) }
      invariant every a, _ in kept {
        a == current or pending.has(a) or every b: Position {
          if graph.has(a, b) { kept.has(b) }
        }
      }

      invariant every done in neighbors[..index] { kept.has(done) }
      invariant adds_only_linked(world, old kept, kept)

      if kept.has(neighbor) { continue }
      prove graph.has(current, neighbor)
      kept[neighbor] = :linked
      pending.push(neighbor)
    }
  }
}

spec fn adds_only_linked(world: World, before: Plan, after: Plan) -> Bool {
  every position, reason in after {
    before.get(position) == reason
      or (reason == :linked and any other, _ in after { are_linked(world, other, position) })
  }
}
