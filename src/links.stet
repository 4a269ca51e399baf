// The graph of which chunks are linked to which.
import ./geometry { Position }
import ./unique_world { has_object_at }
import ./world { Chunk, Id, World }

// Whether both chunks exist, and a link in the first names the second or an identity that's in it.
pub spec fn leads_to(world: World, source: Position, target: Position) -> Bool {
  names_chunk(world, source, target) or names_object_in(world, source, target)
}

spec fn names_chunk(world: World, source: Position, target: Position) -> Bool {
  world.has(target)
    and world.get(source) is some(chunk)
    and any object in chunk.objects { object.link is some(link) and link.position == target }
}

spec fn names_object_in(world: World, source: Position, target: Position) -> Bool {
  any id: Id {
    names_id(world, source, id) and has_object_at(world, target, id)
  }
}

spec fn names_id(world: World, source: Position, id: Id) -> Bool {
  world.get(source) is some(chunk)
    and any object in chunk.objects { object.link is some(link) and link.id == id }
}

pub spec fn are_linked(world: World, a: Position, b: Position) -> Bool {
  leads_to(world, a, b) or leads_to(world, b, a)
}

// Restates the rule about identities in terms of two objects, as a trim's claims do.
pub proof fn follows_identities(world: World) {
  claim every a, first in world {
    every b, second in world {
      every object in first.objects {
        every other in second.objects {
          if object.link is some(link) and link.id == other.id { leads_to(world, a, b) }
        }
      }
    }
  } by {
    prove names_id(world, a, other.id) and has_object_at(world, b, other.id)
  }
}

// For each chunk, enough of the chunks that it's linked to for chains of them to reach the rest.
pub type Links { pub readonly neighbors: Map<Position, List<Position>> = Map() }

pub spec fn Links.has(self, a: Position, b: Position) -> Bool {
  @neighbors.get(a) is some(others) and others.has(b)
}

pub spec fn Links.has_three_steps(self, a: Position, b: Position) -> Bool {
  any c: Position {
    any d: Position { @has(a, c) and @has(c, d) and @has(d, b) }
  }
}

pub fn Links.new(world: World) -> Links {
  claim every a: Position {
    every b: Position {
      if result.has(a, b) { are_linked(world, a, b) }
    }
  }

  claim every a: Position {
    every b: Position {
      if are_linked(world, a, b) { result.has(a, b) or result.has_three_steps(a, b) }
    }
  }

  var graph = Links {}
  pairs = pairs_by_position(world) + pairs_by_id(world)
  for index, (source, target) in pairs {
    // The graph has just the pairs so far, each in both directions.
    invariant every a: Position {
      every b: Position {
        graph.has(a, b) == (pairs[..index].has((a, b)) or pairs[..index].has((b, a)))
      }
    }

    graph.add(source, target)
    graph.add(target, source)
  }

  prove every pair in pairs { graph.has(pair.0, pair.1) and graph.has(pair.1, pair.0) }

  prove every a: Position {
    every b: Position {
      if names_object_in(world, a, b) { are_bridged(pairs, a, b) }
    }
  }

  prove every a: Position {
    every b: Position {
      if are_bridged(pairs, a, b) { graph.has_three_steps(a, b) and graph.has_three_steps(b, a) }
    }
  }

  graph
}

fn Links.add(edit self, source: Position, target: Position) {
  claim every a: Position {
    every b: Position {
      @has(a, b) == ((a, b) == (source, target) or (old self).has(a, b))
    }
  }

  @neighbors.get_or_insert(source, []).push(target)
}

fn pairs_by_position(world: World) -> List<(Position, Position)> {
  claim every a: Position {
    every b: Position { result.has((a, b)) == names_chunk(world, a, b) }
  }

  var pairs = List<(Position, Position)>()
  for position, chunk in world {
    invariant every pair in pairs { names_chunk(world, pair.0, pair.1) }

    pairs.append(pairs_from(world, position, chunk))
  }

  pairs
}

fn pairs_from(world: World, position: Position, chunk: Chunk) -> List<(Position, Position)> {
  proved require world.get(position) == chunk
  claim every pair in result { names_chunk(world, pair.0, pair.1) }
  claim every b: Position {
    if names_chunk(world, position, b) { result.has((position, b)) }
  }

  var pairs = List<(Position, Position)>()
  for object in chunk.objects {
    if object.link is some(link) and world.has(link.position) {
      pairs.push((position, link.position))
    }
  }

  pairs
}

// Pairing every link to an identity with every object that has it could take quadratic time. So
// each link is paired with one such object, and each object with one such link.
fn pairs_by_id(world: World) -> List<(Position, Position)> {
  claim every pair in result { names_object_in(world, pair.0, pair.1) }
  claim every a: Position {
    every b: Position {
      if names_object_in(world, a, b) { are_bridged(result, a, b) }
    }
  }

  sources = linking_chunks(world)
  one_source = Map.of_pairs(sources)
  targets = holding_chunks(world, one_source)
  one_target = Map.of_pairs(targets)
  from_links = sources.filter_map(((id, source)) => (source, try one_target.get(id)))
  to_objects = targets.map(((id, target)) => (one_source[id], target))
  prove every entry in targets {
    has_object_at(world, entry.1, entry.0) and one_source.has(entry.0)
  }

  pairs = from_links + to_objects
  prove every id: Id {
    every a: Position {
      every b: Position {
        if names_id(world, a, id) and has_object_at(world, b, id) { are_bridged(pairs, a, b) }
      }
    }
  } by {
    // The identity's chosen link and chosen object are paired too, and that's the bridge.
    prove sources.has((id, a))
    prove targets.has((id, b))
    prove pairs.has((one_source[id], one_target[id]))
  }

  pairs
}

// Whether the source is paired with the far end of some pair, and the target with its near end.
spec fn are_bridged(pairs: [(Position, Position)], source: Position, target: Position) -> Bool {
  any bridge in pairs {
    pairs.has((source, bridge.1)) and pairs.has((bridge.0, target))
  }
}

// The identity that each link names, and the chunk that the link is in.
fn linking_chunks(world: World) -> List<(Id, Position)> {
  claim every entry in result { names_id(world, entry.1, entry.0) }
  claim every position, chunk in world {
    every object in chunk.objects {
      if object.link is some(link) { result.has((link.id, position)) }
    }
  }

  var found = List<(Id, Position)>()
  for position, chunk in world {
    found.append(chunk.objects.filter_map(object => (try object.link?.id, position)))
  }

  found
}

// The identity and the chunk of each object that's `wanted`.
fn holding_chunks(world: World, wanted: Map<Id, Position>) -> List<(Id, Position)> {
  claim every entry in result {
    wanted.has(entry.0) and has_object_at(world, entry.1, entry.0)
  }

  claim every position, chunk in world {
    every object in chunk.objects {
      if wanted.has(object.id) { result.has((object.id, position)) }
    }
  }

  var found = List<(Id, Position)>()
  for position, chunk in world {
    ids = chunk.objects.map(object => object.id).filter(id => wanted.has(id))
    found.append(ids.map(id => (id, position)))
  }

  found
}
