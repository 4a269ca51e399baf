// The graph of which chunks are linked to which.
import ./geometry { Position }
import ./world { Chunk, World }

// Whether both chunks exist, and an object in the first links to the second.
pub spec fn leads_to(world: World, source: Position, target: Position) -> Bool {
  world.has(target)
    and world.get(source) is some(chunk)
    and any object in chunk.objects { object.link is some(link) and link.position == target }
}

pub spec fn are_linked(world: World, a: Position, b: Position) -> Bool {
  leads_to(world, a, b) or leads_to(world, b, a)
}

// For each chunk, the chunks that it links to and those that link to it.
pub type Links { pub readonly neighbors: Map<Position, List<Position>> = Map() }

pub spec fn Links.has(self, a: Position, b: Position) -> Bool {
  @neighbors.get(a) is some(others) and others.has(b)
}

pub fn Links.new(world: World) -> Links {
  claim every a: Position {
    every b: Position { result.has(a, b) == are_linked(world, a, b) }
  }

  var graph = Links {}
  pairs = linked_pairs(world)
  for index, (source, target) in pairs {
    invariant every a: Position {
      every b: Position {
        graph.has(a, b) == (pairs[..index].has((a, b)) or pairs[..index].has((b, a)))
      }
    }

    graph.add(source, target)
    graph.add(target, source)
  }

  graph
}

fn Links.add(edit self, source: Position, target: Position) {
  claim every a: Position {
    every b: Position {
      @has(a, b) == ((a, b) == (source, target) or (old self).has(a, b))
    }
  }

  @neighbors.get_or_insert(source, []).push(target)
}

fn linked_pairs(world: World) -> List<(Position, Position)> {
  claim every a: Position {
    every b: Position { result.has((a, b)) == leads_to(world, a, b) }
  }

  var pairs = List<(Position, Position)>()
  for position, chunk in world {
    invariant every pair in pairs { leads_to(world, pair.0, pair.1) }

    pairs.append(pairs_from(world, position, chunk))
  }

  pairs
}

fn pairs_from(world: World, position: Position, chunk: Chunk) -> List<(Position, Position)> {
  proved require world.get(position) == chunk
  claim every pair in result { leads_to(world, pair.0, pair.1) }
  claim every b: Position {
    if leads_to(world, position, b) { result.has((position, b)) }
  }

  var pairs = List<(Position, Position)>()
  for object in chunk.objects {
    if object.link is some(link) and world.has(link.position) {
      pairs.push((position, link.position))
    }
  }

  pairs
}
