import ./samples { Near, SmallChunk, at, holding, portal, small_world }
import ./world { Kind, Link, Object }

const policy = Policy { margin: 1, min_visit: 1m }

test "each chunk gets the first reason that fits it" {
  world = Map.of_pairs([
    (at(0, 0), Chunk { player_changes: 1, objects: [portal(1, 2, at(900, 0))] }),
    (at(1, -1), Chunk { visit_seconds: 999 }),
    (at(2, 0), Chunk { visit_seconds: 59 }),
    (at(3, 0), Chunk { visit_seconds: 60 }),
    (at(900, 0), Chunk {}),
    (at(901, 0), Chunk {}),
  ])
  expected: List<(Position, Reason)> = [
    (at(0, 0), :changed),
    (at(1, -1), :nearby),
    (at(3, 0), :visited),
    (at(900, 0), :linked),
  ]
  expect plan(world, policy) == Map.of_pairs(expected)
}

test "a long chain that leads to a home is kept" {
  var world = Map.of_pairs([(at(0, 0), Chunk { player_changes: 1 })])
  for i in 1..300 {
    world[at(9 * i, 0)] = holding([portal(u64(i), u64(i - 1), at(9 * i - 9, 0))])
  }

  expect plan(world, policy).size == 300
}

test "two forgotten portals don't keep each other, and a link to nowhere keeps nothing" {
  world = Map.of_pairs([
    (at(0, 0), Chunk { player_changes: 1, objects: [portal(3, 4, at(7, 7))] }),
    (at(10, 0), holding([portal(1, 2, at(20, 0)), portal(5, 4, at(7, 7))])),
    (at(20, 0), holding([portal(2, 1, at(10, 0))])),
  ])
  expect plan(world, policy).keys() == [at(0, 0)]
}

test "a link keeps every chunk with the identity that it names, from either end" {
  kind = each(Kind.all)
  named = each(at(0, 0), at(10, 0), at(7, 7))  // its own chunk, the right one, or a missing one
  linking = Object { id: 1, kind, link: Link { id: 2, position: named } }
  places = [at(0, 0), at(10, 0), at(20, 0), at(30, 0)]
  var world = Map.of_pairs([
    (places[0], holding([linking])),
    (places[1], holding([Object { id: 2, kind }])),
    (places[2], holding([Object { id: 2, kind }])),
    (places[3], holding([Object { ..linking, id: 3 }])),
    (at(21, 0), Chunk {}),  // It would be in a margin, if a linked chunk had one.
  ])
  visited = places[each(0..4)]
  world[visited].visit_seconds = 60
  expect plan(world, policy)
    == Map.of(places, place => (place, if place == visited { Reason.visited } else { :linked }))
}

test "twins that nothing links to don't keep each other" {
  pet = Object { id: 1, kind: :pet }
  world = Map.of_pairs([
    (at(0, 0), Chunk { player_changes: 1, objects: [pet] }),
    (at(10, 0), holding([pet])),
  ])
  expect plan(world, policy).keys() == [at(0, 0)]
}

test "a dropped rectangle keeps only its homes, their margins and what's linked to a kept chunk" {
  lake = Chunk { visit_seconds: 999 }
  world = Map.of_pairs([
    (at(0, 0), Chunk { player_changes: 1 }),
    (at(1, 0), lake),  // in the margin of a home that's outside
    (at(2, 0), lake),
    (at(4, 0), Chunk { player_changes: 1 }),
    (at(5, 0), lake),  // in the margin of a home that's inside
    (at(7, 0), Chunk { ..lake, objects: [portal(1, 2, at(10, 0))] }),
    (at(9, 0), lake),
    (at(10, 0), lake),
  ])
  expected: List<(Position, Reason)> = [
    (at(0, 0), :changed),
    (at(1, 0), :nearby),
    (at(4, 0), :changed),
    (at(5, 0), :nearby),
    (at(7, 0), :linked),
    (at(10, 0), :visited),
  ]
  expect plan(world, Policy { ..policy, drop: Rectangle(at(1, 0), at(9, 0)) })
    == Map.of_pairs(expected)
}

test "links that only a dropped visit kept go with it, inside the rectangle or outside" {
  world = Map.of_pairs([
    (at(0, 0), Chunk { visit_seconds: 999, objects: [portal(1, 2, at(1, 0))] }),
    (at(1, 0), Chunk { visit_seconds: 999, objects: [portal(2, 3, at(20, 0))] }),
    (at(20, 0), Chunk {}),
  ])
  expect plan(world, policy).size == 3
  expect plan(world, Policy { ..policy, drop: Rectangle(at(0, 0), at(1, 0)) }).is_empty()
}

// Goes over the world again and again, until nothing more has to be kept.
fn slow_plan(world: World, width: Int, dropped: [Position] = []) -> Set<Position> {
  var kept = Set<Position>()
  loop {
    size_before = kept.size
    for a, first in world {
      if first.visit_seconds >= 60 and not dropped.has(a) { kept.add(a) }
      for b, second in world {
        if first.player_changes != 0 and (a.x - b.x).abs() <= width and (a.z - b.z).abs() <= width {
          kept.add(b)
        }

        is_linked = first.objects.any(object => {
          object.link?.position == b or second.objects.any(other => object.link?.id == other.id)
        })

        if is_linked and (kept.has(a) or kept.has(b)) { kept.extend([a, b]) }
      }
    }

    if kept.size == size_before { return kept }
  }
}

type SmallWidth = Int where 0 <= it <= 3

test "matches a slow model" (chunks: List<SmallChunk>, width: SmallWidth) {
  world = small_world(chunks)
  expect Set.of(plan(world, Policy { ..policy, margin: width }).keys()) == slow_plan(world, width)
}

test "matches a slow model, with a dropped rectangle" (
  chunks: List<SmallChunk>,
  width: SmallWidth,
  xs: (Near, Near),
  zs: (Near, Near),
) {
  world = small_world(chunks)
  var dropped = List<Position>()
  for x in min(xs.0, xs.1)..=max(xs.0, xs.1) {
    for z in min(zs.0, zs.1)..=max(zs.0, zs.1) { dropped.push(at(x, z)) }
  }

  drop = Rectangle(at(xs.0, zs.0), at(xs.1, zs.1))
  expect Set.of(plan(world, Policy { ..policy, margin: width, drop }).keys())
    == slow_plan(world, width, dropped)
}
