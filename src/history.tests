import ./keep { Policy, Reason }

type Small = Int where 0 <= it <= 6

test "identities are unique, and every link finds its object" (
  seed: Int,
  radius: Small,
  players: Small,
  days: Small,
) {
  world = play(Landscape { seed }, radius, players, days)
  var ids = Set<u64>()
  for position, chunk in world {
    expect position.distance(Position { x: 0, z: 0 }) <= radius
    for object in chunk.objects {
      expect not ids.has(object.id)
      ids.add(object.id)
      if object.link is some(link) {
        expect world[link.position].objects.any(other => other.id == link.id)
      }
    }
  }
}

test "fewer days give an earlier state of the same world" (seed: Int, days: Small) {
  later = play(Landscape { seed }, 12, 2, days + 1)
  for position, chunk in play(Landscape { seed }, 12, 2, days) {
    expect later[position].biome == chunk.biome
    expect later[position].visit_seconds >= chunk.visit_seconds
    expect later[position].player_changes >= chunk.player_changes
  }
}

test "a typical world is mostly barely visited, and has every reason to keep a chunk" {
  world = play(Landscape { seed: 1 }, 96, 4, 30)
  plan = keep.plan(world, Policy { margin: 4, min_visit: 5m })
  expect plan.size < world.size / 4
  expect Reason.all.all(reason => plan.values().has(reason))
}
