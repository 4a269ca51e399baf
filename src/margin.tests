import random
import ./samples { at }
import ./world { Chunk }

const home = Chunk { player_changes: 1 }

test "the margin is a square, wherever the home is" {
  width = each(0..4)
  center = at(each(-4..4), -1)
  var world = World()
  for x in -9..9 {
    for z in -9..9 { world[at(x, z)] = Chunk {} }
  }

  world[center] = home
  near = around_changes(world, width)
  expect near.size == (2 * width + 1).pow(2)
  expect near.has(at(center.x - width, center.z - width))
    and near.has(at(center.x + width, center.z + width))
}

test "the widest margin reaches from one corner of the grid to the other" {
  world = Map.of_pairs([
    (at(-2_147_483_648, -2_147_483_648), home),
    (at(2_147_483_647, 2_147_483_647), Chunk {}),
  ])
  expect around_changes(world, 4_294_967_295).size == 2
  expect around_changes(world, 4_294_967_294).size == 1
}

test "many homes have the margin that comparing every pair gives" (seed: Int, width: u8) {
  var rng = random.new(seed), world = World()
  for _ in 0..150 {
    world[at(rng.between(-999, 999), rng.between(-999, 999))] = if rng.chance(0.4) {
      home
    } else {
      Chunk {}
    }
  }

  expected = world.keys().filter(
    a => world.any(
      (b, chunk) => chunk == home and (a.x - b.x).abs() <= width and (a.z - b.z).abs() <= width
    )
  )
  expect around_changes(world, width) == Set.of(expected)
}
