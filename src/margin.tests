import ./samples { at }
import ./world { Chunk }

const home = Chunk { player_changes: 1 }

test "the margin is a square, wherever the home is in its cell" {
  width = each(0..4)
  center = at(each(-4..4), -1)
  var world = World()
  for x in -9..9 {
    for z in -9..9 { world[at(x, z)] = Chunk {} }
  }

  world[center] = home
  near = around_changes(world, width)
  expect near.size == (2 * width + 1).pow(2)
  expect near.has(at(center.x - width, center.z - width))
    and near.has(at(center.x + width, center.z + width))
}

test "the widest margin reaches from one corner of the grid to the other" {
  world = Map.of_pairs([
    (at(-2_147_483_648, -2_147_483_648), home),
    (at(2_147_483_647, 2_147_483_647), Chunk {}),
  ])
  expect around_changes(world, 4_294_967_295).size == 2
  expect around_changes(world, 4_294_967_294).size == 1
}
