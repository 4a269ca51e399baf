import ./samples { SmallChunk, at, holding, small_world }
import ./unique_world { Duplicate }
import ./world { Id, Object }

const area = Rectangle(at(0, 0), at(3, 3))
const pet = Object { id: 1, kind: :pet }
const bed = Object { id: 2, kind: :bed }

test "a pet that has left the rectangle isn't brought back as well" {
  backup = Map.of_pairs([(at(0, 0), holding([pet, bed])), (at(4, 0), Chunk {})])
  present = Map.of_pairs([(at(0, 0), Chunk {}), (at(4, 0), holding([pet]))])
  merged = merge(present, backup, area)
  expect merged.world == Map.of_pairs([(at(0, 0), holding([bed])), (at(4, 0), holding([pet]))])
  expect merged.duplicates == [Duplicate { object: pet, position: at(0, 0), kept_at: at(4, 0) }]
}

test "a pet that has moved within the rectangle goes back to where it was" {
  backup = Map.of_pairs([(at(0, 0), holding([pet])), (at(3, 3), Chunk {})])
  merged = merge(Map.of_pairs([(at(3, 3), holding([pet]))]), backup, area)
  expect merged.world == backup and merged.duplicates.is_empty()
}

test "a chunk that the backup lacks stays, and keeps its pet" {
  backup = Map.of_pairs([(at(0, 0), holding([pet]))])
  merged = merge(Map.of_pairs([(at(1, 1), holding([pet]))]), backup, area)
  expect merged.world == Map.of_pairs([(at(0, 0), Chunk {}), (at(1, 1), holding([pet]))])
}

test "a world that has duplicates is refused, unless the restore replaces one" {
  present = Map.of_pairs([(at(0, 0), holding([pet])), (at(9, 9), holding([pet]))])
  expect merge(present, World(), area) fails AlreadyDuplicated { .. }
  expect merge(present, present, area).world[at(0, 0)].objects.is_empty()
}

fn ids_in(world: World) -> List<Id> {
  world.values().flat_map(chunk => chunk.objects.map(object => object.id)).sorted()
}

test "each identity that a plain paste would leave is left exactly once" (
  now: List<SmallChunk>,
  then: List<SmallChunk>,
) {
  (present, backup) = (small_world(now), small_world(then))
  var pasted = copy present
  for position, chunk in backup {
    if position.x >= 0 and position.z >= 0 { pasted[position] = chunk }
  }

  merged = merge(present, backup, area) catch _ {
    expect Set.of(ids_in(present)).size < ids_in(present).size
    return
  }

  expect ids_in(merged.world) == Set.of(ids_in(pasted)).keys()
  expect merged.duplicates.size == ids_in(pasted).size - ids_in(merged.world).size
}
