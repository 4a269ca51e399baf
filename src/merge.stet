// Decides what a world holds once a rectangle has been restored from a backup.
import ./geometry { Position, Rectangle }
import ./unique_world { AlreadyDuplicated, UniqueWorld, has_unique_ids }
import ./world { Chunk, World }

// A chunk that the backup lacks stays as it is, since the backup may have been trimmed.
pub fn is_restored(position: Position, backup: World, area: Rectangle) -> Bool {
  claim result
    == (area.low.x <= position.x <= area.high.x
      and area.low.z <= position.z <= area.high.z
      and backup.has(position))

  area.has(position) and backup.has(position)
}

pub fn merge(present: World, backup: World, area: Rectangle) -> UniqueWorld
    fails AlreadyDuplicated {
  claim if succeeds { has_unique_ids(result.world) }

  // A restored chunk is the backup's, apart from the duplicates that are listed.
  claim if succeeds {
    every position, chunk in backup {
      if area.has(position) { result.accounts_for(position, chunk) }
    }
  }

  // Nothing else changes.
  claim if succeeds { leaves_rest_alone(present, backup, area, result.world) }

  // A sound world can be restored from any backup.
  claim if has_unique_ids(present) { succeeds }

  var merged = UniqueWorld.keeping(
    present,
    position => not is_restored(position, backup, area),
    why_both_stay: "this restore would replace neither",
  )
  for position, chunk in backup {
    invariant every other: Position {
      (is_restored(other, backup, area) and not _rest.has(other))
        or merged.world.get(other) == staying_chunk(other, present, backup, area)
    }

    invariant every done, restored in backup {
      if area.has(done) and not _rest.has(done) { merged.accounts_for(done, restored) }
    }

    if area.has(position) { merged.add(position, chunk) }
  }

  merged
}

pub spec fn leaves_rest_alone(
  present: World,
  backup: World,
  area: Rectangle,
  merged: World,
) -> Bool {
  every position: Position {
    is_restored(position, backup, area) or merged.get(position) == present.get(position)
  }
}

spec fn staying_chunk(
  position: Position,
  present: World,
  backup: World,
  area: Rectangle,
) -> Chunk? {
  if is_restored(position, backup, area) { none } else { present.get(position) }
}
