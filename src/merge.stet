// Decides what a world holds once a rectangle has been restored from a backup.
import ./geometry { Position, Rectangle }
import ./unique_world { Duplicate, UniqueWorld, has_unique_ids }
import ./world { Chunk, World }

// Two objects share an identity, and the restore would replace neither.
pub data AlreadyDuplicated { duplicate: Duplicate }

pub AlreadyDuplicated is Shown {
  fn text(self) -> Text {
    "#{@duplicate.object.id} is already at both {@duplicate.kept_at} and {@duplicate.position}, "
      + "and this restore would replace neither"
  }
}

// A chunk that the backup lacks stays as it is, since the backup may have been trimmed.
pub fn is_restored(position: Position, backup: World, area: Rectangle) -> Bool {
  claim result
    == (area.low.x <= position.x <= area.high.x
      and area.low.z <= position.z <= area.high.z
      and backup.has(position))

  area.has(position) and backup.has(position)
}

pub fn merge(present: World, backup: World, area: Rectangle) -> UniqueWorld
    fails AlreadyDuplicated {
  claim if succeeds { has_unique_ids(result.world) }

  // A restored chunk is the backup's, apart from the duplicates that are listed.
  claim if succeeds {
    every position, chunk in backup {
      if area.has(position) { result.accounts_for(position, chunk) }
    }
  }

  // Nothing else changes.
  claim if succeeds { leaves_rest_alone(present, backup, area, result.world) }

  // A sound world can be restored from any backup.
  claim if has_unique_ids(present) { succeeds }

  // The chunks that stay go in first, so that their objects are the ones that survive.
  var merged = staying_chunks(present, backup, area)
  for position, chunk in backup {
    invariant every other: Position {
      (is_restored(other, backup, area) and not _rest.has(other))
        or merged.world.get(other) == staying_chunk(other, present, backup, area)
    }

    invariant every done, restored in backup {
      if area.has(done) and not _rest.has(done) { merged.accounts_for(done, restored) }
    }

    if area.has(position) { merged.add(position, chunk) }
  }

  merged
}

pub spec fn leaves_rest_alone(
  present: World,
  backup: World,
  area: Rectangle,
  merged: World,
) -> Bool {
  every position: Position {
    is_restored(position, backup, area) or merged.get(position) == present.get(position)
  }
}

spec fn staying_chunk(
  position: Position,
  present: World,
  backup: World,
  area: Rectangle,
) -> Chunk? {
  if is_restored(position, backup, area) { none } else { present.get(position) }
}

fn staying_chunks(present: World, backup: World, area: Rectangle) -> UniqueWorld {
  claim if succeeds {
    every position: Position {
      result.world.get(position) == staying_chunk(position, present, backup, area)
    }
  }

  claim if has_unique_ids(present) { succeeds }

  var staying = UniqueWorld()
  for position, chunk in present {
    invariant staying.duplicates.is_empty()
    invariant every other: Position {
      staying.world.get(other)
        == if _rest.has(other) { none } else { staying_chunk(other, present, backup, area) }
    }

    if is_restored(position, backup, area) { continue }

    // Only other chunks of the same world have been added, so a sound world has no clash here.
    prove if has_unique_ids(present) { unique_world.are_new(chunk.objects, staying.world) }
    staying.add(position, chunk)
    if staying.duplicates.first() is some(duplicate) { fail AlreadyDuplicated { duplicate } }
  }

  staying
}
