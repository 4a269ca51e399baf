// Fills a world's damaged chunks, and its slots in doubt, from backups.
import ./damage { Damage }
import ./folder { Folder }
import ./geometry { Position }
import ./output
import ./region { Region, slot_count }
import ./restore
import ./sectors { Records }
import ./unique_world { Duplicate, UniqueWorld }

pub type Repair {
  pub readonly present: Folder,
  pub readonly damage: Damage,
  // Each has only the chunks that were taken from it, so many backups need no more memory than one.
  pub readonly backups: List<Folder>,
  pub readonly merged: UniqueWorld,
}

// Two objects in sound chunks share an identity, and a repair may change neither.
pub data AlreadyDuplicated { duplicate: Duplicate }

pub AlreadyDuplicated is Shown {
  fn text(self) -> Text {
    "#{@duplicate.object.id} is already at both {@duplicate.kept_at} and {@duplicate.position}, "
      + "and a repair changes no sound chunk"
  }
}

// Starts with the world's sound chunks, so that their objects are the ones that survive.
pub fn Repair.new(take present: Folder, take damage: Damage) -> Repair fails AlreadyDuplicated {
  var merged = UniqueWorld()
  for position, chunk in present.world {
    merged.add(position, chunk)
    if merged.duplicates.first() is some(duplicate) { fail AlreadyDuplicated { duplicate } }
  }

  Repair { present, damage, backups: [], merged }
}

// Takes the chunks that are still needed, and nothing else.
pub fn Repair.fill_from(edit self, backup: Folder) {
  taken = backup.only(position => @damage.covers(position) and not @merged.world.has(position))
  for position, chunk in taken.world { @merged.add(position, chunk) }
  @backups.push(taken)
}

pub fn Repair.lost_chunks(self) -> Set<Position> {
  @damage.chunks.filter(position => not @merged.world.has(position))
}

pub fn Repair.slots_in_doubt(self) -> Int {
  var count = 0
  for region in @damage.tables {
    for slot in 0..slot_count {
      if not @merged.world.has(region.position_of(slot)) { count += 1 }
    }
  }

  count
}

pub fn Repair.is_complete(self) -> Bool { @lost_chunks().is_empty() and @slots_in_doubt() == 0 }

// Returns the size of the copy, in bytes.
pub fn Repair.save(self, out: Path) -> Int {
  var sources: List<read Folder> = [@present]
  for backup in @backups { sources.push(backup) }
  output.save(out, @merged.world, sources, region => @records(region))
}

fn Repair.records(self, region: Region) -> Records {
  var records = @present.salvaged_records(region)
  for backup in @backups {
    for slot, saved in backup.salvaged_records(region) {
      if saved.is_empty() { continue }
      records[slot] = restore.restored_record(saved, @merged.world[region.position_of(slot)])
    }
  }

  records
}
