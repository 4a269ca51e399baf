// Writes a copy of a world in which a rectangle comes from a backup.
import ./folder { Folder, are_records_of }
import ./geometry { Rectangle }
import ./merge
import ./output
import ./record { Record }
import ./region { Region, slot_count }
import ./sectors { Records }
import ./world { Chunk, World }

// Saves `merged`, which is what `merge.merge` made of these worlds, and returns its size in bytes.
pub fn save(present: Folder, backup: Folder, area: Rectangle, merged: World, out: Path) -> Int {
  claim if succeeds { output.save(out: out) returned _ }

  // A chunk that's outside the rectangle, or that the backup lacks, keeps its bytes.
  claim before output.add_region(_, region, records) {
    every slot in 0..slot_count {
      merge.is_restored(region.position_of(slot), backup.world, area)
        or present.gave(region, slot, records[slot])
    }
  }

  // Any other has the backup's terrain.
  claim before output.add_region(_, region, records) {
    every slot in 0..slot_count {
      if merge.is_restored(region.position_of(slot), backup.world, area) {
        any Folder.records(source, which) returned saved {
          source.path == backup.path
            and which == region
            and is_restored_from(records[slot], saved[slot])
        }
      }
    }
  }

  output.save(
    out,
    merged,
    [present, backup],
    region => merged_records(region, present, backup, area, merged),
  )
}

fn merged_records(
  region: Region,
  present: Folder,
  backup: Folder,
  area: Rectangle,
  merged: World,
) -> Records {
  // So the check before saving passes, for any world that `merge.merge` makes.
  claim if succeeds and merge.leaves_rest_alone(present.world, backup.world, area, merged) {
    are_records_of(merged, region, result)
  }

  var records = present.records(region)
  if not region.bounds().overlaps(area) { return records }

  backup_records = backup.records(region)
  for slot in 0..slot_count {
    invariant every done in 0..slot {
      if merge.is_restored(region.position_of(done), backup.world, area) {
        is_restored_from(records[done], backup_records[done])
          and folder.is_record_of(
            merged.get(region.position_of(done)),
            region.position_of(done),
            records[done],
          )
      }
    }

    position = region.position_of(slot)
    if merge.is_restored(position, backup.world, area) {
      records[slot] = restored_record(backup_records[slot], merged[position])
    }
  }

  records
}

pub fn restored_record(saved: [u8], chunk: Chunk) -> List<u8> {
  claim is_restored_from(result, saved)
  claim folder.is_record_of(chunk, record.decode(saved).position, result)

  original = record.decode(saved) catch _ { panic("a folder checks its records") }
  record.encode(Record { ..original, chunk })
}

// The terrain is the same, and so is every other byte unless an object was left out.
spec fn is_restored_from(bytes: [u8], saved: [u8]) -> Bool {
  record.decode(bytes) returns restored
    and record.decode(saved) returns original
    and restored.terrain == original.terrain
    and if restored.chunk == original.chunk { bytes == saved }
}
