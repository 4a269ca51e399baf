// Writes a copy of a world in which a rectangle comes from a backup.
import ./backup_record
import ./folder { Folder, are_records_of }
import ./geometry { Rectangle }
import ./merge
import ./output
import ./region { Region, slot_count }
import ./sectors { Records }
import ./world { World }

// Saves `merged`, which is what `merge.merge` made of these worlds, and returns its size in bytes.
pub fn save(present: Folder, backup: Folder, area: Rectangle, merged: World, out: Path) -> Int {
  claim if succeeds { output.save(out: out) returned _ }

  // A chunk that's outside the rectangle, or that the backup lacks, keeps its bytes.
  claim before output.add_region(_, region, records) {
    every slot in 0..slot_count {
      merge.is_restored(region.position_of(slot), backup.world, area)
        or present.gave(region, slot, records[slot])
    }
  }

  // Any other has the backup's terrain.
  claim before output.add_region(_, region, records) {
    every slot in 0..slot_count {
      if merge.is_restored(region.position_of(slot), backup.world, area) {
        any Folder.records(source, which) returned saved {
          source.path == backup.path
            and which == region
            and backup_record.is_made_from(records[slot], saved[slot])
        }
      }
    }
  }

  output.save(
    out,
    merged,
    [present, backup],
    region => merged_records(region, present, backup, area, merged),
  )
}

fn merged_records(
  region: Region,
  present: Folder,
  backup: Folder,
  area: Rectangle,
  merged: World,
) -> Records {
  // So the check before saving passes, for any world that `merge.merge` makes.
  claim if succeeds and merge.leaves_rest_alone(present.world, backup.world, area, merged) {
    are_records_of(merged, region, result)
  }

  var records = present.records(region)
  if not region.bounds().overlaps(area) { return records }

  backup_records = backup.records(region)
  for slot in 0..slot_count {
    invariant every done in 0..slot {
      if merge.is_restored(region.position_of(done), backup.world, area) {
        backup_record.is_made_from(records[done], backup_records[done])
          and folder.is_record_of(
            merged.get(region.position_of(done)),
            region.position_of(done),
            records[done],
          )
      }
    }

    position = region.position_of(slot)
    if merge.is_restored(position, backup.world, area) {
      records[slot] = backup_record.with_chunk(backup_records[slot], merged[position])
    }
  }

  records
}
