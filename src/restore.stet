// Writes a copy of a world in which a rectangle comes from a backup.
import ./folder { Folder }
import ./geometry { Rectangle }
import ./merge
import ./output
import ./record { Record }
import ./region { Region, slot_count }
import ./sectors { Records }
import ./world { World }

// Saves `merged`, which is what `merge.merge` made of these worlds, and returns its size in bytes.
pub fn save(present: Folder, backup: Folder, area: Rectangle, merged: World, out: Path) -> Int {
  output.save(
    out,
    merged,
    [present, backup],
    region => merged_records(region, present, backup, area, merged),
  )
}

fn merged_records(
  region: Region,
  present: Folder,
  backup: Folder,
  area: Rectangle,
  merged: World,
) -> Records {
  var records = present.records(region)
  if not region.bounds().overlaps(area) { return records }

  backup_records = backup.records(region)
  for slot in 0..slot_count {
    position = region.position_of(slot)
    if not merge.is_restored(position, backup.world, area) { continue }

    // A record has only one encoding, so this gives the backup's bytes unless an object was left
    // out.
    saved = record.decode(backup_records[slot]) catch _ { panic("a folder checks its records") }
    records[slot] = record.encode(Record { ..saved, chunk: merged[position] })
  }

  records
}
