// Writes a copy of a world that has only the kept chunks.
import ./folder { Folder }
import ./keep { Plan }
import ./output
import ./region { Region, Slot, slot_count }
import ./sectors { Records }

// Returns the size of the copy, in bytes.
pub fn save(source: Folder, plan: Plan, out: Path) -> Int {
  claim if succeeds { output.save(out: out) returned _ }

  // A kept chunk is written with the bytes that were read, and a dropped one isn't written.
  claim before output.add_region(_, region, records) {
    every slot in 0..slot_count {
      if plan.has(region.position_of(slot)) {
        source.gave(region, slot, records[slot])
      } else {
        records[slot].is_empty()
      }
    }
  }

  kept = source.world.filter((position, _) => plan.has(position))
  prove every position, _ in plan { kept.has(position) == source.world.has(position) }
  output.save(out, kept, [source], region => kept_records(region, source.records(region), plan))
}

fn kept_records(region: Region, take records: Records, plan: Plan) -> Records {
  claim every slot in 0..slot_count {
    if plan.has(region.position_of(slot)) {
      result[slot] == (old records)[slot]
    } else {
      result[slot].is_empty()
    }
  }

  for slot in 0..slot_count {
    if not plan.has(region.position_of(slot)) { records[slot].clear() }
  }

  records
}

// From file to file, a kept chunk has the same bytes, and a dropped one is gone.
pub proof fn is_byte_for_byte(file: [u8], region: Region, plan: Plan, slot: Slot, record: [u8]) {
  require sectors.holds(file, slot, record)
  claim if sectors.decode(file) returns records {
    if sectors.encode(kept_records(region, records, plan)) returns trimmed {
      if plan.has(region.position_of(slot)) {
        sectors.holds(trimmed, slot, record)
      } else {
        sectors.holds(trimmed, slot, [])
      }
    }
  }
}
