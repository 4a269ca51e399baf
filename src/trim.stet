// Writes a copy of a world that has only the kept chunks, and states the rules for that copy.
import ./folder { Folder }
import ./geometry { Position }
import ./keep { Plan, Policy }
import ./links
import ./margin
import ./output
import ./region { Region, Slot, slot_count }
import ./sectors { Records }
import ./world { World }

// The copy has each chunk that's changed, in a margin, visited or linked to one that it has.
pub spec fn loses_nothing_wanted(world: World, kept: World, asked: Policy) -> Bool {
  every position, chunk in world {
    is_wanted = margin.is_near_change(world, position, asked.margin)
      or (Duration.from_seconds(chunk.visit_seconds) >= asked.min_visit
        and not is_in_drop(position, asked))
      or any other, _ in kept { links.are_linked(world, other, position) }
    if chunk.player_changes > 0 or is_wanted { kept.get(position) == chunk }
  }
}

// In the rectangle to drop, only a change, a margin or a link can keep a chunk.
pub spec fn drops_all_it_may(world: World, kept: World, asked: Policy) -> Bool {
  every position, chunk in kept {
    is_protected = chunk.player_changes > 0
      or margin.is_near_change(world, position, asked.margin)
      or any other, _ in kept { links.are_linked(world, other, position) }
    if is_in_drop(position, asked) { is_protected }
  }
}

pub spec fn is_in_drop(position: Position, asked: Policy) -> Bool {
  asked.drop is some(area) and area.has(position)
}

pub type Refusal = nothing_to_keep | nothing_left_by_drop

pub Refusal is Shown {
  fn text(self) -> Text {
    match self {
      :nothing_to_keep => "nothing would be kept. Try a lower --min-visit"
      :nothing_left_by_drop => "nothing would be kept. Try a lower --min-visit or a smaller --drop"
    }
  }
}

// A map may show that nothing is kept, but a copy with no chunks wouldn't be a world.
pub fn plan_or_refuse(world: World, policy: Policy) -> Plan fails Refusal {
  plan = keep.plan(world, policy)
  if plan.is_empty() {
    fail if policy.drop is none { :nothing_to_keep } else { :nothing_left_by_drop }
  }

  plan
}

// Returns the size of the copy, in bytes.
pub fn save(source: Folder, plan: Plan, out: Path) -> Int {
  claim if succeeds { output.save(out: out) returned _ }

  // A kept chunk is written with the bytes that were read, and a dropped one isn't written.
  claim before output.add_region(_, region, records) {
    every slot in 0..slot_count {
      if plan.has(region.position_of(slot)) {
        source.gave(region, slot, records[slot])
      } else {
        records[slot].is_empty()
      }
    }
  }

  kept = source.world.filter((position, _) => plan.has(position))
  prove every position, _ in plan { kept.has(position) == source.world.has(position) }
  output.save(out, kept, [source], region => kept_records(region, source.records(region), plan))
}

fn kept_records(region: Region, take records: Records, plan: Plan) -> Records {
  claim every slot in 0..slot_count {
    if plan.has(region.position_of(slot)) {
      result[slot] == (old records)[slot]
    } else {
      result[slot].is_empty()
    }
  }

  for slot in 0..slot_count {
    if not plan.has(region.position_of(slot)) { records[slot].clear() }
  }

  records
}

// From file to file, a kept chunk has the same bytes, and a dropped one is gone.
pub proof fn is_byte_for_byte(file: [u8], region: Region, plan: Plan, slot: Slot, record: [u8]) {
  require sectors.holds(file, slot, record)
  claim if sectors.decode(file) returns records {
    if sectors.encode(kept_records(region, records, plan)) returns trimmed {
      if plan.has(region.position_of(slot)) {
        sectors.holds(trimmed, slot, record)
      } else {
        sectors.holds(trimmed, slot, [])
      }
    }
  }
}
