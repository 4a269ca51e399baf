// Tells a region file's sound chunks from its damage. NOTES.md defines both.
import ./geometry { Position }
import ./record
import ./region { Region, Slot, slot_count, slot_of }
import ./sectors
import ./world { Chunk, World }

// The slots in doubt aren't listed, since even an empty file has 1,024 of them.
pub data Damage { tables: Set<Region> = Set(), chunks: Set<Position> = Set() }

pub fn Damage.is_empty(self) -> Bool { @tables.is_empty() and @chunks.is_empty() }

// Whether the position has a damaged chunk or a damaged table. Under the latter, it's in doubt
// unless it has a sound chunk.
pub fn Damage.covers(self, position: Position) -> Bool {
  @chunks.has(position) or @tables.has(Region.containing(position))
}

pub fn Damage.add(edit self, other: Damage) {
  claim @includes(old self) and @includes(other)

  @tables.add_all(other.tables)
  @chunks.add_all(other.chunks)
}

pub spec fn Damage.includes(self, other: Damage) -> Bool {
  every position: Position {
    if other.covers(position) { @covers(position) }
  }
}

pub spec fn sound_chunk(region: Region, file: [u8], slot: Slot) -> Chunk? {
  record.chunk_at(region.position_of(slot), sectors.record_at(file, slot))
}

// The other commands accept a file just when this is true. See `folder.read_region`.
pub spec fn is_undamaged(region: Region, file: [u8]) -> Bool {
  sectors.is_sound(file) and every slot in 0..slot_count {
    sectors.is_vacant(file, slot) or sound_chunk(region, file, slot) is not none
  }
}

// Whether these are exactly the file's sound chunks, and the damage covers every other slot that
// might have had one.
pub spec fn accounts_for(region: Region, file: [u8], sound: World, damage: Damage) -> Bool {
  every slot in 0..slot_count {
    position = region.position_of(slot)
    sound.get(position) == sound_chunk(region, file, slot)
      and (sound.has(position)
        or damage.covers(position)
        or (sectors.is_vacant(file, slot) and not points_to_other_region(region, file)))
  }
}

// Such a table may be another region's, so its empty slots say nothing of this one's chunks.
spec fn points_to_other_region(region: Region, file: [u8]) -> Bool {
  any slot in 0..slot_count { is_foreign(region, sectors.record_at(file, slot)) }
}

spec fn is_foreign(region: Region, bytes: [u8]) -> Bool {
  record.decode(bytes) returns found and Region.containing(found.position) != region
}

// One file's sound chunks and its damage, both in slot order.
pub data Survey { sound: World, damage: Damage }

pub fn survey(region: Region, file: [u8]) -> Survey {
  claim never panics
  claim accounts_for(region, file, result.sound, result.damage)
  claim result.damage.is_empty() == is_undamaged(region, file)

  // Each record of an undamaged file is its own slot's, so none is another region's.
  prove if is_undamaged(region, file) { not points_to_other_region(region, file) }

  sound = sound_chunks(region, file)
  if sectors.is_table_intact(file, slot => sound.has(region.position_of(slot)))
      and not has_foreign_record(region, file) {
    damaged = damaged_chunks(region, file, sound)
    Survey { sound, damage: Damage { chunks: damaged } }
  } else {
    Survey { sound, damage: Damage { tables: Set.of([region]) } }
  }
}

fn sound_chunks(region: Region, file: [u8]) -> World {
  claim every position, _ in result { Region.containing(position) == region }
  claim every slot in 0..slot_count {
    result.get(region.position_of(slot)) == sound_chunk(region, file, slot)
  }

  var sound = World()
  for slot in 0..slot_count {
    invariant every position, _ in sound {
      Region.containing(position) == region and slot_of(position) < slot
    }

    invariant every done in 0..slot {
      sound.get(region.position_of(done)) == sound_chunk(region, file, done)
    }

    position = region.position_of(slot)
    sound[position] = record.chunk_at(position, sectors.record_at(file, slot)) else continue
  }

  sound
}

fn has_foreign_record(region: Region, file: [u8]) -> Bool {
  claim result == points_to_other_region(region, file)

  // Each entry of a wrecked table may point to most of its file, so don't check one twice.
  var tried = Set<sectors.Entry>()
  for slot in 0..slot_count {
    invariant every entry in tried { not is_foreign(region, entry.record_in(file)) }

    entry = sectors.entry_at(file, slot) else continue
    bytes = entry.record_in(file)
    position = record.stated_position(bytes) else continue
    if Region.containing(position) == region { continue }
    if tried.add(entry) and record.chunk_at(position, bytes) is not none { return true }
  }

  false
}

fn damaged_chunks(region: Region, file: [u8], sound: World) -> Set<Position> {
  claim every position: Position {
    result.has(position)
      == (Region.containing(position) == region
        and sectors.has_entry(file, slot_of(position))
        and not sound.has(position))
  }

  var damaged = Set<Position>()
  for slot in 0..slot_count {
    invariant every position: Position {
      damaged.has(position)
        == (Region.containing(position) == region
          and slot_of(position) < slot
          and sectors.has_entry(file, slot_of(position))
          and not sound.has(position))
    }

    position = region.position_of(slot)
    if sectors.has_entry(file, slot) and not sound.has(position) { damaged.add(position) }
  }

  damaged
}
