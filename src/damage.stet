// Tells a region file's sound chunks from its damage. NOTES.md defines both.
import ./geometry { Position }
import ./record
import ./region { Region, slot_count }
import ./sectors
import ./world { World }

// The slots in doubt aren't listed, since even an empty file has 1,024 of them.
pub data Damage { tables: Set<Region> = Set(), chunks: Set<Position> = Set() }

pub fn Damage.is_empty(self) -> Bool { @tables.is_empty() and @chunks.is_empty() }

// Whether the position has a damaged chunk or a damaged table. Under the latter, it's in doubt
// unless it has a sound chunk.
pub fn Damage.covers(self, position: Position) -> Bool {
  @chunks.has(position) or @tables.has(Region.containing(position))
}

pub fn Damage.add(edit self, other: Damage) {
  @tables.add_all(other.tables)
  @chunks.add_all(other.chunks)
}

// Returns the file's sound chunks and its damage, both in slot order.
pub fn survey(region: Region, file: [u8]) -> (World, Damage) {
  sound = sound_chunks(region, file)
  if sectors.is_table_intact(file, slot => sound.has(region.position_of(slot))) {
    damaged = damaged_chunks(region, file, sound)
    (sound, Damage { chunks: damaged })
  } else {
    (sound, Damage { tables: Set.of([region]) })
  }
}

fn sound_chunks(region: Region, file: [u8]) -> World {
  var sound = World()
  for slot in 0..slot_count {
    position = region.position_of(slot)
    sound[position] = record.chunk_at(position, sectors.record_at(file, slot)) else continue
  }

  sound
}

fn damaged_chunks(region: Region, file: [u8], sound: World) -> Set<Position> {
  var damaged = Set<Position>()
  for slot in 0..slot_count {
    position = region.position_of(slot)
    if sectors.has_entry(file, slot) and not sound.has(position) { damaged.add(position) }
  }

  damaged
}
