import crc
import ./offsets { in_record }
import ./record { Record }
import ./samples { at, files_holding, files_of }
import ./world { Chunk }

const origin = Region { x: 0, z: 0 }

// Its three records are in sectors 17, 18 and 19.
fn row_file() -> List<u8> { copy files_of("w", row([0, 1, 2]))[0].1 }

const record_size = 40

fn row(slots: [Int]) -> World { Map.of(slots, x => (at(x, 0), Chunk {})) }

fn found(sound: World, damage: Damage) -> Survey { Survey { sound, damage } }

fn bad_table() -> Damage { Damage { tables: Set.of([origin]) } }
fn bad_chunks(slots: [Int]) -> Damage { Damage { chunks: Set.of(row(slots).keys()) } }

// Changes an entry, and makes the table's checksum match.
fn point(edit file: List<u8>, slot: Int, sector: u32, size: u32) {
  file.store_be32(8 + slot * 8, sector)
  file.store_be32(12 + slot * 8, size)
  file.store_be32(4, crc.crc32(0, file[8..8200]))
}

test "a sound file has no damage, though most of its slots are empty" {
  expect survey(origin, row_file()) == found(row([0, 1, 2]), Damage {})
}

test "a flipped bit in a record damages just that chunk" {
  var file = row_file()
  file[18 * 512 + each(0..record_size)] ^= u8(1) << each(0..8)
  expect survey(origin, file) == found(row([0, 2]), bad_chunks([1]))
}

test "a flipped bit in a table damages it, and loses only the chunk whose entry it's in" {
  var file = row_file()
  offset = each(0..40)
  file[offset] ^= u8(1) << each(0..8)
  sound = [0, 1, 2].filter(slot => offset / 8 != slot + 1)
  expect survey(origin, file) == found(row(sound), bad_table())
}

test "a flipped bit in padding isn't damage" {
  var file = row_file()
  file[each(8200, 17 * 512 - 1, 17 * 512 + record_size, 20 * 512 - 1)] ^= 1
  expect survey(origin, file) == found(row([0, 1, 2]), Damage {})
}

test "a file that's cut short keeps each record that's all there" {
  file = row_file()
  for size in 0..=file.size {
    sound = [0, 1, 2].filter(slot => (17 + slot) * 512 + record_size <= size)
    cut = [0, 1, 2].filter(slot => not sound.has(slot))
    expect survey(origin, file[..size])
      == found(row(sound), if size < 8200 { bad_table() } else { bad_chunks(cut) })
  }
}

test "an entry that points astray damages its own chunk, and not one whose sector it names" {
  var file = row_file()
  (sector, size) =
    each((17, record_size), (17, 1536), (18, 1024), (0, 1), (20, 1), (0xffff_ffff, 0xffff_ffff))
  point(edit file, 1, u32(sector), u32(size))
  expect survey(origin, file) == found(row([0, 2]), bad_chunks([1]))
}

test "a record in a free sector isn't found, even if an empty entry names it" {
  var file = row_file()
  point(edit file, 1, 18, 0)
  expect survey(origin, file) == found(row([0, 2]), Damage {})
  file[0] ^= 1
  expect survey(origin, file) == found(row([0, 2]), bad_table())
}

test "a record inside the header isn't sound" {
  var file = row_file()
  file[15 * 512..16 * 512].copy_from(row_file()[18 * 512..19 * 512])
  point(edit file, 1, 15, record_size)
  expect survey(origin, file).sound == row([0, 2])
}

test "a file under another region's name has a damaged table" {
  other = each(Region { x: 1, z: 0 }, Region { x: 0, z: -1 })
  expect survey(other, row_file()) == found(World(), Damage { tables: Set.of([other]) })
}

// The row's file, with a record of this position in one of its sectors.
fn with_record(position: Position, sector: Int) -> List<u8> {
  var file = row_file()
  bytes = record.encode(Record { position, chunk: Chunk {}, terrain: "rock at x,z" })
  file[sector * 512..][..record_size].copy_from(bytes)
  file
}

test "a misplaced record damages the table only if it's from another region" {
  outside = each(at(32, 0), at(-1, 0), at(1, 32), at(1, -1))
  expect survey(origin, with_record(outside, 18)) == found(row([0, 2]), bad_table())
  expect survey(origin, with_record(at(31, 31), 18)) == found(row([0, 2]), bad_chunks([1]))
}

test "another region's record spares the table if it's invalid, cut, in the header or unlisted" {
  var file = with_record(at(32, 0), 19)
  expect survey(origin, file[..19 * 512 + record_size - 1]) == found(row([0, 1]), bad_chunks([2]))
  point(edit file, 2, 19, record_size + 1)
  expect survey(origin, file) == found(row([0, 1]), bad_chunks([2]))
  point(edit file, 2, 19, 0)
  expect survey(origin, file) == found(row([0, 1]), Damage {})

  file = with_record(at(32, 0), 15)
  point(edit file, 2, 15, record_size)
  expect survey(origin, file).damage.tables.is_empty()
}

test "an entry of the wrong size doesn't hide another region's record from a later one" {
  var file = with_record(at(32, 0), 17)
  point(edit file, 0, 17, record_size + 1)
  point(edit file, 1023, 17, record_size)
  expect survey(origin, file) == found(row([1, 2]), bad_table())
}

test "two sound chunks that share a sector are both kept, and damage their table" {
  inner = record.encode(Record { position: at(1, 0), chunk: Chunk {}, terrain: [] })
  terrain = List.filled(512 - 25, u8(0)) + inner
  outer = record.encode(Record { position: at(0, 0), chunk: Chunk {}, terrain })
  var file = copy files_holding("w", Map.of_pairs([(at(0, 0), outer)]))[0].1
  point(edit file, 1, 18, u32(inner.size))
  expect survey(origin, file) == found(row([0, 1]), bad_table())

  // Once one of them isn't sound, the table is.
  file[in_record(0, :terrain)] ^= 1
  expect survey(origin, file) == found(row([1]), bad_chunks([0]))
}
