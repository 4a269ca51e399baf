fn records_of(filled: [(Slot, List<u8>)]) -> Records {
  var records = List.filled(slot_count, List<u8>())
  for (slot, record) in filled { records[slot] = record }
  records
}

// A file whose table starts with these sectors and sizes. Sectors 17 to 20 are full of a, b, c and
// d.
fn file_with(entries: [(u32, u32)]) -> List<u8> {
  var sector_table = List<u8>()
  for (sector, size) in entries {
    sector_table.put_be32(sector)
    sector_table.put_be32(size)
  }

  sector_table.grow_to(8192, 0)
  var file = concat(["WTR1", crc.crc32(0, sector_table).be_bytes(), sector_table])
  file.grow_to(17 * 512, 0)
  for letter in "abcd".bytes { file.grow_by(512, letter) }
  file
}

fn run_of(letter: u8, size: Size) -> List<u8> { List.filled(size, letter) }

test "the format, worked by hand" {
  records = records_of([
    (0, run_of('a', 512)),
    (2, run_of('b', 512) + run_of('c', 512)),
    (3, run_of('d', 512)),
  ])
  expect encode(records) == file_with([(17, 512), (0, 0), (18, 1024), (20, 512)])
}

test "decoding undoes encoding" (filled: List<(Slot, List<u8>)>) {
  expect decode(encode(records_of(filled))) == records_of(filled)
}

test "a record takes only the sectors that it needs" {
  (size, sectors) = each((1, 1), (512, 1), (513, 2))
  expect encode(records_of([(1023, run_of('a', size))])).size == (17 + sectors) * 512
}

test "records may be out of order with gaps between them, which encoding closes" {
  records = decode(file_with([(20, 3), (17, 2)]))
  expect records == records_of([(0, run_of('d', 3)), (1, run_of('a', 2))])
  expect encode(records).size == 19 * 512
}

test "a damaged table is refused" {
  expect decode("WTR1") fails :not_a_region
  expect decode(run_of(0, 9000)) fails :not_a_region
  expect decode(file_with([(16, 1)])) fails :outside
  expect decode(file_with([(20, 513)])) fails :outside
  expect decode(file_with([(0xffff_ffff, 0xffff_ffff)])) fails :outside
  expect decode(file_with([(17, 513), (18, 1)])) fails :overlap
}

test "a wiped entry isn't taken for a missing chunk" {
  var file = file_with([(17, 1)])
  file[8..16].fill(0)
  expect decode(file) fails :bad_checksum
}
