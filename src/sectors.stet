// A region file's sector table, and the records that it points to. FORMAT.md has the layout.
import crc
import ./region { Slot, slot_count }

const magic = "WTR1"
const sector_size = 512
const checksum_offset = 4
const table_offset = 8
const entry_size = 8
const table_end = table_offset + slot_count * entry_size
const header_sectors = 17

// The record in each slot. It's empty if there's no chunk there.
pub type Records = List<List<u8>> where it.size == slot_count

pub table TableError | message: Str {
  not_a_region       | "it isn't a region file, or its header is cut short"
  bad_checksum       | "its sector table doesn't match its checksum"
  outside            | "its sector table points outside the file's records"
  overlap            | "its sector table gives one sector to two chunks"
}

// A file that was written here is accepted, and gives back each record, byte for byte.
pub proof fn reads_back(records: Records, slot: Slot) {
  claim if encode(records) returns file { decode(file)[slot] == records[slot] }
}

// Whether the slot's entry in the table points to exactly these bytes.
pub spec fn holds(file: [u8], slot: Int, record: [u8]) -> Bool {
  if file.size < table_end or slot < 0 or slot >= slot_count { return false }
  entry = table_offset + slot * entry_size
  start = number_at(file, entry) * sector_size
  size = number_at(file, entry + 4)
  size == record.size
    and (size == 0
      or (table_end <= start and start + size <= file.size and file[start..start + size] == record))
}

pub spec fn is_sound(file: [u8]) -> Bool { is_sealed(file) and are_apart(file, slot_count) }

// Whether a table that can be trusted says that the slot has no chunk.
pub spec fn is_vacant(file: [u8], slot: Int) -> Bool { is_sealed(file) and holds(file, slot, []) }

pub spec fn is_sealed(file: [u8]) -> Bool {
  file.size >= table_end
    and file.starts_with(magic)
    and number_at(file, checksum_offset) == crc.crc32_of(0, file[table_offset..table_end])
}

// Whether the records of the first few slots lie after the header, each in sectors of its own.
spec fn are_apart(file: [u8], count: Int) -> Bool {
  require file.size >= table_end, count <= slot_count

  every slot in 0..count {
    (start, end) = extent(file, slot)
    (start == end or (header_sectors * sector_size <= start and end <= file.size))
      and every sector: Int {
        if occupies(file, slot, sector) { not is_taken(file, slot, sector) }
      }
  }
}

spec fn is_taken(file: [u8], count: Int, sector: Int) -> Bool {
  require file.size >= table_end, count <= slot_count

  any slot in 0..count { occupies(file, slot, sector) }
}

spec fn occupies(file: [u8], slot: Int, sector: Int) -> Bool {
  require file.size >= table_end, 0 <= slot < slot_count

  (start, end) = extent(file, slot)
  start <= sector * sector_size < end
}

// The offsets at which the table says that a slot's record starts and ends.
spec fn extent(file: [u8], slot: Int) -> (Int, Int) {
  require file.size >= table_end, 0 <= slot < slot_count

  entry = table_offset + slot * entry_size
  start = number_at(file, entry) * sector_size
  (start, start + number_at(file, entry + 4))
}

spec fn number_at(file: [u8], offset: Int) -> Int {
  require 0 <= offset <= file.size - 4

  Int(file[offset]) * 0x100_0000
    + Int(file[offset + 1]) * 0x1_0000
    + Int(file[offset + 2]) * 0x100
    + Int(file[offset + 3])
}

// ## Writing

// Writes the records one after another, with no free sectors.
pub fn encode(records: Records) -> List<u8> {
  claim every slot in 0..slot_count { holds(result, slot, records[slot]) }
  claim is_sound(result)

  var file = List.filled(header_sectors * sector_size, u8(0))
  for slot, record in records {
    invariant file.size >= table_end and are_apart(file, slot)

    append(edit file, slot, record)
  }

  seal(edit file)
  file
}

fn append(edit file: List<u8>, slot: Slot, record: [u8]) {
  require file.size >= table_end, file.size % sector_size == 0
  claim file.size >= table_end and file.size % sector_size == 0
  claim if are_apart(old file, slot) { are_apart(file, slot + 1) }
  claim holds(file, slot, record)
  claim every other in 0..slot {
    every earlier: List<u8> {
      if holds(old file, other, earlier) { holds(file, other, earlier) }
    }
  }

  first_sector = if record.is_empty() { 0 } else { file.size / sector_size }
  file.store_be32(entry_offset(slot), u32(first_sector))
  file.store_be32(entry_offset(slot) + 4, u32(record.size))
  file.extend(record)
  file.grow_to(file.size.round_up(sector_size), 0)
  prove every other in 0..slot { extent(file, other) == extent(old file, other) }
}

fn seal(edit file: List<u8>) {
  require file.size >= table_end
  claim if are_apart(old file, slot_count) { is_sound(file) }
  claim every slot in 0..slot_count {
    every record: List<u8> {
      if holds(old file, slot, record) { holds(file, slot, record) }
    }
  }

  file[..checksum_offset].copy_from(magic)
  file.store_be32(checksum_offset, table_checksum(file))
}

fn entry_offset(slot: Slot) -> Size { table_offset + slot * entry_size }

fn table_checksum(file: [u8]) -> u32 {
  require file.size >= table_end

  crc.crc32(0, file[table_offset..table_end])
}

// ## Reading the whole table

pub fn decode(file: [u8]) -> Records fails TableError {
  claim never panics
  claim succeeds == is_sound(file)
  claim if succeeds {
    every slot in 0..slot_count { holds(file, slot, result[slot]) }
  }

  if header_error(file) is some(error) { fail error }

  var records = List<List<u8>>(), is_used = unused_sectors(file)
  for slot in 0..slot_count {
    invariant records.size == slot
    invariant are_apart(file, slot)
    invariant every sector in 0..is_used.size { is_used[sector] == is_taken(file, slot, sector) }

    entry = entry_at(file, slot) else {
      records.push([])
      continue
    }

    if not entry.fits_in(file) { fail :outside }
    if not take_sectors(edit is_used, entry) { fail :overlap }
    records.push(entry.record_in(file))
  }

  records
}

// Whether the table is all there and matches its checksum, and gives no sector to two of the slots
// that count. An entry that points outside the file's records never counts.
pub fn is_table_intact(file: [u8], counts: fn(Slot) -> Bool) -> Bool {
  claim if result { is_sealed(file) }
  claim if is_sound(file) { result }
  spec all_count = every slot in 0..slot_count {
    if has_entry(file, slot) { counts(slot) and not record_at(file, slot).is_empty() }
  }

  claim if result and all_count { is_sound(file) }

  if header_error(file) is not none { return false }

  var is_used = unused_sectors(file)
  for slot in 0..slot_count {
    invariant if all_count { are_apart(file, slot) }
    invariant every sector in 0..is_used.size {
      if is_used[sector] or all_count { is_used[sector] == is_taken(file, slot, sector) }
    }

    entry = entry_at(file, slot) else continue
    if not entry.fits_in(file) or not counts(slot) { continue }
    if not take_sectors(edit is_used, entry) { return false }
  }

  true
}

fn header_error(file: [u8]) -> TableError? {
  claim (result is none) == is_sealed(file)

  if file.size < table_end or not file.starts_with(magic) { return :not_a_region }
  if file.load_be32(checksum_offset) != table_checksum(file) { return :bad_checksum }
  none
}

fn unused_sectors(file: [u8]) -> List<Bool> { List.filled(file.size.ceil_div(sector_size), false) }

// Marks the sectors of an entry that fits in the file. Returns false if any is already used.
fn take_sectors(edit is_used: List<Bool>, entry: Entry) -> Bool {
  edit wanted = is_used[entry.first_sector..entry.first_sector + entry.size.ceil_div(sector_size)]
  if wanted.has(true) { return false }
  wanted.fill(true)
  true
}

// ## Reading one entry, whatever state the rest of the table is in

// Where the table says that a record is, and its size in bytes.
pub type Entry { first_sector: EntryNumber, size: EntryNumber }

type EntryNumber = Int where 0 <= it <= 0xffff_ffff

// Returns none if the slot is empty, or the table is cut short.
pub fn entry_at(file: [u8], slot: Slot) -> Entry? {
  if file.size < table_end { return none }

  size = file.load_be32(entry_offset(slot) + 4)
  if size == 0 { return none }
  Entry { first_sector: file.load_be32(entry_offset(slot)), size }
}

// Whether the table says that the slot has a chunk.
pub fn has_entry(file: [u8], slot: Slot) -> Bool { entry_at(file, slot) is not none }

// The bytes that the slot's entry points to. There are none unless it fits in the file.
pub fn record_at(file: [u8], slot: Slot) -> [u8] {
  claim result.is_empty() or holds(file, slot, result)
  claim every record: List<u8> {
    if holds(file, slot, record) { result == record }
  }

  entry = entry_at(file, slot) else return []
  entry.record_in(file)
}

pub fn Entry.record_in(self, file: [u8]) -> [u8] {
  if @fits_in(file) { file[@start()..@start() + @size] } else { [] }
}

// Whether the whole record lies between the header and the end of the file.
fn Entry.fits_in(self, file: [u8]) -> Bool {
  @first_sector >= header_sectors and @start() + @size <= file.size
}

fn Entry.start(self) -> Int { @first_sector * sector_size }
