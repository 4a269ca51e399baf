// Names the bytes of a region file that tests damage. The numbers come from FORMAT.md.

pub const in_table_checksum = 4
pub const in_last_entry_size = 8 + 1024 * 8 - 1

// Where one byte of each field is, from the start of its record.
pub table Field  | offset: Size {
  x              | 0
  visit_seconds  | 12
  player_changes | 16
  first_identity | 30  // if the chunk has objects
  terrain        | 30  // if it has none
}

// The index counts the file's records from 0. Each earlier one has to take just one sector.
pub fn in_record(index: Size, field: Field) -> Size { (17 + index) * 512 + field.offset }
