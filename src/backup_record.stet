// Makes the record of a chunk that a restore or a repair takes from a backup.
import ./folder
import ./record { Record }
import ./world { Chunk }

// `saved` is the backup's record, and `chunk` is its chunk without any duplicated objects.
pub fn with_chunk(saved: [u8], chunk: Chunk) -> List<u8> {
  claim is_made_from(result, saved)
  claim folder.is_record_of(chunk, record.decode(saved).position, result)

  original = record.decode(saved) catch _ { panic("a folder checks its records") }
  record.encode(Record { ..original, chunk })
}

// The terrain is the same, and so is every other byte unless an object was left out.
pub spec fn is_made_from(bytes: [u8], saved: [u8]) -> Bool {
  record.decode(bytes) returns restored
    and record.decode(saved) returns original
    and restored.terrain == original.terrain
    and if restored.chunk == original.chunk { bytes == saved }
}
