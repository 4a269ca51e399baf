// Reads a world's folder, one region at a time. Its parts read strictly, read past damage, and
// notice a changed or open file.
part folder/strict, folder/salvage, folder/changes

import file_details
import file_trees
import io
import system { FileTime }
import ./damage { Damage, Survey, accounts_for, is_undamaged, survey }
import ./geometry { Position }
import ./record
import ./region { Region, Slot, extension, slot_count, slot_of }
import ./sectors { Records }
import ./world { Chunk, World }

pub type Folder {
  pub readonly path: Path,
  pub readonly world: World,             // by file name, and then by slot
  pub readonly other_names: List<Text>,  // what the folder holds besides region files
  files: Map<Region, Stamp>,
}
  claim every position, _ in @world { @files.has(Region.containing(position)) }

pub data Error { path: Text, problem: Problem }

pub type Problem =
  | unfinished
  | no_regions
  | bad_name
  | bad_table(sectors.TableError)
  | bad_chunk(Position, record.RecordError)
  | misplaced_chunk(Position)
  | changed
  | in_use

pub Error is Shown {
  fn text(self) -> Text {
    message: Text = match @problem {
      :unfinished => "it's an unfinished copy. To use it anyway, move it somewhere else first"
      :no_regions => "there are no region files here"
      :bad_name => "a region file has to be named r.X.Z{extension}"
      :bad_table(reason) => reason.message
      :bad_chunk(position, reason) => "the chunk at {position} {reason.message}"
      :misplaced_chunk(position) => "the slot for {position} holds some other chunk"
      :changed => "it changed while it was being read. Stop the game and try again"
      :in_use => "another program has it open for writing. Stop the game and try again"
    }

    "{@path}: {message}"
  }
}

// The same folder, remembering only some of its chunks.
pub fn Folder.only(self, is_wanted: fn(Position) -> Bool) -> Folder {
  world = @world.filter((position, _) => is_wanted(position))
  Folder { path: @path, world, other_names: @other_names, files: @files }
}

// The size of the region files, in bytes.
pub fn Folder.size(self) -> Int { @files.values().sum(stamp => stamp.stat.size) }

// Whether each slot has the record of the world's chunk there, or is empty if there's none.
pub spec fn are_records_of(world: World, region: Region, records: Records) -> Bool {
  every slot in 0..slot_count {
    is_record_of(world.get(region.position_of(slot)), region.position_of(slot), records[slot])
  }
}

pub spec fn is_record_of(chunk: Chunk?, position: Position, bytes: [u8]) -> Bool {
  if bytes.is_empty() { return chunk is none }
  record.decode(bytes) returns found and found.position == position and found.chunk == chunk
}

// ## What the parts share

data Listing { files: Map<Region, Stamp>, other_names: List<Text> }

fn list_files(folder: Path) -> Listing {
  claim if succeeds {
    last io.list_names(folder) returned names and every name in names {
      if name.lower_ascii().ends_with(extension) {
        Region.from_file_name(name) is some(region) and result.files.has(region)
      }
    }
  }

  claim if succeeds {
    every region, stamp in result.files { stamp_of(folder, region) returned stamp }
  }

  var files = Map<Region, Stamp>(), other_names = List<Text>()
  for name in io.list_names(folder) {
    if name.lower_ascii().ends_with(extension) {
      region = Region.from_file_name(name) else fail error_at("{folder}/{name}", :bad_name)
      files[region] = stamp_of(folder, region)
    } else {
      other_names.push(name)
    }
  }

  Listing { files, other_names }
}

fn check_is_world(path: Path, files: Map<Region, Stamp>) {
  if is_unfinished_copy(path) { fail error_at(path, :unfinished) }
  if files.is_empty() { fail error_at(path, :no_regions) }
}

// What a killed run leaves may lack homes, and the next save with the same `--out` removes it.
fn is_unfinished_copy(path: Path) -> Bool {
  io.real_path(path).split('/').any(name => file_trees.is_unfinished(name))
}

fn add_chunks(edit world: World, chunks: World) {
  claim every position: Position {
    world.get(position) == (chunks.get(position) else (old world).get(position))
  }

  for position, chunk in chunks { world[position] = chunk }
}

fn path_of(folder: Path, region: Region) -> Path { "{folder}/{region.file_name()}" }

fn error_at(path: Path, problem: Problem) -> Error { Error { path: path.display(), problem } }
