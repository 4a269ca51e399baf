// Writes a world to a new folder. Every command that writes goes through here.
import file_trees
import io
import system
import ./damage
import ./folder { Folder, are_records_of }
import ./region { Region }
import ./sectors { Records }
import ./world { World }

pub type Error = exists(Text) | inside_source(out: Text, source: Text)

pub Error is Shown {
  fn text(self) -> Text {
    match self {
      :exists(out) => "{out} already exists. Choose a new folder for --out"
      :inside_source(out, source) => "{out} is inside {source}. Choose a folder elsewhere for --out"
    }
  }
}

// The library's limits are meant for other people's archives, and a world may be any size.
const options = system.TreeOptions {
  max_total_bytes: Size.largest(),
  max_entries: Size.largest(),
  mode: 0o666,
}

// Saves the records that `records_in` gives for each of the world's regions, and returns the number
// of bytes written. The folder appears whole, and only if the `sources` haven't changed.
pub fn save<E>(
  out: Path,
  world: World,
  sources: [read Folder],
  records_in: fn(Region) -> Records fails E,
) -> Int {
  claim if succeeds { file_trees.save_tree_with(to: out) returned _ }

  // What's written has exactly the world's chunks.
  claim before add_region(_, region, records) { are_records_of(world, region, records) }
  claim if succeeds {
    any add_regions(_, saved, _) returned _ { identical(saved, world) }
  }

  // Nothing is written inside a source.
  claim before file_trees.save_tree_with(target, _, _) {
    target == out and every source in sources { io.is_within(out, source.path) returned false }
  }

  // Each source is looked at again, after the last file is written and before the folder appears.
  claim if succeeds {
    every source in sources { Folder.check_unchanged(source) returned _ }
  }

  claim before add_region(_, _, _) { not Folder.check_unchanged called }
  claim before Folder.check_unchanged(_) { not file_trees.save_tree_with returned _ }

  if io.exists(out) { fail Error.exists(out.display()) }
  for source in sources {
    if io.is_within(out, source.path) {
      fail Error.inside_source(out.display(), source.path.display())
    }
  }

  var size = 0
  file_trees.save_tree_with(out, options, (edit tree) => {
    size = add_regions(edit tree, world, records_in)
    for source in sources { source.check_unchanged() }
  })

  size
}

fn add_regions<E>(
  edit tree: file_trees.TreeWriter,
  world: World,
  records_in: fn(Region) -> Records fails E,
) -> Int {
  // No region is left out.
  claim if succeeds {
    every position, _ in world { add_region(region: Region.containing(position)) returned _ }
  }

  var regions = Set<Region>(), size = 0
  for position, _ in world { regions.add(Region.containing(position)) }
  for region in regions {
    invariant every done in regions { _rest.has(done) or add_region(region: done) returned _ }

    records = records_in(region)
    if not is_as_planned(region, records, world) { panic("a region isn't as it was planned") }
    size += add_region(edit tree, region, records)
  }

  size
}

// The commands' claims about what they write are about the calls of this. Returns the file's size.
fn add_region(edit tree: file_trees.TreeWriter, region: Region, records: Records) -> Size {
  claim if succeeds {
    file_trees.TreeWriter.add_file(name: region.file_name()) returned _
  }

  file = sectors.encode(records)
  tree.add_file(region.file_name(), add => add(file))
  file.size
}

// The rules are proved of a World, and this check carries them over to the bytes that are saved.
fn is_as_planned(region: Region, records: Records, world: World) -> Bool {
  claim result == are_records_of(world, region, records)

  chunks = folder.chunks_in(region, records) catch _ { return false }
  region.is_same_in(world, chunks)
}

// `check` finds no damage in a file that's made of such records.
pub proof fn passes_check(world: World, region: Region, records: Records) {
  require are_records_of(world, region, records)
  claim if sectors.encode(records) returns file { damage.survey(region, file).damage.is_empty() }
}
