// Reads a world past its damage, for a check or a repair.
part of folder

// The folder's world has just the sound chunks.
pub data Salvaged { folder: Folder, damage: Damage }

pub fn Folder.salvage(path: Path) -> Salvaged {
  claim if succeeds { result.damage.is_empty() == are_all_undamaged() }
  claim if succeeds { result.folder.path == path }

  // Every region file is read, and none of its sound chunks or its damage is left out.
  claim if succeeds {
    last io.list_names(path) returned names and every name in names {
      if name.lower_ascii().ends_with(extension) {
        Region.from_file_name(name) is some(region)
          and was_salvaged(path, region, result.folder.world, result.damage)
      }
    }
  }

  Listing { files, other_names } = list_files(path)
  check_is_world(path, files)
  var world = World(), damage = Damage {}
  for region, _ in files {
    invariant damage.is_empty() == are_all_undamaged()
    invariant every position, _ in world {
      files.has(Region.containing(position)) and not _rest.has(Region.containing(position))
    }

    invariant every done, _ in files { _rest.has(done) or was_salvaged(path, done, world, damage) }

    found = salvage_region(path, region)
    add_chunks(edit world, found.sound)
    damage.add(found.damage)
  }

  Salvaged { folder: Folder { path, world, other_names, files }, damage }
}

// Whether the other commands would accept each file that has been surveyed.
pub spec fn are_all_undamaged() -> Bool {
  every survey(region, file) returned _ { is_undamaged(region, file) }
}

spec fn was_salvaged(folder: Path, region: Region, world: World, damage: Damage) -> Bool {
  any salvage_region(from, which) returned found {
    from == folder
      and which == region
      and (every slot in 0..slot_count {
        world.get(region.position_of(slot)) == found.sound.get(region.position_of(slot))
      })
      and damage.includes(found.damage)
  }
}

fn salvage_region(folder: Path, region: Region) -> Survey {
  claim if succeeds {
    last io.read(path_of(folder, region), _) returned file
      and accounts_for(region, file, result.sound, result.damage)
  }

  claim if succeeds {
    every position, _ in result.sound { Region.containing(position) == region }
  }

  survey(region, io.read(path_of(folder, region)))
}

// Reads again just the records of `world`'s chunks, whatever state the rest of their file is in.
pub fn Folder.salvaged_records(self, region: Region) -> Records {
  claim if succeeds { are_records_of(@world, region, result) }
  claim if succeeds {
    every slot in 0..slot_count {
      result[slot].is_empty()
        or (last io.read(path_of(@path, region), _) returned file
          and sectors.holds(file, slot, result[slot]))
    }
  }

  var records = List.filled(slot_count, List<u8>())
  if region.is_empty_in(@world) { return records }

  file = io.read(path_of(@path, region))
  for slot in 0..slot_count {
    invariant every left in slot..slot_count { records[left].is_empty() }
    invariant every done in 0..slot {
      is_record_of(@world.get(region.position_of(done)), region.position_of(done), records[done])
    }

    invariant every done in 0..slot {
      records[done].is_empty() or sectors.holds(file, done, records[done])
    }

    position = region.position_of(slot)
    chunk = @world.get(position) else continue
    bytes = sectors.record_at(file, slot)
    if record.chunk_at(position, bytes) != chunk { fail error_at(@path, :changed) }
    records[slot] = bytes
  }

  records
}
