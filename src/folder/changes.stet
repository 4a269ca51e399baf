// Notices a region file that has changed since it was listed, or that's open for writing.
part of folder

// What shows that a file may have changed, without reading it. A program can put the modification
// time back, but not the time of the last status change. A write through a memory mapping may leave
// both alone, but the file has to be open for it.
data Stamp { stat: io.Stat, status_changed: FileTime, is_open_for_writing: Bool? }

fn stamp_of(folder: Path, region: Region) -> Stamp {
  path = path_of(folder, region)
  stat = io.stat(path) else fail io.error(path, :missing)
  details = file_details.metadata(path, follow: true) else fail io.error(path, :missing)

  // There's no answer for a symbolic link, so ask about the file that it leads to.
  is_open_for_writing = io.is_open_for_writing(path)
    else io.is_open_for_writing(file_details.resolve_inside(folder, region.file_name(), :follow))
  Stamp { stat, status_changed: details.changed, is_open_for_writing }
}

// Notices a region that was added, removed or saved since the folder was opened. That covers those
// that aren't read again, where a player may just have built something.
pub fn Folder.check_unchanged(self) {
  claim if succeeds {
    last list_files(@path) returned listing and listing.files == @files
  }

  for region, stamp in @files {
    if stamp.is_open_for_writing == true { fail error_at(path_of(@path, region), :in_use) }
  }

  if list_files(@path).files != @files { fail error_at(@path, :changed) }
}

// Whether both are the same folder, with the stamps that `check_unchanged` goes by.
pub spec fn Folder.is_same_listing(self, other: Folder) -> Bool {
  @path == other.path and identical(@files, other.files)
}
