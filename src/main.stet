// The command line.
import cli
import error
import file_trees
import io
import system
import ./folder { Folder, Salvaged }
import ./geometry { Position, Rectangle }
import ./history
import ./keep { Plan, Policy }
import ./landscape { Landscape }
import ./margin
import ./merge
import ./output
import ./repair { Repair }
import ./report
import ./restore
import ./text_map
import ./trim
import ./svg_map
import ./unique_world { has_unique_ids }
import ./world { World }

// Nothing is ever written, except as a new folder.
claim never uses files except [
  files.read,
  file_trees.save_tree_with,
  file_trees.TreeWriter.add_file,
]

claim never uses file_trees.TreeWriter.add_file except [output.add_region]
claim before file_trees.save_tree_with(_, options, _) { not options.replace_target }

// Every folder that a command has read is among the sources that `output.save` protects.
claim never uses file_trees.save_tree_with except [output.save]

claim before output.save(_, _, sources, _) {
  every Folder.open(_) returned opened {
    any source in sources { identical(source, opened) }
  }
}

claim before output.save(_, _, sources, _) { has_every_salvaged(sources) }

spec fn has_every_salvaged(sources: [read Folder]) -> Bool {
  every Folder.salvage(_) returned salvaged {
    any source in sources { source.is_same_listing(salvaged.folder) }
  }
}

const default_margin = 4
const default_min_visit = 5m

// Shrinks a shared game world, keeping homes, their surroundings and anything linked to them.
type Command =
  | generate(GenerateOptions)           // make up a world that some friends have played in
  | map(world: cli.File, MapOptions)    // draw what trim would keep
  | trim(world: cli.File, TrimOptions)  // write a compacted copy without the barely visited chunks
  // write a copy in which a rectangle comes from a backup
  | restore(world: cli.File, backup: cli.File, RestoreOptions)
  | check(world: cli.File)  // list the damage, and exit with 1 if there is any
  // fill what's damaged from the first backup that has it
  | repair(world: cli.File, backups: List<cli.File>, RepairOptions)

Command is cli.Cli

type PlayerCount = Int where 1 <= it <= 4_294_967_295  // More than would fit in memory.

data GenerateOptions {
  out: cli.File,  // the new folder for the world
  seed: Int = 1,  // the same seed gives the same world
  days: Size = 30,  // how long they have played. Fewer days give a backup of the same world
  players: PlayerCount = 4,  // how many friends play
  radius: history.Radius = 96,  // how many chunks it is from the center to the border
}

GenerateOptions is cli.Cli { out as "-o --out FOLDER" }

data MapOptions {
  margin: margin.Width = default_margin,    // keep this many chunks around each changed one
  min_visit: Duration = default_min_visit,  // keep chunks that were visited for at least this long
  // drop this rectangle, however long it was visited. Its changed, margin and linked chunks stay
  drop: (Position, Position)?,
  area: (Position, Position)?,      // draw only the rectangle with these opposite corners
  size: text_map.SquareCount = 36,  // the most squares along each side of a text map
  svg: Bool,                        // print an SVG picture in place of text
}

MapOptions is cli.Cli { drop as "--drop X,Z X,Z", area as "--area X,Z X,Z" }

data TrimOptions {
  out: cli.File,                            // the new folder for the copy
  margin: margin.Width = default_margin,    // keep this many chunks around each changed one
  min_visit: Duration = default_min_visit,  // keep chunks that were visited for at least this long
  // drop this rectangle, however long it was visited. Its changed, margin and linked chunks stay
  drop: (Position, Position)?,
}

TrimOptions is cli.Cli { out as "-o --out FOLDER", drop as "--drop X,Z X,Z" }

data RestoreOptions {
  area: (Position, Position),  // two opposite corners of the rectangle, in chunks
  out: cli.File?,              // the new folder for the copy. Without it, you only get the report
}

RestoreOptions is cli.Cli { area as "--area X,Z X,Z", out as "-o --out FOLDER" }

data RepairOptions {
  out: cli.File?,     // the new folder for the copy. Without it, you only get the report
  accept_loss: Bool,  // write the copy even if chunks are lost, in doubt or only in a backup
}

RepairOptions is cli.Cli { out as "-o --out FOLDER" }

type Refusal = nothing_to_draw | nothing_to_restore(Rectangle) | nothing_to_repair

Refusal is Shown {
  fn text(self) -> Text {
    match self {
      :nothing_to_draw => "the world has no chunks"
      :nothing_to_restore(area) => "the backup has no chunks in {area}"
      :nothing_to_repair => "the repaired world would have no chunks"
    }
  }
}

fn main() -> u8 {
  command = cli.read<Command>("worldtrim") catch e { return cli.report(e) }
  run(command) catch e {
    match e {
      error.Error(failure) => print_message(failure.operator_message())
      io.Error(failure) => print_message(failure.unquoted())
      else => print_message("{e}")
    }

    1
  }
}

// Returns the exit code.
fn run(command: Command) -> u8 {
  match command {
    :generate(options) => run_generate(options)
    :map(world, options) => run_map(world.path(), options)
    :trim(world, options) => run_trim(world.path(), options)
    :restore(world, backup, options) => run_restore(world.path(), backup.path(), options)
    :check(world) => return run_check(world.path())
    :repair(world, backups, options) => run_repair(world.path(), backups, options)
  }

  0
}

fn run_generate(options: GenerateOptions) {
  land = Landscape { seed: options.seed }
  world = history.play(land, options.radius, options.players, options.days)
  size = output.save(options.out.path(), world, [], region => land.records(region, world))
  Console.print("Wrote {options.out.text()}: {report.chunks(world.size)}, {report.bytes(size)}.")
}

fn run_map(path: Path, options: MapOptions) {
  // Both maps are drawn from the plan whose chunks a trim with the same options saves.
  spec asked = policy_of(options.margin, options.min_visit, options.drop)
  claim before text_map.draw(world, plan, _, _) { is_planned(path, asked, world, plan) }
  claim before svg_map.draw(world, plan, _) { is_planned(path, asked, world, plan) }

  source = Folder.open(path)
  policy = policy_of(options.margin, options.min_visit, options.drop)
  plan = keep.plan(source.world, policy)
  area = if options.area is some((a, b)) {
    Rectangle(a, b)
  } else {
    Rectangle.around(source.world.keys()) else fail Refusal.nothing_to_draw
  }

  if options.svg {
    Console.print(svg_map.draw(source.world, plan, area))
  } else {
    Console.print(text_map.draw(source.world, plan, area, options.size))
    Console.print(report.kept_and_dropped_counts(source.world, plan, policy.drop))
  }
}

spec fn is_planned(path: Path, policy: Policy, world: World, plan: Plan) -> Bool {
  last Folder.open(path) returned source
    and identical(world, source.world)
    and plan == keep.plan(world, policy)
}

fn run_trim(path: Path, options: TrimOptions) {
  // A trim's rules hold of the world and the options that the user named.
  spec asked = policy_of(options.margin, options.min_visit, options.drop)
  claim before output.save(_, kept, _, _) {
    last Folder.open(path) returned source
      and trim.loses_nothing_wanted(source.world, kept, asked)
      and keep.parts_no_objects(source.world, kept)
  }

  claim before output.save(_, kept, _, _) {
    last Folder.open(path) returned source and trim.drops_all_it_may(source.world, kept, asked)
  }

  // The copy has just the chunks of the plan that a map draws.
  claim before output.save(_, kept, _, _) {
    last Folder.open(path) returned source and every position: Position {
      kept.has(position) == keep.plan(source.world, asked).has(position)
    }
  }

  claim if succeeds { trim.save(out: options.out.path()) returned _ }

  source = Folder.open(path)
  warn_of_other_files(source)
  policy = policy_of(options.margin, options.min_visit, options.drop)
  plan = trim.plan_or_refuse(source.world, policy)
  prove every position, _ in plan { source.world.has(position) }
  size = trim.save(source, plan, options.out.path())
  Console.print(report.kept_and_dropped_counts(source.world, plan, policy.drop))
  Console.print(
    "Wrote {options.out.text()}: {report.bytes(size)}, from {report.bytes(source.size())}."
  )
}

fn policy_of(width: margin.Width, min_visit: Duration, drop: (Position, Position)?) -> Policy {
  // The claims about a trim call this too, so they wouldn't notice a slip here.
  claim result.margin == width and result.min_visit == min_visit
  claim every position: Position {
    trim.is_in_drop(position, result) == (drop is some((a, b)) and Rectangle(a, b).has(position))
  }

  Policy { margin: width, min_visit, drop: drop.map(((a, b)) => Rectangle(a, b)) }
}

fn run_restore(world_path: Path, backup_path: Path, options: RestoreOptions) {
  claim if options.out is none { file_trees.save_tree_with never called }
  claim if succeeds and options.out is some(out) { restore.save(out: out.path()) returned _ }
  claim before output.save(_, saved, _, _) { has_unique_ids(saved) }

  // The world, the backup and the rectangle are the ones that the user named.
  claim before restore.save(present, backup, area, merged, _) {
    present.path == world_path
      and backup.path == backup_path
      and area == Rectangle(options.area.0, options.area.1)
      and merged == merge.merge(present.world, backup.world, area).world
      and merge.leaves_rest_alone(present.world, backup.world, area, merged)
  }

  present = Folder.open(world_path)
  warn_of_other_files(present)
  backup = Folder.open(backup_path)
  area = Rectangle(options.area.0, options.area.1)
  if not backup.world.any((position, _) => area.has(position)) {
    fail Refusal.nothing_to_restore(area)
  }

  merged = merge.merge(present.world, backup.world, area)
  outcome: Text = if options.out is some(out) {
    size = restore.save(present, backup, area, merged.world, out.path())
    "Wrote {out.text()}: {report.bytes(size)}."
  } else {
    "Nothing was written. Add --out FOLDER to write the restored world."
  }

  Console.print(report.restore_summary(present.world, backup.world, area, merged))
  Console.print(outcome)
}

fn run_check(path: Path) -> u8 {
  claim never uses files except [files.read]
  claim if succeeds {
    result == if folder.are_all_undamaged() { 0 } else { 1 }
  }

  Salvaged { folder: source, damage } = Folder.salvage(path)
  Console.print(report.check_summary(source.world, damage))
  if damage.is_empty() { 0 } else { 1 }
}

fn run_repair(path: Path, backups: [cli.File], options: RepairOptions) {
  claim if options.out is none { file_trees.save_tree_with never called }
  claim if succeeds and options.out is some(out) { Repair.save(out: out.path()) returned _ }
  claim if fails { Console.print never called }

  // A copy with no chunks would have no files, and wouldn't pass `check`.
  claim before output.save(_, saved, _, _) { has_unique_ids(saved) and not saved.is_empty() }

  // No sound chunk is lost or changed, and nothing else is lost without consent.
  claim before output.save(_, saved, _, _) {
    any Folder.salvage(from) returned found {
      from == path
        and repair.keeps_every_chunk(found.folder.world, saved)
        and (options.accept_loss or repair.leaves_no_gap(found.damage, saved))
    }
  }

  // Without consent, the copy has a chunk wherever any backup has a sound one that was changed.
  claim before output.save(_, saved, _, _) {
    every Folder.salvage(_) returned found {
      options.accept_loss or repair.has_chunk_at_every_change(found.folder.world, saved)
    }
  }

  claim before output.save(_, _, _, _) {
    every backup in backups { Folder.salvage(backup.path()) returned _ }
  }

  claim before output.save(_, _, sources, _) { has_every_salvaged(sources) }

  // The bytes that are kept come from the world that the user named.
  claim before Repair.save(repaired, _, _) {
    any Folder.salvage(from) returned found {
      from == path and identical(repaired.present, found.folder)
    }
  }

  Salvaged { folder: present, damage } = Folder.salvage(path)
  warn_of_other_files(present)
  spec as_read = (present, damage)
  var repaired = Repair(present, damage)
  for backup in backups {
    invariant identical((repaired.present, repaired.damage), as_read)
    invariant every Folder.salvage(_) returned salvaged { repaired.has_input(salvaged.folder) }
    invariant every Folder.salvage(_) returned salvaged {
      every position, chunk in salvaged.folder.world {
        if chunk.player_changes > 0 {
          repaired.merged.world.has(position) or repaired.only_in_backups.has(position)
        }
      }
    }

    repaired.fill_from(Folder.salvage(backup.path()).folder)
  }

  if repaired.merged.world.is_empty() { fail Refusal.nothing_to_repair }

  outcome: Text = if options.out is some(out) {
    size = repaired.save(out.path(), options.accept_loss)
    "Wrote {out.text()}: {report.bytes(size)}."
  } else {
    "Nothing was written. Add --out FOLDER to write the repaired world."
  }

  Console.print(report.repair_summary(repaired, backups.map(backup => backup.text())))
  Console.print(outcome)
}

// Warns of what a copy won't have, since someone may be about to delete the original.
fn warn_of_other_files(source: Folder) {
  for name in source.other_names {
    print_message("warning: {name} isn't a region file, and won't be copied")
  }
}

fn print_message(message: Str) { io.print_error("worldtrim: {message}") }
