// Helpers for the tests in commands/, which run the real main on a simulated machine.
import sim
import server/scenarios { CommandResult, read_file_bytes, run_command, write_file }
import ./samples { at, files_of, holding, portal }
import ./world { Chunk, Object, World }

// ## The disk

pub fn with_empty_disk(scene: fn()) { scenarios.run(main, autostart: false, scene) }

pub fn put(name: Str, world: World, terrain: Str = "rock") {
  for (path, bytes) in files_of(name, world, terrain) { write_file(path, bytes) }
}

// Flips one bit of a file.
pub fn flip(name: Str, offset: Size) {
  var bytes = read_file_bytes(name) else panic("the test has written this file")
  bytes[offset] ^= 1
  write_file(name, bytes)
}

pub fn exists(name: Str) -> Bool {
  scenarios.main_host().run_function(() => io.exists(system.any_path(name)))
}

pub fn is_saved(name: Str, world: World, terrain: Str = "rock") -> Bool {
  files_of(name, world, terrain).all(((path, bytes)) => read_file_bytes(path) == bytes)
}

pub fn chunks_of(name: Str) -> World {
  scenarios.main_host().run_function(() => Folder.open(system.any_path(name)).world)
}

// Every region file on the disk, by its path.
pub fn region_files() -> Map<Text, List<u8>> {
  scenarios.main_host().edit_disk(disk => disk.files.filter((name, _) => name.ends_with(".region")))
}

// ## What commands print

pub fn printed(lines: [Str]) -> CommandResult { CommandResult { stdout: lines.join("\n") + "\n" } }

pub fn found_damage(lines: [Str]) -> CommandResult {
  CommandResult { ..printed(lines), exit_code: 1 }
}

pub fn refusal(message: Str) -> CommandResult {
  CommandResult { exit_code: 1, stderr: "worldtrim: {message}\n" }
}

pub const legend = "## changed by a player   ++ in the margin   oo visited   @@ linked   . dropped"

// ## Sample worlds

pub const cart = Object { id: 3, kind: :cart }

// A home, its garden, a lookout, and the far end of its portal.
pub fn worth_keeping() -> World {
  Map.of_pairs([
    (at(0, 0), Chunk { player_changes: 9, objects: [portal(1, 2, at(-6, 1))] }),
    (at(1, 1), Chunk {}),
    (at(7, 0), Chunk { visit_seconds: 300 }),
    (at(-6, 1), holding([portal(2, 1, at(0, 0))])),
  ])
}

pub fn village() -> World {
  var world = worth_keeping()
  world[at(5, 0)] = Chunk { visit_seconds: 299 }
  world[at(6, -1)] = Chunk {}
  world
}

pub const village_summary =
  "Keeping 4 of 6 chunks: 1 changed by a player, 1 in the margin, 1 visited, 1 linked."

// The village is in the folder `w`.
pub fn with_village(scene: fn()) {
  with_empty_disk(() => {
    put("w", village())
    scene()
  })
}

// `then` is a backup of `now`, and `other` is an unrelated world.
pub fn with_two_ages(scene: fn()) {
  with_empty_disk(() => {
    expect run_command("generate --out now --seed 20 --days 30 --players 2 --radius 20")
      == printed(["Wrote now: 1,255 chunks, 1.5 MiB."])
    expect run_command("generate --out then --seed 20 --days 10 --players 2 --radius 20")
      == printed(["Wrote then: 866 chunks, 1.1 MiB."])
    expect run_command("generate --out other --seed 1 --days 30 --players 2 --radius 20")
      == printed(["Wrote other: 1,201 chunks, 4.2 MiB."])
    scene()
  })
}

// ## An input that changes

// Holds files open for writing, as a running game does.
pub shared port GameFiles = OpenFiles { add, close }

pub data OpenFiles { files: List<io.File> = [] }

pub fn OpenFiles.add(edit self, take file: io.File) { @files.push(file) }
pub fn OpenFiles.close(edit self) { @files.clear() }

// Adds a home to the folder `input` at each of the command's file operations in turn. The command
// has to copy the world `now` to `new`, as two region files, and end before `last_operation`.
pub fn check_change_is_noticed(command: Str, input: Str, last_operation: Int) {
  operation = each(1..=last_operation)
  input_files = region_files().size
  (outcome, copied) = sim.pause_at_file_operation(
    operation,
    1m,
    () => run_command(command),
    _ => {
      so_far = region_files().size - input_files
      put(input, Map.of_pairs([(at(500, 500), Chunk { player_changes: 1 })]))
      so_far
    },
  )

  if operation == last_operation { expect copied is none }  // So no operation was left out.

  // With one of its two files written, it has read every folder and has yet to look again.
  if copied == 1 or outcome.exit_code != 0 {
    expect outcome
      == refusal("{input}: it changed while it was being read. Stop the game and try again")
    expect region_files().size == input_files + 1
  } else if copied == 0 and input == "now" {
    expect read_file_bytes("new/r.15.15.region") == read_file_bytes("now/r.15.15.region")
  }
}
