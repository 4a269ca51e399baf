// These tests run the real main on a simulated machine.
import file_details
import sim
import server/scenarios {
  CommandResult, check_all_or_nothing, check_concurrent, read_file_bytes, run_command, write_file,
}
import ./samples { at, files_of, holding, portal }
import ./world { Chunk, Object, World }

// ## The disk

pub fn with_empty_disk(scene: fn()) { scenarios.run(main, autostart: false, scene) }

pub fn put(name: Str, world: World, terrain: Str = "rock") {
  for (path, bytes) in files_of(name, world, terrain) { write_file(path, bytes) }
}

// Flips one bit of a file.
pub fn flip(name: Str, offset: Size) {
  var bytes = read_file_bytes(name) else panic("the test has written this file")
  bytes[offset] ^= 1
  write_file(name, bytes)
}

pub fn exists(name: Str) -> Bool {
  scenarios.main_host().run_function(() => io.exists(system.any_path(name)))
}

pub fn is_saved(name: Str, world: World, terrain: Str = "rock") -> Bool {
  files_of(name, world, terrain).all(((path, bytes)) => read_file_bytes(path) == bytes)
}

pub fn chunks_of(name: Str) -> World {
  scenarios.main_host().run_function(() => Folder.open(system.any_path(name)).world)
}

// Every region file on the disk, by its path.
pub fn region_files() -> Map<Text, List<u8>> {
  scenarios.main_host().edit_disk(disk => disk.files.filter((name, _) => name.ends_with(".region")))
}

// ## What commands print

pub fn printed(lines: [Str]) -> CommandResult { CommandResult { stdout: lines.join("\n") + "\n" } }

pub fn found_damage(lines: [Str]) -> CommandResult {
  CommandResult { ..printed(lines), exit_code: 1 }
}

pub fn refusal(message: Str) -> CommandResult {
  CommandResult { exit_code: 1, stderr: "worldtrim: {message}\n" }
}

pub const legend = "## changed by a player   ++ in the margin   oo visited   @@ linked   . dropped"

// ## Sample worlds

pub const cart = Object { id: 3, kind: :cart }

// A home, its garden, a lookout, and the far end of its portal.
pub fn worth_keeping() -> World {
  Map.of_pairs([
    (at(0, 0), Chunk { player_changes: 9, objects: [portal(1, 2, at(-6, 1))] }),
    (at(1, 1), Chunk {}),
    (at(7, 0), Chunk { visit_seconds: 300 }),
    (at(-6, 1), holding([portal(2, 1, at(0, 0))])),
  ])
}

pub fn village() -> World {
  var world = worth_keeping()
  world[at(5, 0)] = Chunk { visit_seconds: 299 }
  world[at(6, -1)] = Chunk {}
  world
}

pub const village_summary =
  "Keeping 4 of 6 chunks: 1 changed by a player, 1 in the margin, 1 visited, 1 linked."

// The village is in the folder `w`.
pub fn with_village(scene: fn()) {
  with_empty_disk(() => {
    put("w", village())
    scene()
  })
}

// `then` is a backup of `now`, and `other` is an unrelated world.
pub fn with_two_ages(scene: fn()) {
  with_empty_disk(() => {
    expect run_command("generate --out now --seed 20 --days 30 --players 2 --radius 20")
      == printed(["Wrote now: 1,255 chunks, 1.5 MiB."])
    expect run_command("generate --out then --seed 20 --days 10 --players 2 --radius 20")
      == printed(["Wrote then: 866 chunks, 1.1 MiB."])
    expect run_command("generate --out other --seed 1 --days 30 --players 2 --radius 20")
      == printed(["Wrote other: 1,201 chunks, 4.2 MiB."])
    scene()
  })
}

// ## An input that changes

// Holds files open for writing, as a running game does.
pub shared port GameFiles = OpenFiles { add, close }

pub data OpenFiles { files: List<io.File> = [] }

pub fn OpenFiles.add(edit self, take file: io.File) { @files.push(file) }
pub fn OpenFiles.close(edit self) { @files.clear() }

// Adds a home to the folder `input` at each of the command's file operations in turn. The command
// has to copy the world `now` to `new`, as two region files, and end before `last_operation`.
pub fn check_change_is_noticed(command: Str, input: Str, last_operation: Int) {
  operation = each(1..=last_operation)
  input_files = region_files().size
  (outcome, copied) = sim.pause_at_file_operation(
    operation,
    1m,
    () => run_command(command),
    _ => {
      so_far = region_files().size - input_files
      put(input, Map.of_pairs([(at(500, 500), Chunk { player_changes: 1 })]))
      so_far
    },
  )

  if operation == last_operation { expect copied is none }  // So no operation was left out.

  // With one of its two files written, it has read every folder and has yet to look again.
  if copied == 1 or outcome.exit_code != 0 {
    expect outcome
      == refusal("{input}: it changed while it was being read. Stop the game and try again")
    expect region_files().size == input_files + 1
  } else if copied == 0 and input == "now" {
    expect read_file_bytes("new/r.15.15.region") == read_file_bytes("now/r.15.15.region")
  }
}

// ## Every command that writes

table Writer | arguments: Str {
  trim       | "trim w -o new"
  trim_less  | "trim w -o new --margin 9"
  generate   | "generate -o new --radius 0 --days 1"
  restore    | "restore w w --area 0,0 1,1 -o new"
  repair     | "repair w w -o new"
}

test "whatever fails, the new folder is whole or missing" with scenarios {
  writer = each(Writer.all)
  with_village(() => check_all_or_nothing(writer.arguments))
}

test "two commands with one --out act as if one ran after the other" (first: Writer, second: Writer)
    with scenarios {
  with_village(() => check_concurrent(first.arguments, second.arguments, busy: ["busy"]))
}

// ## Symbolic links

// The ways for w/r.0.0.region to lead to its file.
table Route     | file: Str {
  direct        | "w/r.0.0.region"
  beside        | "w/home.dat"
  below         | "w/saves/home.dat"
  chain         | "w/home.dat"
  linked_folder | "w/saves/home.dat"
}

// Each link's name, and its target.
table links_of(route: Route) -> List<(Text, Text)> {
  :direct        => []
  :beside        => [("w/r.0.0.region", "home.dat")]
  :below         => [("w/r.0.0.region", "saves/home.dat")]
  :chain         => [("w/saves/latest", "../home.dat"), ("w/r.0.0.region", "saves/latest")]
  :linked_folder => [("w/latest", "saves"), ("w/r.0.0.region", "latest/home.dat")]
}

test "whatever links lead to a region file, it's copied just when the game has closed it"
    with scenarios, GameFiles = OpenFiles {} {
  with_village(() => {
    route = each(Route.all)
    put("plain", village())
    GameFiles.add(scenarios.main_host().run_function(() => {
      io.make_folders("w/saves")
      io.rename("w/r.0.0.region", system.any_path(route.file))
      for (name, target) in links_of(route) + [("shortcut", "w")] {
        file_details.make_symlink(system.any_path(target), system.any_path(name))
      }

      io.open_to_write(system.any_path(route.file))
    }))

    input = each("w", "shortcut")
    command = each(
      "trim {input} --min-visit 0s -o new",
      "restore {input} plain --area 0,0 1,1 -o new",
      "restore plain {input} --area 0,0 1,1 -o new",
      "repair {input} plain -o new",
      "repair plain plain {input} -o new",
    )
    refused = run_command(command)
    expect refused.exit_code == 1 and refused.stdout == "" and not exists("new")
    expect refused.stderr.contains("{input}/r.0.0.region: another program has it open for writing")

    GameFiles.close()
    expect run_command(command).exit_code == 0 and is_saved("new", village())
  })
}

// ## What a killed run leaves behind

// Kills a trim to `new`. Returns the folder of its unfinished copy, if that has a region file.
fn kill_trim_at(operation: Int) -> Text? {
  _ = sim.pause_at_file_operation(
    operation,
    1m,
    () => run_command("trim w -o new"),
    caller => sim.kill(caller),
  )
  file = try region_files().keys().first_where(name => name.starts_with(".partial-tree-of-new/"))
  file.cut_last('/').0
}

fn first_unfinished_copy() -> Text {
  for operation in 1..=120 {
    if kill_trim_at(operation) is some(unfinished) { return unfinished }
  }

  panic("some kill leaves an unfinished copy")
}

test "a trim doesn't remove an unfinished copy that it's given as the world" with scenarios {
  with_village(() => {
    unfinished = first_unfinished_copy()
    before = region_files()
    expect run_command("trim {unfinished} -o new") == refusal(
      "{unfinished}: it's an unfinished copy. To use it anyway, move it somewhere else first"
    )
    expect before.keys().filter(name => read_file_bytes(name) != before[name]) == []
  })
}

test "no command harms its input, whatever a killed run left and however it's named"
    with scenarios {
  with_village(() => {
    operation = each(1..=120)
    unfinished = kill_trim_at(operation) else return
    expect operation < 120  // So no operation was left out.

    scenarios.main_host()
      .run_function(() => file_details.make_symlink(system.any_path(unfinished), "shortcut"))
    input = each("shortcut", "w/../{unfinished}/", unfinished)
    before = region_files()
    _ = run_command(
      each(
        "trim {input} -o new",
        "restore {input} w --area -9,-9 9,9 -o new",
        "restore w {input} --area -9,-9 9,9 -o new",
        "repair {input} -o new --accept-loss",
        "repair w w {input} -o new",
      )
    )
    expect before.keys().filter(name => read_file_bytes(name) != before[name]) == []
  })
}
