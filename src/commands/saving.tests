// Tests of what every command that writes has in common.
import file_details
import io
import sim
import system
import server/scenarios { check_all_or_nothing, check_concurrent, read_file_bytes, run_command }
import ../main {
  GameFiles, OpenFiles, exists, is_saved, put, refusal, region_files, village, with_village,
}

// ## Failures and races

table Writer | arguments: Str {
  trim       | "trim w -o new"
  trim_less  | "trim w -o new --margin 9"
  generate   | "generate -o new --radius 0 --days 1"
  restore    | "restore w w --area 0,0 1,1 -o new"
  repair     | "repair w w -o new"
}

test "whatever fails, the new folder is whole or missing" with scenarios {
  writer = each(Writer.all)
  with_village(() => check_all_or_nothing(writer.arguments))
}

test "two commands with one --out act as if one ran after the other" (first: Writer, second: Writer)
    with scenarios {
  with_village(() => check_concurrent(first.arguments, second.arguments, busy: ["busy"]))
}

// ## Symbolic links

// The ways for w/r.0.0.region to lead to its file.
table Route     | file: Str {
  direct        | "w/r.0.0.region"
  beside        | "w/home.dat"
  below         | "w/saves/home.dat"
  chain         | "w/home.dat"
  linked_folder | "w/saves/home.dat"
}

// Each link's name, and its target.
table links_of(route: Route) -> List<(Text, Text)> {
  :direct        => []
  :beside        => [("w/r.0.0.region", "home.dat")]
  :below         => [("w/r.0.0.region", "saves/home.dat")]
  :chain         => [("w/saves/latest", "../home.dat"), ("w/r.0.0.region", "saves/latest")]
  :linked_folder => [("w/latest", "saves"), ("w/r.0.0.region", "latest/home.dat")]
}

test "whatever links lead to a region file, it's copied just when the game has closed it"
    with scenarios, GameFiles = OpenFiles {} {
  with_village(() => {
    route = each(Route.all)
    put("plain", village())
    GameFiles.add(scenarios.main_host().run_function(() => {
      io.make_folders("w/saves")
      io.rename("w/r.0.0.region", system.any_path(route.file))
      for (name, target) in links_of(route) + [("shortcut", "w")] {
        file_details.make_symlink(system.any_path(target), system.any_path(name))
      }

      io.open_to_write(system.any_path(route.file))
    }))

    input = each("w", "shortcut")
    command = each(
      "trim {input} --min-visit 0s -o new",
      "restore {input} plain --area 0,0 1,1 -o new",
      "restore plain {input} --area 0,0 1,1 -o new",
      "repair {input} plain -o new",
      "repair plain plain {input} -o new",
    )
    refused = run_command(command)
    expect refused.exit_code == 1 and refused.stdout == "" and not exists("new")
    expect refused.stderr.contains("{input}/r.0.0.region: another program has it open for writing")

    GameFiles.close()
    expect run_command(command).exit_code == 0 and is_saved("new", village())
  })
}

// ## What a killed run leaves behind

// Kills a trim to `new`. Returns the folder of its unfinished copy, if that has a region file.
fn kill_trim_at(operation: Int) -> Text? {
  _ = sim.pause_at_file_operation(
    operation,
    1m,
    () => run_command("trim w -o new"),
    caller => sim.kill(caller),
  )
  file = try region_files().keys().first_where(name => name.starts_with(".partial-tree-of-new/"))
  file.cut_last('/').0
}

fn first_unfinished_copy() -> Text {
  for operation in 1..=120 {
    if kill_trim_at(operation) is some(unfinished) { return unfinished }
  }

  panic("some kill leaves an unfinished copy")
}

test "a trim doesn't remove an unfinished copy that it's given as the world" with scenarios {
  with_village(() => {
    unfinished = first_unfinished_copy()
    before = region_files()
    expect run_command("trim {unfinished} -o new") == refusal(
      "{unfinished}: it's an unfinished copy. To use it anyway, move it somewhere else first"
    )
    expect before.keys().filter(name => read_file_bytes(name) != before[name]) == []
  })
}

test "no command harms its input, whatever a killed run left and however it's named"
    with scenarios {
  with_village(() => {
    operation = each(1..=120)
    unfinished = kill_trim_at(operation) else return
    expect operation < 120  // So no operation was left out.

    scenarios.main_host()
      .run_function(() => file_details.make_symlink(system.any_path(unfinished), "shortcut"))
    input = each("shortcut", "w/../{unfinished}/", unfinished)
    before = region_files()
    _ = run_command(
      each(
        "trim {input} -o new",
        "restore {input} w --area -9,-9 9,9 -o new",
        "restore w {input} --area -9,-9 9,9 -o new",
        "repair {input} -o new --accept-loss",
        "repair w w {input} -o new",
      )
    )
    expect before.keys().filter(name => read_file_bytes(name) != before[name]) == []
  })
}
