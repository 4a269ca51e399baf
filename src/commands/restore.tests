// Tests of `worldtrim restore`.
import server/scenarios { read_file_bytes, run_command }
import ../geometry { Position }
import ../main {
  cart, check_change_is_noticed, chunks_of, flip, is_saved, printed, put, refusal, village,
  with_empty_disk, with_two_ages, with_village,
}
import ../offsets { in_record }
import ../samples { at, files_holding, holding, portal, saved_chunks }
import ../slow_restore { Item, Items, Spot, TinyId, row_of }
import ../world { Chunk, Object, World }

// ## The copy and the report

// Since the backup, the cart has left home, and the portal there has been rebuilt to lead
// elsewhere.
fn with_backup(scene: fn()) {
  with_empty_disk(() => {
    put(
      "then",
      Map.of_pairs([
        (at(0, 0), holding([portal(1, 2, at(70, 0)), cart])),
        (at(70, 0), holding([portal(2, 1, at(0, 0))])),
      ]),
      "old",
    )
    put("now", Map.of_pairs([(at(0, 0), holding([portal(4, 5, at(-9, 0))]))]))
    put("now", outskirts())
    scene()
  })
}

fn outskirts() -> World {
  Map.of_pairs([
    (at(-9, 0), holding([portal(5, 4, at(0, 0)), cart])),
    (at(-8, 0), holding([portal(6, 7, at(-9, 0))])),
    (at(-1, 0), Chunk { player_changes: 1 }),
  ])
}

const restore_report = """
  Restoring 1 chunk in -1,-1 to 1,1.
  Not in the backup, so left alone: 1 chunk (1 changed by a player).
  Objects left out, because they would be duplicated: 1
    cart #3 at 0,0 is already at -9,0
  Objects removed with the chunks that are replaced: 1
    portal #4 at 0,0
  Broken portals and other links: 3
    portal #5 at -9,0 links to #4 at 0,0, but that object isn't there
    portal #6 at -8,0 links to #7 at -9,0, but that object isn't there (already broken)
    portal #1 at 0,0 links to #2 at 70,0, but that chunk doesn't exist
  """

test "restore brings back the old terrain, and reports duplicates and broken portals"
    with scenarios {
  with_backup(() => {
    expect run_command("restore now then --area -1,-1 1,1 -o new")
      == printed([restore_report, "Wrote new: 19.0 KiB."])
    expect is_saved("new", Map.of_pairs([(at(0, 0), holding([portal(1, 2, at(70, 0))]))]), "old")
    expect is_saved("new", outskirts()) and read_file_bytes("new/r.2.0.region") is none
  })
}

test "a rectangle that cuts through regions leaves the bytes around it alone" with scenarios {
  with_empty_disk(() => {
    var field = World()
    for x in -2..=1 {
      for z in -2..=1 { field[at(x, z)] = Chunk {} }
    }

    // The two worlds differ only in terrain, which the check before saving doesn't see.
    put("now", field, "new")
    put("then", field, "old")
    (west, east) = each((-1, -1), (-1, 0), (0, 0))
    (north, south) = each((-1, -1), (-1, 0), (0, 0))
    expect run_command("restore now then --area {west},{south} {east},{north} -o new").exit_code
      == 0

    var expected = saved_chunks(field, "new")
    for position, bytes in saved_chunks(field, "old") {
      if west <= position.x <= east and north <= position.z <= south { expected[position] = bytes }
    }

    for (path, bytes) in files_holding("new", expected) { expect read_file_bytes(path) == bytes }
    expect is_saved("now", field, "new") and is_saved("then", field, "old")
  })
}

test "a portal that a restore breaks isn't called already broken" with scenarios {
  with_empty_disk(() => {
    twins = holding([Object { id: 2, kind: :portal }, portal(2, 1, at(0, 0))])
    put("now", Map.of_pairs([(at(0, 0), holding([portal(1, 2, at(5, 0))])), (at(5, 0), twins)]))
    put("then", Map.of_pairs([(at(5, 0), Chunk {})]))
    expect run_command("restore now then --area 5,0 5,0").stdout
      .contains("  portal #1 at 0,0 links to #2 at 5,0, but that object isn't there\n")
  })
}

test "a link was already broken if any object like it had any fault" with scenarios {
  with_empty_disk(() => {
    // Only the one at 1,0 is broken, since the partner doesn't lead back to it.
    gate = holding([portal(1, 2, at(5, 0))])
    partner = holding([portal(2, 1, at(0, 0))])
    put("now", Map.of_pairs([(at(0, 0), gate), (at(1, 0), gate), (at(5, 0), partner)]))
    put("then", Map.of_pairs([(at(1, 0), Chunk {}), (at(5, 0), Chunk {})]))
    expect run_command("restore now then --area 1,0 5,0").stdout
      .contains("#1 at 0,0 links to #2 at 5,0, but that object isn't there (already broken)\n")
  })
}

test "without --out, restore only reports" with scenarios {
  with_backup(() => {
    expect run_command("restore now then --area 1,-1 -1,1") == printed([
      restore_report,
      "Nothing was written. Add --out FOLDER to write the restored world.",
    ])
  })
}

test "restoring everything undoes a trim" with scenarios {
  with_village(() => {
    expect run_command("trim w -o small").exit_code == 0
    expect run_command("restore small w --area -9,-9 9,9 -o new").exit_code == 0
    expect is_saved("new", village())
  })
}

test "a restore says that it replaces a home with bare land" with scenarios {
  with_two_ages(() => {
    expect run_command("restore now other --area -1,-3 -1,-3 --out bare") == printed([
      "Restoring 1 chunk in -1,-3 to -1,-3.",
      "Chunks that lose player changes: 1",
      "  -1,-3 goes from 344 to 0",
      "Objects left out, because they would be duplicated: none",
      "Objects removed with the chunks that are replaced: 4",
      "  bed #5 at -1,-3",
      "  chest #6 at -1,-3",
      "  cart #8 at -1,-3",
      "  portal #11 at -1,-3",
      "Broken portals and other links: 2",
      "  portal #12 at -4,-5 links to #11 at -1,-3, but that object isn't there",
      "  pet #7 at -11,0 links to #5 at -1,-3, but that object isn't there",
      "Wrote bare: 1.5 MiB.",
    ])
  })
}

test "a link that was already broken is marked, though the restore moves its pet" with scenarios {
  with_two_ages(() => {
    expect run_command("restore now other --area -1,-3 -1,-3 --out bare").exit_code == 0
    expect run_command("restore bare then --area -11,0 13,11") == printed([
      "Restoring 276 chunks in -11,0 to 13,11.",
      "Not in the backup, so left alone: 24 chunks (0 changed by a player).",
      "Chunks that lose player changes: 1",
      "  -3,1 goes from 221 to 0",
      "Objects left out, because they would be duplicated: none",
      "Objects removed with the chunks that are replaced: 4",
      "  chest #13 at -3,1",
      "  portal #15 at -3,1",
      "  portal #17 at 12,9",
      "  pet #3 at 3,10",
      "Broken portals and other links: 4",
      "  portal #12 at -4,-5 links to #11 at -1,-3, but that object isn't there (already broken)",
      "  portal #14 at -1,-2 links to #15 at -3,1, but that object isn't there",
      "  portal #16 at 4,-5 links to #17 at 12,9, but that object isn't there",
      "  pet #7 at 13,11 links to #5 at -1,-3, but that object isn't there (already broken)",
      "Nothing was written. Add --out FOLDER to write the restored world.",
    ])
  })
}

// ## Refusals

test "restore says what it won't do" with scenarios {
  with_backup(() => {
    expect run_command("restore now then --area 5,5 6,6 -o new")
      == refusal("the backup has no chunks in 5,5 to 6,6")
    expect run_command("restore now then --area 0,0 0,0 -o then/new")
      == refusal("then/new is inside then. Choose a folder elsewhere for --out")
    expect run_command("restore now then --area 0,0 0,0 -o now/new")
      == refusal("now/new is inside now. Choose a folder elsewhere for --out")
    expect run_command("restore now then --area 0,0 7 -o new").exit_code == 2

    put("now", Map.of_pairs([(at(40, 40), holding([cart]))]))
    expect run_command("restore now then --area 0,0 0,0 -o new")
      == refusal("#3 is already at both -9,0 and 40,40, and this restore would replace neither")
    expect read_file_bytes("new/r.0.0.region") is none
  })
}

test "damage stops a restore, even in a chunk that it would replace" with scenarios {
  with_backup(() => {
    flip("now/r.0.0.region", in_record(0, :visit_seconds))
    expect run_command("restore now then --area 0,0 0,0 -o new")
      == refusal("now/r.0.0.region: the chunk at 0,0 doesn't match its checksum")
    expect read_file_bytes("new/r.0.0.region") is none
  })
}

test "a restore fails if the world or the backup changes before the copy is finished"
    with scenarios {
  with_backup(() => {
    input = each("now", "then")
    check_change_is_noticed("restore now then --area -1,-1 1,1 -o new", input, last_operation: 160)
  })
}

// ## Against plain models

fn compare_with_slow_restore(present: Items, then: Items, a: Spot, b: Spot) {
  spots: List<Spot> = [-2, -1, 0, 1]
  restored = spots.filter(spot => min(a, b) <= spot <= max(a, b))
  (left, lines) = slow_restore.restore(present, then, restored)
  var expected = saved_chunks(row_of(spots, left), "new")
  for position, bytes in saved_chunks(row_of(spots, left), "old") {
    if restored.has(position.x) { expected[position] = bytes }
  }

  with_empty_disk(() => {
    put("now", row_of(spots, present), "new")
    put("then", row_of(spots, then), "old")
    outcome = run_command("restore now then --area {a},0 {b},0 -o new")
    expect outcome.exit_code == 0
    listed = outcome.stdout.lines().filter(line => line.starts_with("  "))
    expect listed.sorted().join("\n") == lines.sorted().join("\n")
    for (path, bytes) in files_holding("new", expected) { expect read_file_bytes(path) == bytes }
  })
}

test "a restore's files and report match a plain model" (
  now: Map<TinyId, Item>,
  then: Items,
  a: Spot,
  b: Spot,
) with scenarios {
  compare_with_slow_restore(now.map((id, item) => (id, item)), then, a, b)
}

// How an item was in the backup.
type Past = elsewhere(Spot) | other_kind(Spot) | other_link(TinyId, Spot)

test "a restore matches the model when the backup has the same identities, moved or altered" (
  items: Map<TinyId, (Item, Past)>,
  a: Spot,
  b: Spot,
) with scenarios {
  then = items.map(
    (id, (item, past)) => (
      id,
      match past {
        :elsewhere(spot) => Item { ..item, spot }
        :other_kind(spot) => Item { ..item, spot, is_portal: not item.is_portal }
        :other_link(target, spot) => Item { ..item, link: (target, spot) }
      },
    )
  )
  compare_with_slow_restore(items.map((id, (item, _)) => (id, item)), then, a, b)
}

// These go by file name and then by slot, which isn't the order of their numbers.
table Plot  | position: Position {
  west      | at(-1, 0)
  far_east  | at(320, 0)
  east      | at(65, 0)
  southeast | at(64, 1)
}

table Building    | changes: u32 {
  nothing         | 0
  torch           | 1
  nearly_a_castle | 4_999
  castle          | 5_000
  largest         | 4_294_967_295
}

fn built(plots: Map<Plot, Building>) -> World {
  var world = Map.of_pairs([(at(66, 0), Chunk {})])  // So there's always something to restore.
  for plot, building in plots {
    world[plot.position] = Chunk { player_changes: building.changes }
  }

  world
}

test "a restore lists just the chunks that have fewer player changes in its copy" (
  now: Map<Plot, Building>,
  then: Map<Plot, Building>,
) with scenarios {
  with_empty_disk(() => {
    put("now", built(now))
    put("then", built(then))
    command = "restore now then --area {each("-1,0 320,1", "65,0 66,1")}"
    reports = [run_command(command).stdout, run_command("{command} -o new").stdout]

    saved = chunks_of("new")
    lines = Plot.all.filter_map(plot => {
      before = Int((try now.get(plot)).changes)
      after = Int(saved[plot.position].player_changes)
      if after >= before { return none }
      "  {plot.position} goes from {before.with_commas()} to {after.with_commas()}\n"
    })

    heading = "Chunks that lose player changes: {lines.size}\n"
    list: Text = if lines.is_empty() { "" } else { heading + lines.join("") }
    for text in reports { expect text.contains(".\n{list}Objects left out") }
  })
}
