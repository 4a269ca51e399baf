// Tests of `worldtrim map`. trim.tests checks that a map agrees with a trim.
import server/scenarios { run_command }
import ../main { legend, printed, put, village_summary, with_empty_disk, with_village }
import ../samples { at, holding, portal }
import ../world { Chunk, Object }

test "the map shows why each chunk is kept" with scenarios {
  with_village(() => {
    expect run_command("map w") == printed([
      "Chunks -6,-1 to 7,1, 1 by 1 to a square. North is up.",
      "-1                         .",
      " 0             ##        .   oo",
      " 1 @@            ++",
      legend,
      village_summary,
    ])
  })
}

test "a square of several chunks shows the one that matters most" with scenarios {
  with_village(() => {
    expect run_command("map w --size 3") == printed([
      "Chunks -6,-1 to 7,1, 5 by 5 to a square. North is up.",
      "-1 @@##oo",
      legend,
      village_summary,
    ])
  })
}

test "a map of one area still follows links from outside it" with scenarios {
  with_village(() => {
    expect run_command("map w --area -5,1 -7,0") == printed([
      "Chunks -7,0 to -5,1, 1 by 1 to a square. North is up.",
      "0",
      "1   @@",
      legend,
      village_summary,
    ])
  })
}

test "a map of the whole grid still fits" with scenarios {
  with_village(() => {
    expect run_command("map w --area -2147483648,-2147483648 2147483647,2147483647").stdout
        .lines().size
      == 39
  })
}

test "the picture shows the home, and its portal's link" with scenarios {
  with_village(() => {
    picture = run_command("map w --svg").stdout.replace("\"", "'")
    expect picture.starts_with("<svg ") and picture.contains(village_summary)
    expect picture.contains("<rect x='6' y='1' width='1' height='1' fill='#ff4d4d'/>")
    expect picture.contains("<line x1='6' y1='1' x2='0' y2='2'")
  })
}

test "the picture rings the chunk that an object has moved to, and draws no line to it"
    with scenarios {
  with_empty_disk(() => {
    put("moved", Map.of_pairs([
      (at(0, 0), Chunk { player_changes: 1, objects: [portal(1, 2, at(7, 0))] }),
      (at(7, 0), Chunk {}),
      (at(9, 0), holding([Object { id: 2, kind: :portal }])),
    ]))
    picture = run_command("map moved --svg").stdout.replace("\"", "'")
    expect picture.contains("<circle cx='9' cy='0'")
    expect picture.count("<line ") == 1 and picture.contains("<line x1='0' y1='0' x2='7' y2='0'")
  })
}

test "the picture dims a dropped chunk, and gets no new line of text" with scenarios {
  with_village(() => {
    picture = run_command("map w --svg --drop 7,0 7,0").stdout
    expect picture.contains("Keeping 3 of 6 chunks") and not picture.contains("Dropping")
    expect picture == run_command("map w --svg --min-visit 1h").stdout
  })
}

test "the last --drop counts" with scenarios {
  with_village(() => {
    expect run_command("map w --drop 7,0 7,0 --drop 5,0 5,0") == run_command("map w --drop 5,0 5,0")
  })
}
