import ./samples { at, files_of, holding }
import ./world { Chunk, Object }

test "the last check rejects a missing chunk, an extra chunk and an extra object" {
  planned = Map.of_pairs([(at(0, 0), Chunk {}), (at(31, 31), Chunk {})])
  expect passes(planned, planned)

  var wrong = copy planned
  match each(0..3) {
    0 => _ = wrong.swap_remove(at(31, 31))
    1 => wrong[at(5, 5)] = Chunk {}
    else => wrong[at(0, 0)] = holding([Object { id: 1, kind: :pet }])
  }

  expect not passes(wrong, planned)
}

fn passes(saved: World, planned: World) -> Bool {
  is_as_planned(Region { x: 0, z: 0 }, sectors.decode(files_of("w", saved)[0].1), planned)
}
