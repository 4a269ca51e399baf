import ./samples { at, holding }

test "the first object with an identity keeps it, whatever its kind or chunk" {
  (cart, chest, bed) =
    (Object { id: 1, kind: :cart }, Object { id: 1, kind: :chest }, Object { id: 2, kind: :bed })
  var built = UniqueWorld()
  built.add(at(0, 0), holding([cart, cart]))
  built.add(at(5, 5), holding([chest, bed]))
  expect built.world == Map.of_pairs([(at(0, 0), holding([cart])), (at(5, 5), holding([bed]))])
  expect built.duplicates == [
    Duplicate { object: cart, position: at(0, 0), kept_at: at(0, 0) },
    Duplicate { object: chest, position: at(5, 5), kept_at: at(0, 0) },
  ]
}
