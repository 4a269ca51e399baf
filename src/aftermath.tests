import ./samples { at, holding, portal }

// The faults of a world with one object at 0,0 and some others at 9,9.
fn faults(near: Object, far: [Object]) -> List<Fault> {
  broken_links(Map.of_pairs([(at(0, 0), holding([near])), (at(9, 9), holding(far))]))
    .map(broken => broken.fault)
}

test "a portal needs a partner that leads back to it" {
  gate = portal(1, 2, at(9, 9))
  expect faults(gate, [portal(2, 1, at(0, 0))]).is_empty()
  expect faults(portal(1, 2, at(5, 5)), []) == [:no_chunk]
  expect faults(gate, [Object { id: 3, kind: :portal }]) == [:no_object]
  expect faults(gate, [Object { id: 2, kind: :portal }]) == [:one_way]
  expect faults(gate, [portal(2, 3, at(9, 9)), portal(3, 2, at(9, 9))]) == [:one_way]
}

test "a partner has to name both the portal and its chunk" {
  (gate, partner) = (portal(1, 2, at(9, 9)), each(portal(2, 1, at(9, 9)), portal(2, 3, at(0, 0))))
  expect faults(gate, [partner]) == [:one_way, :no_object]
}

test "a way back through some other portal doesn't count" {
  far = [Object { id: 2, kind: :portal }, portal(3, 1, at(0, 0))]
  expect faults(portal(1, 2, at(9, 9)), far) == [:one_way, :one_way]
}

test "a portal with no link, or a link to itself, isn't listed" {
  expect faults(each(Object { id: 1, kind: :portal }, portal(1, 1, at(0, 0))), []).is_empty()
}

test "a pet needs only its bed" {
  pet = Object { id: 1, kind: :pet, link: Link { id: 2, position: at(9, 9) } }
  expect faults(pet, [Object { id: 2, kind: :bed }]).is_empty()
  expect faults(pet, []) == [:no_object]
}

test "an object that has only moved isn't lost" {
  (cart, chest) = (Object { id: 1, kind: :cart }, Object { id: 2, kind: :chest })
  before = Map.of_pairs([(at(0, 0), holding([cart, chest]))])
  after = Map.of_pairs([(at(1, 1), holding([cart]))])
  expect lost_objects(before, after) == [Placed { position: at(0, 0), object: chest }]
}
