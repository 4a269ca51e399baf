import ./samples { at }

test "chunks west and north of the origin are in negative regions" {
  expect Region.containing(at(-1, 32)) == Region { x: -1, z: 1 }
  expect Region.containing(at(-32, -33)) == Region { x: -1, z: -2 }
  expect slot_of(at(-1, 32)) == 31 and slot_of(at(0, -1)) == 992
}

test "a region's name reads back" (region: Region) {
  expect Region.from_file_name(region.file_name()) == region
}

test "a region has only one name" {
  expect Region { x: -1, z: 2 }.file_name() == "r.-1.2.region"
  expect Region.from_file_name(
    each("r.01.2.region", "r.-0.2.region", "r.1.2.old", "r.1.region", "r.67108864.0.region")
  ) is none
}
