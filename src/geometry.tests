import ./samples { at }

test "a position reads back from its text" (position: Position) {
  expect Position.read("{position}") == position
}

test "anything but two coordinates is refused" {
  expect Position.read(each("", "1", "1,", ",1", "1,2,3", "a,b", "2147483648,0")) is none
}

test "a rectangle has its edges, whichever corners it's given" {
  area = Rectangle(at(2, -1), at(-3, 4))
  expect area == Rectangle { low: at(-3, -1), high: at(2, 4) }
  expect area.has(at(-3, -1)) and area.has(at(2, 4))
  expect not area.has(each(at(-4, 0), at(3, 0), at(0, -2), at(0, 5)))
}

expect at(-1, 2).distance(at(2, 4)) == 3
