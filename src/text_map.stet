// Draws what a trim would keep, for a terminal.
import ./geometry { Rectangle }
import ./keep { Plan, Reason }
import ./world { World }

pub type SquareCount = Int where it >= 1

// A square is two characters wide, since a character is about twice as tall as it's wide.
table symbol(reason: Reason) -> Str {
  :changed => "##"
  :nearby  => "++"
  :visited => "oo"
  :linked  => "@@"
}

const dropped_symbol = ". "
const unexplored_symbol = "  "

// A square that covers several chunks shows the first of these that any of them has, so that it
// only looks dropped if all of it is.
const by_prominence: List<Reason> = [:changed, :linked, :nearby, :visited]

// The map has at most `max_squares` along each side. Each row begins with its lowest z.
pub fn draw(world: World, plan: Plan, area: Rectangle, max_squares: SquareCount) -> Text {
  scale = max(area.width(), area.height()).ceil_div(max_squares)
  var reasons_by_square = Map<(Int, Int), List<Reason>>()
  for position, _ in world {
    if not area.has(position) { continue }
    (east, south) = area.offset_of(position)
    edit reasons = reasons_by_square.get_or_insert((east / scale, south / scale), [])
    if plan.get(position) is some(reason) { reasons.push_unique(reason) }
  }

  label_width = max("{area.low.z}".size, "{area.high.z}".size)
  var text = "Chunks {area}, {scale} by {scale} to a square. North is up.\n"
  for row in 0..area.height().ceil_div(scale) {
    var line = "{area.low.z + row * scale} ".pad_start(label_width + 1)
    for column in 0..area.width().ceil_div(scale) {
      reasons: read List<Reason>? = reasons_by_square.get((column, row))
      line.add(if reasons is some(found) { symbol_for(found) } else { unexplored_symbol })
    }

    text.add("{line.trim_end()}\n")
  }

  text + legend()
}

fn symbol_for(reasons: [Reason]) -> Str {
  if by_prominence.first_where(reason => reasons.has(reason)) is some(first) {
    symbol(first)
  } else {
    dropped_symbol
  }
}

fn legend() -> Text {
  entries = Reason.all.map(reason => "{symbol(reason)} {reason.description}")
  "{entries.join("   ")}   {dropped_symbol}dropped"
}
