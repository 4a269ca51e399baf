import ./keep { Policy }
import ./samples { SmallChunk, at, small_world }

test "each chunk in the area is painted once, in its own color" (chunks: List<SmallChunk>) {
  world = small_world(chunks)
  plan = keep.plan(world, Policy { margin: 1, min_visit: 1m })
  area = Rectangle(at(-2, -3), at(3, 1))
  var painted = List<Position>()
  for run in runs(world, plan, area) {
    for step in 0..run.length {
      position = at(run.start.x + step, run.start.z)
      expect run.color
        == if plan.has(position) { reason_color(plan[position]) } else { dropped_color(:plains) }
      painted.push(position)
    }
  }

  expect painted.sorted() == world.keys().filter(position => area.has(position)).sorted()
}
