// Draws what a trim would keep as a picture, with every chunk at full detail.
import markup
import ./geometry { Position, Rectangle }
import ./keep { Plan, Reason }
import ./report
import ./world { Biome, Chunk, World }

// These are in pixels.
const map_side = 900
const border = 24
const heading_height = 84
const legend_height = 52
const legend_spacing = 176

table reason_color(reason: Reason) -> Str {
  :changed => "#ff4d4d"
  :nearby  => "#ffc857"
  :visited => "#6ff0d8"
  :linked  => "#f08cff"
}

// Dropped land is dim, so that what's kept stands out.
table dropped_color(biome: Biome) -> Str {
  :ocean     => "#24486b"
  :beach     => "#7b7558"
  :plains    => "#4a6741"
  :forest    => "#2f5138"
  :desert    => "#73643f"
  :mountains => "#575b63"
  :snow      => "#8c939e"
}

// Chunks of one color in a row share a shape, which keeps the picture of a large world small.
data Run { start: Position, length: Int, color: Str }

pub fn draw(world: World, plan: Plan, area: Rectangle) -> Text {
  map_height = min(map_side, (map_side * area.height()).ceil_div(area.width()))
  width = map_side + 2 * border
  height = heading_height + map_height + legend_height
  land = runs(world, plan, area).map(run => draw_run(run, area))
  picture: Html = """
    <svg xmlns="http://www.w3.org/2000/svg" viewBox="0 0 {width} {height}" font-family="sans-serif" font-size="13" fill="#e6e9ef">
    <rect width="{width}" height="{height}" fill="#12161d"/>
    <text x="{border}" y="38" font-size="20">Chunks {area}</text>
    <text x="{border}" y="62">{report.kept_counts(world, plan)}</text>
    <svg x="{border}" y="{heading_height}" width="{map_side}" height="{map_height}" viewBox="0 0 {area.width()} {area.height()}">
    <g shape-rendering="crispEdges">
    {land}</g>
    <g transform="translate(0.5 0.5)" stroke="{reason_color(:linked)}" stroke-opacity="0.55" fill="none">
    {draw_links(world, plan, area)}</g>
    </svg>
    {draw_legend(height - legend_height / 2)}</svg>
    """
  picture.xml()
}

fn runs(world: World, plan: Plan, area: Rectangle) -> List<Run> {
  var found = List<Run>()
  shown = world.keys().filter(position => area.has(position))
  for position in shown.sorted_by(each => (each.z, each.x)) {
    color = chunk_color(world[position], plan.get(position))
    if edit found.last() is some(run) and run.is_continued_by(position, color) {
      run.length += 1
    } else {
      found.push(Run { start: position, length: 1, color })
    }
  }

  found
}

fn Run.is_continued_by(self, position: Position, color: Str) -> Bool {
  color == @color and position.z == @start.z and position.x == @start.x + @length
}

fn chunk_color(chunk: Chunk, reason: Reason?) -> Str {
  if reason is some(kept) { reason_color(kept) } else { dropped_color(chunk.biome) }
}

// Shapes are placed from the area's corner, since viewers lose precision on large coordinates.
fn draw_run(run: Run, area: Rectangle) -> Html {
  (x, y) = area.offset_of(run.start)
  "<rect x='{x}' y='{y}' width='{run.length}' height='1' fill='{run.color}'/>\n"
}

// Draws a line for each kept link that has an end in the area, and a ring around each chunk that's
// kept only for a link, which would otherwise be easy to miss.
fn draw_links(world: World, plan: Plan, area: Rectangle) -> List<Html> {
  var shapes = List<Html>()
  for position, reason in plan {
    (x, y) = area.offset_of(position)
    if reason == :linked and area.has(position) {
      shapes.push("<circle cx='{x}' cy='{y}' r='1.5' vector-effect='non-scaling-stroke'/>\n")
    }

    for object in world[position].objects {
      link = object.link else continue
      if plan.has(link.position) and (area.has(position) or area.has(link.position)) {
        (x2, y2) = area.offset_of(link.position)
        shapes.push(
          "<line x1='{x}' y1='{y}' x2='{x2}' y2='{y2}' vector-effect='non-scaling-stroke'/>\n"
        )
      }
    }
  }

  shapes
}

fn draw_legend(y: Int) -> List<Html> {
  var entries = Reason.all.map(reason => (reason_color(reason), reason.description))
  entries.push((dropped_color(:plains), "dropped (all dim colors)"))

  var shapes = List<Html>()
  for index, (color, label) in entries {
    x = border + index * legend_spacing
    shapes.push("<rect x='{x}' y='{y - 11}' width='13' height='13' fill='{color}'/>")
    shapes.push("<text x='{x + 19}' y='{y}'>{label}</text>\n")
  }

  shapes
}
