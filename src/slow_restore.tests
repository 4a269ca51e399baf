// A plain model of what a restore does to objects and says of them, and worlds to try it on.
import ./samples { at }
import ./world { Chunk, Link, Object, World }

// ## Generated worlds

// With so few spots and identities, links often find a partner, or only just miss one. The spots
// are a row that crosses two regions, and are read from west to east.
pub type Spot = Int where -2 <= it <= 1
pub type TinyId = u8 where 1 <= it <= 4
pub data Item { spot: Spot, is_portal: Bool, link: (TinyId, Spot)? }
pub type Items = List<(TinyId, Item)>

pub fn row_of(spots: [Spot], items: Items) -> World {
  var world = Map.of(spots, spot => (at(spot, 0), Chunk {}))
  for (id, item) in items {
    link = item.link.map(((target, spot)) => Link { id: target, position: at(spot, 0) })
    object = Object { id, kind: if item.is_portal { :portal } else { :pet }, link }
    world.get_or_insert(at(item.spot, 0), Chunk {}).objects.push(object)
  }

  world
}

// ## restore

// Returns the items that are left, and the report's lines about items.
pub fn restore(now: Items, then: Items, restored: [Spot]) -> (Items, List<Text>) {
  var left = now.filter(((_, item)) => not restored.has(item.spot)), lines = List<Text>()
  for (id, item) in then.sorted_by(((_, each)) => each.spot) {
    if not restored.has(item.spot) { continue }
    if left.first_where(((other_id, _)) => other_id == id) is some((_, other)) {
      lines.push("{item_line(id, item)} is already at {other.spot},0")
    } else {
      left.push((id, item))
    }
  }

  for (id, item) in now {
    if left.all(((other_id, _)) => other_id != id) { lines.push(item_line(id, item)) }
  }

  for (id, item) in left {
    line = broken_line(left, id, item) else continue
    was_broken = now.any(((other_id, other)) => {
      (other_id, other.is_portal, other.link) == (id, item.is_portal, item.link)
        and broken_line(now, other_id, other) is not none
    })

    lines.push(if was_broken { "{line} (already broken)" } else { line })
  }

  (left, lines)
}

fn broken_line(items: Items, id: TinyId, item: Item) -> Text? {
  (target, spot) = try item.link
  found = items.filter(((other_id, other)) => other_id == target and other.spot == spot)
  if found.any(((_, other)) => not item.is_portal or other.link == (id, item.spot)) { return none }
  fault = if found.is_empty() { "that object isn't there" } else { "that doesn't lead back" }
  "{item_line(id, item)} links to #{target} at {spot},0, but {fault}"
}

fn item_line(id: TinyId, item: Item) -> Text {
  "  {if item.is_portal { "portal" } else { "pet" }} #{id} at {item.spot},0"
}
