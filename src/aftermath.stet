// Finds what a restore leaves broken, and what it removes.
import ./geometry { Position }
import ./unique_world { has_object_at }
import ./world { Link, Object, World }

pub data Placed { position: Position, object: Object }

pub table Fault | description: Str {
  no_chunk      | "that chunk doesn't exist"
  no_object     | "that object isn't there"
  one_way       | "that doesn't lead back"
}

pub data BrokenLink { source: Placed, link: Link, fault: Fault }

pub fn broken_links(world: World) -> List<BrokenLink> {
  // Every link that leads to nothing is listed.
  claim every position, chunk in world {
    every object in chunk.objects {
      if object.link is some(link) and not has_object_at(world, link.position, link.id) {
        any broken in result { broken.source == Placed { position, object } }
      }
    }
  }

  all_objects(world).filter_map(source => broken_link(world, source))
}

// Returns none if the object has no link, or a sound one. Only a portal needs a link back.
fn broken_link(world: World, source: Placed) -> BrokenLink? {
  link = try source.object.link
  chunk = world.get(link.position) else return BrokenLink { source, link, fault: :no_chunk }
  target = chunk.objects.first_where(object => object.id == link.id)
    else return BrokenLink { source, link, fault: :no_object }
  leads_back = target.link == Link { id: source.object.id, position: source.position }
  if source.object.kind == :portal and not leads_back {
    BrokenLink { source, link, fault: :one_way }
  } else {
    none
  }
}

// The objects whose identities are no longer anywhere in the world.
pub fn lost_objects(before: World, after: World) -> List<Placed> {
  remaining = Set.of(all_objects(after).map(placed => placed.object.id))
  all_objects(before).filter(placed => not remaining.has(placed.object.id))
}

fn all_objects(world: World) -> List<Placed> {
  claim every position, chunk in world {
    every object in chunk.objects { result.has(Placed { position, object }) }
  }

  var found = List<Placed>()
  for position, chunk in world {
    found.append(chunk.objects.map(object => Placed { position, object }))
  }

  found
}
