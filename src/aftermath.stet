// Finds the links that are broken after a restore or a repair, and the objects and player changes
// that a restore removes.
import ./geometry { Position }
import ./unique_world { has_object_at }
import ./world { Id, Link, Object, World }

pub data Placed { position: Position, object: Object }

pub table Fault | description: Str {
  no_chunk      | "that chunk doesn't exist"
  no_object     | "that object isn't there"
  one_way       | "that doesn't lead back"
}

pub data BrokenLink { source: Placed, link: Link, fault: Fault }

// A chunk's number of player changes, before and after a restore that lowers it.
pub data Setback { position: Position, before: Int, after: Int }

pub fn broken_links(world: World) -> List<BrokenLink> {
  // Every link that leads to nothing is listed.
  claim every position, chunk in world {
    every object in chunk.objects {
      if object.link is some(link) and not has_object_at(world, link.position, link.id) {
        any broken in result { broken.source == Placed { position, object } }
      }
    }
  }

  // Nobody who steps through an unlisted portal is stranded.
  claim every position, chunk in world {
    every object in chunk.objects {
      if is_one_way_portal(world, Placed { position, object }) {
        any broken in result { broken.source == Placed { position, object } }
      }
    }
  }

  // There are no false alarms.
  claim every broken in result { is_in(world, broken.source) and is_accurate(world, broken) }

  index = Index(world)
  all_objects(world).filter_map(source => broken_link(world, index, source))
}

spec fn is_one_way_portal(world: World, source: Placed) -> Bool {
  source.object.kind == :portal
    and source.object.link is some(link)
    and not has_way_back(world, link, source)
}

// Whether the object at the far end names both the identity and the chunk of the source.
spec fn has_way_back(world: World, link: Link, source: Placed) -> Bool {
  world.get(link.position) is some(chunk) and any partner in chunk.objects {
    partner.id == link.id
      and partner.link is some(back)
      and back.id == source.object.id
      and back.position == source.position
  }
}

spec fn is_accurate(world: World, broken: BrokenLink) -> Bool {
  link = broken.link
  broken.source.object.link == link and match broken.fault {
    :no_chunk => not world.has(link.position)
    :no_object => world.has(link.position) and not has_object_at(world, link.position, link.id)
    :one_way =>
      has_object_at(world, link.position, link.id) and is_one_way_portal(world, broken.source)
  }
}

spec fn is_in(world: World, placed: Placed) -> Bool {
  world.get(placed.position) is some(chunk) and chunk.objects.has(placed.object)
}

// Lets a link be followed without searching its chunk, which may hold any number of objects.
data Index {
  addresses: Set<Link>,
  links: Set<(Link, Link?)>,  // each object's address, and where it leads
}

fn Index.new(world: World) -> Index {
  claim every link: Link {
    result.addresses.has(link) == has_object_at(world, link.position, link.id)
  }

  claim every link: Link {
    every source: Placed {
      result.links.has((link, source.address())) == has_way_back(world, link, source)
    }
  }

  objects = all_objects(world)
  Index {
    addresses: Set.of(objects.map(placed => placed.address())),
    links: Set.of(objects.map(placed => (placed.address(), placed.object.link))),
  }
}

// The link that would lead to this object.
fn Placed.address(self) -> Link { Link { id: @object.id, position: @position } }

// Returns none if the object has no link, or a sound one. Only a portal needs a link back.
fn broken_link(world: World, index: Index, source: Placed) -> BrokenLink? {
  link = try source.object.link
  if not world.has(link.position) { return BrokenLink { source, link, fault: :no_chunk } }
  if not index.addresses.has(link) { return BrokenLink { source, link, fault: :no_object } }
  if source.object.kind == :portal and not index.links.has((link, source.address())) {
    BrokenLink { source, link, fault: :one_way }
  } else {
    none
  }
}

pub fn setbacks(before: World, after: World) -> List<Setback> {
  claim every setback: Setback {
    result.has(setback)
      == (before.get(setback.position) is some(replaced)
        and after.get(setback.position) is some(restored)
        and setback.before == replaced.player_changes
        and setback.after == restored.player_changes
        and setback.after < setback.before)
  }

  before.filter_map((position, chunk) => {
    left = (try after.get(position)).player_changes
    if left >= chunk.player_changes { return none }
    Setback { position, before: chunk.player_changes, after: left }
  })
}

// The objects whose identities are no longer anywhere in the world.
pub fn lost_objects(before: World, after: World) -> List<Placed> {
  claim every placed: Placed {
    result.has(placed) == (is_in(before, placed) and not has_id(after, placed.object.id))
  }

  remaining = Set.of(all_objects(after).map(placed => placed.object.id))
  prove every id in remaining { has_id(after, id) }
  all_objects(before).filter(placed => not remaining.has(placed.object.id))
}

spec fn has_id(world: World, id: Id) -> Bool {
  any position, _ in world { has_object_at(world, position, id) }
}

fn all_objects(world: World) -> List<Placed> {
  claim every placed in result { is_in(world, placed) }
  claim every position, chunk in world {
    every object in chunk.objects { result.has(Placed { position, object }) }
  }

  var found = List<Placed>()
  for position, chunk in world {
    found.append(chunk.objects.map(object => Placed { position, object }))
  }

  found
}
