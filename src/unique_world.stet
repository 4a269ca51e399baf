// Builds a world in which no two objects have the same identity.
import ./geometry { Position }
import ./world { Chunk, Id, Object, World }

// An object that was left out of one chunk, because its identity is in use in another or the same.
pub data Duplicate { object: Object, position: Position, kept_at: Position }

// Two objects share an identity, and both are in chunks that have to stay as they are.
pub data AlreadyDuplicated { duplicate: Duplicate, why_both_stay: Text }

pub AlreadyDuplicated is Shown {
  fn text(self) -> Text {
    "#{@duplicate.object.id} is already at both {@duplicate.kept_at} and {@duplicate.position}, "
      + "and {@why_both_stay}"
  }
}

data Place { position: Position, index: Int }

pub type UniqueWorld {
  pub readonly world: World,
  pub readonly duplicates: List<Duplicate>,
  places: Map<Id, Place>,
}
  claim every position, chunk in @world {
    every index, object in chunk.objects { @places.get(object.id) == Place { position, index } }
  }
  claim every id, place in @places { has_object_at(@world, place.position, id) }
  claim every duplicate in @duplicates {
    has_object_at(@world, duplicate.kept_at, duplicate.object.id)
  }

pub spec fn has_unique_ids(world: World) -> Bool {
  every a, first in world {
    every b, second in world {
      every i in 0..first.objects.size {
        every j in 0..second.objects.size {
          if first.objects[i].id == second.objects[j].id { a == b and i == j }
        }
      }
    }
  }
}

pub spec fn has_object_at(world: World, position: Position, id: Id) -> Bool {
  world.get(position) is some(chunk) and any object in chunk.objects { object.id == id }
}

// Whether the world has this chunk, apart from objects that are listed as duplicates.
pub spec fn UniqueWorld.accounts_for(self, position: Position, chunk: Chunk) -> Bool {
  @world.get(position) is some(added)
    and Chunk { ..added, objects: chunk.objects } == chunk
    and (every object in added.objects { chunk.objects.has(object) })
    and every object in chunk.objects {
      added.objects.has(object) or is_listed(@duplicates, position, object)
    }
}

pub spec fn is_listed(duplicates: [Duplicate], position: Position, object: Object) -> Bool {
  any duplicate in duplicates {
    duplicate.position == position and duplicate.object == object
  }
}

// Whether the objects' identities differ from each other, and from all of the world's.
pub spec fn are_new(objects: [Object], world: World) -> Bool {
  every i in 0..objects.size {
    (every j in 0..i { objects[j].id != objects[i].id })
      and every position: Position { not has_object_at(world, position, objects[i].id) }
  }
}

pub fn UniqueWorld.new() -> UniqueWorld {
  UniqueWorld { world: World(), duplicates: [], places: Map() }
}

// Starts a restore or a repair with the chunks that stay as they are. They go in before any
// backup's, so that their objects are the ones that survive.
pub fn UniqueWorld.keeping(
  present: World,
  stays: fn(Position) -> Bool,
  why_both_stay: Str,
) -> UniqueWorld fails AlreadyDuplicated {
  claim if succeeds {
    every position: Position {
      result.world.get(position) == if stays(position) { present.get(position) } else { none }
    }
  }

  claim if has_unique_ids(present) { succeeds }

  var kept = UniqueWorld()
  for position, chunk in present {
    invariant kept.duplicates.is_empty()
    invariant every other: Position {
      kept.world.get(other)
        == if stays(other) and not _rest.has(other) { present.get(other) } else { none }
    }

    if not stays(position) { continue }

    // Only other chunks of the same world have been added, so a sound world has no clash here.
    prove if has_unique_ids(present) { are_new(chunk.objects, kept.world) }
    kept.add(position, chunk)
    if kept.duplicates.first() is some(duplicate) {
      fail AlreadyDuplicated { duplicate, why_both_stay }
    }
  }

  kept
}

// Adds a chunk, without any object whose identity is already in use.
pub fn UniqueWorld.add(edit self, position: Position, chunk: Chunk) {
  require not @world.has(position)
  claim @accounts_for(position, chunk)
  claim every other: Position {
    other == position or @world.get(other) == (old @world).get(other)
  }

  claim every duplicate in old @duplicates { @duplicates.has(duplicate) }
  claim if @duplicates.is_empty() { @world.get(position) == chunk }
  claim if are_new(chunk.objects, old @world) { @duplicates == old @duplicates }

  var objects = List<Object>()
  for done, object in chunk.objects {
    invariant every id, place in old @places { @places.get(id) == place }
    invariant every index, added in objects { @places.get(added.id) == Place { position, index } }
    invariant every id, place in @places {
      will_have(@world, position, objects, place.position, id)
    }

    invariant every duplicate in @duplicates {
      will_have(@world, position, objects, duplicate.kept_at, duplicate.object.id)
    }

    invariant every duplicate in old @duplicates { @duplicates.has(duplicate) }
    invariant every added in objects { chunk.objects[..done].has(added) }
    invariant every seen in chunk.objects[..done] {
      objects.has(seen) or is_listed(@duplicates, position, seen)
    }

    invariant if @duplicates.is_empty() { objects == chunk.objects[..done] }
    invariant if are_new(chunk.objects, @world) { @duplicates == old @duplicates }

    if @places.get(object.id) is some(place) {
      @duplicates.push(Duplicate { object, position, kept_at: place.position })
    } else {
      @places[object.id] = Place { position, index: objects.size }
      objects.push(object)
    }
  }

  @world[position] = Chunk { ..chunk, objects }
}

// Whether `id` will be at `place`, once `objects` have been added at `position`.
spec fn will_have(
  world: World,
  position: Position,
  objects: [Object],
  place: Position,
  id: Id,
) -> Bool {
  has_object_at(world, place, id)
    or (place == position and any object in objects { object.id == id })
}
