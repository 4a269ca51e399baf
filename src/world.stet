// What the tool needs to know about a world. Terrain is nearly all of a world's size and is left
// on disk, so this fits in memory even when the world doesn't.
import ./geometry { Position }

pub type World = Map<Position, Chunk>

pub data Chunk {
  biome: Biome = :plains,
  visit_seconds: u32 = 0,   // how long players have spent here in all
  player_changes: u32 = 0,  // how many blocks they have placed or removed
  objects: List<Object> = [],
}

// The files hold a case's position in these two lists, so add new cases at the end.
pub type Biome = ocean | beach | plains | forest | desert | mountains | snow
pub type Kind = bed | chest | portal | pet | cart

// An object's identity, which stays the same when it moves.
pub type Id = u64

pub data Object { id: Id, kind: Kind, link: Link? = none }

// The object that a link leads to, and the chunk where that should be.
pub data Link { id: Id, position: Position }

pub fn Chunk.is_changed(self) -> Bool { @player_changes > 0 }
