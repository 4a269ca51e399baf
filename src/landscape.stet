// The untouched land of a generated world, which depends only on the seed and the position.
import random
import ./geometry { Position }
import ./record { Record }
import ./region { Region, slot_count }
import ./sectors { Records }
import ./world { Biome, World }

pub data Landscape { seed: Int }

pub fn Landscape.biome(self, position: Position) -> Biome {
  height = 0.6 * @noise(position, 29) + 0.28 * @noise(position, 11) + 0.12 * @noise(position, 4)
  rainfall = 0.75 * @noise(position, 23) + 0.25 * @noise(position, 6)
  if height < 0.38 { return :ocean }
  if height < 0.41 { return :beach }
  if height > 0.75 { return :snow }
  if height > 0.66 { return :mountains }
  if rainfall < 0.3 { :desert } else if rainfall < 0.54 { :plains } else { :forest }
}

// Returns the records of a world's chunks in one region, each with its terrain.
pub fn Landscape.records(self, region: Region, world: World) -> Records {
  List.filled_by(slot_count, slot => {
    position = region.position_of(slot)
    chunk = world.get(position) else return List<u8>()
    terrain = @terrain(position)
    record.encode(Record { position, chunk, terrain })
  })
}

// Stands in for a chunk's compressed blocks, so it's noise, and there's more of it on rough land.
fn Landscape.terrain(self, position: Position) -> List<u8> {
  var rng = @rng_at(position.x, position.z, 0)
  least = least_terrain_bytes(@biome(position))
  size = rng.between(least, 2 * least)
  rng.bytes(size)
}

table least_terrain_bytes(biome: Biome) -> Size {
  :ocean or :beach    => 600
  :plains or :desert  => 1200
  :forest             => 1800
  :mountains or :snow => 2600
}

// Smooth noise from 0 to 1, whose bumps are about `spacing` chunks apart.
fn Landscape.noise(self, position: Position, spacing: Int) -> F64 {
  (x, z) = (position.x.floor_div(spacing), position.z.floor_div(spacing))
  east = F64(position.x.floor_mod(spacing)) / F64(spacing)
  south = F64(position.z.floor_mod(spacing)) / F64(spacing)
  north_edge = blend(@level(x, z, spacing), @level(x + 1, z, spacing), east)
  south_edge = blend(@level(x, z + 1, spacing), @level(x + 1, z + 1, spacing), east)
  blend(north_edge, south_edge, south)
}

fn Landscape.level(self, x: Int, z: Int, layer: Int) -> F64 {
  var rng = @rng_at(x, z, layer)
  rng.float()
}

fn Landscape.rng_at(self, x: Int, z: Int, layer: Int) -> random.Rng {
  random.stream(i128(@seed) * 256 + layer, (x <<% 32) +% z)
}

fn blend(a: F64, b: F64, fraction: F64) -> F64 {
  a + (b - a) * fraction * fraction * (3.0 - 2.0 * fraction)
}
