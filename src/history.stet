// Makes up a world by playing it: friends settle, build, and go on a trip each evening.
//
// Nothing depends on how many days are still to come, so fewer days give an earlier state of the
// same world, which can serve as its backup.
import random
import ./geometry { Position }
import ./landscape { Landscape }
import ./world { Chunk, Kind, Link, Object, World }

// The distance from the origin to the world's border, in chunks.
pub type Radius = Int where 0 <= it <= 2_147_483_647

// The game creates the chunks that a player can see, which is why worlds grow so large.
const view_distance = 4

pub fn play(land: Landscape, radius: Radius, player_count: Size, days: Size) -> World {
  var game = Game { land, radius, rng: random.new(land.seed) }
  var players = List.filled_by(player_count, _ => game.settle())
  for _ in 0..days {
    for edit player in players {
      game.work_at_home(player)
      game.go_on_trip(edit player)
    }
  }

  take game.world
}

type Game {
  land: Landscape,
  radius: Radius,
  rng: random.Rng,
  world: World = World(),
  last_id: u64 = 0,
}

// The links say where the player's pet and cart are now.
type Player { home: Position, pet: Link, cart: Link }

type Outing = sightsee | fish | build_outpost | open_ancient_portal | leave_pet | leave_cart

table outing_for(roll: Int) -> Outing {
  0     => :build_outpost
  1..=2 => :open_ancient_portal
  3..=5 => :fish
  6     => :leave_pet
  7     => :leave_cart
  else  => :sightsee
}

const outing_rolls = 30

fn Game.settle(edit self) -> Player {
  home = @find_dry_land()
  @walk(Position { x: 0, z: 0 }, home)
  @build(home)
  bed = @create(:bed, home)
  _ = @create(:chest, home)
  Player { home, pet: @create(:pet, home, bed), cart: @create(:cart, home) }
}

// If there seems to be none, the player builds on the water.
fn Game.find_dry_land(edit self) -> Position {
  spots = List.filled_by(20, _ => @somewhere_near(Position { x: 0, z: 0 }, @radius / 2))
  spots.first_where(spot => @land.biome(spot) != :ocean) else spots[0]
}

fn Game.work_at_home(edit self, player: Player) {
  @visit(player.home, 1200)
  @visit(@somewhere_near(player.home, 3), 120)
  if @rng.chance(0.4) { @build(@somewhere_near(player.home, 2)) }
}

fn Game.go_on_trip(edit self, edit player: Player) {
  range = @rng.between(@radius / 4, @radius)
  goal = @somewhere_near(player.home, range)
  @walk(player.home, goal)
  match outing_for(@rng.below(outing_rolls)) {
    :sightsee => @visit(goal, 60)
    :fish => for _ in 0..4 { @visit(@somewhere_near(goal, 1), 600) }
    :build_outpost => {
      @build(goal)
      _ = @create(:chest, goal)
      @open_portal(player.home, goal)
    }
    :open_ancient_portal => @open_portal(player.home, goal)
    :leave_pet => @move(edit player.pet, goal)
    :leave_cart => @move(edit player.cart, goal)
  }
}

// Builds a portal beside a home, and pairs it with one in the far chunk.
fn Game.open_portal(edit self, home: Position, far: Position) {
  near = @somewhere_near(home, 2)
  @build(near)
  near_end = @create(:portal, near, Link { id: @last_id + 2, position: far })
  _ = @create(:portal, far, near_end)
}

fn Game.walk(edit self, start: Position, goal: Position) {
  var here = start
  while here != goal {
    @look_around(here)
    @visit(here, 4)

    // Aiming a little off makes the path wander.
    aim = @somewhere_near(goal, here.distance(goal) - 1)
    here = @inside_border(here.x + (aim.x - here.x).sign(), here.z + (aim.z - here.z).sign())
  }

  @look_around(goal)
}

fn Game.look_around(edit self, here: Position) {
  for south in -view_distance..=view_distance {
    for east in -view_distance..=view_distance {
      is_in_view = east * east + south * south <= view_distance * (view_distance + 1)
      if is_in_view { @visit(@inside_border(here.x + east, here.z + south), 0) }
    }
  }
}

// Creates the chunk if it's new.
fn Game.visit(edit self, position: Position, seconds: u32) {
  edit chunk = @world.get_or_insert_by(position, () => Chunk { biome: @land.biome(position) })

  // The format's counters stop when they're full.
  chunk.visit_seconds = chunk.visit_seconds.saturating_add(seconds)
}

fn Game.build(edit self, position: Position) {
  @visit(position, 900)
  blocks = u32(@rng.between(10, 400))
  edit chunk = @world[position]
  chunk.player_changes = chunk.player_changes.saturating_add(blocks)
}

// Returns a link to the new object.
fn Game.create(edit self, kind: Kind, position: Position, link: Link? = none) -> Link {
  @last_id += 1
  @world[position].objects.push(Object { id: @last_id, kind, link })
  Link { id: @last_id, position }
}

fn Game.move(edit self, edit whereabouts: Link, goal: Position) {
  edit objects = @world[whereabouts.position].objects
  index = objects.find_where(object => object.id == whereabouts.id)
    else panic("a player knows where their pet and cart are")
  moved = objects.remove(index)
  @world[goal].objects.push(moved)
  whereabouts.position = goal
}

fn Game.somewhere_near(edit self, center: Position, range: Int) -> Position {
  east = @rng.between(-range, range)
  south = @rng.between(-range, range)
  @inside_border(center.x + east, center.z + south)
}

fn Game.inside_border(self, x: Int, z: Int) -> Position {
  Position { x: x.clamp(-@radius, @radius), z: z.clamp(-@radius, @radius) }
}
