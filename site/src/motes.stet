// Specks that ride the air, to show its currents, and what leaves by the mouth and the vents.
import shading { Vec2, random, rgb, saturate, sin, vec2 }
import ./balloon { Balloon }
import ./cloth { Cloth }
import ./controls { step_seconds }
import ./grid { cell_nearest, center_of }
import ./lights { Light }
import ./pattern { is_mouth, mouth }
import ./pose { Pose }
import ./vents

const life_seconds = 2.4
const born_each_step = 3

// `at` is on the paper. A mote that has escaped keeps the warmth that it left with.
data Mote {
  at: Vec2,
  velocity: Vec2 = Vec2.zero(),
  warmth: F32 = 0,
  age: F32 = 0,
  has_escaped: Bool = false,
}

pub type Motes { all: List<Mote> = [], seed: u32 = 0 }

pub fn Motes.new() -> Motes { Motes {} }

pub fn Motes.step(edit self, craft: Balloon) {
  rooms = craft.inside.bag.rooms
  for _ in 0..born_each_step {
    room = rooms[(@chance() * F32(rooms.size)).to_int_clamped(0, rooms.size - 1)]
    at = center_of(room) + @scatter()
    @all.push(Mote { at })
  }

  for passage in craft.inside.bag.passages {
    if passage.to is none { @let_out(passage.from, craft) }
  }

  for edit mote in @all { mote.drift(craft) }
  @all.retain(mote => mote.age < life_seconds)
}

fn Motes.chance(edit self) -> F32 {
  @seed = @seed +% 1
  random(@seed)
}

fn Motes.scatter(edit self) -> Vec2 {
  x = @chance()
  vec2(x, @chance()) - 0.5
}

// An opening gives off motes in proportion to the air that's leaving by it.
fn Motes.let_out(edit self, cell: grid.Cell, craft: Balloon) {
  speed = F32(
    if is_mouth(cell) {
      craft.inside.flow.down[cell]
    } else {
      vents.venting(craft.inside.bag, craft.inside.air, cell, craft.hands)
    }
  )
  if @chance() >= speed * 0.07 { return }
  at = center_of(cell) + @scatter()
  heading = if is_mouth(cell) {
    vec2((at.x - mouth.x) * 0.5, 1.5)
  } else {
    vec2((at.x - mouth.x) * 0.15, -1.5)
  }

  velocity = (heading + @scatter()) * speed
  @all.push(Mote { at, velocity, warmth: F32(craft.inside.air.warmth(cell)), has_escaped: true })
}

fn Mote.drift(edit self, craft: Balloon) {
  cell = cell_nearest(@at)
  if @has_escaped {
    @velocity = @velocity * 0.99 - vec2(0, @warmth * 0.5)
  } else if craft.inside.bag.is_room[cell] {
    @velocity = craft.inside.flow.velocity_at(@at)
    @warmth = F32(craft.inside.air.warmth(cell))
  } else {
    @age = life_seconds
  }

  @at += @velocity * F32(step_seconds)
  @age += F32(step_seconds)
}

// Cold motes are blue and warm ones gold, and those in still air hardly show.
pub fn Motes.lights(self, hanging: Cloth, pose: Pose, flatness: F32) -> List<Light> {
  @all.map(mote => {
    point = if mote.has_escaped {
      mote.at
    } else {
      hanging.place_of(mote.at).mix(mote.at, flatness)
    }

    color = rgb(0.25, 0.7, 1.6).mix(rgb(3.2, 1.7, 0.5), saturate(mote.warmth * 8))
    strength = sin(mote.age / life_seconds * 3.14) * saturate(mote.velocity.length() / 4)
    Light { at: pose.to_world(point), radius: 0.13, color: color * strength }
  })
}
