// The room, and the things in it that the wall has to keep clear of.
import json { Json }
import ./geometry { Point, Quad }

pub const max_obstacles = 40

pub type Meters = Decimal(2)
pub type StageSize = Meters where 2 <= it <= 150, "Use from 2 to 150 m."
pub type StageHeight = Meters where 1 <= it <= 40, "Use from 1 to 40 m."
pub type ObstacleSize = Meters where 0.1 <= it <= 150, "Use from 0.1 to 150 m."
pub type Offset = Meters where -500 <= it <= 500, "Use from −500 to 500 m."
pub type Name = Text where 1 <= it.size <= 120, "Use a short name."

pub fn meters(length: Meters) -> F64 { F64(length.units) / 100.0 }

pub fn to_offset(length: F64) -> Offset {
  Meters.units((length * 100.0).round().to_int_clamped(-50_000, 50_000))
}

// A pillar, a doorway or anything else that takes up floor. `x` and `y` are its center.
pub data Obstacle {
  name: Name,
  x: Offset,
  y: Offset,
  width: ObstacleSize = 0.6,
  depth: ObstacleSize = 0.6,
}

pub Obstacle is Json

pub fn Obstacle.center(self) -> Point { Point { x: meters(@x), y: meters(@y) } }

pub fn Obstacle.shape(self) -> Quad {
  half = Point { x: meters(@width), y: meters(@depth) } * 0.5
  Quad.box(@center() - half, @center() + half)
}

pub data Stage {
  width: StageSize = 22,
  depth: StageSize = 15,
  height: StageHeight = 7,
  obstacles: List<Obstacle> = [],
} where obstacles.size <= max_obstacles

pub Stage is Json

pub fn Stage.front_left(self) -> Point { Point { x: -meters(@width) / 2.0 } }
pub fn Stage.front_right(self) -> Point { Point { x: meters(@width) / 2.0 } }

pub fn Stage.floor(self) -> Quad {
  Quad.box(@front_left(), @front_right() + Point { y: meters(@depth) })
}

// Adds a pillar near the front left corner, beside any that are already there.
pub fn Stage.add_obstacle(edit self) {
  if @obstacles.size == max_obstacles { return }
  var number = 1
  while @obstacles.any(obstacle => obstacle.name == "Pillar {number}") { number += 1 }
  x = @front_left().x + F64(number).floor_mod(meters(@width))
  @obstacles.push(Obstacle { name: "Pillar {number}", x: to_offset(x), y: 1 })
}
