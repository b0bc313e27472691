// The eight places round the bench where a loupe can stand.
import json { Json }
import ./plane { Point, is_direction, point }

const diagonal = 0.7071067811865476

pub table Compass | letters: Str | label: Str   | x: F64    | y: F64 {
  north           | "N"          | "north"      | 0.0       | -1.0
  north_east      | "NE"         | "north-east" | diagonal  | -diagonal
  east            | "E"          | "east"       | 1.0       | 0.0
  south_east      | "SE"         | "south-east" | diagonal  | diagonal
  south           | "S"          | "south"      | 0.0       | 1.0
  south_west      | "SW"         | "south-west" | -diagonal | diagonal
  west            | "W"          | "west"       | -1.0      | 0.0
  north_west      | "NW"         | "north-west" | -diagonal | -diagonal
}

pub Compass is Json

// The direction in which someone who stands here is looking.
pub fn Compass.gaze(self) -> Point {
  claim is_direction(result, 1e-14)

  point(-@x, -@y)
}

// The direction of their right hand.
pub fn Compass.right(self) -> Point { point(@y, -@x) }
