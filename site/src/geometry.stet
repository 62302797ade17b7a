// Places and angles in the hall. They are whole numbers, so that the same knocks give the same
// chain on every device.

// The hall is round, and its middle is at the origin.
pub const hall_radius = 4500

// Angles are in thousandths of a degree, clockwise from the right.
pub const degree = 1000
pub const full_turn = 360 * degree
const half_turn = 180 * degree
const quarter_turn = 90 * degree

pub data Point { x: Int = 0, y: Int = 0 }

pub fn Point.plus(self, other: Point) -> Point { Point { x: @x + other.x, y: @y + other.y } }

pub fn Point.is_within(self, distance: Int, other: Point) -> Bool {
  (across, down) = (@x - other.x, @y - other.y)
  distance >= 0 and across * across + down * down <= distance * distance
}

pub fn Point.is_on_floor(self) -> Bool {
  claim result == (@x * @x + @y * @y <= 4500 * 4500)

  @is_within(hall_radius, Point {})
}

// The point that lies `length` from the origin, toward `angle`.
pub fn polar(length: Int, angle: Int) -> Point {
  Point { x: times_sine(length, angle + quarter_turn), y: times_sine(length, angle) }
}

// This is Bhaskara's formula, which is within 0.2% of the sine and needs no floats.
fn times_sine(length: Int, angle: Int) -> Int {
  turned = angle.floor_mod(full_turn)
  part = turned % half_turn
  arch = part * (half_turn - part)
  size = length * 16 * arch / (5 * half_turn * half_turn - 4 * arch)
  if turned < half_turn { size } else { -size }
}
