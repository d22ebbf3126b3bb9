// The part of the hall that a lamp can light: a cone, less what its shutters cut away.
//
// The lamp's angles are turned into integers once. From then on, whether a point is lit is decided
// with no rounding at all.
import ./space { Offset, Point, Vector }

// Cosines and unit vectors are kept as multiples of 1 / one.
pub const one = 1 << 40

pub type Fraction = Int where -one <= it <= one

// Rounding a shutter's normal moves its clearance by less than this anywhere in the hall. A lit
// point has to clear it, so the rounding can't leak light. It comes to two nanometers.
pub const rounding_margin = 1 << 21

// The sides of the beam, for someone who stands behind the lamp and looks along it.
pub table Side | degrees_clockwise: F64 {
  top          | 0.0
  right        | 90.0
  bottom       | 180.0
  left         | 270.0
}

// A blade that comes in from one side, and stops `cut` degrees short of the beam's axis. It's
// turned `turn` degrees clockwise about that axis.
pub data Shutter { side: Side, cut: F64, turn: F64 = 0.0 }

// The plane through the lamp and a shutter's edge, as a unit normal that points to the lit side.
pub data Blade { x: Fraction, y: Fraction, z: Fraction }

pub data Cone {
  apex: Point,
  axis: Offset,
  cosine_squared: Fraction where it >= 0,  // of the angle between the axis and the edge
  blades: List<Blade>,
}

// `angle` is the beam's whole width, in degrees.
pub fn Cone.new(apex: Point, aim: Point, angle: F64, shutters: [Shutter]) -> Cone {
  require apex != aim

  // The cone starts at the lamp and faces its aim, and no shutter is left out.
  claim result.apex == apex and result.blades.size == shutters.size
  claim result.axis.x == aim.x - apex.x,
    result.axis.y == aim.y - apex.y,
    result.axis.z == aim.z - apex.z

  axis = apex.to(aim)
  cosine = (angle / 2.0).to_radians().cos()
  cosine_squared = (cosine * cosine * F64(one)).ceil().to_int(0, one) else panic("not an angle")
  Cone { apex, axis, cosine_squared, blades: shutters.map(shutter => blade_of(shutter, axis)) }
}

fn blade_of(shutter: Shutter, axis: Offset) -> Blade {
  forward = axis.vector().unit()

  // A lamp that points straight down has its top upstage.
  is_vertical = axis.x == 0 and axis.y == 0
  level = if is_vertical {
    Offset { x: 1, y: 0, z: 0 }
  } else {
    Offset { x: axis.y, y: -axis.x, z: 0 }
  }

  right = level.vector().unit()
  up = right.cross(forward)

  bearing = (shutter.side.degrees_clockwise + shutter.turn).to_radians()
  outward = up.times(bearing.cos()).plus(right.times(bearing.sin()))
  cut = shutter.cut.to_radians()
  normal = forward.times(cut.sin()).plus(outward.times(-cut.cos()))
  Blade { x: fraction_of(normal.x), y: fraction_of(normal.y), z: fraction_of(normal.z) }
}

fn fraction_of(part: F64) -> Fraction {
  (part * F64(one)).round().to_int(-one, one) else panic("a unit vector has no part above 1")
}

// How far the end of a ray from the lamp is on the lit side of the blade, in 1 / one millimeters.
pub fn Blade.clearance(self, ray: Offset) -> Int { @x * ray.x + @y * ray.y + @z * ray.z }

// Positive where the ray is within the beam's angle of the axis, forward or backward.
pub fn Cone.insideness(self, ray: Offset) -> i128 {
  depth = i128(@axis.dot(ray))
  depth * depth * one - i128(@axis.dot(@axis)) * ray.dot(ray) * @cosine_squared
}

pub fn Cone.covers(self, point: Point) -> Bool {
  claim result
    == (is_in_front(self, point) and clears_shutters(self, point) and is_in_angle(self, point))

  ray = @apex.to(point)
  @axis.dot(ray) > 0
    and @blades.all(blade => blade.clearance(ray) > rounding_margin)
    and @insideness(ray) > 0
}

// The dot product of a direction with the ray from the lamp to a point.
pub spec fn along(x: Int, y: Int, z: Int, cone: Cone, point: Point) -> Int {
  x * (point.x - cone.apex.x) + y * (point.y - cone.apex.y) + z * (point.z - cone.apex.z)
}

pub spec fn is_in_front(cone: Cone, point: Point) -> Bool {
  along(cone.axis.x, cone.axis.y, cone.axis.z, cone, point) > 0
}

pub spec fn clears_shutters(cone: Cone, point: Point) -> Bool {
  every blade in cone.blades {
    along(blade.x, blade.y, blade.z, cone, point) > rounding_margin
  }
}

// The squared cosine of the angle between the axis and the ray is more than the edge's.
pub spec fn is_in_angle(cone: Cone, point: Point) -> Bool {
  Offset { x, y, z } = cone.axis
  depth = along(x, y, z, cone, point)
  ray_squared =
    along(point.x - cone.apex.x, point.y - cone.apex.y, point.z - cone.apex.z, cone, point)
  depth * depth * one > (x * x + y * y + z * z) * ray_squared * cone.cosine_squared
}

// The margin is wide enough. A point that's covered is on the lit side of every plane that could
// have been rounded to one of the blades. Such a plane's normal is given in tenths, and each part
// may be off by a half for the rounding and a tenth for the trigonometry.
pub proof fn rounding_leaks_no_light(
  cone: Cone,
  point: Point,
  blade: Blade,
  x: Int,
  y: Int,
  z: Int,
) {
  require cone.covers(point), cone.blades.has(blade)
  require -6 <= x - 10 * blade.x <= 6, -6 <= y - 10 * blade.y <= 6, -6 <= z - 10 * blade.z <= 6
  claim along(x, y, z, cone, point) > 0
}
