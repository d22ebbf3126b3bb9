// How much light lamps give at a point.
//
// One lamp's share is worked out in floating point and rounded once, to a whole millilux. Only
// integers are ever added, so the order of the lamps can't change a total.
import ./cone { Cone, Shutter, clears_shutters, is_in_angle, is_in_front, one }
import ./space { Distance, Offset, Point, Vector }

pub type Candela = Int where 0 <= it <= 10_000_000
pub type Percent = Int where 0 <= it <= 100

// The inverse-square law has no limit at the lens, so anything nearer gets the light that it would
// get this many millimeters away.
const nearest_distance = 100.0

// The strongest lamp gives 10^12 millilux at the nearest distance.
pub type Millilux = Int where 0 <= it < 1 << 40

// A color as it's written for a screen, in sRGB.
pub data Color { red: u8, green: u8, blue: u8 }

// A lamp as the designer lists it. Angles are in degrees.
pub data Focus {
  position: Point,
  aim: Point,
  angle: F64,
  soft: F64 = 0.0,  // how far inside each edge the light starts to fade
  shutters: List<Shutter> = [],
  candela: Candela,
  color: Color = Color { red: 255, green: 255, blue: 255 },
} where shutters.size <= 4, 0.0 <= soft <= angle / 2.0

// The part of a white lamp's light that its color lets through, as a meter sees it and in each
// primary.
pub data Filter { overall: F64, red: F64, green: F64, blue: F64 }

// For a ray of unit length, `slope · ray + bias` is 0 on one of the beam's edges, and 1 where the
// fade toward that edge begins.
data Fade { slope: Vector, bias: F64 }

const no_fade = Fade { slope: Vector { x: 0.0, y: 0.0, z: 0.0 }, bias: 1.0 }

pub type Lamp {
  pub readonly name: Text,
  pub readonly cone: Cone,
  pub readonly filter: Filter,
  candela: Candela,
  fades: [Fade; 5],  // the cone's, and then each shutter's
}

pub fn Lamp.new(name: Str, focus: Focus) -> Lamp {
  claim result.name == name
    and result.cone == Cone(focus.position, focus.aim, focus.angle, focus.shutters)

  cone = Cone(focus.position, focus.aim, focus.angle, focus.shutters)
  fades = fades_of(cone, focus)
  Lamp { name, cone, filter: filter_of(focus.color), candela: focus.candela, fades }
}

fn filter_of(color: Color) -> Filter {
  (red, green, blue) = (linear(color.red), linear(color.green), linear(color.blue))
  Filter { overall: (2126.0 * red + 7152.0 * green + 722.0 * blue) / 10_000.0, red, green, blue }
}

// Undoes sRGB's curve.
fn linear(channel: u8) -> F64 {
  part = F64(channel) / 255.0
  if part <= 0.04045 { part / 12.92 } else { ((part + 0.055) / 1.055).pow(2.4) }
}

fn fades_of(cone: Cone, focus: Focus) -> [Fade; 5] {
  var fades = [no_fade; 5]
  if focus.soft == 0.0 { return fades }

  edge = (focus.angle / 2.0).to_radians().cos()
  width = (focus.angle / 2.0 - focus.soft).to_radians().cos() - edge
  fades[0] = Fade { slope: cone.axis.vector().unit().times(1.0 / width), bias: -edge / width }
  for i, blade in cone.blades {
    normal = Vector { x: F64(blade.x), y: F64(blade.y), z: F64(blade.z) }
    slope = normal.times(1.0 / (F64(one) * focus.soft.to_radians().sin()))
    fades[i + 1] = Fade { slope, bias: 0.0 }
  }

  fades
}

// A lamp with its dimmer set.
pub data Beam { lamp: Lamp, percent: Percent }

// A beam's light along a line that runs across the stage, with all that doesn't depend on x worked
// out ahead.
pub type Profile {
  peak: F64,         // millilux at one millimeter
  gap_squared: F64,  // from the lamp to the line
  slopes: [F64; 5],
  intercepts: [F64; 5],
  biases: [F64; 5],
}

// The profile of the line through the end of a ray from the lamp.
pub fn Beam.profile(self, ray: Offset) -> Profile {
  (y, z) = (F64(ray.y), F64(ray.z))
  var slopes = [0.0; 5], intercepts = [0.0; 5], biases = [0.0; 5]
  for i, fade in @lamp.fades {
    slopes[i] = fade.slope.x
    intercepts[i] = fade.slope.y * y + fade.slope.z * z
    biases[i] = fade.bias
  }

  peak = F64(@lamp.candela * @percent) * 1.0e7
  Profile { peak, gap_squared: y * y + z * z, slopes, intercepts, biases }
}

// `x` is in millimeters to the right of the lamp.
pub inline fn Profile.inverse_distance(self, x: F64) -> F64 { 1.0 / (x * x + @gap_squared).sqrt() }

// The millilux before the filter. It only means something where the cone covers the line.
// Marks and plans both come through here, so they agree exactly.
pub inline fn Profile.white_light(self, x: F64, inverse_distance: F64) -> F64 {
  var inside = 1.0
  for i in 0..5 {
    part = (@slopes[i] * x + @intercepts[i]) * inverse_distance + @biases[i]
    inside = if part < inside { part } else { inside }
  }

  inside = if inside > 0.0 { inside } else { 0.0 }
  softened = inside * inside * (3.0 - 2.0 * inside)
  falloff = if inverse_distance < 1.0 / nearest_distance {
    inverse_distance
  } else {
    1.0 / nearest_distance
  }

  @peak * softened * falloff * falloff
}

// The same, a whole number of millimeters from the lamp.
pub fn Profile.white_light_at(self, x: Distance) -> F64 {
  @white_light(F64(x), @inverse_distance(F64(x)))
}

// Rounds a Millilux that's held in a float. Adding 2^52 leaves the nearest integer in the low bits,
// which vector instructions can reach where they have no conversion to 64 bits.
pub inline fn rounded(millilux: F64) -> Millilux {
  Int((millilux + F64(1 << 52)).bits() & ((1 << 40) - 1))
}

pub fn Beam.light_at(self, point: Point) -> Millilux {
  claim if not is_in_front(@lamp.cone, point) { result == 0 }
  claim if not clears_shutters(@lamp.cone, point) { result == 0 }
  claim if not is_in_angle(@lamp.cone, point) { result == 0 }
  claim if @percent == 0 { result == 0 }

  @light_through(@lamp.filter.overall, point)
}

// The light that's left after a filter that lets the part `passed` through.
pub fn Beam.light_through(self, passed: F64, point: Point) -> Millilux {
  if @percent == 0 or not @lamp.cone.covers(point) { return 0 }
  ray = @lamp.cone.apex.to(point)
  rounded(@profile(ray).white_light_at(ray.x) * passed)
}

pub fn total_at(beams: [Beam], point: Point) -> Int {
  claim result == beams.sum(beam => beam.light_at(point))

  var total = 0
  for beam in beams { total += beam.light_at(point) }
  total
}

pub proof fn lamp_order_is_ignored(beams: [Beam], reordered: [Beam], point: Point) {
  require is_permutation(beams, reordered)
  claim total_at(beams, point) == total_at(reordered, point)
}
