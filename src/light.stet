// How much light lamps give at a point.
//
// One lamp's share is worked out in floating point and rounded once, to a whole millilux. Only
// integers are ever added, so the order of the lamps can't change a total.
import ./cone { Cone, Shutter, clears_shutters, is_in_angle, is_in_front, one }
import ./space { Distance, Offset, Point, Vector }

pub type Candela = Int where 0 <= it <= 10_000_000
pub type Percent = Int where 0 <= it <= 100

// The inverse-square law has no limit at the lens, so anything nearer gets the light that it would
// get this many millimeters away.
const nearest_distance = 100.0

// The strongest lamp gives 10^12 millilux at the nearest distance.
pub type Millilux = Int where 0 <= it < 1 << 40

// A color as it's written for a screen, in sRGB.
pub data Color { red: u8, green: u8, blue: u8 }

// A lamp as the designer lists it. Angles are in degrees.
pub data Focus {
  position: Point,
  aim: Point,
  angle: F64,
  soft: F64 = 0.0,  // how far inside each edge the light starts to fade
  shutters: List<Shutter> = [],
  candela: Candela,
  color: Color = Color { red: 255, green: 255, blue: 255 },
  max: Percent = 100,  // the highest that it can run in this hall
} where shutters.size <= 4, 0.0 <= soft <= angle / 2.0

// The part of a white lamp's light that its color lets through, as a meter sees it and in each
// primary.
pub data Filter { overall: F64, red: F64, green: F64, blue: F64 }

// How the light fades toward the beam's nearest edge. `gain * cosine + bias`, for the cosine of the
// angle from the axis, is 0 on the cone's edge and 1 where the fade begins.
data Fade { edge_cosine: F64, edge_sine: F64, soft_sine: F64, gain: F64, bias: F64 }

const no_fade = Fade { edge_cosine: 0.0, edge_sine: 0.0, soft_sine: 0.0, gain: 0.0, bias: 1.0 }

pub type Lamp {
  pub readonly name: Text,
  pub readonly cone: Cone,
  pub readonly filter: Filter,
  pub readonly max: Percent,
  candela: Candela,
  fade: Fade,
  directions: [Vector; 5],  // the axis, and then each shutter's normal, of unit length
}

pub fn Lamp.new(name: Str, focus: Focus) -> Lamp {
  claim result.name == name
    and result.max == focus.max
    and result.cone == Cone(focus.position, focus.aim, focus.angle, focus.shutters)

  cone = Cone(focus.position, focus.aim, focus.angle, focus.shutters)
  (fade, directions) = (fade_of(focus), directions_of(cone))
  filter = filter_of(focus.color)
  Lamp { name, cone, filter, max: focus.max, candela: focus.candela, fade, directions }
}

fn filter_of(color: Color) -> Filter {
  (red, green, blue) = (linear(color.red), linear(color.green), linear(color.blue))
  Filter { overall: (2126.0 * red + 7152.0 * green + 722.0 * blue) / 10_000.0, red, green, blue }
}

// Undoes sRGB's curve.
fn linear(channel: u8) -> F64 {
  part = F64(channel) / 255.0
  if part <= 0.04045 { part / 12.92 } else { ((part + 0.055) / 1.055).pow(2.4) }
}

fn fade_of(focus: Focus) -> Fade {
  if focus.soft == 0.0 { return no_fade }

  edge = (focus.angle / 2.0).to_radians()
  width = (focus.angle / 2.0 - focus.soft).to_radians().cos() - edge.cos()
  Fade {
    edge_cosine: edge.cos(),
    edge_sine: edge.sin(),
    soft_sine: focus.soft.to_radians().sin(),
    gain: 1.0 / width,
    bias: -edge.cos() / width,
  }
}

// The part of the light that's left on a ray, given the cosine of its angle from the axis, and the
// sine of its angle from the nearest shutter. That shutter fades it just as the cone's edge would
// from the same angle away, so only the nearer of the two counts.
inline fn Fade.part(self, axis_cosine: F64, shutter_sine: F64) -> F64 {
  shutter_cosine = (1.0 - shutter_sine * shutter_sine).sqrt()
  as_cone = @edge_cosine * shutter_cosine + @edge_sine * shutter_sine
  cosine = if shutter_sine < @soft_sine and as_cone < axis_cosine { as_cone } else { axis_cosine }

  var inside = @gain * cosine + @bias
  inside = if inside < 1.0 { inside } else { 1.0 }
  inside = if inside > 0.0 { inside } else { 0.0 }
  inside * inside * (3.0 - 2.0 * inside)
}

// A shutter that's left out is as good as one that's 90° from the axis, whose normal is the axis.
fn directions_of(cone: Cone) -> [Vector; 5] {
  var directions = [cone.axis.vector().unit(); 5]
  for i, blade in cone.blades {
    normal = Vector { x: F64(blade.x), y: F64(blade.y), z: F64(blade.z) }
    directions[i + 1] = normal.times(1.0 / F64(one))
  }

  directions
}

// A lamp with its dimmer set.
pub data Beam { lamp: Lamp, percent: Percent } where percent <= lamp.max

// A lamp that's set above its max runs at its max.
pub fn Lamp.set_to(self, percent: Percent) -> Beam {
  Beam { lamp: self, percent: min(percent, @max) }
}

pub fn Lamp.at_max(self) -> Beam { Beam { lamp: self, percent: @max } }

// A beam's light along a line that runs across the stage, with all that doesn't depend on x worked
// out ahead.
pub type Profile {
  peak: F64,         // millilux at one millimeter
  gap_squared: F64,  // from the lamp to the line
  slopes: [F64; 5],  // a ray's dot product with each direction is slope * x + intercept
  intercepts: [F64; 5],
  fade: Fade,
}

// The profile of the line through the end of a ray from the lamp.
pub fn Beam.profile(self, ray: Offset) -> Profile {
  (y, z) = (F64(ray.y), F64(ray.z))
  var slopes = [0.0; 5], intercepts = [0.0; 5]
  for i, direction in @lamp.directions {
    slopes[i] = direction.x
    intercepts[i] = direction.y * y + direction.z * z
  }

  peak = F64(@lamp.candela * @percent) * 1.0e7
  Profile { peak, gap_squared: y * y + z * z, slopes, intercepts, fade: @lamp.fade }
}

// `x` is in millimeters to the right of the lamp.
pub inline fn Profile.inverse_distance(self, x: F64) -> F64 { 1.0 / (x * x + @gap_squared).sqrt() }

// The millilux before the filter. It only means something where the cone covers the line.
// Marks and plans both come through here, so they agree exactly.
pub inline fn Profile.white_light(self, x: F64, inverse_distance: F64) -> F64 {
  depth = @slopes[0] * x + @intercepts[0]
  var clearance = depth
  for i in 1..5 {
    next = @slopes[i] * x + @intercepts[i]
    clearance = if next < clearance { next } else { clearance }
  }

  softened = @fade.part(depth * inverse_distance, clearance * inverse_distance)
  falloff = if inverse_distance < 1.0 / nearest_distance {
    inverse_distance
  } else {
    1.0 / nearest_distance
  }

  @peak * softened * falloff * falloff
}

// The same, a whole number of millimeters from the lamp.
pub fn Profile.white_light_at(self, x: Distance) -> F64 {
  @white_light(F64(x), @inverse_distance(F64(x)))
}

// Rounds a Millilux that's held in a float. Adding 2^52 leaves the nearest integer in the low bits,
// which vector instructions can reach where they have no conversion to 64 bits.
pub inline fn rounded(millilux: F64) -> Millilux {
  Int((millilux + F64(1 << 52)).bits() & ((1 << 40) - 1))
}

pub fn Beam.light_at(self, point: Point) -> Millilux {
  claim if not is_in_front(@lamp.cone, point) { result == 0 }
  claim if not clears_shutters(@lamp.cone, point) { result == 0 }
  claim if not is_in_angle(@lamp.cone, point) { result == 0 }
  claim if @percent == 0 { result == 0 }

  @light_through(@lamp.filter.overall, point)
}

// The light that's left after a filter that lets the part `passed` through.
pub fn Beam.light_through(self, passed: F64, point: Point) -> Millilux {
  if @percent == 0 or not @lamp.cone.covers(point) { return 0 }
  ray = @lamp.cone.apex.to(point)
  rounded(@profile(ray).white_light_at(ray.x) * passed)
}

pub fn total_at(beams: [Beam], point: Point) -> Int {
  claim result == beams.sum(beam => beam.light_at(point))

  var total = 0
  for beam in beams { total += beam.light_at(point) }
  total
}

pub proof fn lamp_order_is_ignored(beams: [Beam], reordered: [Beam], point: Point) {
  require is_permutation(beams, reordered)
  claim total_at(beams, point) == total_at(reordered, point)
}
