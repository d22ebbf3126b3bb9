import random
import ./cone { Side }
import ./samples { Sample, SampleShutter, Spot, at }

const downlight = Focus { position: at(0, 0, 4000), aim: at(0, 0, 0), angle: 90.0, candela: 16_000 }

fn full(focus: Focus) -> Beam { Beam { lamp: Lamp("test", focus), percent: 100 } }

test "light follows the inverse-square law, the dimmer and the filter" {
  expect full(downlight).light_at(at(0, 0, 0)) == 1_000_000
  expect full(downlight).light_at(at(3000, 0, 0)) == 640_000
  expect Beam { ..full(downlight), percent: 35 }.light_at(at(0, 0, 0)) == 350_000
  blue = Focus { ..downlight, color: Color { red: 0, green: 0, blue: 255 } }
  expect full(blue).light_at(at(0, 0, 0)) == 72_200
}

test "the strongest lamp's light fits, right up to the lens" {
  strongest = full(Focus { ..downlight, candela: 10_000_000 })
  expect strongest.light_at(at(0, 0, each(3900, 3999))) == 1_000_000_000_000
  expect strongest.light_at(at(0, 0, 3899)) == 980_296_049_407
}

test "a soft edge fades inward from the beam's edge" {
  soft = full(Focus { ..downlight, soft: 10.0 })
  expect soft.light_at(at(2800, 0, 0)) == full(downlight).light_at(at(2800, 0, 0))
  for x in 2800..3980 by 20 {
    expect soft.light_at(at(x, 0, 0)) > soft.light_at(at(x + 20, 0, 0))
  }

  expect soft.light_at(at(3999, 0, 0)) < 10 and soft.light_at(at(4000, 0, 0)) == 0
}

// The point is 10° off the axis, so it's 10° from the cone's edge and 11° from the shutter.
test "a shutter that stops short of a soft beam takes none of its light" {
  open = Focus { ..downlight, angle: 40.0, soft: 20.0 }
  shuttered = Focus { ..open, shutters: [Shutter { side: :top, cut: 21.0 }] }
  expect full(open).light_at(at(0, 705, 0)) == 816_472
  expect full(shuttered).light_at(at(0, 705, 0)) == 816_472
}

// The plain version, from the README's words. It turns the ray into the lamp's own frame by pan and
// tilt, and works in angles. It returns none for a point that's too near an edge to call.
fn plain_light(focus: Focus, percent: Int, point: Point) -> F64? {
  (axis, ray) = (focus.position.to(focus.aim).vector(), focus.position.to(point).vector())
  pan = if axis.x == 0.0 and axis.y == 0.0 { 0.0 } else { axis.x.atan2(axis.y) }
  tilt = axis.z.atan2(axis.x.hypot(axis.y))
  right = ray.x * pan.cos() - ray.y * pan.sin()
  level = ray.x * pan.sin() + ray.y * pan.cos()
  (ahead, up) = (level * tilt.cos() + ray.z * tilt.sin(), ray.z * tilt.cos() - level * tilt.sin())
  distance = ahead.hypot(up).hypot(right)
  if distance == 0.0 { return 0.0 }

  (edge, soft) = ((focus.angle / 2.0).to_radians(), focus.soft.to_radians())
  var room = edge - right.hypot(up).atan2(ahead)  // the angle to the nearest edge
  for shutter in focus.shutters {
    turn = shutter.turn.to_radians()
    (turned_right, turned_up) =
      (right * turn.cos() - up * turn.sin(), up * turn.cos() + right * turn.sin())
    toward = match shutter.side {
      :top => turned_up
      :bottom => -turned_up
      :right => turned_right
      :left => -turned_right
    }

    gap = (shutter.cut.to_radians() - toward.atan2(ahead)).sin() * toward.hypot(ahead) / distance
    room = min(room, gap.clamp(-1.0, 1.0).asin())
  }

  if room.abs() < 1.0e-7 { return none }
  if room < 0.0 { return 0.0 }
  part = if room >= soft {
    1.0
  } else {
    ((edge - room).cos() - edge.cos()) / ((edge - soft).cos() - edge.cos())
  }

  passed = 0.2126 * plain_linear(focus.color.red)
    + 0.7152 * plain_linear(focus.color.green)
    + 0.0722 * plain_linear(focus.color.blue)
  lux = F64(focus.candela) / (max(distance, 100.0) / 1000.0).powi(2)
  1000.0 * lux * F64(percent) / 100.0 * passed * (3.0 * part.powi(2) - 2.0 * part.powi(3))
}

fn plain_linear(channel: u8) -> F64 {
  if channel <= 10 { F64(channel) / 3294.6 } else { ((F64(channel) + 14.025) / 269.025).pow(2.4) }
}

test "a lamp's light matches plain trigonometry" (sample: Sample) {
  (beam, focus) = (sample.beam(), sample.focus())
  for x in -3000..=3000 by 500 {
    for y in -3000..=3000 by 500 {
      point = at(x, y, focus.aim.z)
      expected = plain_light(focus, beam.percent, point) else continue

      // Half a millilux is the rounding, and the rest is the shutters' 40-bit normals.
      expect (F64(beam.light_at(point)) - expected).abs() <= 0.6
    }
  }
}

test "so it does over the whole range of every setting" (seed: u32) {
  var rng = random.new(u64(seed))
  for reach in [1000, 30_000, 500_000] {
    numbers = List.filled_by(6, _ => rng.below(2 * reach + 1) - reach)
    (position, aim) =
      (at(numbers[0], numbers[1], numbers[2]), at(numbers[3], numbers[4], numbers[5]))
    if position == aim { continue }

    // The angles are whole thousandths of a degree, as in a plot.
    angle = 1000 + rng.below(178_001)
    soft = rng.below(angle / 2 + 1) >> rng.below(18)
    shutters = Side.all.filter(_ => rng.below(2) == 0).map(side => {
      (cut, turn) = (rng.below(180_001) - 90_000, rng.below(360_001) - 180_000)
      Shutter { side, cut: F64(cut) / 1000.0, turn: F64(turn) / 1000.0 }
    })

    candela = rng.below(10_000_001)
    focus = Focus {
      position,
      aim,
      angle: F64(angle) / 1000.0,
      soft: F64(soft) / 1000.0,
      shutters,
      candela,
    }

    beam = Beam { lamp: Lamp("test", focus), percent: rng.below(101) }
    for _ in 0..50 {
      point = at(rng.below(2 * reach) - reach, rng.below(2 * reach) - reach, aim.z)
      expected = plain_light(focus, beam.percent, point) else continue

      // The strongest lamps give so much that the normals' last bit shows, in a narrow fade.
      expect (F64(beam.light_at(point)) - expected).abs() <= 0.6 + 1.0e-6 * expected
    }
  }
}

test "a shutter that's outside the beam changes nothing, wherever it is and however it's turned" (
  sample: Sample,
  extra: SampleShutter,
  clear_by: u8,
) {
  focus = sample.focus()
  open = Focus { ..focus, shutters: focus.shutters.first_items(3) }
  cut = min(focus.angle / 2.0 + F64(clear_by) / 50.0 + 0.001, 90.0)
  shutter = Shutter { side: extra.side, cut, turn: F64(extra.turn) }
  (without, beside) = (full(open), full(Focus { ..open, shutters: open.shutters + [shutter] }))
  for x in -3000..=3000 by 250 {
    for y in -3000..=3000 by 250 {
      point = at(x, y, focus.aim.z)
      expect beside.light_at(point) == without.light_at(point)
    }
  }
}

// A relight relies on this.
test "a higher dimmer never gives less light" (sample: Sample, candela: Candela, spot: Spot) {
  lamp = Lamp("test", Focus { ..sample.focus(), candela })
  for point in [
    spot.point(),
    sample.aim.point(),
    at(lamp.cone.apex.x + 1, lamp.cone.apex.y, lamp.cone.apex.z),
  ] {
    expect List.filled_by(101, percent => Beam { lamp, percent }.light_at(point)).is_sorted()
  }
}

test "a max scales nothing, and no setting gives more light than it does" (
  sample: Sample,
  limit: Percent,
  spot: Spot,
) {
  (plain, limited) =
    (Lamp("test", sample.focus()), Lamp("test", Focus { ..sample.focus(), max: limit }))
  for point in [spot.point(), sample.aim.point()] {
    most = Beam { lamp: plain, percent: limit }.light_at(point)
    for percent in 0..=100 {
      light = limited.set_to(percent).light_at(point)
      expect light <= most
      expect light
        == if percent > limit { most } else { Beam { lamp: plain, percent }.light_at(point) }
    }
  }
}

test "a filter passes each primary by its own channel" {
  for value in 0..=255 {
    color = Color { red: u8(value), green: u8(255 - value), blue: u8(value / 2) }
    filter = Lamp("test", Focus { ..downlight, color }).filter
    for (passed, channel) in [
      (filter.red, color.red),
      (filter.green, color.green),
      (filter.blue, color.blue),
    ] {
      expect (passed - plain_linear(channel)).abs() <= 1.0e-12
    }
  }
}

test "a total ignores the order of the lamps" (samples: List<Sample>, spot: Spot) {
  beams = samples.map(sample => sample.beam())
  expect total_at(beams, spot.point()) == total_at(beams.reversed(), spot.point())
}
