import ./light { total_at }
import ./plot { Mark }
import ./samples { Sample }

fn Canvas.color_at(self, x: Int, y: Int) -> Color {
  at = 3 * (y * @width + x)
  Color { red: @pixels[at], green: @pixels[at + 1], blue: @pixels[at + 2] }
}

test "however bright the picture, stripes mark what's dim, and darkness stays black" (
  sample: Sample,
  brighten: Stops,
) {
  (stage, beams) = (Stage { width: 6000, depth: 300, face: 0 }, [sample.beam()])
  cue = Cue { name: "one", level: 900_000 }
  canvas = draw(stage, beams, cue, [], Look { size: 200, brighten })
  layout = layout_of(stage, 200)
  for y in 0..layout.grid.rows {
    for x in 0..layout.grid.columns {
      total = total_at(beams, layout.grid.row(y).point(x))
      color = canvas.color_at(layout.left + x, layout.top + y)
      if (x + y) % 12 < 2 and total < cue.level {
        expect color == if (x + y) % 12 == 0 { hatching } else { black }
      } else if not beams[0].lamp.cone.covers(layout.grid.row(y).point(x)) {
        expect color == black
      }
    }
  }
}

test "a row is striped below the level, and not at it" {
  totals: List<Int> = [999, 1000]
  var pixels = [u8(0); 6]
  lit = raster.LitRow { totals, red: totals, green: totals, blue: totals }
  gain = gain_of(1000, each(-10, 0, 10))
  paint_row(lit, 1000, gain, 0, 1, edit pixels)
  expect pixels[..3] == [hatching.red, hatching.green, hatching.blue]
  expect pixels[3..] == [tone(1000, gain); 3]
}

test "the level is a middle gray, and a stop doubles the light" {
  expect tone(300_000, gain_of(300_000, 0)) == 124
  expect tone(150_000, gain_of(300_000, 1)) == 124
  expect tone(0, gain_of(1, 10)) == 0 and tone(1 << 60, gain_of(1, 10)) == 255
}

test "a dim mark is drawn in red where it stands, even beside a lit one" {
  stage = Stage { width: 2000, depth: 300, face: 0 }
  (point, other) = (Point { x: 500, y: 200, z: 0 }, Point { x: -500, y: 200, z: 0 })
  readings = [(point, true), (point, false), (other, false)].map(((spot, is_dim)) => {
    Reading { mark: Mark { name: "m", point: spot }, total: 0, is_dim, reaches: [] }
  })

  look = Look { size: 200, brighten: each(0, 10) }
  canvas = draw(stage, [], Cue { name: "one", level: 1 }, readings, look)
  expect canvas.color_at(130 + 150, 30 + 10) == alarm and canvas.color_at(130 + 50, 30 + 10) == ink
}
