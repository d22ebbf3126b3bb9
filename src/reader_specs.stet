// The terms in which `plot_of` claims that a plot says what its lines do.
part of reader

// The place in the plot's list of the last cue that's above a statement.
spec fn cue_above(statements: [Statement], at: Int) -> Int {
  require 0 <= at <= statements.size

  statements[..at].count(statement => statement.keyword is :cue) - 1
}

spec fn is_on_at(statement: Statement, percent: Int) -> Bool {
  statement.keyword is :on
    and if statement.setting("at") is some(text) {
      text.to_int() == percent
    } else {
      percent == 100
    }
}

spec fn is_line_of(statement: Statement, lamp: Lamp) -> Bool {
  statement.names == [lamp.name]
    and if statement.setting("max") is some(text) {
      text.to_int() == lamp.max
    } else {
      lamp.max == 100
    }
}

spec fn is_clear_of_floor(point: Point, stage: Stage) -> Bool {
  point.z >= 0 or not (-stage.width <= 2 * point.x <= stage.width and 0 <= point.y <= stage.depth)
}

spec fn is_trim_at(statement: Statement, percent: Int) -> Bool {
  statement.keyword is :trim and statement.setting("at") is some(text) and text.to_int() == percent
}

spec fn is_at_most(statement: Statement, percent: Int) -> Bool {
  statement.setting("at") is some(text) and text.to_int() is some(written) and written <= percent
}

// Every mark that a `marks` line names is checked in the cue above that line.
spec fn checks_named_marks(plot: Plot, statements: [Statement]) -> Bool {
  every at, statement in statements {
    if statement.keyword is :marks {
      plot.cues.get(cue_above(statements, at)) is some(cue) and every name in statement.names {
        any place in cue.marks { plot.marks.get(place) is some(mark) and mark.name == name }
      }
    }
  }
}

// Every lamp that an `on` line names is set as that line says, in the cue above it.
spec fn sets_named_lamps(plot: Plot, statements: [Statement]) -> Bool {
  every at, statement in statements {
    if statement.keyword is :on {
      plot.cues.get(cue_above(statements, at)) is some(cue) and every name in statement.names {
        any place, percent in cue.percents {
          plot.lamps.get(place) is some(lamp) and lamp.name == name and is_on_at(statement, percent)
        }
      }
    }
  }
}

spec fn sets_no_other_lamp(plot: Plot, statements: [Statement]) -> Bool {
  every i, cue in plot.cues {
    every place, _ in cue.percents {
      plot.lamps.get(place) is some(lamp) and any at, statement in statements {
        statement.keyword is :on
          and cue_above(statements, at) == i
          and statement.names.has(lamp.name)
      }
    }
  }
}

// Every lamp that a `hold` line names is held in the cue above that line.
spec fn holds_named_lamps(plot: Plot, statements: [Statement]) -> Bool {
  every at, statement in statements {
    if statement.keyword is :hold {
      plot.cues.get(cue_above(statements, at)) is some(cue) and every name in statement.names {
        any place in cue.holds { plot.lamps.get(place) is some(lamp) and lamp.name == name }
      }
    }
  }
}

spec fn holds_no_other_lamp(plot: Plot, statements: [Statement]) -> Bool {
  every i, cue in plot.cues {
    every place in cue.holds {
      plot.lamps.get(place) is some(lamp) and any at, statement in statements {
        statement.keyword is :hold
          and cue_above(statements, at) == i
          and statement.names.has(lamp.name)
      }
    }
  }
}

// Every lamp that a `trim` line names is trimmed to at least what that line says.
spec fn meets_every_trim(plot: Plot, statements: [Statement]) -> Bool {
  every statement in statements {
    if statement.keyword is :trim {
      statement.names.size >= 2 and any cue in plot.cues {
        cue.name == statement.names[0] and every name in statement.names[1..] {
          any place, percent in cue.trims {
            plot.lamps.get(place) is some(lamp)
              and lamp.name == name
              and is_at_most(statement, percent)
          }
        }
      }
    }
  }
}

// Each trim is just what one of the lines says.
spec fn has_no_other_trim(plot: Plot, statements: [Statement]) -> Bool {
  every cue in plot.cues {
    every place, percent in cue.trims {
      plot.lamps.get(place) is some(lamp) and any statement in statements {
        is_trim_at(statement, percent)
          and statement.names.first() == cue.name
          and statement.names[1..].has(lamp.name)
      }
    }
  }
}
