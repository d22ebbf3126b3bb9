// What the reader knows, part of the way through a plot. Each `keep_` or `need_` function is named
// for the keyword of the lines that it's about.
part of reader

// Each name leads to its own place in the list.
spec fn lead_to(names: Names, listed: [Text]) -> Bool {
  names.places.size == listed.size
    and every name, place in names.places { listed.get(place) == name }
}

spec fn has_places(places: Set<Size>, wanted: [Text], names: Names) -> Bool {
  every name in wanted { names.places.get(name) is some(place) and places.has(place) }
}

spec fn is_named(place: Int, listed: [Text], names: Names) -> Bool {
  any name in listed { names.places.get(name) is some(found) and found == place }
}

// The lamps are those of the `lamp` lines before `end`, in order.
spec fn keep_lamp_lines(lamps: [Lamp], statements: [Statement], end: Int) -> Bool {
  0 <= end <= statements.size and every at in 0..end {
    if statements[at].keyword is :lamp {
      lamps.get(statements[..at].count(statement => statement.keyword is :lamp)) is some(lamp)
        and is_line_of(statements[at], lamp)
    }
  }
}

// Every `marks` line before `end` has been added to its cue.
spec fn keep_marks_lines(
  cues: [Cue],
  statements: [Statement],
  end: Int,
  mark_names: Names,
) -> Bool {
  0 <= end <= statements.size and every at in 0..end {
    if statements[at].keyword is :marks {
      cues.get(cue_above(statements, at)) is some(cue)
        and has_places(cue.marks, statements[at].names, mark_names)
    }
  }
}

// Each cue that names any marks has a `marks` line before `end`.
spec fn need_marks_lines(cues: [Cue], statements: [Statement], end: Int) -> Bool {
  0 <= end <= statements.size and every i, cue in cues {
    cue.marks.is_empty() or any at in 0..end {
      statements[at].keyword is :marks and cue_above(statements, at) == i
    }
  }
}

spec fn has_percents(
  percents: Map<Size, Percent>,
  statement: Statement,
  lamp_names: Names,
) -> Bool {
  every name in statement.names {
    lamp_names.places.get(name) is some(place)
      and percents.get(place) is some(percent)
      and is_on_at(statement, percent)
  }
}

// The cues have the lamps of the `on` lines before `end`, and no others.
spec fn keep_on_lines(cues: [Cue], statements: [Statement], end: Int, lamp_names: Names) -> Bool {
  0 <= end <= statements.size
    and every at in 0..end {
      if statements[at].keyword is :on {
        cues.get(cue_above(statements, at)) is some(cue)
          and has_percents(cue.percents, statements[at], lamp_names)
      }
    }
    and every i, cue in cues {
      every place, _ in cue.percents {
        any at in 0..end {
          statements[at].keyword is :on
            and cue_above(statements, at) == i
            and is_named(place, statements[at].names, lamp_names)
        }
      }
    }
}

// The cues hold the lamps of the `hold` lines before `end`, and no others.
spec fn keep_hold_lines(cues: [Cue], statements: [Statement], end: Int, lamp_names: Names) -> Bool {
  0 <= end <= statements.size
    and every at in 0..end {
      if statements[at].keyword is :hold {
        cues.get(cue_above(statements, at)) is some(cue)
          and has_places(cue.holds, statements[at].names, lamp_names)
      }
    }
    and every i, cue in cues {
      every place in cue.holds {
        any at in 0..end {
          statements[at].keyword is :hold
            and cue_above(statements, at) == i
            and is_named(place, statements[at].names, lamp_names)
        }
      }
    }
}

spec fn differ_in_trims_alone(cues: [Cue], others: [Cue]) -> Bool {
  cues.size == others.size
    and every i, cue in cues { identical(cue, Cue { ..others[i], trims: cue.trims }) }
}

spec fn has_trims(trims: Map<Size, Percent>, statement: Statement, lamp_names: Names) -> Bool {
  statement.names.size >= 2 and every name in statement.names[1..] {
    lamp_names.places.get(name) is some(place)
      and trims.get(place) is some(percent)
      and is_at_most(statement, percent)
  }
}

spec fn gives_trim(statement: Statement, place: Int, percent: Int, lamp_names: Names) -> Bool {
  is_trim_at(statement, percent)
    and statement.names.size >= 2
    and is_named(place, statement.names[1..], lamp_names)
}

// Every `trim` line before `end` has been added to its cue.
spec fn keep_trim_lines(cues: [Cue], statements: [Statement], end: Int, lamp_names: Names) -> Bool {
  0 <= end <= statements.size and every at in 0..end {
    if statements[at].keyword is :trim {
      any cue in cues {
        has_trims(cue.trims, statements[at], lamp_names) and cue.name == statements[at].names[0]
      }
    }
  }
}

// Each of the cues' trims comes from a `trim` line.
spec fn need_trim_lines(cues: [Cue], statements: [Statement], lamp_names: Names) -> Bool {
  every cue in cues {
    every place, percent in cue.trims {
      any statement in statements {
        gives_trim(statement, place, percent, lamp_names) and statement.names[0] == cue.name
      }
    }
  }
}
