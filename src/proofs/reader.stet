// What the reader knows about its cues, part of the way through a plot.
part of reader

// Each name leads to its own place in the list.
spec fn lead_to(names: Names, listed: [Text]) -> Bool {
  names.places.size == listed.size
    and every name, place in names.places { listed.get(place) == name }
}

spec fn has_marks(cue: Cue, wanted: [Text], mark_names: Names) -> Bool {
  every name in wanted {
    mark_names.places.get(name) is some(place) and cue.marks.has(place)
  }
}

// Every `marks` line before `end` has been added to its cue.
spec fn keep_marks(cues: [Cue], statements: [Statement], end: Int, mark_names: Names) -> Bool {
  0 <= end <= statements.size and every at in 0..end {
    if statements[at].keyword is :marks {
      cues.get(cue_above(statements, at)) is some(cue)
        and has_marks(cue, statements[at].names, mark_names)
    }
  }
}

spec fn has_lamps(cue: Cue, statement: Statement, lamp_names: Names) -> Bool {
  every name in statement.names {
    lamp_names.places.get(name) is some(place)
      and cue.percents.get(place) is some(percent)
      and is_on_at(statement, percent)
  }
}

spec fn names_lamp(statement: Statement, place: Int, lamp_names: Names) -> Bool {
  statement.keyword is :on and any name in statement.names {
    lamp_names.places.get(name) is some(found) and found == place
  }
}

// The cues have the lamps of the `on` lines before `end`, and no others.
spec fn keep_lamps(cues: [Cue], statements: [Statement], end: Int, lamp_names: Names) -> Bool {
  0 <= end <= statements.size
    and every at in 0..end {
      if statements[at].keyword is :on {
        cues.get(cue_above(statements, at)) is some(cue)
          and has_lamps(cue, statements[at], lamp_names)
      }
    }
    and every i, cue in cues {
      every place, _ in cue.percents {
        any at in 0..end {
          cue_above(statements, at) == i and names_lamp(statements[at], place, lamp_names)
        }
      }
    }
}
