// The figures that the panel gives for a verdict or a sheet.
import ./amounts { Amount, CourseRows, TallyRow, in_grams, in_pieces }
import ./scale { Scale, Weight }
import ./sheet { Course }
import ./verdict { Run, Tally }

// `whole` is all of the dough that's packed. Only a sheet has `courses`.
pub data Figures { whole: Amount, tallies: List<TallyRow>, courses: List<CourseRows> }

// The unit is chosen here alone: grams while a weight stands, and otherwise pieces.
pub fn Figures.of(tallies: List<Tally>, courses: [Course], weight: Weight?) -> Figures {
  match weight {
    some(grams) => weighed(Scale { weight: grams, tallies }, courses)
    none => counted(tallies, courses)
  }
}

fn weighed(scale: Scale, courses: [Course]) -> Figures {
  Figures {
    whole: in_grams(scale.weight),
    tallies: scale.tallies_in_grams(),
    courses: scale.courses_in_grams(courses),
  }
}

fn counted(tallies: [Tally], courses: [Course]) -> Figures {
  Figures {
    whole: in_pieces(tallies.sum(tally => tally.packed())),
    tallies: tallies.map(tally => TallyRow {
      flavor: tally.flavor,
      good: in_pieces(tally.good),
      trimmed: in_pieces(tally.trimmed),
      in_press: in_pieces(tally.in_press),
      total: in_pieces(tally.packed()),
    }),
    courses: courses.map(course => CourseRows {
      first_column: course.first_column,
      last_column: course.last_column,
      layers: course.layers.map(layer => layer.row_with(in_pieces(layer.pieces))),
    }),
  }
}

pub fn strokes_in(run: Run) -> Text {
  if run.length() == 1 { "stroke {run.first}" } else { "strokes {run.first} to {run.last}" }
}
