// Outlines the unusual rows, diagonals and columns. Only finished cells are ever inside one.
import markup
import ./draw { Area }
import ./evidence { Direction }
import ./findings { Shape }
import ./layout { Layout }
import ./report { Report }
import ./triangle { Triangle }
import ./weeks { Week }

// A white edge keeps the line visible on dark cells.
pub fn outline(shape: Shape, flag: Direction, subject: Str, areas: [Area]) -> Html {
  lines = areas.map(area => draw.rect(area, "halo")) + areas.map(area => draw.rect(area, "outline"))
  draw.group("{shape.name} {flag.name}", "{shape.label(flag)} {subject}", lines)
}

// An area is as high as this row, and level with it.
spec fn is_row(area: Area, layout: Layout, row: Int) -> Bool {
  area.y == layout.cell(row, 1).y and area.height == layout.cell(row, 1).height
}

fn row_area(counts: Triangle, layout: Layout, row: Int) -> Area {
  claim is_row(result, layout, row)

  layout.date_cell(row).through(layout.cell(row, counts.cohorts[row].finished.size))
}

fn diagonal_areas(counts: Triangle, layout: Layout, week: Week) -> List<Area> {
  var areas = List<Area>()
  for row, cohort in counts.cohorts {
    if cohort.week < week { areas.push(layout.cell(row, week - cohort.week)) }
  }

  areas
}

fn column_area(counts: Triangle, layout: Layout, age: Int) -> Area {
  last = counts.cohorts.find_last_where(cohort => cohort.finished.size >= age)
    else panic("an unusual age has finished cells")
  layout.cell(0, age).through(layout.cell(last, age))
}

pub fn draw_outlines(report: Report, layout: Layout) -> List<Html> {
  // A cohort's outline is around one row of at least the minimum size, and has that row's date.
  claim before outline(shape, _, subject, areas) {
    if shape is :cohort {
      any row, cohort in report.triangle.cohorts {
        report.may_single_out(row)
          and subject == "of {weeks.monday(cohort.week)}"
          and areas.size == 1
          and is_row(areas[0], layout, row)
      }
    }
  }

  counts = report.triangle
  var parts = List<Html>()
  for effect in report.patterns.ages {
    parts.push(outline(:age, effect.flag, "at W{effect.age}", [
      column_area(counts, layout, effect.age),
    ]))
  }

  for effect in report.patterns.cohorts {
    flag = effect.flag else continue
    subject = "of {weeks.monday(counts.cohorts[effect.row].week)}"
    parts.push(outline(:cohort, flag, subject, [row_area(counts, layout, effect.row)]))
  }

  for effect in report.patterns.weeks {
    flag = effect.flag else continue
    subject = "of {weeks.monday(effect.week)}"
    parts.push(outline(:week, flag, subject, diagonal_areas(counts, layout, effect.week)))
  }

  parts
}
