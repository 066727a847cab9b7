// Where the grid's cells go. The margins, the headings and the notes are placed around them.
import ./draw { Area }
import ./triangle { Triangle }

pub const padding = 32

const grid_left = 340
const grid_top = 320
const least_grid_width = 640

// Past a year, cells are too many to read one by one, so they shrink and show only their shade.
const most_numbered_columns = 53

pub data Layout { rows: Int, columns: Int, cell_width: Int, cell_height: Int }

pub fn Layout.new(counts: Triangle) -> Layout {
  rows = counts.cohorts.size
  columns = counts.oldest_age()
  if columns > most_numbered_columns {
    return Layout { rows, columns, cell_width: 16, cell_height: 14 }
  }

  cell_width = least_grid_width.ceil_div(max(columns, 1)).clamp(40, 128)
  Layout { rows, columns, cell_width, cell_height: 26 }
}

pub fn Layout.is_compact(self) -> Bool { @columns > most_numbered_columns }

pub fn Layout.has_heading(self, age: Int) -> Bool { not @is_compact() or age % 4 == 0 }

// Row -1 holds the averages, and row -2 the headings.
pub fn Layout.cell(self, row: Int, age: Int) -> Area {
  y = if row < 0 { grid_top - 6 + row * 26 } else { grid_top + row * @cell_height }
  height = if row < 0 { 26 } else { @cell_height }
  Area { x: grid_left + (age - 1) * @cell_width, y, width: @cell_width, height }
}

pub const average_row = -1
pub const heading_row = -2

// The cohort's size, just left of its first cell.
pub fn Layout.size_cell(self, row: Int) -> Area {
  Area { ..@cell(row, 1), x: grid_left - 72, width: 68 }
}

pub fn Layout.date_cell(self, row: Int) -> Area {
  Area { ..@cell(row, 1), x: grid_left - 152, width: 80 }
}

pub fn Layout.grid(self) -> Area {
  width = max(@columns * @cell_width, least_grid_width)
  Area { x: grid_left, y: grid_top, width, height: @rows * @cell_height }
}
