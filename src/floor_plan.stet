// Draws a plan in text. Each row takes at least two lines, so that no two rows run together.
import ./geometry { Rect }
import ./job { Job }
import ./layout { Grid }
import ./plan { Pew, Plan }
import ./room { Feature, Kind, Room }

const max_columns = 150

const legend = """
  [==|==] pew, with a joint   . aisle   W wheelchair space   E exit
  O pillar   X obstacle   # wall
  """

// Where features share a character, the one on the highest layer is drawn.
table style(kind: Kind) -> (Int, Char) {
  :aisle            => (0, '.')
  :obstacle         => (1, 'X')
  :pillar           => (2, 'O')
  :wheelchair_space => (3, 'W')
  :exit             => (4, 'E')
}

pub fn draw(plan: Plan, job: Job) -> Text {
  scale = Scale(job, plan.grid)
  (first_line, last_line) = (scale.line_of(scale.bounds.front), scale.line_of(scale.bounds.back))
  var lines = List<List<Char>>()
  for line in first_line..=last_line {
    lines.push(
      List.filled_by(scale.last_column + 1, column => symbol(column, line, scale, job.room))
    )
  }

  for pew in plan.pews {
    draw_pew(edit lines[scale.line_of(pew.footprint.front) - first_line], pew, job, scale)
  }

  var picture = ""
  for line in lines {
    picture.add(line.map(character => "{character}").join("").trim_end())
    picture.push('\n')
  }

  """
    FLOOR PLAN
    The front is at the top. A character is about {scale.cell_width()} mm wide and {scale.cell_depth()} mm deep.

    {picture}
    {legend}

    """
}

fn symbol(column: Int, line: Int, scale: Scale, room: Room) -> Char {
  styles = room.features.filter_map(feature => {
    if shows_in(feature, column, line, scale, room) { some(style(feature.kind)) } else { none }
  })

  (_, top) = styles.max() else (0, ' ')
  cell = scale.cell(column, line)
  if top == 'E' or room.outline.surrounds(cell, 0) { return top }
  if room.outline.is_clear_of(cell, 0) { return ' ' }

  // An aisle that was drawn in a wall would look like an opening.
  if top is ' ' | '.' { '#' } else { top }
}

fn shows_in(feature: Feature, column: Int, line: Int, scale: Scale, room: Room) -> Bool {
  cell = scale.cell(column, line)
  if feature.shape.is_clear_of(cell, 0) { return false }
  if feature.kind == :exit or fills(feature, cell, room) { return true }

  // A part that fills no cell nearby, such as a radiator on a wall, shows in all that it meets.
  for near_line in line - 1..=line + 1 {
    for near_column in column - 2..=column + 2 {
      if fills(feature, scale.cell(near_column, near_line), room) { return false }
    }
  }

  true
}

// Inside the room, a pillar or an obstacle fills every cell that it meets, so that it has no gaps.
// Anything else has to cover the cell's middle, or be small enough to slip between middles.
fn fills(feature: Feature, cell: Rect, room: Room) -> Bool {
  if feature.shape.is_clear_of(cell, 0) or not room.outline.surrounds(cell, 0) { return false }
  if feature.kind is :pillar | :obstacle { return true }

  bounds = feature.shape.bounds
  is_small = bounds.width() < 2 * cell.width() or bounds.depth() < 2 * cell.depth()
  (x, y) = (cell.left + cell.width() / 2, cell.front + cell.depth() / 2)
  middle = Rect { left: x, right: x, front: y, back: y }.grown(1)
  is_small or not feature.shape.is_clear_of(middle, 0)
}

fn draw_pew(edit line: List<Char>, pew: Pew, job: Job, scale: Scale) {
  // The pew takes the cells whose middles it covers, or one cell if it's narrower than that.
  inset = min(scale.cell_width() + 2, pew.footprint.width()) / 2
  var first = scale.column_of(pew.footprint.left + inset)
  var last = scale.column_of(pew.footprint.right - inset)

  // It covers only part of the cell at each end, and gives way to what's in the other part.
  if first < last and line[first] != ' ' { first += 1 }
  if first < last and line[last] != ' ' { last -= 1 }
  for column in first..=last { line[column] = '=' }

  var joint = pew.footprint.left + job.design.end_width
  for length in pew.sections[..pew.sections.size - 1] {
    joint += length
    column = scale.column_of(joint)
    if first < column < last { line[column] = '|' }
  }

  if first < last {
    line[first] = '['
    line[last] = ']'
  }
}

// The left and right of the bounds are in the middle of the first and last columns. Line 0 begins
// at the grid's first row, so the lines in front of it are negative.
type Scale { bounds: Rect, grid: Grid, lines_per_row: Int, last_column: Int }

fn Scale.new(job: Job, grid: Grid) -> Scale {
  // A doorway may be a little outside the outline.
  exits = job.room.features.filter(feature => feature.kind == :exit)
  edges = job.room.outline.edges + exits.flat_map(exit => exit.shape.edges)
  bounds = Rect.around(edges.map(edge => edge.from))

  // A line is no deeper than a pew, so that the pew hides nothing that's behind it.
  lines_per_row = grid.spacing.ceil_div(job.design.depth)

  // A character is a little under half as wide as it's tall.
  columns = (5 * lines_per_row * bounds.width()).ceil_div(2 * grid.spacing)
  Scale { bounds, grid, lines_per_row, last_column: min(columns, max_columns - 1) }
}

fn Scale.cell_width(self) -> Int { @bounds.width() / @last_column }
fn Scale.cell_depth(self) -> Int { @grid.spacing / @lines_per_row }

fn Scale.column_of(self, x: Int) -> Int {
  (2 * (x - @bounds.left) * @last_column + @bounds.width()) / (2 * @bounds.width())
}

fn Scale.line_of(self, y: Int) -> Int {
  (@lines_per_row * (y - @grid.first)).floor_div(@grid.spacing)
}

fn Scale.left_of(self, column: Int) -> Int {
  @bounds.left + ((2 * column - 1) * @bounds.width()).ceil_div(2 * @last_column)
}

fn Scale.front_of(self, line: Int) -> Int {
  @grid.first + (line * @grid.spacing).ceil_div(@lines_per_row)
}

// A cell begins a millimetre early, so that a wall on the border of two cells is inside one.
fn Scale.cell(self, column: Int, line: Int) -> Rect {
  Rect {
    left: @left_of(column) - 1,
    right: @left_of(column + 1),
    front: @front_of(line) - 1,
    back: @front_of(line + 1),
  }
}
