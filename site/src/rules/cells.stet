// The coarse grid on which the picture is searched for the target.
import ../light/camera { Spot, picture_height, picture_width }

// The picture is searched at one spot in each square of this many pixels a side.
pub const cell_size = 3

// A column and a row.
pub type Cell = (Int, Int)

pub fn spot_of(cell: Cell) -> Spot {
  Spot { x: F64(cell.0 * cell_size), y: F64(cell.1 * cell_size) }
}

// One cell in every five. Each row starts two columns on from the one above, like a knight's move,
// so that any cell away from the picture's edge is one of these, or shares a side with one.
pub fn sampled_cells() -> List<Cell> {
  var cells = List<Cell>()
  for row in 0..picture_height / cell_size {
    for column in row * 2 % 5..picture_width / cell_size by 5 { cells.push((column, row)) }
  }

  cells
}

// A cell and the eight that touch it.
pub fn block_around(cell: Cell) -> List<Cell> {
  List.filled_by(9, i => (cell.0 + i % 3 - 1, cell.1 + i / 3 - 1))
}

// A patch is cells that are connected by their sides or corners, wherever `are_joined` allows it.
pub fn split_into_patches(cells: [Cell], are_joined: fn(Cell, Cell) -> Bool) -> List<List<Cell>> {
  var remaining = Set.of(cells)
  var patches = List<List<Cell>>()
  for cell in cells {
    if remaining.has(cell) { patches.push(remove_patch(edit remaining, cell, are_joined)) }
  }

  patches
}

// Takes out the patch that `first` is in, and returns it.
fn remove_patch(
  edit remaining: Set<Cell>,
  first: Cell,
  are_joined: fn(Cell, Cell) -> Bool,
) -> List<Cell> {
  var patch = List<Cell>()
  var waiting: List<Cell> = [first]
  while waiting.pop() is some(cell) {
    if not remaining.swap_remove(cell) { continue }
    patch.push(cell)
    for next in block_around(cell) {
      if remaining.has(next) and are_joined(cell, next) { waiting.push(next) }
    }
  }

  patch
}

// How many pixels of the picture's width or height these cells take up, whichever is more.
pub fn extent_of(cells: [Cell]) -> Int {
  columns = Set.of(cells.map(cell => cell.0))
  rows = Set.of(cells.map(cell => cell.1))
  max(columns.size, rows.size) * cell_size
}
