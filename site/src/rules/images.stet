// Finds where a target seems to be. Each face of a vessel can show its own image of it.
import ../light/camera { Spot, picture_height, picture_width }
import ../light/optics { LightPath, trace }
import ../light/world { Scene, World }

// The picture is searched at one spot in each square of this many pixels a side.
const cell_size = 6

// An image that covers fewer cells than this is a sliver, which nobody could be asked to find.
const least_cells = 6

type Cell = (Int, Int)

// `spot` is where it comes closest to showing the target's middle. `extent` is its width or its
// height in pixels, whichever is more.
pub data Image { spot: Spot, extent: Int }

// The light that reaches the player from one spot in the picture.
pub fn light_at(scene: Scene, spot: Spot, fill: F64 = 1.0) -> LightPath {
  trace(World.of(scene, fill), scene.camera.line_of_sight(spot))
}

// Every image in the full vessel, with the largest first.
export fn find_images(scene: Scene) -> List<Image> {
  patches =
    split_into_patches(cells_showing_target(scene)).filter(patch => patch.size >= least_cells)
  patches
    .sorted_by(patch => -patch.size)
    .map(patch => Image { spot: middle_of(scene, patch), extent: extent_of(patch) })
}

fn cells_showing_target(scene: Scene) -> List<Cell> {
  world = World.of(scene, 1)
  var cells = List<Cell>()
  for row in 0..picture_height / cell_size {
    for column in 0..picture_width / cell_size {
      path = trace(world, scene.camera.line_of_sight(spot_of((column, row))))
      if path.reaches_target() { cells.push((column, row)) }
    }
  }

  cells
}

fn split_into_patches(cells: [Cell]) -> List<List<Cell>> {
  var unclaimed = Set.of(cells)
  var patches = List<List<Cell>>()
  for cell in cells {
    if unclaimed.has(cell) { patches.push(claim_patch(edit unclaimed, cell)) }
  }

  patches
}

// Takes a cell, and all that are joined to it by their sides or corners.
fn claim_patch(edit unclaimed: Set<Cell>, first: Cell) -> List<Cell> {
  var patch = List<Cell>()
  var waiting: List<Cell> = [first]
  while waiting.pop() is some(cell) {
    if not unclaimed.swap_remove(cell) { continue }
    patch.push(cell)
    for down in -1..=1 {
      for right in -1..=1 { waiting.push((cell.0 + right, cell.1 + down)) }
    }
  }

  patch
}

fn extent_of(patch: [Cell]) -> Int {
  columns = Set.of(patch.map(cell => cell.0))
  rows = Set.of(patch.map(cell => cell.1))
  max(columns.size, rows.size) * cell_size
}

fn middle_of(scene: Scene, patch: [Cell]) -> Spot {
  rough = best_aimed(scene, patch.map(spot_of))
  var nearby = List<Spot>()
  for down in -cell_size..=cell_size {
    for right in -cell_size..=cell_size { nearby.push(rough.moved(F64(right), F64(down))) }
  }

  best_aimed(scene, nearby)
}

// The spot whose light comes most nearly from the target's middle.
fn best_aimed(scene: Scene, spots: [Spot]) -> Spot {
  center = scene.target.center
  best = spots.min_by(spot => {
    path = light_at(scene, spot)
    if not path.reaches_target() { return F64.max_value() }
    (path.last().ray.nearest_to(center) - center).length()
  })

  best else panic("a patch has at least one cell")
}

fn spot_of(cell: Cell) -> Spot {
  Spot { x: (F64(cell.0) + 0.5) * F64(cell_size), y: (F64(cell.1) + 0.5) * F64(cell_size) }
}
