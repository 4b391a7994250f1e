// Finds where a target seems to be. Each face of a vessel can show its own image of it.
import ../light/camera { Spot, picture_height, picture_width }
import ../light/optics { LightPath, Observer }
import ../light/world { Scene }

// The picture is searched at one spot in each square of this many pixels a side.
const cell_size = 3

// An image that covers fewer cells than this is a sliver, which nobody could be asked to find.
const least_cells = 24

// Views that would be ringed closer than this many pixels are one image.
const least_gap = 12.0

type Cell = (Int, Int)

// The cells of what may be an image, or just a piece of one.
data View { cells: List<Cell>, spot: Spot, is_reflection: Bool, shows_reflection: Bool }

// `spot` is where it comes closest to showing the target's middle. `extent` is its width or its
// height in pixels, whichever is more. It `shows_reflection` if it is one, or runs into one that is
// more than a sliver.
pub data Image { spot: Spot, extent: Int, is_reflection: Bool, shows_reflection: Bool }

// Whether the light at this spot comes from within a millimeter of the target's middle.
pub fn shows_middle(observer: Observer, spot: Spot) -> Bool {
  off_middle(observer, observer.light_at(spot)) < 0.1
}

// Every image in the full vessel, with the largest first.
export fn find_images(scene: Scene) -> List<Image> {
  claim every i, a in result {
    every j, b in result {
      i == j or a.is_reflection or b.is_reflection or a.spot.distance_to(b.spot) >= least_gap
    }
  }

  observer = Observer.of(scene)
  patches = split_into_patches(cells_showing_target(observer), (_, _) => true)
  views =
    patches.filter(patch => patch.size >= least_cells).flat_map(patch => views_in(observer, patch))
  joined = join_close(observer, views.filter(view => not view.is_reflection))
  reflections = views.filter(view => view.is_reflection)
  (joined + reflections).sorted_by(view => -view.cells.size).map(image_of)
}

fn image_of(view: View) -> Image {
  Image {
    spot: view.spot,
    extent: extent_of(view.cells),
    is_reflection: view.is_reflection,
    shows_reflection: view.shows_reflection,
  }
}

// A spot for each cell where the target shows, even in a reflection or a sliver.
export fn find_sightings(scene: Scene) -> List<Spot> {
  cells_showing_target(Observer.of(scene)).map(spot_of)
}

// Tries every fifth cell of each row and column, and spreads out from any that shows the target.
fn cells_showing_target(observer: Observer) -> List<Cell> {
  var waiting = List<Cell>()
  for row in 0..picture_height / cell_size {
    for column in row * 2 % 5..picture_width / cell_size by 5 { waiting.push((column, row)) }
  }

  var cells = Set<Cell>()
  while waiting.pop() is some(cell) {
    spot = spot_of(cell)
    if cells.has(cell) or not spot.is_in_picture() { continue }
    if not observer.light_at(spot).reaches_target() { continue }
    cells.add(cell)
    waiting.extend(block_around(cell))
  }

  cells.keys()
}

fn block_around(cell: Cell) -> List<Cell> {
  List.filled_by(9, i => (cell.0 + i % 3 - 1, cell.1 + i / 3 - 1))
}

fn split_into_patches(cells: [Cell], are_joined: fn(Cell, Cell) -> Bool) -> List<List<Cell>> {
  var unclaimed = Set.of(cells)
  var patches = List<List<Cell>>()
  for cell in cells {
    if unclaimed.has(cell) { patches.push(claim_patch(edit unclaimed, cell, are_joined)) }
  }

  patches
}

// Takes a cell, and all that are joined to it by their sides or corners.
fn claim_patch(
  edit unclaimed: Set<Cell>,
  first: Cell,
  are_joined: fn(Cell, Cell) -> Bool,
) -> List<Cell> {
  var patch = List<Cell>()
  var waiting: List<Cell> = [first]
  while waiting.pop() is some(cell) {
    if not unclaimed.swap_remove(cell) { continue }
    patch.push(cell)
    for next in block_around(cell) {
      if unclaimed.has(next) and are_joined(cell, next) { waiting.push(next) }
    }
  }

  patch
}

// Views that touch are told apart if they each show the middle, and are more than slivers.
fn views_in(observer: Observer, patch: [Cell]) -> List<View> {
  whole = view_of(observer, patch)
  parts = split_by_route(observer, patch)
  if parts.size == 1 { return [whole] }
  large = parts.filter(part => part.size >= least_cells).map(part => view_of(observer, part))
  clear = large.filter(view => not view.is_reflection and shows_middle(observer, view.spot))
  var views = join_close(observer, clear)

  // Even a lone view needs its own ring, if the patch's is on a sliver some way off.
  if views.size < 2 and views.all(view => view.spot.distance_to(whole.spot) < least_gap) {
    return [whole]
  }

  // The rest of the patch goes with whichever of them is nearest.
  taken = Set.of(views.flat_map(view => view.cells))
  for cell in patch {
    if not taken.has(cell) { views[nearest(views, spot_of(cell))].cells.push(cell) }
  }

  views.map(view => View { ..view, shows_reflection: whole.shows_reflection })
}

// A view that a lens only stretches stays in one part, though it may show the middle again at the
// glass's very edge.
fn split_by_route(observer: Observer, patch: [Cell]) -> List<List<Cell>> {
  paths = Map.of(patch, cell => (cell, observer.light_at(spot_of(cell))))
  split_into_patches(patch, (a, b) => is_same_route(paths[a], paths[b]))
}

// Whether the light of two neighbors passes through the same things, by the same faces. A curved
// face turns by far less than 30° from one cell to the next, and two faces meet at more.
fn is_same_route(a: LightPath, b: LightPath) -> Bool {
  if a.legs.size != b.legs.size { return false }
  for i in 1..a.legs.size {
    is_same_face = a.legs[i - 1].normal.dot(b.legs[i - 1].normal) > 0.866
    if not is_same_face or a.legs[i].medium != b.legs[i].medium { return false }
  }

  true
}

// A rim or a corner can cut an image into pieces. The piece that shows the middle worst is joined
// to its neighbor first, so a row of pieces ends up with the ring of the best.
fn join_close(observer: Observer, take views: List<View>) -> List<View> {
  claim every i, a in result {
    every j, b in result { i == j or a.spot.distance_to(b.spot) >= least_gap }
  }

  loop {
    worst = crowded(views).max_by(i => off_middle(observer, observer.light_at(views[i].spot)))
      else return views
    piece = views.remove(worst)
    edit view = views[nearest(views, piece.spot)]
    view.cells.extend(piece.cells)
    view.shows_reflection = view.shows_reflection or piece.shows_reflection
  }
}

// The positions of the views that are too close to another.
fn crowded(views: [View]) -> List<Int> {
  positions = List.filled_by(views.size, i => i)
  positions.filter(
    i => not positions.all(j => i == j or views[i].spot.distance_to(views[j].spot) >= least_gap)
  )
}

fn nearest(views: [View], spot: Spot) -> Int {
  List.filled_by(views.size, i => i).min_by(i => views[i].spot.distance_to(spot))
    else panic("there's a view")
}

// An image can run into its own reflection, and then it's the bent part that counts.
fn view_of(observer: Observer, patch: [Cell]) -> View {
  spots = patch.map(spot_of)
  bent = spots.count(spot => not is_mirrored(observer.light_at(spot)))
  is_reflection = bent < least_cells
  rough = best_aimed(observer, spots, is_reflection)
  var nearby = List<Spot>()
  for down in -cell_size..=cell_size {
    for right in -cell_size..=cell_size { nearby.push(rough.moved(F64(right), F64(down))) }
  }

  View {
    cells: patch,
    spot: best_aimed(observer, nearby, is_reflection),
    is_reflection,
    shows_reflection: is_reflection or patch.size - bent >= least_cells,
  }
}

fn extent_of(patch: [Cell]) -> Int {
  columns = Set.of(patch.map(cell => cell.0))
  rows = Set.of(patch.map(cell => cell.1))
  max(columns.size, rows.size) * cell_size
}

// The spot whose light comes most nearly from the target's middle.
fn best_aimed(observer: Observer, spots: [Spot], is_reflection: Bool) -> Spot {
  best = spots.min_by(spot => {
    path = observer.light_at(spot)
    if not path.reaches_target() or is_mirrored(path) != is_reflection { return F64.max_value() }
    off_middle(observer, path)
  })

  best else panic("a patch has at least one cell")
}

// How many centimeters from the target's middle this light's line passes.
fn off_middle(observer: Observer, path: LightPath) -> F64 {
  center = observer.scene.target.center
  (path.last().ray.nearest_to(center) - center).length()
}

fn spot_of(cell: Cell) -> Spot {
  Spot { x: F64(cell.0 * cell_size), y: F64(cell.1 * cell_size) }
}

fn is_mirrored(path: LightPath) -> Bool {
  for i in 1..path.legs.size {
    normal = path.legs[i - 1].normal
    if normal.dot(path.legs[i - 1].ray.direction) * normal.dot(path.legs[i].ray.direction) < 0.0 {
      return true
    }
  }

  false
}
