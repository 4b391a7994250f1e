// Finds where a target seems to be. Each face of a vessel can show its own image of it.
//
// The cells that show the target fall into patches, and most patches are one image. But two images
// can touch, and so share a patch, and a rim or a corner can cut one image into several patches.
import ../light/camera { Spot }
import ../light/optics { LightPath, Observer }
import ../light/world { Scene }
import ./cells {
  Cell, block_around, cell_size, extent_of, sampled_cells, split_into_patches, spot_of,
}

// A patch of fewer cells than this is a sliver, which nobody could be asked to find.
const least_cells = 24

// Images that would be ringed closer than this many pixels are joined.
const least_gap = 12.0

// `spot` is where it's ringed, which is where it comes closest to showing the target's middle. It
// `shows_reflection` if it is one, or runs into one that is more than a sliver.
pub data Image { cells: List<Cell>, spot: Spot, is_reflection: Bool, shows_reflection: Bool }

pub fn Image.extent(self) -> Int { extent_of(@cells) }

// Every image in the full vessel, with the largest first.
export fn find_images(scene: Scene) -> List<Image> {
  claim every i, a in result {
    every j, b in result {
      i == j or a.is_reflection or b.is_reflection or a.spot.distance_to(b.spot) >= least_gap
    }
  }

  observer = Observer.of(scene)
  patches = split_into_patches(cells_showing_target(observer), (_, _) => true)
  found = patches.filter(is_more_than_sliver).flat_map(patch => images_in(observer, patch))
  joined = join_close(observer, found.filter(image => not image.is_reflection))
  reflections = found.filter(image => image.is_reflection)
  (joined + reflections).sorted_by(image => -image.cells.size)
}

// A spot for each cell where the target shows, even in a reflection or a sliver.
export fn find_sightings(scene: Scene) -> List<Spot> {
  cells_showing_target(Observer.of(scene)).map(spot_of)
}

// Whether the light at this spot comes from within a millimeter of the target's middle.
pub fn shows_middle(observer: Observer, spot: Spot) -> Bool {
  off_middle(observer, observer.light_at(spot)) < 0.1
}

// Tries a sample of the cells, and spreads out from any that shows the target.
fn cells_showing_target(observer: Observer) -> List<Cell> {
  var waiting = sampled_cells()
  var cells = Set<Cell>()
  while waiting.pop() is some(cell) {
    spot = spot_of(cell)
    if cells.has(cell) or not spot.is_in_picture() { continue }
    if not observer.light_at(spot).reaches_target() { continue }
    cells.add(cell)
    waiting.extend(block_around(cell))
  }

  cells.keys()
}

fn is_more_than_sliver(patch: [Cell]) -> Bool { patch.size >= least_cells }

// A patch is one image, unless the images that stand out in it need rings of their own.
fn images_in(observer: Observer, patch: [Cell]) -> List<Image> {
  whole = image_of(observer, patch)
  distinct = distinct_images_in(observer, patch)
  if one_ring_serves(whole, distinct) { [whole] } else { share_out(whole, distinct) }
}

// An image stands out if its light takes a route of its own, and it shows the target's middle.
// Close ones are joined here, and not just at the end, so that they count as one.
fn distinct_images_in(observer: Observer, patch: [Cell]) -> List<Image> {
  by_route = split_by_route(observer, patch)
  if by_route.size == 1 { return [] }
  images = by_route.filter(is_more_than_sliver).map(cells => image_of(observer, cells))
  join_close(
    observer,
    images.filter(image => not image.is_reflection and shows_middle(observer, image.spot)),
  )
}

// Even a lone image needs its own ring, if the whole patch's is on a sliver some way off.
fn one_ring_serves(whole: Image, distinct: [Image]) -> Bool {
  match distinct {
    [] => true
    [lone] => lone.spot.distance_to(whole.spot) < least_gap
    else => false
  }
}

// Gives each of the whole patch's other cells to the nearest image, so that sizes still add up.
fn share_out(whole: Image, take images: List<Image>) -> List<Image> {
  taken = Set.of(images.flat_map(image => image.cells))
  for cell in whole.cells {
    if not taken.has(cell) { images[nearest(images, spot_of(cell))].cells.push(cell) }
  }

  for edit image in images { image.shows_reflection = whole.shows_reflection }
  images
}

// An image that a lens only stretches isn't split, though it may show the middle again at the
// glass's very edge.
fn split_by_route(observer: Observer, patch: [Cell]) -> List<List<Cell>> {
  paths = Map.of(patch, cell => (cell, observer.light_at(spot_of(cell))))
  split_into_patches(patch, (a, b) => is_same_route(paths[a], paths[b]))
}

// Whether the light of two neighbors passes through the same things, by the same faces. A curved
// face turns by far less than 30° from one cell to the next, and two faces meet at more.
fn is_same_route(a: LightPath, b: LightPath) -> Bool {
  if a.legs.size != b.legs.size { return false }
  for i in 1..a.legs.size {
    is_same_face = a.legs[i - 1].normal.dot(b.legs[i - 1].normal) > 0.866
    if not is_same_face or a.legs[i].medium != b.legs[i].medium { return false }
  }

  true
}

// The image that shows the middle worst is joined to its neighbor first, so a row of them ends up
// with the ring of the best.
fn join_close(observer: Observer, take images: List<Image>) -> List<Image> {
  claim every i, a in result {
    every j, b in result { i == j or a.spot.distance_to(b.spot) >= least_gap }
  }

  loop {
    crowded = positions_of(images).filter(i => not stands_apart(images, i))
    worst = crowded.max_by(i => off_middle(observer, observer.light_at(images[i].spot)))
      else return images
    absorbed = images.remove(worst)
    edit neighbor = images[nearest(images, absorbed.spot)]
    neighbor.cells.extend(absorbed.cells)
    neighbor.shows_reflection = neighbor.shows_reflection or absorbed.shows_reflection
  }
}

// This asks that each gap be wide enough, as the claims do, and not that none be too narrow. The
// two differ for a distance that isn't a number, which the prover can't rule out.
fn stands_apart(images: [Image], i: Int) -> Bool {
  positions_of(images).all(j => i == j or images[i].spot.distance_to(images[j].spot) >= least_gap)
}

fn nearest(images: [Image], spot: Spot) -> Int {
  positions_of(images).min_by(i => images[i].spot.distance_to(spot)) else panic("there's an image")
}

fn positions_of(images: [Image]) -> List<Int> { List.filled_by(images.size, i => i) }

// An image can run into its own reflection, and then it's the bent light that's ringed.
fn image_of(observer: Observer, patch: [Cell]) -> Image {
  traced = trace_each(observer, patch.map(spot_of))
  bent = traced.count(it => not is_mirrored(it.path))
  is_reflection = bent < least_cells
  rough = best_aimed(observer, traced, is_reflection)
  var nearby = List<Spot>()
  for down in -cell_size..=cell_size {
    for right in -cell_size..=cell_size { nearby.push(rough.moved(F64(right), F64(down))) }
  }

  Image {
    cells: patch,
    spot: best_aimed(observer, trace_each(observer, nearby), is_reflection),
    is_reflection,
    shows_reflection: is_reflection or patch.size - bent >= least_cells,
  }
}

data Traced { spot: Spot, path: LightPath }

fn trace_each(observer: Observer, spots: [Spot]) -> List<Traced> {
  spots.map(spot => Traced { spot, path: observer.light_at(spot) })
}

// The spot whose light comes most nearly from the target's middle.
fn best_aimed(observer: Observer, traced: [Traced], is_reflection: Bool) -> Spot {
  best: read Traced? = traced.min_by(it => {
    counts = it.path.reaches_target() and is_mirrored(it.path) == is_reflection
    if counts { off_middle(observer, it.path) } else { F64.max_value() }
  })

  best?.spot else panic("a patch has at least one cell")
}

// How many centimeters from the target's middle this light's line passes.
fn off_middle(observer: Observer, path: LightPath) -> F64 {
  center = observer.scene.target.center
  (path.last().ray.nearest_to(center) - center).length()
}

fn is_mirrored(path: LightPath) -> Bool {
  for i in 1..path.legs.size {
    normal = path.legs[i - 1].normal
    if normal.dot(path.legs[i - 1].ray.direction) * normal.dot(path.legs[i].ray.direction) < 0.0 {
      return true
    }
  }

  false
}
