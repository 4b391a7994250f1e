// A scene says what is on the table. A world is that scene at one moment of draining, as solids.
import ./camera { Camera }
import ./solid { Solid }
import ./space { Vec }
import ./target { Target }
import ./vessel { Layer, Liquid, Vessel }

// `vessel` is the one that the round is about, and the others stand around it.
pub data Scene { camera: Camera, vessel: Vessel, others: List<Vessel> = [], target: Target }

pub fn Scene.vessels(self) -> List<Vessel> { [@vessel] + @others }

pub data Glassware { body: Solid, hollow: Solid, layers: List<Layer> }

pub data World { glassware: List<Glassware>, target: Solid, stem: Solid? }

// Only the round's own vessel drains.
pub fn World.of(scene: Scene, fill: F64) -> World {
  World {
    glassware: [glassware_of(scene.vessel, fill)]
      + scene.others.map(other => glassware_of(other, 1)),
    target: scene.target.body(),
    stem: scene.target.stem(),
  }
}

pub proof fn draining_never_moves_the_target(scene: Scene, fill: F64) {
  claim identical(World.of(scene, fill).target, World.of(scene, 1).target)
  claim identical(World.of(scene, fill).stem, World.of(scene, 1).stem)
}

pub proof fn draining_changes_only_the_rounds_own_liquid(scene: Scene, fill: F64) {
  spec (drained, full) = (World.of(scene, fill).glassware, World.of(scene, 1).glassware)
  claim drained.size == full.size and full.size == scene.others.size + 1
  claim identical(drained[0].body, full[0].body) and identical(drained[0].hollow, full[0].hollow)
  claim every i in 1..full.size { identical(drained[i], full[i]) }
  claim drained[0].layers.size == if fill <= 0.0 { 0 } else { scene.vessel.layers.size }
}

fn glassware_of(vessel: Vessel, fill: F64) -> Glassware {
  Glassware { body: vessel.body(), hollow: vessel.hollow(), layers: vessel.layers_at(fill) }
}

pub type Medium = air | glass | liquid(Liquid)

pub fn Medium.index(self) -> F64 {
  match self {
    :air => 1.0
    :glass => 1.52
    :liquid(liquid) => liquid.index
  }
}

pub proof fn syrup_bends_light_more_than_water_and_less_than_glass(syrup: Liquid) {
  claim if syrup != :water {
    Medium.air.index()
      < Medium.liquid(:water).index()
      < Medium.liquid(syrup).index()
      < Medium.glass.index()
  }
}

pub fn World.medium_at(self, point: Vec) -> Medium {
  for glass in @glassware {
    if not glass.body.contains(point) { continue }
    if not glass.hollow.contains(point) { return :glass }
    for layer in glass.layers {
      if point.y < layer.top { return :liquid(layer.liquid) }
    }
  }

  :air
}
