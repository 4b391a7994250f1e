// The same scene in another liquid. Its light takes other paths, so it may no longer be fit to
// play.
import ../light/vessel { Vessel, layers_up_to }
import ../light/world { Scene }
import ./choice { Drink }
import ./puzzle { Puzzle }

pub fn refilled(scene: Scene, drink: Drink) -> Scene {
  claim differs_only_in_liquid(result, scene)
  claim result.vessel.layers.map(layer => layer.liquid) == drink.liquids
  claim if scene.vessel.level().is_finite() { result.vessel.level() == scene.vessel.level() }

  layers = layers_up_to(scene.vessel.level(), drink.liquids)
  Scene { ..scene, vessel: Vessel { ..scene.vessel, layers } }
}

// The thing, the viewpoint, the glasses behind and the vessel's own glass are all the same.
pub spec fn differs_only_in_liquid(a: Scene, b: Scene) -> Bool {
  identical(a, Scene { ..b, vessel: Vessel { ..b.vessel, layers: a.vessel.layers } })
}

// The drinks in which this scene passes the checks that a dealt one does.
pub fn fit_drinks(scene: Scene) -> List<Drink> {
  claim every drink: Drink {
    result.has(drink) == (Puzzle.of(refilled(scene, drink)) is not none)
  }

  Drink.all.filter(drink => Puzzle.of(refilled(scene, drink)) is not none)
}
