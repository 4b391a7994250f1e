// What a player can choose to practice.
import ../light/target { Thing }
import ../light/vessel { Liquid, Shape }
import ../light/world { Scene }

// What fills a vessel. `liquids` go from the bottom up.
pub table Drink    | liquids: List<Liquid> {
  water            | [:water]
  mint             | [:mint]
  curacao          | [:curacao]
  rose             | [:rose]
  honey            | [:honey]
  water_on_mint    | [:mint, :water]
  water_on_curacao | [:curacao, :water]
  water_on_rose    | [:rose, :water]
  water_on_honey   | [:honey, :water]
}

pub table is_offered(shape: Shape, thing: Thing) -> Bool {
  :tumbler        | :coin or :marble => false
  :bowl or :prism | :cherry          => false
  _               | _                => true
}

pub data Choice { shape: Shape, thing: Thing, drink: Drink } where is_offered(shape, thing)

pub spec fn is_scene_of(choice: Choice, scene: Scene) -> Bool {
  scene.vessel.shape == choice.shape
    and scene.target.thing == choice.thing
    and scene.vessel.layers.map(layer => layer.liquid) == choice.drink.liquids
}
