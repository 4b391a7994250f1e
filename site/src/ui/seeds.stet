// Where a drill's seed comes from. It's a port so that a test can know the scenes.
pub port Seeds {
  next() -> Int
}

pub data RandomSeeds {}

pub RandomSeeds is Seeds {
  fn next(self) -> Int { Random.below(1_000_000_000) }
}
