// The map's colors, which follow the orienteering standard (ISOM) where it has one.
import ./cover { Cover }
import ./relief { Mark }

// Unknown ground is violet because on an orienteering map white and gray both mean good running.
pub table Ink | rgb: u32 | label: Str {
  unknown     | 0xc9a3dc | "unknown"
  open        | 0xffd37a | "open land"
  forest      | 0xffffff | "runnable forest"
  slow        | 0xc5ecc0 | "slow running"
  walk        | 0x87d67f | "walk"
  fight       | 0x33b048 | "fight"
  contour     | 0xb8601e | "contours"
  cliff       | 0x000000 | "cliffs"
}

pub fn ink_for(cover: Cover, mark: Mark?) -> Ink {
  // Nothing is drawn over unknown ground, and white and yellow are only for ground that's easy.
  claim (result == :unknown) == (cover == :unknown)
  claim if result is :open | :forest { cover is :open | :forest and mark is none }

  match (cover, mark) {
    (:unknown, _) => :unknown
    (_, some(:cliff)) => :cliff
    (_, some(:contour | :index_contour)) => :contour
    (:open, none) => :open
    (:forest, none) => :forest
    (:slow, none) => :slow
    (:walk, none) => :walk
    (:fight, none) => :fight
  }
}
