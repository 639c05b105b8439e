// The map's colors, which follow the orienteering standard (ISOM) where it has one.
import ./cover { Cover, StoredGrade }
import ./relief { Finding, Mark }

// Unknown ground is violet because on an orienteering map white and gray both mean good running.
pub table Ink | rgb: u32 | label: Str {
  unknown     | 0xc9a3dc | "unknown"
  open        | 0xffd37a | "open land"
  forest      | 0xffffff | "runnable forest"
  slow        | 0xc5ecc0 | "slow running"
  walk        | 0x87d67f | "walk"
  fight       | 0x33b048 | "fight"
  contour     | 0xb8601e | "contours"
  cliff       | 0x000000 | "cliffs"
}

pub fn ink_for(cover: Cover, mark: Mark?) -> Ink {
  // Nothing is drawn over unknown ground, and white and yellow are only for ground that's easy.
  claim (result == :unknown) == (cover == :unknown)
  claim if result is :open | :forest { cover is :open | :forest and mark is none }

  match (cover, mark) {
    (:unknown, _) => :unknown
    (_, some(:cliff)) => :cliff
    (_, some(:contour | :index_contour)) => :contour
    (:open, none) => :open
    (:forest, none) => :forest
    (:slow, none) => :slow
    (:walk, none) => :walk
    (:fight, none) => :fight
  }
}

pub type InkNumber = u8 where it < 8

// Does what `ink_for` does by numbers, which vectors can work with, and hides unknown ground.
pub inline fn number_for(grade: StoredGrade, finding: Finding) -> InkNumber {
  claim (Ink.all[result] == :unknown) == (Cover.all[grade] == :unknown or finding == relief.unknown)
  claim if Ink.all[result] is :open | :forest {
    Cover.all[grade] is :open | :forest and finding == 0
  }

  claim if Ink.all[result] is not :unknown | :contour | :cliff { Int(result) == Int(grade) }

  numbers[Int(5 * grade + finding)]
}

const numbers = all_numbers()

fn all_numbers() -> [InkNumber; 32] {
  var all = [InkNumber(Int(Ink.unknown)); 32]
  for grade, cover in Cover.all {
    for finding, mark in relief.marks {
      all[5 * grade + finding] = InkNumber(Int(ink_for(cover, mark)))
    }
  }

  all
}

test "unknown ground is unknown, however it's graded" {
  expect Ink.all[number_for(StoredGrade(each(0..6)), relief.unknown)] == :unknown
}
