// The map's colors, which follow the orienteering standard (ISOM) where it has one.
import ./cover { Cover, Grade, StoredGrade }
import ./relief { Finding, Mark }

// Unknown ground is violet because on an orienteering map white and gray both mean good running.
pub table Ink | rgb: u32 | label: Str {
  unknown     | 0xc9a3dc | "unknown"
  open        | 0xffd37a | "open land"
  forest      | 0xffffff | "runnable forest"
  slow        | 0xc5ecc0 | "slow running"
  walk        | 0x87d67f | "walk"
  fight       | 0x33b048 | "fight"
  contour     | 0xb8601e | "contours"
  cliff       | 0x000000 | "cliffs"
}

pub fn ink_for(cover: Cover, mark: Mark?) -> Ink {
  // Nothing is drawn over unknown ground, and white and yellow are only for ground that's easy.
  claim (result == :unknown) == (cover == :unknown)
  claim if result is :open | :forest { cover is :open | :forest and mark is none }

  match (cover, mark) {
    (:unknown, _) => :unknown
    (_, some(:cliff)) => :cliff
    (_, some(:contour | :index_contour)) => :contour
    (:open, none) => :open
    (:forest, none) => :forest
    (:slow, none) => :slow
    (:walk, none) => :walk
    (:fight, none) => :fight
  }
}

// An Ink's number, and above it one bit for what that ink hides.
pub type Paint = u8 where it < 16
pub const hidden_bit = 8

// In a green, that bit says that the cell would otherwise be forest, and not open land.
const hides_forest = hidden_bit

// In a contour or a cliff, it says that the cell would otherwise be green.
const hides_green = hidden_bit

pub inline fn number_in(paint: Paint) -> u8 { paint % hidden_bit }
pub inline fn ink_in(paint: Paint) -> Ink { Ink.all[number_in(paint)] }

// Whether a cell is green, or would be without its contour or cliff.
pub fn is_green(paint: Paint) -> Bool {
  match ink_in(paint) {
    :unknown | :open | :forest => false
    :slow | :walk | :fight => true
    :contour | :cliff => paint >= hides_green
  }
}

// What a cell is once its green is left out.
pub fn cleared(paint: Paint) -> Paint {
  // No green is left, and no other ink changes.
  claim not is_green(result)
  claim if ink_in(paint) is not :slow | :walk | :fight { ink_in(result) == ink_in(paint) }

  if ink_in(paint) is not :slow | :walk | :fight { return number_in(paint) }
  Paint(Int(if paint >= hides_forest { Ink.forest } else { Ink.open }))
}

// Whether a paint that isn't violet tells the truth about a cell with this grade.
pub spec fn suits(paint: Paint, grade: Grade) -> Bool {
  (ink, under) = (ink_in(paint), cover.cover_in(grade))
  under != :unknown
    and (Int(ink) == Int(under) or ink is :contour | :cliff)
    and is_green(paint) == (under is :slow | :walk | :fight)
    and if ink is :slow | :walk | :fight {
      ink_in(cleared(paint)) == if cover.is_wooded(grade) { Ink.forest } else { Ink.open }
    }
}

// Does what `ink_for` does by numbers, which vectors can work with, and hides unknown ground.
pub inline fn paint_for(grade: StoredGrade, finding: Finding) -> Paint {
  claim (result == 0) == (cover.cover_in(grade) == :unknown or finding == relief.unknown)
  claim if ink_in(result) is :open | :forest {
    cover.cover_in(grade) is :open | :forest and finding == relief.unmarked
  }

  claim result == 0 or suits(result, grade)

  paints[Int(5 * grade + finding)]
}

const paints = all_paints()

fn all_paints() -> [Paint; 64] {
  var all = [Paint(Int(Ink.unknown)); 64]
  for grade in 0..12 {
    for finding, mark in relief.marks {
      ink = ink_for(cover.cover_in(grade), mark)
      all[5 * grade + finding] = Paint(Int(ink) + hidden_in(grade, mark))
    }
  }

  all
}

fn hidden_in(grade: Grade, mark: Mark?) -> Int {
  if cover.cover_in(grade) is not :slow | :walk | :fight { return 0 }
  if mark is not none { hides_green } else if cover.is_wooded(grade) { hides_forest } else { 0 }
}

test "unknown ground is unknown, however it's graded" {
  expect ink_in(paint_for(StoredGrade(each(0..12)), relief.unknown)) == :unknown
}
