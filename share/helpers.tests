// Short ways to write sound changes, for the tests here and in src/.
import ./phonology { ChangeName, Phonology, SoundChange, StressPattern, usual_classes }

// Reads a change such as "k > ch / _ i", and names it by what it swaps.
pub fn written(notation: Str) -> SoundChange {
  (swap, surroundings) = notation.cut('/')
  (target, replacement) = swap.cut('>')
  (preceded_by, followed_by) = (surroundings else "_").cut('_')
  SoundChange {
    name: swap.trim(),
    target: target.trim(),
    replacement: (replacement else "").trim(),
    preceded_by: preceded_by.trim(),
    followed_by: (followed_by else "").trim(),
  }
}

pub fn shift_to(pattern: StressPattern, name: ChangeName = "Shift") -> SoundChange {
  SoundChange { name, target: "", replacement: "", shift: pattern }
}

// Raising feeds the softening of k, and losing the last vowel bleeds both.
pub const three_changes: [Str] = ["k > ch / _ i", "e > i", "V > / _ #"]

pub fn phonology_of(notations: [Str]) -> Phonology {
  Phonology { classes: usual_classes, changes: notations.map(it => written(it)) }
}
