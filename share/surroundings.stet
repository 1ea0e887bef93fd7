// Finding the places in a word that have what a change needs on one side of them.
//
// One read of a language applies a change to a word up to 120,000 times, so the cost mustn't grow
// with the patterns or their classes. Each slot of each pattern therefore gets a bit, and one pass
// over the word matches them all at once. This is known as the shift-and search.
import ./conditions { symbols }
import ./phonology { Notation, SoundClass }
import ./sounds { choices, members_of }
import ./stress { Form, vowels_of }

pub type Side = left | right

// A pattern's bits go from its farthest slot up to its nearest. A Notation has at most 40 slots.
pub type Surroundings {
  side: Side,
  farthest_slots: u64 = 0,
  nearest_slots: u64 = 0,
  edge_slots: u64 = 0,
  stressed_slots: u64 = 0,
  unstressed_slots: u64 = 0,
  slots_by_sound: Map<Text, u64> = Map(),
}

pub fn Surroundings.new(list: Notation, classes: [SoundClass], side: Side) -> Surroundings {
  (digraphs, vowels) = (sounds.digraphs(classes), vowels_of(classes))
  var made = Surroundings { side }, slot: u64 = 1
  for choice in choices(list) {
    var pattern = symbols(choice, digraphs)
    if side is :right { pattern.reverse() }
    for at, symbol in pattern {
      if at == 0 { made.farthest_slots |= slot }
      if at == pattern.size - 1 { made.nearest_slots |= slot }
      if not symbol.allows(false) { made.stressed_slots |= slot }
      if not symbol.allows(true) { made.unstressed_slots |= slot }
      if symbol.text == "#" {
        made.edge_slots |= slot
      } else {
        for sound in members_of(symbol.text, classes) else [symbol.text] {
          if symbol.can_match(sound, vowels) { made.slots_by_sound.get_or_insert(sound, 0) |= slot }
        }
      }

      slot *= 2
    }
  }

  made
}

// Says for each gap, from before the first sound to after the last, whether a pattern is beside it.
// With no patterns, anything will do.
pub fn Surroundings.fitting_gaps(self, form: Form) -> List<Bool> {
  word = form.sounds
  var fits = List.filled(word.size + 1, true)
  if @nearest_slots == 0 { return fits }

  // The slots that match what was just passed, as all the farther ones of their pattern have.
  var matched = @farthest_slots & @edge_slots
  fits[0] = (matched & @nearest_slots) != 0
  for passed in 0..word.size {
    at = if @side is :left { passed } else { word.size - 1 - passed }
    barred = if form.stressed == at { @unstressed_slots } else { @stressed_slots }
    matched = ((matched << 1) | @farthest_slots) & (@slots_by_sound.get(word[at]) else 0) & ~barred
    fits[passed + 1] = (matched & @nearest_slots) != 0
  }

  if @side is :right { fits.reverse() }
  fits
}
