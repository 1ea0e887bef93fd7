// What one sound change does to a word.
import ./conditions { Symbol, are_met, symbols, texts }
import ./phonology { SoundChange, SoundClass, StressPattern }
import ./sounds { Sounds, choices, members_of }
import ./stress { Form, Stress, vowels_of }
import ./surroundings { Surroundings }

// Five changes that each multiply a word's length could otherwise make it enormous.
pub const max_sounds = 60

// `written` is `from` with its conditions.
pub data Swap { from: Sounds, written: List<Symbol>, to: Sounds }

// A sound change with its classes written out.
pub type Rule {
  swaps: Map<Text, List<Swap>>,  // by the first sound that they replace, with the longest first
  insertion: Swap?,
  preceded_by: Surroundings,
  followed_by: Surroundings,
  shift: StressPattern?,
}

// A place in a word where a rule makes a swap.
pub data Site { at: Int, swap: read Swap }

// This gives a rule for any text. notation.stet says which changes make sense.
pub fn Rule.new(change: SoundChange, classes: [SoundClass]) -> Rule {
  (replacements, vowels) = (expand(change.replacement, classes), vowels_of(classes))
  var swaps = Map<Text, List<Swap>>(), insertion: Swap? = none
  for i, written in expand_with_conditions(change.target, classes) {
    if not written.all(symbol => symbol.can_match(symbol.text, vowels)) { continue }

    // A single replacement serves every target.
    target = texts(written)
    swap = Swap { from: target, written, to: replacements.get(i) else replacements.first() else [] }
    if target.is_empty() { insertion = swap } else { swaps.get_or_insert(target[0], []).push(swap) }
  }

  for _, edit rivals in swaps { rivals.sort_by(swap => -swap.from.size) }

  Rule {
    swaps,
    insertion,
    preceded_by: Surroundings(change.preceded_by, classes, :left),
    followed_by: Surroundings(change.followed_by, classes, :right),
    shift: change.shift,
  }
}

pub fn is_nothing(choice: Str) -> Bool { choice is "∅" | "0" }

// The runs of sounds that a target or a replacement lists. A blank is one run with nothing in it.
pub fn expand(list: Str, classes: [SoundClass]) -> List<Sounds> {
  expand_with_conditions(list, classes).map(run => texts(run))
}

pub fn expand_with_conditions(list: Str, classes: [SoundClass]) -> List<List<Symbol>> {
  digraphs = sounds.digraphs(classes)
  var runs = List<List<Symbol>>()
  for choice in choices(list) {
    run = symbols(choice, digraphs)
    if run is [only] and members_of(only.text, classes) is some(members) {
      for member in members { runs.push([Symbol { ..only, text: member }]) }
    } else {
      runs.push(if is_nothing(choice) { [] } else { run })
    }
  }

  if runs.is_empty() { [[]] } else { runs }
}

pub fn sounds_in(list: Str, classes: [SoundClass]) -> Sounds {
  expand(list, classes).flat_map(run => copy run)
}

// Finds where the rule applies, from left to right. It looks only at the word as it was, so a
// change never feeds or blocks itself.
pub fn Rule.sites(self, form: Form) -> List<Site> {
  from self

  if @shift is not none { return [] }
  word = form.sounds
  (may_start, may_end) = (@preceded_by.fitting_gaps(form), @followed_by.fitting_gaps(form))
  var sites = List<Site>(), at = 0
  while at <= word.size {
    if may_start[at] and @longest_swap(form, at, may_end[at..]) is some(swap) {
      sites.push(Site { at, swap })
      at += max(1, swap.from.size)
    } else {
      at += 1
    }
  }

  growth = sites.sum(site => site.swap.to.size - site.swap.from.size)
  if word.size + growth > max_sounds { [] } else { sites }
}

// `stress` is none if the language has it off.
pub fn Rule.apply(self, edit form: Form, stress: Stress?) {
  // Whatever the form was, it ends with one stressed vowel if it has any vowel.
  claim if stress is some(on) {
    on.is_well_placed(form.stressed, form.sounds)
  } else {
    form.stressed == old form.stressed
  }

  sites = @sites(form)
  landing = stress.map(it => landing_place(form, sites, it))

  // Going backward leaves the earlier sites where they were found.
  for site in reverse sites {
    form.sounds.remove_range(site.at, site.at + site.swap.from.size)
    for i, sound in site.swap.to { form.sounds.insert(site.at + i, sound) }
  }

  if (stress, landing) is (some(on), some(start)) {
    form.stressed = if @shift is some(pattern) {
      on.placed_by(pattern, form.sounds)
    } else {
      on.placed_from(start, form.sounds)
    }
  }
}

// Where the stressed vowel will be once these swaps are made. If it's replaced and no vowel is
// written, this is where it was.
fn landing_place(form: Form, sites: [Site], stress: Stress) -> Int {
  stressed = form.stressed else return 0
  var growth = 0
  for site in sites {
    if site.at > stressed { break }
    Swap { from, to, .. } = site.swap
    if stressed < site.at + from.size {
      rank = form.sounds[site.at..stressed].count(sound => stress.is_vowel(sound))
      return site.at + growth + (stress.vowel_of_rank(rank, to) else 0)
    }

    growth += to.size - from.size
  }

  stressed + growth
}

// `may_end` says, for each number of sounds, whether a swap may replace that many from `at` on.
fn Rule.longest_swap(self, form: Form, at: Int, may_end: [Bool]) -> read Swap? {
  from self

  rest = form.sounds[at..]
  if not rest.is_empty() and @swaps.get(rest[0]) is some(rivals) {
    for swap in rivals {
      size = swap.from.size
      if size <= rest.size
          and may_end[size]
          and rest[..size] == swap.from
          and are_met(swap.written, form.stressed.map(it => it - at)) {
        return swap
      }
    }
  }

  if may_end[0] and @insertion is some(swap) { swap } else { none }
}
