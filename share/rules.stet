// What one sound change does to a word.
import ./sounds { SoundChange, SoundClass, Sounds, choices }

// Five changes that each multiply a word's length could otherwise make it enormous.
pub const max_sounds = 60

// One place in a change's surroundings.
type Slot = word_edge | one_of(Sounds)

type Pattern = List<Slot>

pub data Swap { from: Sounds, to: Sounds }

// A sound change with its classes written out. No patterns on a side means that anything will do.
pub type Rule {
  pub readonly swaps: List<Swap>,
  preceded_by: List<Pattern>,
  followed_by: List<Pattern>,
}

// A place in a word where a rule makes a swap.
pub data Site { at: Int, swap: Swap }

// This gives a rule for any text. notation.stet says which changes make sense.
pub fn Rule.new(change: SoundChange, classes: [SoundClass]) -> Rule {
  replacements = expand(change.replacement, classes)
  var swaps = List<Swap>()
  for i, target in expand(change.target, classes) {
    // A single replacement serves every target.
    swaps.push(Swap { from: target, to: replacements.get(i) else replacements.first() else [] })
  }

  Rule {
    swaps: swaps.sorted_by(swap => -swap.from.size),
    preceded_by: patterns(change.preceded_by, classes),
    followed_by: patterns(change.followed_by, classes),
  }
}

pub fn is_nothing(choice: Str) -> Bool { choice is "∅" | "0" }

pub fn members_of(name: Str, classes: [SoundClass]) -> Sounds? {
  classes.first_where(class => class.name == name).map(class => choices(class.members))
}

// The runs of sounds that a target or a replacement lists. A blank is one run with nothing in it.
pub fn expand(list: Str, classes: [SoundClass]) -> List<Sounds> {
  digraphs = sounds.digraphs(classes)
  var runs = List<Sounds>()
  for choice in choices(list) {
    if members_of(choice, classes) is some(members) {
      for member in members { runs.push([member]) }
    } else {
      runs.push(if is_nothing(choice) { [] } else { sounds.split(choice, digraphs) })
    }
  }

  if runs.is_empty() { [[]] } else { runs }
}

fn patterns(list: Str, classes: [SoundClass]) -> List<Pattern> {
  digraphs = sounds.digraphs(classes)
  choices(list).map(choice => sounds.split(choice, digraphs).map(symbol => slot(symbol, classes)))
}

fn slot(symbol: Str, classes: [SoundClass]) -> Slot {
  if symbol == "#" { :word_edge } else { :one_of(members_of(symbol, classes) else [symbol]) }
}

// Finds where the rule applies, from left to right. It looks only at the word as it was, so a
// change never feeds or blocks itself.
pub fn Rule.sites(self, word: [Text]) -> List<Site> {
  var sites = List<Site>(), at = 0
  while at <= word.size {
    if @swaps.first_where(it => @applies(it, word, at)) is some(swap) {
      sites.push(Site { at, swap })
      at += max(1, swap.from.size)
    } else {
      at += 1
    }
  }

  growth = sites.sum(site => site.swap.to.size - site.swap.from.size)
  if word.size + growth > max_sounds { [] } else { sites }
}

pub fn Rule.apply(self, edit word: Sounds) {
  // Going backward leaves the earlier sites where they were found.
  sites = @sites(word)
  for site in reverse sites {
    word.remove_range(site.at, site.at + site.swap.from.size)
    for i, sound in site.swap.to { word.insert(site.at + i, sound) }
  }
}

fn Rule.applies(self, swap: Swap, word: [Text], at: Int) -> Bool {
  end = at + swap.from.size
  end <= word.size
    and word[at..end] == swap.from
    and (@preceded_by.is_empty() or @preceded_by.any(it => matches(it, word, at - it.size)))
    and (@followed_by.is_empty() or @followed_by.any(it => matches(it, word, end)))
}

fn matches(pattern: [Slot], word: [Text], start: Int) -> Bool {
  for i, wanted in pattern {
    at = start + i
    is_there = match wanted {
      :word_edge => at == -1 or at == word.size
      :one_of(members) => 0 <= at < word.size and members.has(word[at])
    }

    if not is_there { return false }
  }

  true
}
