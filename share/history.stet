// A word's step-by-step history under one order.
import unicode
import ./letters { stress_mark }
import ./old_data
import ./orders { Grammar }
import ./sounds
import ./stress { Form }

// `is_marked` is true of a sound that a step replaces or brings in, or that a shift moves the
// stress from or to. `follows_dot` is true of one that would be read as one sound with the letter
// before it, as the h of as·ha would.
pub data Piece {
  sound: Text,
  is_marked: Bool = false,
  follows_dot: Bool,
  follows_stress_mark: Bool = false,
}

// What's written before the sound.
pub fn Piece.prefix(self) -> Str {
  if @follows_stress_mark { stress_mark } else if @follows_dot { "·" } else { "" }
}

// `change` is a position in the list of changes.
pub data Step { key change: Int, before: List<Piece>, after: List<Piece> }

fn dotted(pieces: [Piece]) -> Text { sounds.spell(pieces.map(it => "{it.prefix()}{it.sound}")) }

pub fn Step.has_effect(self) -> Bool { dotted(@before) != dotted(@after) }

pub fn steps(grammar: Grammar, word: Str, order: [Int]) -> List<Step> {
  var form = grammar.old_form(word), taken = List<Step>()
  var pieces = pieces_of(form, grammar)
  for change in order {
    rule = grammar.rules[change]
    sites = rule.sites(form)
    var before = copy pieces
    was_stressed = form.stressed
    rule.apply(edit form, grammar.stress)
    if not sites.is_empty() or form.stressed != was_stressed { pieces = pieces_of(form, grammar) }
    var after = copy pieces, growth = 0
    for site in sites {
      for i in 0..site.swap.from.size { before[site.at + i].is_marked = true }
      for i in 0..site.swap.to.size { after[site.at + growth + i].is_marked = true }
      growth += site.swap.to.size - site.swap.from.size
    }

    if sites.is_empty() and (was_stressed, form.stressed) is (some(from), some(to)) and from != to {
      before[from].is_marked = true
      after[to].is_marked = true
    }

    taken.push(Step { change, before, after })
  }

  taken
}

// No sound is read across a stress mark, so the two sides get their dots separately.
fn pieces_of(form: Form, grammar: Grammar) -> List<Piece> {
  mark_at = grammar.stress?.mark_position(form) else return with_dots(form.sounds, grammar.digraphs)
  var pieces = with_dots(form.sounds[..mark_at], grammar.digraphs)
    + with_dots(form.sounds[mark_at..], grammar.digraphs)
  pieces[mark_at].follows_stress_mark = true
  pieces
}

// Places are counted in decomposed bytes, since spelling a form can join two characters into one.
fn with_dots(form: [Text], digraphs: [Text]) -> List<Piece> {
  var fresh_starts = Set<Int>(), at = 0
  for sound in sounds.split(sounds.spell(form), digraphs) {
    fresh_starts.add(at)
    at += unicode.nfd(sound).size
  }

  var pieces = List<Piece>(), start = 0
  for sound in form {
    pieces.push(Piece {
      sound,
      follows_dot: not fresh_starts.has(start) and not old_data.is_loose_accent(sound),
    })

    start += unicode.nfd(sound).size
  }

  pieces
}

// The forms that a word passes through after its old one. The last is the modern form, which never
// has a dot.
pub fn stages(grammar: Grammar, word: Str, order: [Int]) -> List<Text> {
  effective = steps(grammar, word, order).filter(step => step.has_effect())
  last = effective.last() else return []
  effective[..effective.size - 1].map(step => dotted(step.after))
    + [dotted(last.after.map(piece => Piece { ..piece, follows_dot: false }))]
}
