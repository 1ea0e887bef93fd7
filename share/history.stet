// A word's step-by-step history under one order.
import ./orders { Grammar }
import ./sounds

// `is_marked` is true of a sound that a step replaces or brings in.
pub data Piece { sound: Text, is_marked: Bool = false }

// `change` is a position in the list of changes.
pub data Step { key change: Int, before: List<Piece>, after: List<Piece> }

pub fn spelled(pieces: [Piece]) -> Text { sounds.spell(pieces.map(piece => piece.sound)) }

pub fn Step.has_effect(self) -> Bool { spelled(@before) != spelled(@after) }

pub fn steps(grammar: Grammar, word: Str, order: [Int]) -> List<Step> {
  var form = sounds.split(word, grammar.digraphs), taken = List<Step>()
  for change in order {
    rule = grammar.rules[change]
    sites = rule.sites(form)
    var before = form.map(sound => Piece { sound })
    rule.apply(edit form)
    var after = form.map(sound => Piece { sound }), shift = 0
    for site in sites {
      for i in 0..site.swap.from.size { before[site.at + i].is_marked = true }
      for i in 0..site.swap.to.size { after[site.at + shift + i].is_marked = true }
      shift += site.swap.to.size - site.swap.from.size
    }

    taken.push(Step { change, before, after })
  }

  taken
}

// The forms that a word passes through after its old one.
pub fn stages(grammar: Grammar, word: Str, order: [Int]) -> List<Text> {
  steps(grammar, word, order).filter(step => step.has_effect()).map(step => spelled(step.after))
}
