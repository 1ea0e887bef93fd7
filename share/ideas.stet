// Looking for new words that would tell the remaining orders apart. Each is one of the language's
// own with a sound swapped for another of its class, so that it looks as if it belongs.
import ./conditions { symbols, texts }
import ./old_data
import ./orders { Grammar, Order }
import ./phonology { Phonology }
import ./rules
import ./sounds { Sounds, choices }
import ./vocabulary { Spelling }

const max_ideas = 6

// The search runs in the page, so it stops after deriving this many forms.
const max_derivations = 30_000

// Those with the most forms come first. Finding none doesn't show that there are none.
pub fn find(phonology: Phonology, orders: [Order], words: [Text]) -> List<Text> {
  grammar = Grammar(phonology)
  var telling = List<(Text, Int)>()
  for word in candidates(phonology, words, max_derivations / max(1, orders.size)) {
    form_count = grammar.branches(word, orders).size
    if form_count > 1 { telling.push((word, form_count)) }
  }

  telling.sort_by(it => -it.1)
  telling[..min(max_ideas, telling.size)].map(it => it.0)
}

fn candidates(phonology: Phonology, words: [Text], limit: Int) -> Set<Text> {
  (digraphs, mentioned) = (sounds.digraphs(phonology.classes), mentioned_sounds(phonology))
  var found = Set<Text>()
  for word in words {
    for class in phonology.classes {
      for variant in variants(sounds.split(word, digraphs), choices(class.members), mentioned) {
        if found.size >= limit { return found }
        if words.has(variant) { continue }
        spelling = Spelling.of(variant) else continue
        if old_data.may_become_word(spelling) { found.add(variant) }
      }
    }
  }

  found
}

fn variants(word: Sounds, class: [Text], mentioned: [Text]) -> List<Text> {
  var made = List<Text>()
  for at, sound in word {
    if not class.has(sound) { continue }
    for other in class.filter(it => mentioned.has(it)) {
      made.push("{word[..at].join("")}{other}{word[at + 1..].join("")}")
    }
  }

  made
}

// The sounds that a change alters, or names in its surroundings, are the likeliest to matter.
fn mentioned_sounds(phonology: Phonology) -> Sounds {
  digraphs = sounds.digraphs(phonology.classes)
  phonology.changes.flat_map(change => {
    rules.sounds_in(change.target, phonology.classes)
      + texts(symbols("{change.preceded_by} {change.followed_by}", digraphs))
  })
}
