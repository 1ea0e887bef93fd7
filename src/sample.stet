// A small language that anyone can copy, to see how the workshop goes.
import ../share/phonology { Phonology, SoundChange, usual_classes }
import ../share/vocabulary { Word }
import ./state { Language }
import ./workshop { Workshop }

const changes: List<SoundChange> = [
  SoundChange { name: "Palatalization", target: "k", replacement: "ch", followed_by: "i" },
  SoundChange { name: "Raising", target: "e o", replacement: "i u" },
  SoundChange {
    name: "Voicing",
    target: "p t k",
    replacement: "b d g",
    preceded_by: "V",
    followed_by: "V",
  },
  SoundChange {
    name: "Vowel loss",
    target: "i u",
    replacement: "",
    preceded_by: "VC",
    followed_by: "#",
  },
  SoundChange { name: "Smoothing", target: "ai au", replacement: "e o" },
]

const words: List<Word> = [
  Word { spelling: "kita", meaning: "stone" },
  Word { spelling: "kela", meaning: "river" },
  Word { spelling: "maki", meaning: "fish" },
  Word { spelling: "sake", meaning: "reed" },
  Word { spelling: "taura", meaning: "mountain" },
  Word { spelling: "lupo", meaning: "smoke" },
  Word { spelling: "natu", meaning: "child" },
  Word { spelling: "kaima", meaning: "hearth" },
  Word { spelling: "rakina", meaning: "heron" },
  Word { spelling: "halau", meaning: "to sing" },
  Word { spelling: "wene", meaning: "moon" },
  Word { spelling: "sula", meaning: "salt" },
]

pub fn language() -> Language {
  Language {
    name: "River Keshi",
    description: "A sample: the speech of a river delta, a thousand years after Old Keshi.",
    workshop: Workshop(phonology: Phonology { classes: usual_classes, changes }, words: words),
  }
}
