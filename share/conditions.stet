// The signs [+] and [-], which limit a vowel or a class in a change by its stress.
import ./sounds { Sounds }

pub table Condition | sign: Str {
  stressed          | "[+]"
  unstressed        | "[-]"
}

// A sound, a class or #, and the sign after it.
pub data Symbol { text: Text, condition: Condition? = none }

pub fn Symbol.allows(self, is_stressed: Bool) -> Bool {
  @condition is none or (@condition == some(:stressed)) == is_stressed
}

// A symbol with a sign matches only vowels, so C[-] doesn't mean any consonant.
pub fn Symbol.can_match(self, sound: Text, vowels: [Text]) -> Bool {
  @condition is none or vowels.has(sound)
}

// Reads one choice, such as "V[+]C". A sign with nothing to go on gets a symbol with no text.
pub fn symbols(choice: Str, digraphs: [Text]) -> List<Symbol> {
  var found = List<Symbol>()
  for text in sounds.split(choice, Condition.all.map(it => Text(it.sign)) + digraphs) {
    condition = Condition.all.first_where(it => it.sign == text)
    if condition is none {
      found.push(Symbol { text })
    } else if not found.is_empty() and found[found.size - 1].condition is none {
      found[found.size - 1].condition = condition
    } else {
      found.push(Symbol { text: "", condition })
    }
  }

  found
}

pub fn texts(run: [Symbol]) -> Sounds { run.map(symbol => symbol.text) }

pub fn without_signs(choice: Str) -> Text { texts(symbols(choice, [])).join("") }

pub fn has_sign(list: Str) -> Bool { Condition.all.any(it => list.contains(it.sign)) }

// Whether the conditions hold if the stress is at this position, which may be outside the run.
pub fn are_met(run: [Symbol], stressed: Int?) -> Bool {
  for at, symbol in run {
    if not symbol.allows(stressed == at) { return false }
  }

  true
}
