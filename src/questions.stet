// Picking the word to ask the author about.
import ../share/orders { Branch, Grammar, Order }
import ./workshop { Word, Workshop }

// How a word divides the remaining orders.
pub data Division { word: Word, branches: List<Branch> }

// `divisions` has each word that the author hasn't answered for, and `question` is the best.
pub data Survey { orders: List<Order>, divisions: List<Division>, question: Division? }

// How many orders are left if the author picks the commonest form.
pub fn Division.worst_case(self) -> Int { @branches.map(it => Int(it.orders.size)).max() else 0 }

pub fn survey(workshop: Workshop) -> Survey {
  claim result.orders == workshop.remaining()

  // A word is asked about only if the remaining orders disagree on it, and it has no answer yet.
  claim if result.question is some(asked) {
    disagree(workshop.grammar(), result.orders, asked.word.spelling)
      and not workshop.is_decided(asked.word.spelling)
  }

  (grammar, orders) = (workshop.grammar(), workshop.remaining())
  open_words = workshop.words.filter(word => not workshop.is_decided(word.spelling))
  divisions = open_words.map(word => divide(grammar, orders, word))
  question = best_of(divisions)
  Survey { orders, divisions, question }
}

pub spec fn disagree(grammar: Grammar, orders: [Order], word: Str) -> Bool {
  any one in orders {
    any other in orders { grammar.evolve(word, one) != grammar.evolve(word, other) }
  }
}

fn divide(grammar: Grammar, orders: [Order], word: Word) -> Division {
  claim result.word == word
  claim (result.branches.size > 1) == disagree(grammar, orders, word.spelling)

  Division { word, branches: grammar.branches(word.spelling, orders) }
}

fn best_of(divisions: [Division]) -> Division? {
  claim if result is some(best) { divisions.has(best) and best.branches.size > 1 }

  // If any word divides the orders there's a question, and none has a better worst case.
  claim every other in divisions {
    if other.branches.size > 1 {
      result is some(best) and best.worst_case() <= other.worst_case()
    }
  }

  divisions.filter(it => it.branches.size > 1).min_by(it => (it.worst_case(), -it.branches.size))
}
