// Picking the word to ask the author about.
import ../share/orders { Branch, Grammar, Order }
import ../share/vocabulary { Word }
import ./workshop { Workshop }

// How a word divides the remaining orders.
pub data Division { word: Word, branches: List<Branch> }

// `divisions` has each word that's waiting for an answer, and `question` is the best.
pub data Survey { orders: List<Order>, divisions: List<Division>, question: Division? }

// How many orders are left if the author picks the commonest form.
pub fn Division.worst_case(self) -> Int {
  claim every branch in @branches { branch.orders.size <= result }
  claim @branches.is_empty() or any branch in @branches { branch.orders.size == result }

  @branches.map(it => Int(it.orders.size)).max() else 0
}

pub fn survey(workshop: Workshop) -> Survey {
  claim result.orders == workshop.remaining()
  claim is_right_question(result.question?.word.spelling, workshop, result.orders)
  claim if result.question is some(asked) { result.divisions.has(asked) }
  claim every division in result.divisions {
    workshop.is_open(division.word.spelling)
      and division.branches == workshop.grammar().branches(division.word.spelling, result.orders)
  }

  claim every word in workshop.words {
    if workshop.is_open(word.spelling) {
      any division in result.divisions { division.word == word }
    }
  }

  (grammar, orders) = (workshop.grammar(), workshop.remaining())
  open_words = workshop.words.filter(word => not workshop.is_decided(word.spelling))
  divisions = open_words.map(word => divide(grammar, orders, word))
  question = best_of(divisions)
  Survey { orders, divisions, question }
}

// Whether `asked` is an open word that the orders disagree on, and no other such word has a smaller
// worst case. It's none only if there's no such word.
pub spec fn is_right_question(asked: Text?, workshop: Workshop, orders: [Order]) -> Bool {
  grammar = workshop.grammar()
  (if asked is some(best) { workshop.is_open(best) and disagree(grammar, orders, best) })
    and every word in workshop.words {
      if workshop.is_open(word.spelling) and disagree(grammar, orders, word.spelling) {
        asked is some(best) and divides_as_well(grammar, orders, best, word.spelling)
      }
    }
}

// Whether each form of `word` keeps no more orders than some form of `rival` does.
spec fn divides_as_well(grammar: Grammar, orders: [Order], word: Str, rival: Str) -> Bool {
  every one in orders {
    any other in orders {
      kept_with(one, grammar, orders, word) <= kept_with(other, grammar, orders, rival)
    }
  }
}

// How many orders are left if the author picks the form that this one gives.
spec fn kept_with(order: Order, grammar: Grammar, orders: [Order], word: Str) -> Int {
  form = grammar.evolve(word, order)
  orders.filter(other => grammar.evolve(word, other) == form).size
}

pub spec fn disagree(grammar: Grammar, orders: [Order], word: Str) -> Bool {
  any one in orders {
    any other in orders { grammar.evolve(word, one) != grammar.evolve(word, other) }
  }
}

fn divide(grammar: Grammar, orders: [Order], word: Word) -> Division {
  claim result.word == word
  claim (result.branches.size > 1) == disagree(grammar, orders, word.spelling)
  claim result.branches == grammar.branches(word.spelling, orders)
  claim every order in orders {
    kept_with(order, grammar, orders, word.spelling) <= result.worst_case()
  }

  claim orders.is_empty() or any order in orders {
    kept_with(order, grammar, orders, word.spelling) == result.worst_case()
  }

  Division { word, branches: grammar.branches(word.spelling, orders) }
}

fn best_of(divisions: [Division]) -> Division? {
  claim if result is some(best) { divisions.has(best) and best.branches.size > 1 }

  // If any word divides the orders there's a question. None has a better worst case, or the same
  // one with more forms.
  claim every other in divisions {
    if other.branches.size > 1 {
      result is some(best)
        and best.worst_case() <= other.worst_case()
        and (best.worst_case() < other.worst_case() or best.branches.size >= other.branches.size)
    }
  }

  divisions.filter(it => it.branches.size > 1).min_by(it => (it.worst_case(), -it.branches.size))
}
