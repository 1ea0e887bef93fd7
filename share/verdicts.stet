// What an author has said about her words.
import ./orders { Grammar, Order, is_order }
import ./phonology { Phonology }

pub type Verdict =
  | accepted(Text)
  | irregular(Text?)  // She may give a form of her own, which says nothing about the order.
  | set_aside(Text)   // She accepted this form, but the sound changes have been edited since.

pub data Answer { key word: Text, verdict: Verdict }

// What an edit makes of the answers. The server saves this, and the page foretells it.
pub fn after_edit(answers: [Answer], was: Phonology, now: Phonology) -> List<Answer> {
  if now.is_same_but_for_names(was) { answers } else { reconsidered(answers, Grammar(now)) }
}

// Goes through the answers again under new sound changes. A chosen form is kept if some order gives
// it along with those kept before it, and is otherwise set aside. The accepted ones get the first
// turn, so that an answer that comes back never pushes out one that she still relies on.
pub fn reconsidered(answers: [Answer], grammar: Grammar) -> List<Answer> {
  claim say_the_same(answers, result)
  claim sets_aside_only_misfits(answers, result, grammar)

  // She's never left without an order.
  claim any order: Order { grammar.explains(order, result) }

  // An edit that some order survives costs her no accepted word.
  claim if any order: Order { grammar.explains(order, answers) } {
    every at, answer in answers {
      if answer.verdict is :accepted(_) { result[at] == answer }
    }
  }

  var remaining = grammar.remaining([]), revised: List<Answer> = answers
  for turn, is_first_turn in [true, false] {
    invariant is_settled_below(turn * answers.size, remaining, answers, revised, grammar)

    for at, answer in answers {
      invariant is_settled_below(turn * answers.size + at, remaining, answers, revised, grammar)

      form = match answer.verdict {
        :accepted(chosen) if is_first_turn => chosen
        :set_aside(chosen) if not is_first_turn => chosen
        else => continue
      }

      fitting = grammar.giving(answer.word, form, remaining)
      revised[at].verdict = if fitting.is_empty() { :set_aside(form) } else { :accepted(form) }
      if not fitting.is_empty() { remaining = fitting }
    }
  }

  prove grammar.explains(remaining[0], revised)
  revised
}

// ## For claims

// The form that she picked from those that the orders gave, whether or not it still stands.
spec fn Answer.chosen_form(self) -> Text? {
  match @verdict {
    :accepted(form) | :set_aside(form) => form
    :irregular(_) => none
  }
}

// Whether these are the same answers, apart from which of them are set aside.
pub spec fn say_the_same(answers: [Answer], revised: [Answer]) -> Bool {
  revised.size == answers.size and every at, answer in answers {
    revised[at].word == answer.word
      and revised[at].chosen_form() == answer.chosen_form()
      and (answer.verdict is not :irregular(_) or revised[at] == answer)
  }
}

// Whether each of the later answers was there before, though it may have been set aside or come
// back.
pub spec fn adds_no_answer(earlier: [Answer], later: [Answer]) -> Bool {
  every answer in later {
    any given in earlier {
      given.word == answer.word
        and given.chosen_form() == answer.chosen_form()
        and (given.verdict is not :irregular(_) or given == answer)
    }
  }
}

// Which of two answers is kept if they clash: the one with the lower rank. That's an accepted one
// over one that was set aside, and otherwise the older.
spec fn rank(answers: [Answer], at: Int) -> Int {
  if answers.get(at)?.verdict is some(:accepted(_)) { at } else { answers.size + at }
}

// Whether this order gives each word that's accepted in `revised`, and whose rank is below `limit`.
spec fn fits_below(
  limit: Int,
  order: Order,
  answers: [Answer],
  revised: [Answer],
  grammar: Grammar,
) -> Bool {
  is_order(order, grammar.rules.size) and every at, answer in revised {
    if rank(answers, at) < limit and answer.verdict is :accepted(form) {
      grammar.evolve(answer.word, order) == form
    }
  }
}

// Whether each answer that's set aside had to be, since no order gives it along with the accepted
// ones of lower rank.
pub spec fn sets_aside_only_misfits(
  answers: [Answer],
  revised: [Answer],
  grammar: Grammar,
) -> Bool {
  only_misfits_below(2 * answers.size, answers, revised, grammar)
}

spec fn only_misfits_below(
  limit: Int,
  answers: [Answer],
  revised: [Answer],
  grammar: Grammar,
) -> Bool {
  every at, answer in revised {
    every order: Order {
      if rank(answers, at) < limit
          and answer.verdict is :set_aside(form)
          and fits_below(rank(answers, at), order, answers, revised, grammar) {
        grammar.evolve(answer.word, order) != form
      }
    }
  }
}

// What's true once `reconsidered` has dealt with each rank below `limit`.
spec fn is_settled_below(
  limit: Int,
  remaining: [Order],
  answers: [Answer],
  revised: [Answer],
  grammar: Grammar,
) -> Bool {
  say_the_same(answers, revised)
    and not remaining.is_empty()
    and (every order in remaining { fits_below(limit, order, answers, revised, grammar) })
    and (every order: Order {
      if fits_below(limit, order, answers, revised, grammar) { remaining.has(order) }
    })
    and only_misfits_below(limit, answers, revised, grammar)
}
