// What an author has said about her words.
import ./orders { Grammar }

pub type Verdict =
  | accepted(Text)
  | irregular(Text?)  // She may give a form of her own, which says nothing about the order.
  | set_aside(Text)   // She accepted this form, but the sound changes have been edited since.

pub data Answer { key word: Text, verdict: Verdict }

// Goes through the answers again under new sound changes. A chosen form is kept if some order gives
// it along with those kept before it, and is otherwise set aside. The accepted ones get the first
// turn, so that an answer that comes back never pushes out one that she still relies on.
pub fn reconsidered(answers: [Answer], grammar: Grammar) -> List<Answer> {
  var remaining = grammar.remaining([]), revised: List<Answer> = answers
  for is_first_turn in [true, false] {
    for at, answer in answers {
      form = match answer.verdict {
        :accepted(chosen) if is_first_turn => chosen
        :set_aside(chosen) if not is_first_turn => chosen
        else => continue
      }

      fitting = remaining.filter(order => grammar.evolve(answer.word, order) == form)
      revised[at].verdict = if fitting.is_empty() { :set_aside(form) } else { :accepted(form) }
      if not fitting.is_empty() { remaining = fitting }
    }
  }

  revised
}
