import ../share/mistakes { notation_mistake }
import ../share/orders { all_orders }
import ./questions { survey }

test "the sample's changes make sense" {
  expect changes.all(change => notation_mistake(change, usual_classes) is none)
}

test "whichever order the author has in mind, a few answers settle every word her way" {
  var workshop = language().workshop
  (grammar, secret) = (workshop.grammar(), all_orders(5)[each(0..120)])
  while survey(workshop).question is some(question) {
    word = question.word.spelling
    workshop.choose(0, word, grammar.evolve(word, secret))
  }

  expect workshop.answers.size <= 6 and workshop.remaining().has(secret)
  for order in workshop.remaining() {
    expect words.all(
      it => grammar.evolve(it.spelling, order) == grammar.evolve(it.spelling, secret)
    )
  }
}
