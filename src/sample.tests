import test_tabs { css }
import server/scenarios
import ../share/mistakes { notation_mistake }
import ../share/orders { all_orders }
import ./account { joined }
import ./main { play }
import ./questions { survey }

test "the sample's changes make sense" {
  expect changes.all(change => notation_mistake(change, usual_classes) is none)
}

test "whichever order the author has in mind, a few answers settle every word her way" {
  var workshop = language().workshop
  (grammar, secret) = (workshop.grammar(), all_orders(5)[each(0..120)])
  while survey(workshop).question is some(question) {
    word = question.word.spelling
    workshop.choose(0, word, grammar.evolve(word, secret))
  }

  expect workshop.answers.size <= 6 and workshop.remaining().has(secret)
  for order in workshop.remaining() {
    expect words.all(
      it => grammar.evolve(it.spelling, order) == grammar.evolve(it.spelling, secret)
    )
  }
}

test "README.md's example runs as it's shown" with scenarios, test_tabs {
  play(() => {
    tab = joined("ann").open_tab("/")
    tab.click("Try the sample")
    expect tab.is_visible("120 of 120 orders left")
    expect tab.texts(css(".choice h3")) == ["mach", "mag", "mak"]
    for (word, form, left) in [("*maki", "mach", 40), ("*sake", "sak", 5), ("*taura", "tura", 2)] {
      expect tab.texts(css(".headword")) == [word]
      tab.click("Choose {form}")
      expect tab.is_visible("{left} of 120 orders left")
    }

    expect tab.is_visible("Nothing left to ask")
    expect tab.texts(css(".open-pairs li")) == ["Palatalization and Smoothing"]
  })
}
