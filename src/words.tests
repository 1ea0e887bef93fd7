import test_tabs { BrowserTab, css }
import server/scenarios { TestClient }
import ./account { joined }
import ./changes { with_changes }
import ./main { play }

with scenarios

// Starts a language with three changes and four words, and returns its id.
pub fn with_words(author: TestClient) -> Text {
  id = with_changes(author)
  author.send(Server.words.add(id, "ken dog\nmaki fish\ntake reed\nmun moon"))
  id
}

pub fn table_rows(tab: BrowserTab) -> List<Text> {
  var rows = List<Text>()
  cells = tab.texts(css("tbody tr > *"))
  for row in cells.chunks(tab.count(css("thead th"))) { rows.push(row.join(" | ")) }
  rows
}

test "a line is a word and then its meaning" {
  line = each("kita a stone", " *Kita = a stone ", "kita=a stone", "kita\ta stone\r")
  expect read_line(line) == Word { spelling: "kita", meaning: "a stone" }
  expect read_line("kita") == Word { spelling: "kita" }
  expect read_line(each("kita, meru", "= stone", "kita {"a".repeat(61)}")) fails _
}

test "words are added together, and listed with what the orders make of them" with test_tabs {
  play(() => {
    ann = joined("ann")
    tab = ann.open_tab("/languages/{with_changes(ann)}/words")
    tab.click("Add words")
    tab.type("Old words", "take reed\n\nTake again")
    tab.click("Add")
    expect tab.is_visible("Line 3: *take is already one of the words.")
    tab.type("Old words", "take reed\nmuna moon\na of")
    tab.click("Add")
    expect table_rows(tab) == [
      "*take | reed | tak, tach | Open",
      "*muna | moon | mun | Predicted",
      "*a | of | ∅ | Predicted",
    ]

    tab.click("Sound changes")
    expect tab.texts(css(".examples .word"))
      == ["*take → taki", "*take → tak", "*muna → mun", "*a → ∅"]
  })
}

test "a language holds 200 words and no more" {
  play(() => {
    ann = joined("ann")
    id = with_changes(ann)
    lines = List.filled_by(
      200,
      n => "{"k".repeat(n / 15)}{"a".repeat(1 + n % 15 / 3)}{"t".repeat(n % 3)}",
    )
    ann.send(Server.words.add(id, lines.join("\n")))
    expect ann.send(Server.words.add(id, "mun")) fails e and e.message.contains("up to 200 words")
  })
}
