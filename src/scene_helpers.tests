// What scenes share. They get their server from main.tests, and their users from account.tests.
import calls { Edit, ExportCall, Seen }
import tasks
import test_tabs { BrowserTab, css }
import server/scenarios { TestClient, wait }
import ../share/helpers { three_changes, written }
import ../share/sounds { SoundChange, StressPattern }
import ./account { joined }
import ./answers
import ./changes
import ./collaborators
import ./languages { Details }
import ./progress
import ./suggestions
import ./words { WordList }

// ## Languages to start from

pub fn started_by(author: TestClient) -> Text {
  author.send(Server.languages.start(Details { name: "Keshi", description: "" }))
}

pub fn with_sample(author: TestClient) -> Text { author.send(Server.languages.copy_sample()) }

// Starts a language that has `three_changes`, and returns its id.
pub fn with_changes(author: TestClient) -> Text {
  id = started_by(author)
  for i, name in ["Softening", "Raising", "Apocope"] {
    author.send(Server.changes.add(id, SoundChange { ..written(three_changes[i]), name }))
  }

  id
}

// Starts a language with three changes and four words, and returns its id.
pub fn with_words(author: TestClient) -> Text {
  id = with_changes(author)
  author.send(Server.words.add(id, "ken dog\nmaki fish\ntake reed\nmun moon"))
  id
}

// The revision that `with_words` leaves its language at, since each change raises it by one.
pub const words_revision: Int = three_changes.size

// ## Calls for a scene to send

pub fn choosing(id: Str, word: Str, form: Str, revision: Int = words_revision) -> ExportCall<()> {
  Server.answers.choose(id, Seen.of(revision), word, form)
}

pub fn adding(id: Str, lines: WordList, revision: Int = words_revision) -> ExportCall<()> {
  Server.words.add_with_forms(id, Seen.of(revision), lines)
}

pub fn setting(id: Str, was: StressPattern?, now: StressPattern?) -> ExportCall<StressPattern?> {
  Server.changes.set_stress(id, Edit.of(was, now))
}

// ## Steps

// Changes what k becomes.
pub fn soften_to(author: TestClient, id: Str, replacement: Str) {
  seen = author.send(Server.progress.of(id)).phonology.changes[0]
  _ = author.send(Server.changes.update(id, seen.name, Edit.of(seen, SoundChange {
    ..seen,
    replacement,
  })))
}

pub fn link_code(author: TestClient, id: Str) -> Text {
  author.send(Server.collaborators.open_link(id))
  author.send(Server.collaborators.team(id)).code else panic("the link was just opened")
}

pub fn collaborator(name: Str, author: TestClient, id: Str) -> TestClient {
  person = joined(name)
  person.send(Server.collaborators.accept(id, link_code(author, id)))
  person
}

// Returns the suggestion's id.
pub fn suggested(person: TestClient, id: Str, word: Str) -> Text {
  person.send(Server.suggestions.suggest(id, word, "", ""))
  person.send(Server.suggestions.list(id))[0].id
}

// Types a list into the dialog, and doesn't send it yet.
pub fn typing(author: TestClient, id: Str, lines: Str) -> BrowserTab {
  tab = author.open_tab("/languages/{id}/words")
  tab.click("Add words")
  tab.type("Old words", lines)
  tab
}

pub fn add_in_dialog(author: TestClient, id: Str, lines: Str) -> BrowserTab {
  tab = typing(author, id, lines)
  tab.click("Add")
  tab
}

// ## What a tab shows

pub fn table_rows(tab: BrowserTab) -> List<Text> {
  var rows = List<Text>()
  cells = tab.texts(css("tbody tr > *"))
  for row in cells.chunks(tab.count(css("thead th"))) { rows.push(row.join(" | ")) }
  rows
}

// The warnings in the open dialog.
pub fn told(tab: BrowserTab) -> List<Text> { tab.texts(css("dialog .alert")) }

// ## Races

// How far apart a race's calls start. Each is tried with its own orders of the server's tasks.
pub fn each_lead() -> Duration { 1ms * each(-8, -4, -2, -1, 0, 1, 2, 4, 8) }

// Makes `count` calls, each `lead` after the one before. If that's negative, the last goes first.
pub fn race<T: Owned>(count: Size, lead: Duration, call: concurrent fn(Int) -> T) -> List<T> {
  simulate(only: [], () => tasks.map_index(count, i => {
    wait(if lead < 0s { lead * (i + 1 - count) } else { lead * i })
    call(i)
  }))
}
