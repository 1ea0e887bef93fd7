// What scenes share. They get their server from main.tests, and their users from account.tests.
import calls { Edit, ExportCall, Seen }
import tasks
import test_tabs { BrowserTab, css }
import server/scenarios { TestClient, wait }
import ../share/helpers { three_changes, written }
import ../share/phonology { SoundChange, StressPattern }
import ./account { joined }
import ./answers
import ./changes
import ./collaborators
import ./languages { Details }
import ./progress
import ./suggestions
import ./words { WordList }

// ## Languages to start from

pub fn started_by(author: TestClient) -> Text {
  author.send(Server.languages.start(Details { name: "Keshi", description: "" }))
}

pub fn with_sample(author: TestClient) -> Text { author.send(Server.languages.copy_sample()) }

// Starts a language that has `three_changes`, and returns its id.
pub fn with_changes(author: TestClient) -> Text {
  id = started_by(author)
  add_changes(author, id, [
    ("Softening", three_changes[0]),
    ("Raising", three_changes[1]),
    ("Apocope", three_changes[2]),
  ])

  id
}

// Starts a language with three changes and four words, and returns its id.
pub fn with_words(author: TestClient) -> Text {
  id = with_changes(author)
  author.send(Server.words.add(id, "ken dog\nmaki fish\ntake reed\nmun moon"))
  id
}

// The revision that `with_changes` and `with_words` end at, since each change raises it by one.
pub const words_revision: Int = three_changes.size

// ## Calls for a scene to send

pub fn choosing(id: Str, word: Str, form: Str, revision: Int = words_revision) -> ExportCall<()> {
  Server.answers.choose(id, Seen.of(revision), word, form)
}

pub fn adding(id: Str, lines: WordList, revision: Int = words_revision) -> ExportCall<()> {
  Server.words.add_with_forms(id, Seen.of(revision), lines)
}

pub fn setting(id: Str, was: StressPattern?, now: StressPattern?) -> ExportCall<StressPattern?> {
  Server.changes.set_stress(id, Edit.of(was, now))
}

// ## Steps

// Each of these is a name, and then a change as `written` reads it.
pub fn add_changes(author: TestClient, id: Str, named: [(Str, Str)]) {
  for (name, notation) in named {
    author.send(Server.changes.add(id, SoundChange { ..written(notation), name }))
  }
}

// Changes what k becomes.
pub fn soften_to(author: TestClient, id: Str, replacement: Str) {
  seen = author.send(Server.progress.of(id)).phonology.changes[0]
  _ = author.send(Server.changes.update(id, seen.name, Edit.of(seen, SoundChange {
    ..seen,
    replacement,
  })))
}

// Edits the first change while this tab is open, and waits for the news to reach it. If it
// `is_missed`, the tab is cut off meanwhile. If it `is_undone`, a second edit puts the change back.
pub fn edit_behind(
  tab: BrowserTab,
  author: TestClient,
  id: Str,
  is_missed: Bool,
  is_undone: Bool = false,
) {
  if is_missed { tab.set_network(:lost_request(1000), only: "/_calls/") }
  soften_to(author, id, "s")
  if is_undone { soften_to(author, id, "ch") }
  wait(2s)
  tab.set_network(:ok)
}

pub fn link_code(author: TestClient, id: Str) -> Text {
  author.send(Server.collaborators.open_link(id))
  author.send(Server.collaborators.team(id)).code else panic("the link was just opened")
}

pub fn collaborator(name: Str, author: TestClient, id: Str) -> TestClient {
  person = joined(name)
  person.send(Server.collaborators.accept(id, link_code(author, id)))
  person
}

// Returns the suggestion's id.
pub fn suggested(person: TestClient, id: Str, word: Str) -> Text {
  person.send(Server.suggestions.suggest(id, word, "", ""))
  person.send(Server.suggestions.list(id))[0].id
}

// Types a list into the dialog, and doesn't send it yet.
pub fn typing(author: TestClient, id: Str, lines: Str) -> BrowserTab {
  tab = author.open_tab("/languages/{id}/words")
  tab.click("Add words")
  tab.type("Old words", lines)
  tab
}

pub fn add_in_dialog(author: TestClient, id: Str, lines: Str) -> BrowserTab {
  tab = typing(author, id, lines)
  tab.click("Add")
  tab
}

// ## What a tab shows

pub fn table_rows(tab: BrowserTab) -> List<Text> {
  var rows = List<Text>()
  cells = tab.texts(css("tbody tr > *"))
  for row in cells.chunks(tab.count(css("thead th"))) { rows.push(row.join(" | ")) }
  rows
}

// The warnings in the open dialog.
pub fn told(tab: BrowserTab) -> List<Text> { tab.texts(css("dialog .alert")) }

// ## Races

// How far apart a race's calls start. Each is tried with its own orders of the server's tasks.
pub fn each_lead() -> Duration { 1ms * each(-8, -4, -2, -1, 0, 1, 2, 4, 8) }

// Makes `count` calls, each `lead` after the one before. If that's negative, the last goes first.
pub fn race<T: Owned>(count: Size, lead: Duration, call: concurrent fn(Int) -> T) -> List<T> {
  simulate(only: [], () => tasks.map_index(count, i => {
    wait(if lead < 0s { lead * (i + 1 - count) } else { lead * i })
    call(i)
  }))
}
