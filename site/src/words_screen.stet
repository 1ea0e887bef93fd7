// Every old word, and what has become of it.
import browser
import calls
import csv
import fields
import icons { Icon }
import extra/data_table { DataTable }
import ../../share/letters { stress_mark }
import ../../share/word_lines { has_arrow }
import ../../src/progress { Entry, Progress }
import ../../src/words { WordList }
import ./language_layout { LanguageLayout }
import ./layout { DialogButtons, FormDialog }
import ./standings { Standing, StandingBadge, modern_forms, standing_of }

// Only the search reads `word_as_typed` and `modern_as_typed`.
pub data WordRow {
  word: Text,
  meaning: Text,
  modern: Text,
  standing: Standing,
  word_as_typed: Text,
  modern_as_typed: Text,
}

pub WordRow is fields.Fields

fn WordRow.new(entry: Entry) -> WordRow {
  modern = modern_forms(entry).join(", ")
  WordRow {
    word: entry.word,
    meaning: entry.meaning,
    modern,
    standing: standing_of(entry),
    word_as_typed: "*{entry.word} {without_stress_key("*{entry.word}")}",
    modern_as_typed: without_stress_key(modern),
  }
}

// The two ways to type this on a keyboard that has no ˈ, if it needs one.
fn without_stress_key(shown: Str) -> Text {
  if not shown.contains(stress_mark) { return "" }
  "{shown.replace(stress_mark, "^")} {shown.replace(stress_mark, "")}"
}

view WordsScreen(id: Text) at "/languages/{id}/words" in LanguageLayout {
  live language = await Server.progress.of(id)
  live rows = @language.entries.map(entry => WordRow(entry))
  live columns = [
    data_table.column("word", "Old word", also_shows: ["word_as_typed"]),
    data_table.column("meaning", "Meaning", cell_class: "wrap"),
    data_table.column("modern", "Modern form", cell_class: "wrap", also_shows: ["modern_as_typed"]),
    data_table.column(
      "standing",
      "Standing",
      options: Standing.all.map(it => data_table.FilterOption { value: it.name, label: it.label }),
    ),
  ]
  live table = data_table.table(@rows, row => row.word, @columns)
  var is_adding = false

  <title>"Words"</title>
  <p class="muted">
    "Click a word to read its history. A word is open if the remaining orders disagree on it, and predicted if they agree."
  </p>
  <DataTable table={@table} label="Words" empty="There are no old words yet.">
    view cell(row, field) {
      match field {
        "word" => <a class="row-link word" href="/languages/{id}/words/{row.word}">"*{row.word}"</a>
        "modern" => <span class="word" class.muted={row.standing is :open | :set_aside}>
          {row.modern}
        </span>
        "standing" => <StandingBadge standing={row.standing}/>
        else => "{row.meaning}"
      }
    }
    view buttons() {
      <button on.click={Files.download(File([spreadsheet(@rows)], "words.csv"))}>
        <Icon name={icons.download}/>
        "Download"
      </button>
      if @language.is_author {
        <button class="primary" on.click={@is_adding = true}>
          <Icon name={icons.plus}/>"Add words"
        </button>
      }
    }
  </DataTable>
  if @is_adding {
    <NewWordsForm language={@language} on.close={@is_adding = false}/>
  }
}

fn spreadsheet(rows: [WordRow]) -> Text {
  var sheet = csv.Writer.for_people(',')
  sheet.write_row(["Old word", "Meaning", "Modern form", "Standing"])
  for row in rows {
    sheet.write_row([row.word, row.meaning, row.modern, row.standing.label])
  }

  // Without this mark, Excel garbles the accents.
  "\u{feff}{sheet.take_text()}"
}

view NewWordsForm(language: Progress, on.close) {
  live decision = calls.deciding_on(language.revision)

  // An edit of the sound changes only holds up a list that chooses a form.
  fn send(lines: WordList) {
    if has_arrow(lines) {
      await Server.words.add_with_forms(language.id, @decision.seen, lines)
    } else {
      await Server.words.add(language.id, lines)
    }
  }

  <FormDialog aria-label="Add old words" on.close={on.close()}>
    <form
      on.submit={
        await send(form)
        await on.close()
      }
    >
      <h2>"Add old words"</h2>
      <p class="muted">
        "Put each on its own line, followed by its meaning if you like. You can paste two columns from a spreadsheet."
      </p>
      <p class="muted">
        "If you know its modern form, put an arrow, such as >, -> or →, and that form straight after the word, as in “taki > tach reed”. The form is accepted as your answer, so an order that's left has to give it."
        if language.phonology.stress is not none { " Include its ˈ, or type ^ for that." }
      </p>
      <div>
        <label>
          "Old words"
          <textarea
            name="lines"
            class="word"
            style.min-height="10rem"
            placeholder="kita stone\nmeru to wander\ntaki > tach reed"
            required
            autofocus
            autocapitalize="off"
            spellcheck="false"
          ></textarea>
        </label>
      </div>
      <DialogButtons label="Add" on.cancel={on.close()}/>
    </form>
  </FormDialog>
}
