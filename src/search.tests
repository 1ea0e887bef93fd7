// The search on the Words screen.
import calls { Seen }
import test_tabs { BrowserTab, css }
import server/scenarios { wait }
import ./account { joined }
import ./answers
import ./main { play }
import ./progress
import ./scene_helpers { add_in_dialog, setting, table_rows, with_changes, with_sample }
import ./words

with scenarios, test_tabs

fn found(tab: BrowserTab, search: Str) -> List<Text> {
  tab.type(css("input[type=search]"), search)
  wait(1s)
  tab.texts(css("tbody a"))
}

test "a word is found with its asterisk, and without its ˈ" {
  play(() => {
    ann = joined("ann")
    id = with_sample(ann)
    unstressed = ann.open_tab("/languages/{id}/words")
    for search in ["*kita", "kita", "stone"] { expect found(unstressed, search) == ["*kita"] }

    _ = ann.send(setting(id, none, :last))
    tab = add_in_dialog(ann, id, "pa^ter father")
    for search in ["pater", "pa^ter", "paˈter", "*pater"] {
      expect found(tab, search) == ["*paˈter"]
    }

    for search in ["chida", "chi^da", "chiˈda"] {
      expect found(tab, search) == ["*kita"]
      expect table_rows(tab) == ["*kita | stone | chiˈda | Predicted"]
    }
  })
}

// With stress on or off, this has words that are open, accepted and irregular, and one with two ˈ.
fn varied_words(is_stressed: Bool) -> BrowserTab {
  ann = joined("ann")
  id = with_changes(ann)
  if is_stressed { _ = ann.send(setting(id, none, :last)) }
  ann.send(Server.words.add(id, "ke^len dog\n^mu^nat moon\nsōlam sun\nab^us ˈx"))
  seen = ann.send(Server.progress.of(id))
  revision = Seen.of(seen.revision)
  ann.send(Server.answers.choose(id, revision, "ˈmuˈnat", seen.entries[1].forms[0]))
  ann.send(Server.answers.declare_irregular(id, revision, "abˈus", "oˈvo"))
  ann.open_tab("/languages/{id}/words")
}

test "each word and form that the table shows finds just its row, however its ˈ is typed" {
  set_time_limit(2m)
  (is_stressed, mark) = (each(false, true), each("ˈ", "^", ""))
  play(() => {
    tab = varied_words(is_stressed)
    for row in table_rows(tab) {
      [word, _, forms, _] = row.split_text(" | ").list() else panic("A row has four cells.")
      for shown in [word, word[1..]] + forms.split_text(", ").list() {
        expect found(tab, shown.replace("ˈ", mark)) == [word]
      }
    }
  })
}

test "a search finds nothing that isn't there, and alters neither the order nor the download" {
  play(() => {
    tab = varied_words(true)
    expect found(tab, "DOG open") == ["*keˈlen"] and found(tab, "solam") == ["*sōlam"]
    for search in ["^kelen", "*ovo", "*dog", "lenke"] { expect found(tab, search).is_empty() }

    _ = found(tab, "")
    tab.click("Modern form")
    expect tab.texts(css("tbody a")) == ["*ˈmuˈnat", "*keˈlen", "*abˈus", "*sōlam"]
    tab.click("Download")
    expect tab.downloads()[0].text().replace(`"`, "").lines()[1..] == [
      "keˈlen,dog,kiˈlin, chiˈlin,Open",
      "ˈmuˈnat,moon,ˈmunat,Accepted",
      "sōlam,sun,sōlam,Predicted",
      "abˈus,ˈx,oˈvo,Irregular",
    ]
  })
}
