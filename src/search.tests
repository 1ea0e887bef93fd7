// The search on the Words screen.
import test_tabs { BrowserTab, css }
import server/scenarios { wait }
import ./account { joined }
import ./main { play }
import ./stress { setting }
import ./word_forms { add_in_dialog, with_sample }
import ./words { table_rows }

with scenarios, test_tabs

fn found(tab: BrowserTab, search: Str) -> List<Text> {
  tab.type(css("input[type=search]"), search)
  wait(1s)
  tab.texts(css("tbody a"))
}

test "a word is found with its asterisk, and without its ˈ" {
  play(() => {
    ann = joined("ann")
    id = with_sample(ann)
    unstressed = ann.open_tab("/languages/{id}/words")
    for search in ["*kita", "kita", "stone"] { expect found(unstressed, search) == ["*kita"] }

    _ = ann.send(setting(id, none, :last))
    tab = add_in_dialog(ann, id, "pa^ter father")
    for search in ["pater", "pa^ter", "paˈter", "*pater"] {
      expect found(tab, search) == ["*paˈter"]
    }

    for search in ["chida", "chi^da", "chiˈda"] {
      expect found(tab, search) == ["*kita"]
      expect table_rows(tab) == ["*kita | stone | chiˈda | Predicted"]
    }
  })
}
