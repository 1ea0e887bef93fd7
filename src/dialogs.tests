import test_tabs { css }
import server/scenarios
import ./account { joined }
import ./main { play }
import ./words { with_words }

test "each dialog asks before it's dismissed, just if something was typed in it"
    with scenarios, test_tabs {
  (buttons, field) = each(
    ("Which Sound Changed First, New language", "Name"),
    ("Language options, Edit name and description", "Name"),
    ("Declare it irregular", "Its modern form (optional)"),
    ("Sound changes, Add a sound change", "Becomes"),
    ("Sound changes, Edit Raising", "Becomes"),
    ("Sound changes, Edit the classes", "Sounds in class 1"),
    ("Words, Add words", "Old words"),
    ("Words, *ken, Edit meaning", "Meaning"),
  )

  play(() => {
    ann = joined("ann")
    address: Text = "/languages/{with_words(ann)}"
    for has_typed in [false, true] {
      tab = ann.open_tab(address)
      for button in buttons.split(',') { tab.click(button.trim()) }
      if has_typed {
        tab.type(field, "sola")
        tab.press("escape")
        tab.click("Keep editing")
        expect tab.value(field) == "sola"
      }

      tab.press("escape")
      if has_typed { tab.click("Discard") }
      expect tab.count(css("dialog")) == 0
    }
  })
}
