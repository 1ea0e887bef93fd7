import calls { Seen }
import test_tabs { css }
import server/scenarios { anonymous, becomes_true }
import ./account { joined, signed_in }
import ./changes
import ./main { play }
import ./scene_helpers { choosing, started_by, with_words }

test "a new language has one empty order, and not even an admin can read it" with scenarios {
  play(() => {
    ann = joined("ann")
    reading = Server.progress.of(started_by(ann))
    expect ann.send(reading).orders == [[]] and ann.send(reading).question is none
    expect joined("mal").send(reading) fails e and e.kind is :not_found
    expect signed_in("admin").send(reading) fails e and e.kind is :not_found
    expect anonymous().send(reading) fails e and e.kind is :signed_out
  })
}

test "the remaining orders are listed, and any other is shown the word that rules it out"
    with scenarios, test_tabs {
  play(() => {
    ann = joined("ann")
    id = with_words(ann)
    ann.send(choosing(id, "ken", "chin"))
    tab = ann.open_tab("/languages/{id}/orders")
    expect tab.texts(css("td .change-chip")).map(it => Text(it[..1])).join("")
      == "RSA" + "RAS" + "ARS"
    expect tab.texts(css(".examples a")) == ["*maki → mach", "*take → tach"]

    tab.press_in(css(".tryout li:first-of-type button"), "space")
    tab.press("down")
    tab.press("space")
    expect tab.texts(css(".objection")) == ["*ken would be kin, and not chin."]

    // The order that's being tried mustn't outlive one of its changes.
    ann.send(
      Server.changes.remove(id, Seen.of(ann.send(Server.progress.of(id)).phonology.changes[2]))
    )
    expect becomes_true(
      5s,
      () => tab.is_visible("1 order left") and tab.is_visible("This order still fits."),
    )
  })
}
