import calls { Edit, Seen }
import server/access_test { Customer }
import server/scenarios { TestClient, anonymous, checkpoint }
import server/two_worlds
import ../share/helpers { shift_to }
import ./account { joined, mailed_code, signed_in }
import ./answers
import ./changes
import ./collaborators
import ./main { play }
import ./people { invited }
import ./progress
import ./reset
import ./scene_helpers { choosing, collaborator, setting, with_words, words_revision }
import ./suggestions
import ./words

// This fails if a user can see or change what's another's, or use what's only for staff. It finds
// each export by itself. What the app is meant to share is listed here.
test "each route keeps users apart" with scenarios {
  set_time_limit(5m)
  access_test.run(play, set_up_users, [
    :shared("/_calls/account/join"),
    :shared("/_calls/reset/*"),
    // An invitation link works for whoever has it. collaborators.tests tries wrong and old codes.
    :shared("/_calls/collaborators/invitation /_calls/collaborators/accept"),
  ])
}

// The test above lets a `:shared` route send anything. This one plays a scene twice, changing only
// a secret, and fails if any route then sends an outsider something different.
test "only staff can tell what a member's email address is" with scenarios {
  set_time_limit(5m)
  two_worlds.run(play, worlds => {
    (admin, (bo, _)) = (signed_in("admin"), invited("bo"))
    _ = worlds.secretly_either(
      owner: admin,
      outsiders: [bo, anonymous()],
      () => admin.post_call(Server.people.invite("Ann", "ann@example.com", :member)),
      () => admin.post_call(Server.people.invite("Ann", "amy@example.com", :member)),
    )

    // The address is in Bo's calls, in case one of them compares what he sends with it.
    work_on(bo, with_words(bo), "ann@example.com")
  })
}

test "strangers and admins can't tell which form an author chose" with scenarios {
  set_time_limit(5m)
  two_worlds.run(play, worlds => {
    ann = joined("ann")
    id = with_words(ann)
    outsiders = [joined("mal"), signed_in("admin"), anonymous()]
    _ = worlds.secretly_either(
      owner: ann,
      outsiders: outsiders,
      () => ann.post_call(choosing(id, "ken", "kin")),
      () => ann.post_call(choosing(id, "ken", "chin")),
    )

    for number, outsider in outsiders {
      outsider.send(Server.reset.set_password(reset_code("spare{number}"), "another-password"))
    }
  })
}

// A reset signs its account out, so this makes a new account for it.
fn reset_code(name: Str) -> Text {
  _ = joined(name)
  since = checkpoint()
  anonymous().send(Server.reset.send_link("{name}@example.com"))
  mailed_code(name, since)
}

// List what a lower role may use after `except`, so that a route that's added later is refused too.
const only_for_admins = """
  /_calls/people/* except /_calls/people/list /_calls/people/invite /_calls/people/withdraw
  /_calls/people/set_disabled
  """

const only_for_authors = """
  /_calls/answers/* /_calls/changes/* /_calls/words/* /_calls/languages/describe
  /_calls/languages/delete /_calls/suggestions/adopt /_calls/suggestions/decline
  """

// This is called for each of two users, on one server. If the test can't make an export work, it
// prints a line to add here, and a release waits for that.
fn set_up_users(name: Str) -> Customer {
  (user, signed_out, admin) = (joined(name), joined("old-{name}"), signed_in("admin"))
  expect signed_out.post("/_calls/sign_out", "").status() == 204
  ((clerk, _), (leaver, leaver_id)) =
    (invited("clerk-{name}", :staff), invited("left-{name}", :staff))
  id = with_words(user)
  dropped = collaborator("dropped-{name}", user, id)
  dropped_id = user.send(Server.collaborators.team(id)).collaborators[0].id
  dropping = user.new_call(Server.collaborators.remove(id, dropped_id))
  helper = collaborator("helper-{name}", user, id)
  helper.send(Server.suggestions.suggest(id, "keki", name, name))
  work_on(user, id, name)
  Customer {
    people: [user, copy helper],
    staff: [copy admin, copy clerk],  // They may see every user's account.
    staff_only: ["/_calls/people/*"],
    refused: [
      (signed_out, "/_calls/account/my_name"),
      (clerk, only_for_admins),
      (helper, only_for_authors),
    ],
    leavers: [
      (leaver, admin.new_call(Server.people.set_disabled(leaver_id, true))),
      (dropped, dropping),
    ],
  }
}

// This makes the calls whose arguments have to agree, which the test can't make up by itself.
fn work_on(author: TestClient, id: Str, name: Str) {
  author.send(choosing(id, "ken", "kin"))
  author.send(Server.answers.declare_irregular(id, Seen.of(words_revision), "maki", none))
  _ = author.send(Server.words.set_meaning(id, "mun", Edit.of("moon", name)))
  _ = author.send(setting(id, none, :first))
  author.send(Server.changes.add(id, shift_to(:last)))
  softening = author.send(Server.progress.of(id)).phonology.changes[0]
  shifted = Edit.of(softening, shift_to(:latin, name: softening.name))
  _ = author.send(Server.changes.update(id, softening.name, shifted))
  author.send(
    Server.changes.remove(id, Seen.of(author.send(Server.progress.of(id)).phonology.changes[2]))
  )
}
