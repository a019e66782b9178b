import calls { Edit, Seen }
import server/access_test { Customer }
import server/scenarios { anonymous, move_clock }
import server/two_worlds
import ../share/answer_form { Basis, Typed }
import ../share/urgency { Urgency }
import ./account { joined, signed_in }
import ./answers { Versions }
import ./main { play }
import ./people { invited }
import ./dispatch
import ./sending
import ./team { Team, march }
import ./notes
import ./questions

// The whole team shares one desk, so this is about roles. It finds each export by itself, and fails
// if an adviser, or someone who has left, can use one that isn't listed for them.
test "each route refuses those whose role doesn't allow it" with scenarios {
  set_time_limit(5m)
  access_test.run(play, set_up_users, [:shared("/*")])
}

// This plays a scene twice, changing only a secret, and fails if any route then sends an outsider
// something different.
test "only a coordinator can tell what someone's email address is" with scenarios {
  set_time_limit(5m)
  two_worlds.run(play, worlds => {
    (admin, (bo, _)) = (signed_in("admin"), invited("bo"))
    _ = worlds.secretly_either(
      owner: admin,
      outsiders: [bo, anonymous()],
      () => admin.post_call(Server.people.invite("Ann", "ann@example.com", :adviser)),
      () => admin.post_call(Server.people.invite("Ann", "amy@example.com", :adviser)),
    )

    // The test can't make up arguments for these two.
    draft = bo.send(Server.dispatch.outlook()).draft
    for outsider in [copy bo, anonymous()] {
      _ = outsider.post_call(Server.sending.copy_draft(Seen.of(draft.outline())))
      _ = outsider.post_call(Server.sending.mark_sent("a copy", none))
    }
  })
}

// The sailor's questions may be medical or personal.
test "neither a visitor nor someone who has left can tell what's on the desk" with scenarios {
  set_time_limit(5m)
  two_worlds.run(play, worlds => {
    (team, (leaver, leaver_id)) = (Team(), invited("bo"))
    team.cora.send(Server.people.set_disabled(leaver_id, true))
    _ = worlds.secretly(owner: team.cora, outsiders: [copy leaver, anonymous()], () => {
      number = team.ask("ARM")
      team.answer(number, "Splint", "Splint it")
      team.send_message()
      team.ann.post_call(Server.notes.add(number, "It sounds broken."))
    })

    // The test can't make up arguments for this one.
    seen = Seen.of(Versions { rewordings: 0, revision: 1 })
    for outsider in [copy leaver, anonymous()] {
      _ = outsider.post_call(Server.answers.confirm(1, seen))
    }
  })
}

// List what a lower role may use after `except`, so that a route that's added later is refused too.
const only_for_admins = """
  /_calls/people/* except /_calls/people/list /_calls/people/invite /_calls/people/withdraw
  /_calls/people/set_disabled
  """

const only_for_coordinators = """
  /_calls/* except /_calls/account/* /_calls/reset/* /_calls/session /_calls/sign_out
  /_calls/questions/list /_calls/questions/one /_calls/answers/history /_calls/answers/save
  /_calls/passage/details /_calls/dispatch/outlook /_calls/notes/list /_calls/notes/add
  /_calls/answers/confirm /_calls/logbook/list /_calls/sending/is_discarded
  /_calls/dispatch/day_of_draft
  """

const only_for_the_team = """
  /_calls/* except /_calls/account/join /_calls/account/sign_in /_calls/reset/* /_calls/session
  /_calls/sign_out
  """

// This is called twice, on one server. If the test can't make an export work, it prints a line to
// add here, and a release waits for that.
fn set_up_users(name: Str) -> Customer {
  (adviser, signed_out, admin) = (joined(name), joined("old-{name}"), signed_in("admin"))
  expect signed_out.post("/_calls/sign_out", "").status() == 204
  (coordinator, _) = invited("coordinator-{name}", :coordinator)
  (leaver, leaver_id) = invited("left-{name}", :coordinator)
  admin.send(Server.people.set_disabled(leaver_id, true))

  team = Team { cora: copy coordinator, ann: copy adviser }
  number = team.ask(name)

  // The server ignores a basis, but this test has to see each field of a call accepted.
  basis = Basis { id: "typing", rewordings: 0, full: "", terse: "", last_day: none }
  typed = Typed { full: "Reef at once", terse: "Reef", last_day: march(31), basis }
  _ = adviser.send(Server.answers.save(number, Seen.of(0), Edit.of(Typed {}, typed)))
  for urgency in Urgency.all { team.set_urgency(number, urgency) }
  team.reword(number, "Reef or heave to?")
  adviser.send(Server.answers.confirm(number, Seen.of(Versions { rewordings: 1, revision: 1 })))
  adviser.send(Server.notes.add(number, "A note from {name}"))
  id = team.copy_draft()
  coordinator.send(Server.sending.discard(id))
  coordinator.send(Server.sending.mark_sent(id, team.outlook().today))
  move_clock(24h)

  // The test needs the second call's draft to be as long as the first's.
  coordinator.send(Server.questions.set_aside(number, true))
  Customer {
    people: [admin, copy coordinator, copy adviser],
    refused: [
      (signed_out, only_for_the_team),
      (leaver, only_for_the_team),
      (adviser, only_for_coordinators),
      (coordinator, only_for_admins),
    ],
  }
}
