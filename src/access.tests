import server/access_test { Customer }
import server/scenarios { anonymous, served_routes }
import server/two_worlds
import ../share/helpers { at }
import ../share/question { Prompt, Wording }
import ./flags
import ./helpers/entries { add_question, add_service, needs, photo_id, shelter }
import ./helpers/team { id_of, invited, signed_in }
import ./main { play }
import ./people
import ./samples
import ./services

// This fails if a user can see or change what's another's, or use what's only for coordinators.
// It finds each export by itself, so whatever the whole team is meant to share is listed here.
test "each route keeps users apart" with scenarios {
  set_time_limit(5m)
  access_test.run(play, set_up_users, [
    :shared("/_calls/account/join"),
    :shared("/_calls/reset/*"),
    :shared("/_calls/flags/open"),
    :shared("/_calls/flags/open_count"),
    :shared("/_calls/flags/raise"),
    :shared("/_calls/flags/recently_closed"),
    :shared("/_calls/marks/clear"),
    :shared("/_calls/marks/mark_full"),
    :shared("/_calls/questions/list"),
    :shared("/_calls/services/directory"),
    :shared("/_calls/services/one"),
  ])
}

// A `:shared` route could be opened to visitors, and the test above would pass.
test "a visitor is refused by every call but those for getting in" with scenarios {
  play(() => {
    exports =
      served_routes().filter_map(((_, path)) => path.strip_prefix("/_calls/").map(it => Text(it)))
    answered = exports.filter(name => anonymous().post("/_calls/{name}", "\{}").status() != 401)
    expect exports.has("services/directory")

    // `live` is the library's. It reruns a screen's queries, each with its own checks.
    expect answered.sorted()
      == ["account/join", "account/sign_in", "live", "reset/send_link", "reset/set_password"]
  })
}

// The first test lets a `:shared` route send anything. This one plays a scene twice, changing only
// a secret, and fails if any route then sends an outsider something different.
test "only coordinators can tell what a volunteer's email address is" with scenarios {
  set_time_limit(5m)
  two_worlds.run(play, worlds => {
    (admin, bo) = (signed_in("admin"), invited("bo"))
    _ = worlds.secretly_either(
      owner: admin,
      outsiders: [bo, anonymous()],
      () => admin.post_call(Server.people.invite("Ann", "ann@example.com", :volunteer)),
      () => admin.post_call(Server.people.invite("Ann", "amy@example.com", :volunteer)),
    )

    expect bo.send(Server.samples.delete(calls.Seen.of(Map()))) fails e and e.kind is :forbidden
  })
}

test "another volunteer can't tell what a flag's note says, or whether it has one" with scenarios {
  set_time_limit(5m)
  two_worlds.run(play, worlds => {
    (vi, wen) = (invited("vi"), invited("wen"))
    inn = add_service(shelter("Inn"))
    _ = worlds.secretly_either(
      owner: vi,
      outsiders: [wen, anonymous()],
      () => vi.post_call(Server.flags.raise(inn, :conditions, "They turned her dog away.")),
      () => vi.post_call(Server.flags.raise(inn, :conditions, "")),
    )

    expect wen.send(Server.samples.delete(calls.Seen.of(Map()))) fails e and e.kind is :forbidden
  })
}

// List what a lower role may use after `except`, so that a route that's added later is refused too.
const only_for_admins = """
  /_calls/people/* except /_calls/people/list /_calls/people/invite /_calls/people/withdraw
  /_calls/people/set_disabled
  """

// This is called for each of two users, on one server. If the test can't make an export work, it
// prints a line to add here, and a release waits for that.
fn set_up_users(name: Str) -> Customer {
  (user, signed_out, admin) = (invited(name), invited("old-{name}"), signed_in("admin"))
  expect signed_out.post("/_calls/sign_out", "").status() == 204
  (clerk, leaver) = (invited("clerk-{name}", :coordinator), invited("left-{name}", :coordinator))
  conditions = ["ID", "a referral"].map(thing => {
    prompt = Prompt.of("Does {name} have {thing}?") else panic("that's short enough")
    needs(add_question(admin, Wording { ..photo_id, prompt }), true)
  })

  var inn = shelter("Inn", conditions)
  inn.schedule.openings[0].last_entry = at(21)
  _ = admin.send(Server.services.add(inn))
  Customer {
    people: [user],
    staff: [copy admin, copy clerk],  // They may see every user's data.
    staff_only: [
      "/_calls/flags/close", "/_calls/people/*", "/_calls/questions/add",
      "/_calls/questions/reword", "/_calls/questions/delete", "/_calls/samples/*",
      "/_calls/services/add", "/_calls/services/update", "/_calls/services/confirm",
      "/_calls/services/delete",
    ],
    refused: [(signed_out, "/_calls/account/my_name"), (clerk, only_for_admins)],
    leavers: [
      (leaver, admin.new_call(Server.people.set_disabled(id_of(admin, "left-{name}"), true))),
    ],
  }
}
