import server/access_test { Customer }
import server/request_search
import server/scenarios { anonymous }
import server/two_worlds
import ./comments
import ./helpers/posts { post_scrambled_star, tester }
import ./helpers/users { id_of, invited, joined, pending, signed_in }
import ./main { play }
import ./moderation
import ./people

// This fails if a user can see or change what's another's, or use what's only for staff. It finds
// each export by itself, and the list has those that are meant to be shared.
test "each route keeps users apart" with scenarios {
  set_time_limit(5m)
  access_test.run(play, set_up_users, [
    :shared("/_calls/account/join"),
    :shared("/_calls/reset/*"),
    :shared("/_calls/board/list"),
    :shared("/_calls/solving/*"),
    // These count other people's results, as they're meant to. Their own scenes check who gets
    // them.
    :shared_reply("/_calls/clues/mine"),
    :shared_reply("/_calls/reports/of_clue"),
  ])
}

// The first test lets a `:shared` route send anything. This one plays a scene twice, changing only
// a secret, and fails if any route then sends an outsider something different.
test "only staff can tell what a member's email address is" with scenarios {
  set_time_limit(5m)
  two_worlds.run(play, worlds => {
    (admin, (bo, _)) = (signed_in("admin"), invited("bo"))
    _ = worlds.secretly_either(
      owner: admin,
      outsiders: [bo, anonymous()],
      () => admin.post_call(Server.people.invite("Ann", "ann@example.com", :member)),
      () => admin.post_call(Server.people.invite("Ann", "amy@example.com", :member)),
    )

    _ = post_scrambled_star(bo, "Mad rats")
  })
}

test "no request breaks a rule or makes the server panic" (seed: request_search.Seed)
    with scenarios {
  set_time_limit(5m)
  request_search.run(play, seed, set_up_users)
}

// List what a lower role may use after `except`, so that a route that's added later is refused too.
const only_for_admins = """
  /_calls/people/* except /_calls/people/list /_calls/people/invite /_calls/people/withdraw
  /_calls/people/set_disabled
  """

// This is called for each of two users, on one server. If the test can't make an export work, it
// prints a line to add here, and a release waits for that.
fn set_up_users(name: Str) -> Customer {
  (user, signed_out, admin) = (joined(name), joined("old-{name}"), signed_in("admin"))
  expect signed_out.post("/_calls/sign_out", "").status() == 204
  ((clerk, _), (leaver, leaver_id)) =
    (invited("clerk-{name}", :staff), invited("left-{name}", :staff))
  (id, _) = (
    post_scrambled_star(user, "A clue by {name}"),
    post_scrambled_star(user, "An untried clue by {name}"),
  )
  _ = tester("solver-{name}", id, hints: 1, guesses: ["arts", "star"])
  _ = post_scrambled_star(joined("flooder-{name}"), "Spam for {name}")
  flooder_id = id_of(admin, "flooder-{name}")
  admin.send(Server.people.set_disabled(flooder_id, true))
  _ = admin.send(Server.moderation.clear_posts(flooder_id))
  user.send(Server.comments.add(id, "A comment by {name}"))
  (invitee_id, _) = pending("invited-{name}")
  admin.send(Server.people.set_role(invitee_id, :staff))
  admin.send(Server.people.withdraw(pending("withdrawn-{name}").0))
  Customer {
    people: [user],
    staff: [copy admin, copy clerk],  // They may see every user's data.
    staff_only: ["/_calls/people/*", "/_calls/moderation/*"],
    refused: [(signed_out, "/_calls/account/my_name"), (clerk, only_for_admins)],
    leavers: [(leaver, admin.new_call(Server.people.set_disabled(leaver_id, true)))],
  }
}
