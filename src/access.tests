import server/access_test { Customer }
import server/scenarios { anonymous }
import server/two_worlds
import ./account { joined, signed_in }
import ./main { play }
import ./people { invited }

// This fails if a field worker can see or change what's another's, or use what's only for leaders.
// It finds each export by itself.
test "each route keeps users apart" with scenarios {
  set_time_limit(5m)
  access_test.run(play, set_up_users, [
    :shared("/_calls/account/join"),
    :shared("/_calls/reset/*"),
  ])
}

// This plays a scene twice, changing only a secret, and fails if any route then sends an outsider
// something different.
test "only a leader can tell what someone's email address is" with scenarios {
  set_time_limit(5m)
  two_worlds.run(play, worlds => {
    (admin, (bo, _)) = (signed_in("leader"), invited("bo"))
    _ = worlds.secretly_either(
      owner: admin,
      outsiders: [bo, anonymous()],
      () => admin.post_call(Server.people.invite("Ann", "ann@example.com", :worker)),
      () => admin.post_call(Server.people.invite("Ann", "amy@example.com", :worker)),
    )
  })
}

// What a field worker may use follows `except`, so a route that's added later has to refuse them.
const only_for_leaders = """
  /_calls/* except /_calls/account/* /_calls/reset/* /_calls/session /_calls/sign_out
  """

// This is called for each of two field workers, on one server.
fn set_up_users(name: Str) -> Customer {
  (worker, signed_out, leader) = (joined(name), joined("old-{name}"), signed_in("leader"))
  expect signed_out.post("/_calls/sign_out", "").status() == 204
  (leaver, leaver_id) = invited("left-{name}", :leader)
  Customer {
    people: [worker],
    staff: [copy leader],
    staff_only: [only_for_leaders],
    refused: [(signed_out, "/_calls/account/my_name")],
    leavers: [(leaver, leader.new_call(Server.people.set_disabled(leaver_id, true)))],
  }
}
