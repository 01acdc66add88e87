import calls { Edit, Seen }
import time
import zone
import server/access_test { Customer }
import server/scenarios { anonymous }
import server/two_worlds
import ../share/plot { LogDetails }
import ./account { joined, signed_in }
import ./field { line_of, record, rating_call }
import ./logs { add_log }
import ./main { play }
import ./people { invited }
import ./records { csv_file }
import ./reviews { first_case }
import ./state { rating_by }

// This fails if a field worker can see or change what's another's, or use what's only for leaders.
// It finds each export by itself.
test "each route keeps users apart" with scenarios {
  set_time_limit(5m)
  access_test.run(play, set_up_users, [
    :shared("/_calls/account/join"),
    :shared("/_calls/reset/*"),
    :shared("/_calls/field/*"),  // The crew shares the logs. The next tests are of their ratings.
  ])
}

// Whoever imports a rating owns its row, and may later become a field worker.
test "someone opens only a rating that they made in the field this year" {
  now = time.parse("2027-06-15T12:00:00Z") else panic("that's a time")
  (ann, today) = (backend.fake_user("ann"), Today(now, zone.Zone.new_utc()))
  expect read_own(ann, today, rating_by("ann", source: each(:blind, :sighted))) is not none
  expect read_own(ann, today, rating_by("ann", source: :imported("Old Hand"))) is none
  expect read_own(ann, today, rating_by("ann", day: "2026-12-31")) is none
  expect read_own(ann, today, rating_by("bo")) is none
}

// The rest play a scene twice, changing only a secret, and fail if any route then sends an outsider
// something different.
test "a worker can't tell whether or how anyone else has rated a log" with scenarios {
  set_time_limit(5m)
  two_worlds.run(play, worlds => {
    (ann, bo, id) = (joined("ann"), joined("bo"), add_log(signed_in("leader"), "A1"))
    record(bo, id, 3)

    // This also sets Bo's rating aside.
    secret = rating_call(ann, id, 2, note: "Bark tight")
    _ = worlds.secretly(owner: ann, outsiders: [bo], () => ann.post_call(secret))
    record(bo, id, 4)
    bo.send(Server.field.withdraw(Seen.of(line_of(bo, id))))
  })
}

test "a worker can't tell how a log was rated in earlier years" with scenarios {
  set_time_limit(5m)
  two_worlds.run(play, worlds => {
    (leader, bo) = (signed_in("leader"), joined("bo"))
    id = add_log(leader, "A1")
    _ = worlds.secretly_either(
      owner: leader,
      outsiders: [bo, anonymous()],
      () => leader.post_call(Server.records.import_file(csv_file("{last_year},1"))),
      () => leader.post_call(Server.records.import_file(csv_file("{last_year},5"))),
    )
    record(bo, id, 3)
  })
}

const last_year = "tag,date,observer,class\nA1,2026-07-01,bo"

test "only a leader can tell what someone's email address is" with scenarios {
  set_time_limit(5m)
  two_worlds.run(play, worlds => {
    (admin, (bo, _)) = (signed_in("leader"), invited("bo"))
    _ = worlds.secretly_either(
      owner: admin,
      outsiders: [bo, anonymous()],
      () => admin.post_call(Server.people.invite("Ann", "ann@example.com", :worker)),
      () => admin.post_call(Server.people.invite("Ann", "amy@example.com", :worker)),
    )
  })
}

// What a field worker may use follows `except`, so a route that's added later has to refuse them.
const only_for_leaders = """
  /_calls/* except /_calls/field/* /_calls/account/* /_calls/reset/* /_calls/session /_calls/sign_out
  """

// This is called for each of two field workers, on one server.
fn set_up_users(name: Str) -> Customer {
  (worker, signed_out, leader) = (joined(name), joined("old-{name}"), signed_in("leader"))
  expect signed_out.post("/_calls/sign_out", "").status() == 204
  (leaver, leaver_id) = invited("left-{name}", :leader)
  details = LogDetails { tag: name, east: 1.50, north: 2.50 }
  log_id = leader.send(Server.logs.add(details))
  _ = leader.send(Server.logs.update(log_id, Edit.of(details, details)))
  record(worker, log_id, 2)
  record(leader, log_id, 1)
  leader.send(Server.reviews.decide(first_case(leader), :unsure, "About {name}"))
  file = csv_file("tag,date,class,observer\n{name},2020-07-01,1,Old Hand")
  _ = leader.send(Server.records.preview(file))
  _ = leader.send(Server.records.import_file(file))
  Customer {
    people: [worker],
    staff: [copy leader],
    staff_only: [only_for_leaders],
    refused: [(signed_out, "/_calls/account/my_name")],
    leavers: [(leaver, leader.new_call(Server.people.set_disabled(leaver_id, true)))],
  }
}
