import calls { Edit, Seen }
import time
import zone
import server/access_test { Customer }
import server/scenarios { TestClient, anonymous }
import server/two_worlds
import ../share/plot { LogDetails }
import ./field { Line, OwnRating, PaperLine }
import ./helpers {
  add_log, csv_file, first_case, invited, joined, line_of, paper_line, rate_log, rating_call,
  sheet_call, sheet_withdrawal_call, sheets_of, signed_in, withdraw_rating, withdrawal_call,
}
import ./logs
import ./main { play, skip_to }
import ./people
import ./records
import ./reviews
import ./state { rating_by }

// This fails if a field worker can see or change what's another's, or use what's only for leaders.
// It finds each export by itself.
test "each route keeps users apart" with scenarios {
  set_time_limit(5m)
  access_test.run(play, set_up_users, [
    :shared("/_calls/account/join"),
    :shared("/_calls/reset/*"),
    :shared("/_calls/field/*"),  // The crew shares the logs. The next tests are of their ratings.
  ])
}

// Whoever imports a rating owns its row, and may later become a field worker.
test "someone opens only a rating that they made in the field this year" {
  now = time.parse("2027-06-15T12:00:00Z") else panic("that's a time")
  (ann, today) = (backend.fake_user("ann"), Today(now, zone.Zone.new_utc()))
  expect read_own(ann, today, rating_by("ann", source: each(:blind, :sighted))) is not none
  expect read_own(ann, today, rating_by("ann", source: :imported("Old Hand"))) is none
  expect read_own(ann, today, rating_by("ann", day: "2026-12-31")) is none
  expect read_own(ann, today, rating_by("bo")) is none
}

// The rest play a scene twice, changing only a secret, and fail if any route then sends an outsider
// something different.
test "a worker can't tell whether or how anyone else has rated a log" with scenarios {
  set_time_limit(5m)
  two_worlds.run(play, worlds => {
    (ann, bo, id) = (joined("ann"), joined("bo"), add_log(signed_in("leader"), "A1"))
    rate_log(bo, id, 3)

    // This also sets Bo's rating aside.
    secret = rating_call(ann, id, 2, note: "Bark tight")
    _ = worlds.secretly(owner: ann, outsiders: [bo], () => ann.post_call(secret))
    pry(bo, id)
  })
}

test "a worker can't tell that someone else reworded a note" with scenarios {
  set_time_limit(5m)
  two_worlds.run(play, worlds => {
    (ann, bo, id) = (joined("ann"), joined("bo"), add_log(signed_in("leader"), "A1"))
    for person in [ann, bo] { rate_log(person, id, 3) }
    secret = rating_call(ann, id, 3, note: "Bark gone")
    _ = worlds.secretly(owner: ann, outsiders: [bo], () => ann.post_call(secret))
    pry(bo, id)
  })
}

test "a worker can't tell how a log was rated in earlier years" with scenarios {
  set_time_limit(5m)
  two_worlds.run(play, worlds => {
    (leader, bo) = (signed_in("leader"), joined("bo"))
    id = add_log(leader, "A1")
    _ = worlds.secretly_either(
      owner: leader,
      outsiders: [bo, anonymous()],
      () => leader.post_call(Server.records.import_file(csv_file("{last_year},1"))),
      () => leader.post_call(Server.records.import_file(csv_file("{last_year},5"))),
    )
    pry(bo, id)
  })
}

const last_year = "tag,date,observer,class\nA1,2026-07-01,bo"

test "after New Year, a worker can't tell how they rated a log themselves" with scenarios {
  set_time_limit(5m)
  two_worlds.run(play, worlds => {
    (_, id) = (joined("bo"), add_log(signed_in("leader"), "A1"))
    skip_to("2027-12-31T23:50:00Z")
    (leader, bo) = (signed_in("leader"), signed_in("bo"))
    (fresh, rotten) = (rating_call(bo, id, 1, note: "Bark tight"), rating_call(bo, id, 5))
    _ = worlds.secretly_either(
      owner: leader,
      outsiders: [bo],
      () => bo.post_call(fresh),
      () => bo.post_call(rotten),
    )
    skip_to("2028-01-01T00:01:00Z")

    // A refusal mustn't say whether a guess was right, as it does for this year's rating.
    guess = OwnRating { stage: 5, date: time.Date { year: 2027, month: 12, day: 31 }, note: "" }
    for year in [2027, 2028] {
      seen = Seen.of(Line { log_id: id, tag: "A1", year, rating: guess })
      for call in [Server.field.rate(seen, 5, ""), Server.field.withdraw(seen)] {
        expect bo.send(call) fails _
      }
    }

    pry(bo, id)
  })
}

test "a worker can't tell that their rating was reviewed" with scenarios {
  set_time_limit(5m)
  two_worlds.run(play, worlds => {
    (leader, ann, bo) = (signed_in("leader"), joined("ann"), joined("bo"))
    id = add_log(leader, "A1")
    rate_log(ann, id, 4)
    rate_log(bo, id, 2)
    case = first_case(leader)
    secret = Server.reviews.decide(case, :misjudged, "Too hasty")
    _ = worlds.secretly(owner: leader, outsiders: [ann, bo], () => leader.post_call(secret))
    expect ann.send(Server.reviews.decide(case, :unsure, "")) fails _
    for outsider in [ann, bo] { pry(outsider, id) }
  })
}

test "a worker can't tell that someone else withdrew a rating" with scenarios {
  set_time_limit(5m)
  two_worlds.run(play, worlds => {
    (leader, ann, bo) = (signed_in("leader"), joined("ann"), joined("bo"))
    (id, only_anns) = (add_log(leader, "A1"), add_log(leader, "A2"))
    rate_log(bo, id, 4)
    for log_id in [id, only_anns] { rate_log(ann, log_id, 2) }

    // This also brings Bo's rating back, and leaves the other log unrated.
    secrets = [id, only_anns].map(log_id => withdrawal_call(ann, log_id))
    _ = worlds.secretly(owner: ann, outsiders: [bo], () => {
      ann.send(secrets[0])
      ann.post_call(secrets[1])
    })

    for log_id in [id, only_anns] { pry(bo, log_id) }
  })
}

test "a worker can't tell that someone else entered a sheet, or withdrew one" with scenarios {
  set_time_limit(5m)
  two_worlds.run(play, worlds => {
    (ann, bo, id) = (joined("ann"), joined("bo"), add_log(signed_in("leader"), "A1"))
    ann.send(sheet_call("2027-02-01", [paper_line("A1", 4)]))
    (withdrawal, again) =
      (sheet_withdrawal_call(ann), sheet_call("2027-02-02", [paper_line("A1", 2)]))
    _ = worlds.secretly(owner: ann, outsiders: [bo], () => {
      ann.send(withdrawal)
      ann.post_call(again)
    })

    expect bo.send(withdrawal) fails _
    pry(bo, id)
  })
}

test "after New Year, a worker can't tell whether they entered a sheet" with scenarios {
  set_time_limit(5m)
  two_worlds.run(play, worlds => {
    ((_, bo_id), id) = (invited("bo"), add_log(signed_in("leader"), "A1"))
    skip_to("2027-12-31T23:50:00Z")
    (leader, bo) = (signed_in("leader"), signed_in("bo"))
    (saved, refused) =
      (sheet_call("2027-02-01", [paper_line("A1", 4)]), sheet_call("2027-02-01", []))
    _ = worlds.secretly_either(
      owner: leader,
      outsiders: [bo],
      () => bo.post_call(saved),
      () => bo.post_call(refused),
    )
    skip_to("2028-01-01T00:01:00Z")
    expect bo.send(Server.field.withdraw_sheet((bo_id, 2027, 1))) fails _
    pry(bo, id)
  })
}

test "a worker can't tell that their sheet repeats an imported rating" with scenarios {
  set_time_limit(5m)
  two_worlds.run(play, worlds => {
    (leader, ann) = (signed_in("leader"), joined("ann"))
    id = add_log(leader, "A1")
    secret = Server.records.import_file(csv_file("tag,date,observer,class\nA1,2027-02-01,Ann,4"))
    _ = worlds.secretly(owner: leader, outsiders: [ann], () => leader.post_call(secret))
    ann.send(sheet_call("2027-02-01", [paper_line("A1", 4)]))
    expect line_of(ann, id).rating?.stage == 4 and sheets_of(ann) == ["2027-02-01: 1"]
    pry(ann, id)
  })
}

test "a former leader can't tell what they imported for this year" with scenarios {
  set_time_limit(5m)
  two_worlds.run(play, worlds => {
    (leader, (deputy, deputy_id)) = (signed_in("leader"), invited("deputy", :leader))
    id = add_log(leader, "A1")
    _ = worlds.secretly_either(
      owner: leader,
      outsiders: [deputy],
      () => deputy.post_call(Server.records.import_file(csv_file("{this_year},1"))),
      () => deputy.post_call(Server.records.import_file(csv_file("{this_year},5"))),
    )
    leader.send(Server.people.set_role(deputy_id, :worker))
    pry(deputy, id)
  })
}

const this_year = "tag,date,observer,class\nA1,2027-02-01,Tom"

// Makes the calls for which two_worlds can't make up arguments. An import would count a right guess
// at a rating as already being here.
fn pry(outsider: TestClient, log_id: Int) {
  for stage in [3, 5] { rate_log(outsider, log_id, stage) }
  withdraw_rating(outsider, log_id)
  tag = line_of(outsider, log_id).tag
  sheet = Server.field.enter_sheet(time.date(Clock.now()), [
    PaperLine { log_id, tag, stage: 2, note: "" },
  ])
  outsider.send(sheet)
  expect outsider.send(sheet) fails _
  outsider.send(sheet_withdrawal_call(outsider))
  guess = csv_file("{last_year},1")
  for call in [Server.records.preview(guess), Server.records.import_file(guess)] {
    expect outsider.send(call) fails e and e.kind is :forbidden
  }
}

test "only a leader can tell what someone's email address is" with scenarios {
  set_time_limit(5m)
  two_worlds.run(play, worlds => {
    (admin, (bo, _)) = (signed_in("leader"), invited("bo"))
    _ = worlds.secretly_either(
      owner: admin,
      outsiders: [bo, anonymous()],
      () => admin.post_call(Server.people.invite("Ann", "ann@example.com", :worker)),
      () => admin.post_call(Server.people.invite("Ann", "amy@example.com", :worker)),
    )
    pry(bo, add_log(admin, "A1"))
  })
}

// What a field worker may use follows `except`, so a route that's added later has to refuse them.
const only_for_leaders = """
  /_calls/* except /_calls/field/* /_calls/account/* /_calls/reset/* /_calls/session /_calls/sign_out
  """

// This is called for each of two field workers, on one server.
fn set_up_users(name: Str) -> Customer {
  (worker, signed_out, leader) = (joined(name), joined("old-{name}"), signed_in("leader"))
  expect signed_out.post("/_calls/sign_out", "").status() == 204
  (leaver, leaver_id) = invited("left-{name}", :leader)
  details = LogDetails { tag: name, east: 1.50, north: 2.50 }
  log_id = leader.send(Server.logs.add(details))
  _ = leader.send(Server.logs.update(log_id, Edit.of(details, details)))
  rate_log(worker, log_id, 2)
  rate_log(leader, log_id, 1)
  leader.send(Server.reviews.decide(first_case(leader), :unsure, "About {name}"))
  file = csv_file("tag,date,class,observer\n{name},2020-07-01,1,Old Hand")
  _ = leader.send(Server.records.preview(file))
  _ = leader.send(Server.records.import_file(file))
  Customer {
    people: [worker],
    staff: [copy leader],
    staff_only: [only_for_leaders],
    refused: [(signed_out, "/_calls/account/my_name")],
    leavers: [(leaver, leader.new_call(Server.people.set_disabled(leaver_id, true)))],
  }
}
