import calls { ExportCall }
import tasks
import server/scenarios { TestClient, anonymous, kill, start }
import ./account { joined, signed_in }
import ./logs { add_log }
import ./main { play, skip_to }

pub fn line_of(person: TestClient, log_id: Int) -> Line {
  logs = person.send(Server.field.sheet()).logs
  (logs.first_where(log => log.id == log_id) else panic("it isn't on the sheet")).line
}

pub fn rating_call(
  person: TestClient,
  log_id: Int,
  stage: Stage,
  note: Str = "",
) -> ExportCall<()> {
  Server.field.rate(Seen.of(line_of(person, log_id)), stage, note)
}

pub fn record(person: TestClient, log_id: Int, stage: Stage) {
  person.send(rating_call(person, log_id, stage))
}

test "a worker's sheet has their own rating, and nobody else's" with scenarios {
  play(() => {
    (ann, bo, id) = (joined("ann"), joined("bo"), add_log(signed_in("leader"), "A1"))
    record(ann, id, 3)
    expect line_of(ann, id).rating?.stage == 3
    expect line_of(bo, id).rating is none
    expect anonymous().send(Server.field.sheet()) fails e and e.kind is :signed_out
  })
}

test "at New Year the sheet is blank again, and last year's can't be changed" with scenarios {
  play(() => {
    (_, id) = (joined("ann"), add_log(signed_in("leader"), "A1"))
    skip_to("2027-12-31T23:00:00Z")
    ann = signed_in("ann")
    record(ann, id, 3)
    seen = Seen.of(line_of(ann, id))
    skip_to("2028-01-01T00:01:00Z")
    expect line_of(ann, id) == Line { log_id: id, tag: "A1", year: 2028, rating: none }
    for call in [Server.field.rate(seen, 2, ""), Server.field.withdraw(seen)] {
      expect ann.send(call) fails e and e.message.starts_with("That sheet was for 2027.")
    }
  })
}

test "the year turns at the plot's midnight" with scenarios {
  play(() => {
    skip_to("2027-12-31T16:00:00Z")
    kill()
    start(["TZ=JST-9"])
    leader = signed_in("leader")
    id = add_log(leader, "A1")
    record(leader, id, 1)
    expect line_of(leader, id).rating?.date == time.Date.of(2028, 1, 1)
  })
}

test "a retired log leaves the sheet and can't be rated, until it's brought back" with scenarios {
  play(() => {
    (leader, ann) = (signed_in("leader"), joined("ann"))
    id = add_log(leader, "A1")
    call = rating_call(ann, id, 5)
    leader.send(Server.logs.set_retired(id, true))
    expect ann.send(Server.field.sheet()).logs.is_empty()
    expect ann.send(call) fails e and e.message == "That log has been retired from the survey."
    leader.send(Server.logs.set_retired(id, false))
    ann.send(call)
  })
}

test "when one person's devices rate a log at once, one wins and the rest are told" with scenarios {
  play(() => {
    (ann, id) = (joined("ann"), add_log(signed_in("leader"), "A1"))
    racing = [1, 2, 3].map(stage => rating_call(ann, id, stage))
    simulate(only: [], () => {
      replies = tasks.map_index(racing.size, i => ann.post_call(racing[i]))
      winner = line_of(ann, id).rating?.stage else panic("none was saved")
      expect replies[winner - 1].status() == 200
      expect replies.count(reply => reply.contains("changed_elsewhere")) == 2
    })
  })
}
