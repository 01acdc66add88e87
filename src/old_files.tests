// A file can be older than the plot's names and tags. These tests change those between imports, and
// compare what each file adds with a plain list, which is written from NOTES.md alone.
import calls { Edit }
import server/scenarios { TestClient }
import ./download
import ./helpers { add_log, csv_file, invited, rate_log, retag_call, signed_in, withdraw_rating }
import ./logs
import ./main { play }
import ./people
import ./records

// ## Names

// There are few of each, so that they often meet.
type Worker = Int where 0 <= it <= 1
type LogId = Int where 1 <= it <= 2
type Class = Int where 1 <= it <= 2
type Name = ann | bo | cy

table Origin | cell: Str  | is_field: Bool {
  blind      | "blind"    | true
  sighted    | "sighted"  | true
  imported   | "imported" | false
  unmarked   | ""         | false
}

type CrewStep =
  | rate(Worker, LogId, Class)
  | withdraw(Worker, LogId)
  | rename(Worker, Name)
  | import_row(LogId, Class, Name, Origin, is_today: Bool)

type CrewSteps = List<CrewStep> where it.size <= 12

type Maker = in_field(Worker) | named(Name)

// A rating that was ever saved, whether or not it still counts.
data Saved { log_id: Int, class: Int, is_today: Bool, maker: Maker }

fn play_crew(steps: [CrewStep]) {
  play(() => {
    var names = [Name.ann, Name.bo], saved = List<Saved>(), downloads = List<Text>()
    (leader, crew) = (signed_in("leader"), names.map(name => invited(name.name)))
    for tag in ["A1", "A2"] { _ = add_log(leader, tag) }

    for step in steps {
      match step {
        :rate(worker, log_id, class) => {
          rate_log(crew[worker].0, log_id, class)
          saved.push(Saved { log_id, class, is_today: true, maker: :in_field(worker) })
        }
        :withdraw(worker, log_id) => {
          client = crew[worker].0
          withdraw_rating(client, log_id)
        }
        :rename(worker, name) => {
          if names.has(name) { continue }
          _ = leader.send(
            Server.people.rename(crew[worker].1, Edit.of(names[worker].name, name.name))
          )
          names[worker] = name
        }
        :import_row(log_id, class, name, origin, is_today) => {
          alike =
            saved.filter(it => (it.log_id, it.class, it.is_today) == (log_id, class, is_today))
          is_already_here = alike.any(it => match it.maker {
            :in_field(worker) => origin.is_field or names[worker] == name
            :named(observer) => observer == name
          })

          date = if is_today { "2027-03-01" } else { "2027-02-28" }
          row = "A{log_id},{date},{class},{name.name},{origin.cell}"
          file = csv_file("tag,date,class,observer,origin\n{row}")
          for call in [Server.records.preview(file), Server.records.import_file(file)] {
            added = leader.send(call)
            expect (added.ratings, added.repeats) == if is_already_here { (0, 1) } else { (1, 0) }
          }

          if not is_already_here {
            saved.push(Saved { log_id, class, is_today, maker: :named(name) })
          }
        }
      }

      // However old it is, the plot's own download has nothing new in it.
      downloads.push(leader.send(Server.download.everything()))
      for text in downloads {
        expect leader.send(Server.records.import_file(csv_file(text))).ratings == 0
      }
    }
  })
}

test "an import adds just the ratings that are new, whoever has been renamed" (steps: CrewSteps)
    with scenarios {
  set_time_limit(5m)
  play_crew(steps)
}

test "that holds as two people swap names, and correct and withdraw their ratings" with scenarios {
  play_crew([
    :rate(0, 1, 1),
    :rate(1, 1, 2),
    :rename(0, :cy),
    :rename(1, :ann),
    :rename(0, :bo),
    :rate(0, 1, 2),
    :withdraw(1, 1),
    :import_row(1, 1, :cy, :sighted, true),
    :import_row(1, 1, :cy, :blind, false),
    :import_row(2, 1, :cy, :blind, true),
    :import_row(2, 1, :ann, :blind, true),
    :import_row(1, 1, :cy, :imported, true),
    :import_row(1, 2, :cy, :unmarked, true),
  ])
}

// ## Tags

table Label | plain: Str | odd: Str {
  a1        | "A1"       | "a 1"
  b2        | "B2"       | "b2"
  c3        | "C3"       | "C\u{a0}3"
}

data Spelled { label: Label, is_odd: Bool = false }

fn Spelled.text(self) -> Str {
  if @is_odd { @label.odd } else { @label.plain }
}

type RowKind = rated | only_log | withdrawn
type Rows = List<(Spelled, RowKind)> where it.size <= 3

type TagStep = add(Spelled) | retag(LogId, Spelled) | retire(LogId) | import_file(Rows)
type TagSteps = List<TagStep> where it.size <= 12

data PlainLog { tag: Spelled, ratings: Int = 0 }

// `given` has each tag that a log has been given, with that log's position, oldest first.
type Register { logs: List<PlainLog> = [], given: List<(Label, Int)> = [], rows_so_far: Int = 0 }

fn Register.holder(self, tag: Spelled) -> Size? {
  @logs.find_where(log => log.tag.label == tag.label)
}

fn Register.add(edit self, tag: Spelled) -> Size {
  @given.push((tag.label, @logs.size))
  @logs.push(PlainLog { tag })
  @logs.size - 1
}

fn Register.refusal(self, rows: Rows) -> Text? {
  for i, (tag, _) in rows {
    if @holder(tag) is none and @given.last_where(it => it.0 == tag.label) is some((_, at)) {
      return "Line {i + 2}: the log that was tagged {tag.text()} is now {@logs[at].tag.text()}."
    }
  }

  none
}

fn import_rows(edit register: Register, leader: TestClient, rows: Rows) {
  var text = "tag,date,class,observer,outcome"
  for (tag, kind) in rows {
    register.rows_so_far += 1
    rating = if kind is :only_log { ",," } else { "2020-07-01,1,Crew {register.rows_so_far}" }
    text.add("\n{tag.text()},{rating},{if kind is :withdrawn { "withdrawn" } else { "" }}")
  }

  refusal = register.refusal(rows)
  for call in [Server.records.preview(csv_file(text)), Server.records.import_file(csv_file(text))] {
    if refusal is some(reason) {
      expect leader.send(call) fails e and e.message.starts_with(reason)
    } else {
      _ = leader.send(call)
    }
  }

  if refusal is not none { return }
  for (tag, kind) in rows {
    if kind is :withdrawn { continue }
    at = register.holder(tag) else register.add(tag)
    if kind is :rated { register.logs[at].ratings += 1 }
  }
}

fn play_tags(steps: [TagStep]) {
  play(() => {
    var register = Register {}
    leader = signed_in("leader")
    for step in [TagStep.add(Spelled { label: :a1 })] + steps {
      match step {
        :add(tag) => {
          if register.holder(tag) is not none { continue }
          _ = add_log(leader, tag.text())
          _ = register.add(tag)
        }
        :retag(id, tag) => {
          if id > register.logs.size { continue }
          call = retag_call(leader, id, tag.text())
          if register.holder(tag) is some(at) and at != id - 1 {
            expect leader.send(call) fails _
          } else {
            _ = leader.send(call)
            register.logs[id - 1].tag = tag
            register.given.push((tag.label, id - 1))
          }
        }
        :retire(id) => if id <= register.logs.size {
          leader.send(Server.logs.set_retired(id, true))
        }
        :import_file(rows) => import_rows(edit register, leader, rows)
      }

      listed = leader.send(Server.logs.list())
        .map(log => "{log.details.tag} {leader.send(Server.logs.one(log.id)).entries.size}")
      expect listed == register.logs.map(log => "{log.tag.text()} {log.ratings}")
    }
  })
}

test "each row goes to the log that has its tag, and none adds a log under a former one" (
  steps: TagSteps,
) with scenarios {
  set_time_limit(5m)
  play_tags(steps)
}

test "that holds as a tag passes from log to log, and comes back" with scenarios {
  (a1, b2, c3) =
    (Spelled { label: :a1 }, Spelled { label: :b2 }, Spelled { label: :c3, is_odd: true })
  odd_a1 = Spelled { ..a1, is_odd: true }
  play_tags([
    :retag(1, odd_a1),
    :import_file([(a1, :rated)]),
    :retag(1, b2),
    :import_file([(c3, :rated), (a1, :withdrawn), (odd_a1, :rated)]),
    :add(a1),
    :import_file([(a1, :rated)]),
    :retag(2, c3),
    :retire(2),
    :import_file([(b2, :rated), (odd_a1, :only_log)]),
    :retag(1, a1),
    :import_file([(a1, :rated), (c3, :rated)]),
    :import_file([(b2, :rated)]),
  ])
}
