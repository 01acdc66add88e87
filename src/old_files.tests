// A file can be older than the plot's names. These tests change them between imports, and compare
// what each file adds with a plain list, which is written from NOTES.md alone.
import calls { Edit, Seen }
import server/scenarios
import ./account { signed_in }
import ./download
import ./field { line_of, record }
import ./logs { add_log }
import ./main { play }
import ./people { invited }
import ./records { csv_file }

// There are few of each, so that they often meet.
type Worker = Int where 0 <= it <= 1
type LogId = Int where 1 <= it <= 2
type Class = Int where 1 <= it <= 2
type Name = ann | bo | cy

table Origin | cell: Str  | is_field: Bool {
  blind      | "blind"    | true
  sighted    | "sighted"  | true
  imported   | "imported" | false
  unmarked   | ""         | false
}

type CrewStep =
  | rate(Worker, LogId, Class)
  | withdraw(Worker, LogId)
  | rename(Worker, Name)
  | import_row(LogId, Class, Name, Origin, is_today: Bool)

type CrewSteps = List<CrewStep> where it.size <= 12

type Maker = in_field(Worker) | named(Name)

// A rating that was ever saved, whether or not it still counts.
data Saved { log_id: Int, class: Int, is_today: Bool, maker: Maker }

fn play_crew(steps: [CrewStep]) {
  play(() => {
    var names = [Name.ann, Name.bo], saved = List<Saved>(), downloads = List<Text>()
    (leader, crew) = (signed_in("leader"), names.map(name => invited(name.name)))
    for tag in ["A1", "A2"] { _ = add_log(leader, tag) }

    for step in steps {
      match step {
        :rate(worker, log_id, class) => {
          record(crew[worker].0, log_id, class)
          saved.push(Saved { log_id, class, is_today: true, maker: :in_field(worker) })
        }
        :withdraw(worker, log_id) => {
          client = crew[worker].0
          client.send(Server.field.withdraw(Seen.of(line_of(client, log_id))))
        }
        :rename(worker, name) => {
          if names.has(name) { continue }
          _ = leader.send(
            Server.people.rename(crew[worker].1, Edit.of(names[worker].name, name.name))
          )
          names[worker] = name
        }
        :import_row(log_id, class, name, origin, is_today) => {
          alike =
            saved.filter(it => (it.log_id, it.class, it.is_today) == (log_id, class, is_today))
          is_repeat = alike.any(it => match it.maker {
            :in_field(worker) => origin.is_field or names[worker] == name
            :named(observer) => observer == name
          })

          date = if is_today { "2027-03-01" } else { "2027-02-28" }
          row = "A{log_id},{date},{class},{name.name},{origin.cell}"
          file = csv_file("tag,date,class,observer,origin\n{row}")
          for call in [Server.records.preview(file), Server.records.import_file(file)] {
            added = leader.send(call)
            expect (added.ratings, added.repeats) == if is_repeat { (0, 1) } else { (1, 0) }
          }

          if not is_repeat {
            saved.push(Saved { log_id, class, is_today, maker: :named(name) })
          }
        }
      }

      // However old it is, the plot's own download has nothing new in it.
      downloads.push(leader.send(Server.download.everything()))
      for text in downloads {
        expect leader.send(Server.records.import_file(csv_file(text))).ratings == 0
      }
    }
  })
}

test "an import adds just the ratings that are new, whoever has been renamed" (steps: CrewSteps)
    with scenarios {
  set_time_limit(5m)
  play_crew(steps)
}

test "that holds as two people swap names, and correct and withdraw their ratings" with scenarios {
  play_crew([
    :rate(0, 1, 1),
    :rate(1, 1, 2),
    :rename(0, :cy),
    :rename(1, :ann),
    :rename(0, :bo),
    :rate(0, 1, 2),
    :withdraw(1, 1),
    :import_row(1, 1, :cy, :sighted, true),
    :import_row(1, 1, :cy, :blind, false),
    :import_row(2, 1, :cy, :blind, true),
    :import_row(2, 1, :ann, :blind, true),
    :import_row(1, 1, :cy, :imported, true),
    :import_row(1, 2, :cy, :unmarked, true),
  ])
}
