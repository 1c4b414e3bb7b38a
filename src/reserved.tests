// A proof takes the rows that a statement reads on trust, so this tries every kind of overlap.
import keys
import server/scenarios
import server/test_db
import ./scenes/helpers { add_target, add_team, execute, hour, with_server }

with scenarios
with Keys, keys.KeyChecks = helpers.server_keys()

test "a span's loads are all those on its target that share an instant with it" {
  with_server(() => {
    _ = (add_team("search"), add_team("ads"))
    _ = (add_target("staging", 1000), add_target("other", 1000))
    instants = [hour(10), hour(10) + 1us, hour(10) + 2us, hour(10) + 3us]
    var all = List<Load>()
    for starts_at in instants {
      for ends_at in instants.filter(instant => instant >= starts_at) {
        rate = all.size + 1
        all.push(Load { rate, starts_at, ends_at })

        // A canceled reservation counts for as long as it has left.
        canceled_at: Moment? = if rate % 3 == 0 { hour(9) } else { none }
        execute("""
          insert into reservation (target_id, team_id, rate, starts_at, ends_at, canceled_at)
          select id, {1 + rate % 2}, {rate}, {starts_at}, {ends_at}, {canceled_at} from target
          """)
      }
    }

    with db.Pool = db.new_pool(), db.Db = test_db.of_scene() {
      for from in instants {
        for until in instants.filter(instant => instant > from) {
          found = db.transaction(
            tx => all_loads_under_lock(edit tx, locks.lock_target(edit tx, 1), from, until)
          )
          expect found.sorted_by(load => load.rate)
            == all.filter(load => max(load.starts_at, from) < min(load.ends_at, until))
        }
      }
    }
  })
}

test "a reservation counts as the greater of its rate and its held rate, until its hold runs out" {
  with_server(() => {
    _ = (add_team("search"), add_target("staging", 1000), add_target("other", 1000))
    execute("""
      insert into reservation (target_id, team_id, rate, starts_at, ends_at, held_rate, held_until)
      select id, 1, rate, {hour(10)}, {hour(12)}, 20, {hour(11)}
      from target, unnest(array[1, 20, 300]) rate
      """)

    totals = [(hour(10) - 1us, 0), (hour(10), 340), (hour(11) - 1us, 340), (hour(11), 321)]
    with db.Pool = db.new_pool(), db.Db = test_db.of_scene() {
      for (instant, total) in totals {
        found = db.transaction(tx => all_loads(edit tx, 1, instant, instant + 1us))
        expect found.sum(load => load.rate) == total
      }
    }
  })
}
