import keys
import server/scenarios { Reply }
import ./helpers { add_target, order_stop, reserve_now, staffed_team, with_server }

with scenarios
with Keys, keys.KeyChecks = helpers.server_keys()

fn ids(page: Reply) -> List<Int> {
  List.filled_by(page.int_at("items.size"), index => page.int_at("items.{index}.id"))
}

test "reservations are listed in pages from the oldest, and stops from the newest" {
  with_server(() => {
    (team, target) = (staffed_team("search"), add_target("staging", 1000))
    for _ in 0..3 { _ = (reserve_now(team, target, 100), order_stop(target)) }

    for (path, order) in [("/reservations", [1, 2, 3]), ("/targets/1/stops", [3, 2, 1])] {
      first = team.engineer.get("{path}?limit=2")
      last = team.engineer.get("{path}?limit=2&after={first.text_at("next")}")
      expect ids(first) == order[..2] and ids(last) == order[2..]
      expect not last.contains("next")

      for query in ["limit=0", "limit=101", "after=zz"] {
        expect team.engineer.get("{path}?{query}").status() == 400
      }
    }
  })
}
