// A load balancer sends stops to whichever copies say that they're healthy.
import keys
import server/scenarios { PeerResponse, anonymous, set_peer, wait }
import ./helpers { add_target, order_stop, with_server }

with scenarios
with Keys, keys.KeyChecks = helpers.server_keys()

type Link = up | down | stalled | dropping
type Links = List<Link> where it.size <= 4

table response_on(link: Link) -> PeerResponse {
  :up       => :ok
  :down     => :down
  :stalled  => :stall
  :dropping => :drop
}

test "15 s after the database comes or goes, a copy is healthy just if it can save a stop" (
  links: Links,
) {
  set_time_limit(120s)
  with_server(() => {
    target = add_target("staging", 1000)
    for link in links {
      set_peer("sql", response_on(link))
      wait(15s)
      health = anonymous().get("/healthz").status()
      expect health == if order_stop(target).status() == 201 { 200 } else { 503 }
      expect (health == 200) == (link is :up)
    }
  })
}
