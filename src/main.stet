// An HTTP service where teams reserve load-testing capacity on shared targets, and their traffic
// generators lease it. Any number of copies can share the database. NOTES.md has the rules.

import cores
import keys
import settings
import system
import tasks
import server/config
import server/db { Db }
import server/http
import server/slots { Slots }
import ./access { Bearer, Role }
import ./accounts
import ./clock
import ./database
import ./ending
import ./leases
import ./locks
import ./queues { Tickets }
import ./reservations
import ./rules
import ./status
import ./stops
import ./targets
import ./teams

// A handler is one transaction. A new one can't send any of these statements until it's listed
// after `inside`, and then it has to prove the same rule.
claim before reservations.insert_reservation(_, _, target, new) inside reservations.book {
  rules.may_book(target, new)
}

claim before targets.save_ceiling(_, _, target, ceiling) inside targets.set_ceiling {
  rules.may_set_ceiling(target, ceiling)
}

claim before leases.insert_lease(
  _, target, holder, key, id, rate, expires_at,
) inside leases.take_lease {
  rules.may_lease(target, id, rate, expires_at) and rules.may_use_key(target, holder, key)
}

claim before leases.save_renewal(_, target, lease, renewed) inside leases.renew_lease {
  rules.may_renew(target, lease, renewed.expires_at) and rules.may_ramp(target, lease, renewed)
}

// However late a renewal arrives, it isn't saved over one with a higher number.
claim before leases.save_renewal(_, target, _, renewed) inside leases.renew_lease {
  last leases.read_lease(_, target, _) returned stored and stored.sequence <= renewed.sequence
}

claim before leases.save_release(_, target, lease) inside leases.release_lease {
  rules.may_release(target, lease)
}

claim before ending.mark_revoked(_, target, _) inside stops.order_stop,
    reservations.cancel,
    reservations.change {
  rules.may_revoke(target)
}

claim before stops.insert_stop(_, _, target, _, liftable_at) inside stops.order_stop {
  rules.may_stop(target, liftable_at)
}

claim before stops.save_lift(_, _, target, stop) inside stops.lift_stop {
  rules.may_lift(target, stop)
}

claim before reservations.save_cancellation(
  _, _, target, reservation, ends_at,
) inside reservations.cancel {
  rules.may_cancel(target, reservation, ends_at)
}

claim before reservations.save_change(
  _, planner, target, current, changed,
) inside reservations.change {
  rules.may_change(planner, target, current, changed)
}

// The time only goes with rows that can't have changed since, which takes a lock. A query's rows
// are from its snapshot, so it has to go by `clock.snapshot_time`.
claim before clock.now(_) inside locks.lock_target { locks.lock_row returned _ }

// Nothing else writes, so a route can't go round those rules.
claim never uses Db.write except [
  reservations.insert_reservation,
  reservations.save_change,
  reservations.save_cancellation,
  targets.save_ceiling,
  leases.insert_lease,
  leases.save_renewal,
  leases.save_release,
  ending.mark_expired,
  ending.mark_revoked,
  stops.insert_stop,
  stops.save_lift,
  targets.add_target,
  teams.add_team,
  accounts.add_account,
  accounts.replace_token,
  accounts.revoke_token,
]

fn add_routes(edit router: http.Router<Bearer>) {
  teams.add_routes(edit router)
  accounts.add_routes(edit router)
  targets.add_routes(edit router)
  reservations.add_routes(edit router)
  leases.add_routes(edit router)
  stops.add_routes(edit router)
  status.add_routes(edit router)
  router.health("/healthz", reaches_database)
}

// This takes no lock and begins no transaction, so a stuck or busy target can't hold it up.
fn reaches_database() -> Bool {
  _ = tasks.limit_waits(3s, () => db.one<Int>("select 1")) catch _ { return false }
  true
}

// HOSTS lists the names that the server answers to, and DATABASE_URL names the database.
pub fn main() {
  system.private_file_modes()  // so that this machine's other users can't read what it saves
  host = settings.host("HOST") else "127.0.0.1"
  port = settings.port("PORT") else 8080
  admin_token = Keys.get("ADMIN_TOKEN") else fail config.invalid("ADMIN_TOKEN", "it isn't set")
  if not keys.has_min_size(admin_token, 16) {
    fail config.invalid("ADMIN_TOKEN", "it's under 16 bytes, so it could be guessed")
  }

  http_config = http.Config { max_body: 65_536, staff_role: Int(Role.operator) }

  // Check the settings first, since a migration can't be undone.
  http_config.validate(host)

  // A target's writes take turns, by `locks.lock_target`. If they were serializable instead, an
  // emergency stop could keep losing its conflicts with the renewals that it's meant to end.
  var opened = db.open_from_settings(db.all_read_committed())
  opened.migrate<database.Migrations>()
  opened.lock_timeout = queues.lock_timeout

  with Slots = slots.SlotTable.new(), Tickets = queues.TicketOffice.new() {
    cores.each(config.core_count(port), _ => {
      with Db = opened {
        http.serve(
          host,
          port,
          http_config,
          request => access.sign_in(request, admin_token),
          http.json_errors,
          add_routes,
        )
      }
    })
  }
}
