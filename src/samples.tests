// Plain values for the tests that need no server.
import ./fields { Rate }
import ./leasing { Lease, Status }

pub fn at(seconds: Int) -> Moment { Moment.epoch() + 1s * seconds }

pub fn lease(status: Status, expires_at: Moment, id: Int = 1, rate: Rate = 1) -> Lease {
  Lease {
    id,
    reservation_id: 1,
    target_id: 1,
    team_id: 1,
    holder_id: 1,
    rate,
    status,
    expires_at,
    sequence: 0,
    original_rate: none,
  }
}
