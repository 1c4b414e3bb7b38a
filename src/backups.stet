// Keeps generators' writes fast during a backup. Postgres then keeps every version of a row, and
// generators write all the time, so there come to be a great many versions of a few rows.
import sql
import server/db { Tx }
import ./access { Leases }
import ./locks { LockedTarget }

// How Postgres may plan a transaction's statements.
pub type QueryPlans = any_plan | indexes_only

// Postgres plans by the few current rows, and would scan or sort all of their versions. It would
// also take a statement that has to do either for a long one, and compile it.
pub fn limit_plans(edit tx: Tx, plans: QueryPlans) {
  if plans is :any_plan { return }

  _ = tx.one<Text>("""
    select set_config('enable_seqscan', 'off', true) || set_config('enable_sort', 'off', true)
      || set_config('jit', 'off', true)
    """)
}

// Returns the target's leases that expire from its `live_from` on, which includes all that are
// stored as live. A search for lapsed leases would otherwise pass every old version of them.
pub fn recent_leases_on(target: LockedTarget) -> sql.Writable<Leases, sql.Everyone> {
  access.leases_on(target).where("""
    expires_at >= (
      select target_turn.live_from from {access.turns()}
      where target_turn.target_id = {target.id} order by target_turn.turn desc limit 1)
    """)
}
