// The order in which the database was built. To see what it's like today, read
// src/database/current.stet. The steps in src/database/retired.stet are only history.
import server/db
import server/db_rules
import server/idempotency_sql
import ./database/current
import ./database/retired

pub type Migrations {}

// At startup the server runs any of these that it hasn't run before, so never edit, remove or
// reorder one. To change the schema, write a step in current.stet, and list it at the end. If it
// drops or replaces all that an earlier step made, move that step to retired.stet.
pub Migrations is db.Schema {
  steps = [
    // The first release.
    db.app_id("732b283fe30ece27"),
    idempotency_sql.create_table,
    current.create_team,
    current.create_account,
    current.create_target,
    current.create_reservation,
    retired.booking_is_under_ceiling,
    retired.reservation_only_shrinks,
    retired.ceiling_is_over_bookings,
    current.create_lease,
    retired.leases_fit_reservation,
    retired.ended_lease_is_final,
    retired.lease_ends_with_reservation,
    current.create_emergency_stop,
    current.stopped_target_has_no_lease,
    current.add_reservation_canceled_at,
    retired.canceled_booking_has_no_lease,

    // Draining leases hold their rate.
    current.index_revoked_lease_by_target,
    current.lease_is_not_cut_short,
    current.held_lease_is_not_deleted,
    retired.held_leases_fit_reservation,
    db_rules.drop("leases_fit_reservation"),
    retired.booking_outlasts_draining_leases,
    current.lease_waits_for_reservation,
    current.lapsed_lease_is_not_renewed,

    // Writes read no finished rows.
    current.index_load_by_target,
    current.index_uncanceled_reservation,
    current.index_stop_in_force,
    retired.new_load_is_under_ceiling,
    db_rules.drop("booking_is_under_ceiling"),
    retired.ceiling_is_over_loads,
    db_rules.drop("ceiling_is_over_bookings"),
    retired.new_lease_fits_reservation,
    db_rules.drop("held_leases_fit_reservation"),

    // Tokens, and leases' idempotency keys.
    current.admin_has_no_stored_token,
    current.add_lease_key_hash,
    current.index_lease_by_key,

    // Changes and holds.
    current.add_reservation_hold,
    current.index_hold_by_target,
    current.new_load_is_under_ceiling_with_holds,
    db_rules.drop("new_load_is_under_ceiling"),
    current.ceiling_is_over_loads_with_holds,
    db_rules.drop("ceiling_is_over_loads"),
    current.reservation_keeps_its_owner,
    current.change_is_not_too_late,
    current.hold_keeps_the_old_rate,
    current.changed_load_is_under_ceiling,
    retired.change_leaves_room_for_leases,
    db_rules.drop("reservation_only_shrinks"),
    current.new_lease_ends_with_reservation,
    retired.renewed_lease_ends_with_reservation,
    retired.reservation_outlasts_its_leases,
    db_rules.drop("lease_ends_with_reservation"),
    db_rules.drop("canceled_booking_has_no_lease"),
    db_rules.drop("booking_outlasts_draining_leases"),

    // Ramps.
    current.add_lease_original_rate,
    current.ended_lease_is_final_with_ramps,
    current.only_live_lease_is_ramped,
    retired.raised_lease_fits_reservation,
    db_rules.drop("ended_lease_is_final"),

    // Numbered renewals.
    current.add_lease_sequence,
    current.lease_sequence_never_falls,

    // Turns that a backup doesn't slow.
    current.create_target_turn,
    retired.create_take_turn,
    current.check_lease_in_turn,
    current.check_reservation_in_turn,
    retired.drop_check_raised_lease,
    db_rules.drop("new_lease_fits_reservation"),
    db_rules.drop("renewed_lease_ends_with_reservation"),
    db_rules.drop("change_leaves_room_for_leases"),
    db_rules.drop("reservation_outlasts_its_leases"),

    // Turns follow an index.
    current.take_turn_in_index_order,
  ]
}
