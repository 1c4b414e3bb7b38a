// History only: nothing that these steps made is in force. A later step dropped or replaced each
// one. They stay, unedited, because databases have run them, and a new one still does.
import server/db
import server/db_rules

// ## The ceiling

// Replaced by new_load_is_under_ceiling, which could use an index.
pub const booking_is_under_ceiling = db_rules.on_insert(
  "booking_is_under_ceiling",
  "reservation",
  """
    not exists (
      select 1 from (
        select sum(change.amount) over (order by change.at) as total
        from reservation other, lateral (
          values (other.starts_at, other.rate), (other.ends_at, -other.rate)) change (at, amount)
        where other.target_id = new.target_id
          and other.ends_at > new.starts_at and other.starts_at < new.ends_at) totals
      where totals.total >= (select ceiling from target where id = new.target_id))
    """,
)

// Replaced by current.new_load_is_under_ceiling_with_holds.
pub const new_load_is_under_ceiling = db_rules.on_insert(
  "new_load_is_under_ceiling",
  "reservation",
  """
    not exists (
      select 1 from (
        select sum(change.amount) over (order by change.at) as total
        from reservation other, lateral (
          values (other.starts_at, other.rate), (other.ends_at, -other.rate)) change (at, amount)
        where other.target_id = new.target_id and other.starts_at < other.ends_at
          and other.ends_at > new.starts_at and other.starts_at < new.ends_at) totals
      where totals.total >= (select ceiling from target where id = new.target_id))
    """,
)

// Replaced by ceiling_is_over_loads, which could use an index.
pub const ceiling_is_over_bookings = db_rules.on_update(
  "ceiling_is_over_bookings",
  "target",
  """
    new.ceiling >= old.ceiling or not exists (
      select 1 from (
        select sum(change.amount) over (order by change.at) as total
        from reservation other, lateral (
          values (other.starts_at, other.rate), (other.ends_at, -other.rate)) change (at, amount)
        where other.target_id = new.id and other.ends_at > statement_timestamp()) totals
      where totals.total >= new.ceiling)
    """,
)

// Replaced by current.ceiling_is_over_loads_with_holds.
pub const ceiling_is_over_loads = db_rules.on_update(
  "ceiling_is_over_loads",
  "target",
  """
    new.ceiling >= old.ceiling or not exists (
      select 1 from (
        select sum(change.amount) over (order by change.at) as total
        from reservation other, lateral (
          values (other.starts_at, other.rate), (other.ends_at, -other.rate)) change (at, amount)
        where other.target_id = new.id and other.starts_at < other.ends_at
          and other.ends_at > statement_timestamp()) totals
      where totals.total >= new.ceiling)
    """,
)

// ## Changing a reservation

// Replaced by several rules, once a reservation could be changed.
pub const reservation_only_shrinks = db_rules.on_update(
  "reservation_only_shrinks",
  "reservation",
  """
    new.ends_at <= old.ends_at and (new.target_id, new.team_id, new.rate, new.starts_at)
      = (old.target_id, old.team_id, old.rate, old.starts_at)
    """,
)

// Now checked by current.check_reservation_in_turn, under the same name.
pub const change_leaves_room_for_leases = db_rules.on_update(
  "change_leaves_room_for_leases",
  "reservation",
  """
    (new.rate >= old.rate and new.starts_at <= old.starts_at)
      or case when new.starts_at > old.starts_at then 0 else new.rate end >= (
        select coalesce(sum(other.rate) filter (where other.reservation_id = new.id), 0)
        from lease other
        where other.target_id = new.target_id
          and (other.status = 'live' or (other.status = 'revoked'
            and other.expires_at > greatest(new.held_until, statement_timestamp()))))
    """,
)

// ## Leases end with their reservation

// These three could read every lease that a reservation had ever had. They were replaced by
// current.new_lease_ends_with_reservation, and the two rules that follow them here.
pub const lease_ends_with_reservation = db_rules.always(
  "lease_ends_with_reservation",
  "lease",
  """
    status <> 'live'
      or expires_at <= (select ends_at from reservation where id = lease.reservation_id)
    """,
)

pub const canceled_booking_has_no_lease = db_rules.always(
  "canceled_booking_has_no_lease",
  "lease",
  """
    status <> 'live'
      or (select canceled_at from reservation where id = lease.reservation_id) is null
    """,
)

pub const booking_outlasts_draining_leases = db_rules.on_update(
  "booking_outlasts_draining_leases",
  "reservation",
  """
    new.ends_at = old.ends_at or not exists (
      select 1 from lease
      where target_id = new.target_id and reservation_id = new.id
        and status = 'revoked' and expires_at > new.ends_at)
    """,
)

// Now checked by current.check_lease_in_turn, under the same name.
pub const renewed_lease_ends_with_reservation = db_rules.on_update(
  "renewed_lease_ends_with_reservation",
  "lease",
  """
    new.status <> 'live' or (
      select canceled_at is null and ends_at >= new.expires_at
      from reservation where id = new.reservation_id)
    """,
)

// Now checked by current.check_reservation_in_turn, under the same name.
pub const reservation_outlasts_its_leases = db_rules.on_update(
  "reservation_outlasts_its_leases",
  "reservation",
  """
    (new.ends_at, new.canceled_at) is not distinct from (old.ends_at, old.canceled_at) or 0 = (
      select count(*) filter (where other.reservation_id = new.id)
      from lease other
      where other.target_id = new.target_id and (
        (other.status = 'live' and (other.expires_at > new.ends_at or new.canceled_at is not null))
        or (other.status = 'revoked' and other.expires_at > new.ends_at and new.ends_at <> old.ends_at)))
    """,
)

// ## Leases fit their reservation

// Replaced by held_leases_fit_reservation, which counted draining leases too.
pub const leases_fit_reservation = db_rules.on_insert(
  "leases_fit_reservation",
  "lease",
  """
    (select rate from reservation where id = new.reservation_id) >= (
      select coalesce(sum(other.rate), 0) from lease other
      where other.target_id = new.target_id and other.reservation_id = new.reservation_id
        and other.status = 'live')
    """,
)

// Replaced by new_lease_fits_reservation, which could use an index.
pub const held_leases_fit_reservation = db_rules.on_insert(
  "held_leases_fit_reservation",
  "lease",
  """
    (select rate from reservation where id = new.reservation_id) >= (
      select coalesce(sum(other.rate), 0) from lease other
      where other.target_id = new.target_id and other.reservation_id = new.reservation_id
        and (other.status = 'live'
          or (other.status = 'revoked' and other.expires_at > statement_timestamp())))
    """,
)

// These two are now checked by current.check_lease_in_turn, under the same names.
pub const new_lease_fits_reservation = db_rules.on_insert(
  "new_lease_fits_reservation",
  "lease",
  """
    (select rate from reservation where id = new.reservation_id) >= (
      select coalesce(sum(other.rate) filter (where other.reservation_id = new.reservation_id), 0)
      from lease other
      where other.target_id = new.target_id
        and (other.status = 'live'
          or (other.status = 'revoked' and other.expires_at > statement_timestamp())))
    """,
)

pub const raised_lease_fits_reservation = db.step(
  "raised_lease_fits_reservation",
  """
    create function check_raised_lease() returns trigger language plpgsql as $$
    declare reserved bigint;
    begin
      select rate into reserved from reservation where id = new.reservation_id for update;
      if reserved < (
        select sum(other.rate) filter (where other.reservation_id = new.reservation_id)
        from lease other
        where other.target_id = new.target_id
          and (other.status = 'live'
            or (other.status = 'revoked' and other.expires_at > statement_timestamp())))
      then raise using errcode = '23R01', constraint = 'raised_lease_fits_reservation';
      end if;
      return null;
    end $$;
    create constraint trigger raised_lease_fits_reservation after update on lease
      deferrable initially deferred for each row when (new.rate > old.rate)
      execute function check_raised_lease()
    """,
)

pub const drop_check_raised_lease = db.step(
  "drop_check_raised_lease",
  "drop trigger raised_lease_fits_reservation on lease; drop function check_raised_lease",
)

// ## Others

// Replaced by current.ended_lease_is_final_with_ramps, since this let no rate change.
pub const ended_lease_is_final = db_rules.on_update(
  "ended_lease_is_final",
  "lease",
  """
    old.status = 'live' and (new.reservation_id, new.holder_id, new.rate)
      = (old.reservation_id, old.holder_id, old.rate)
    """,
)

// Replaced by current.take_turn_in_index_order.
pub const create_take_turn = db.step(
  "create_take_turn",
  """
    create function take_turn(on_target bigint, expiry timestamptz) returns timestamptz
      language plpgsql as $$
    declare latest target_turn;
    begin
      loop
        select * into strict latest from target_turn
          where target_id = on_target order by turn desc limit 1;
        perform from target_turn where target_id = on_target and turn = latest.turn for update;
        exit when found;
      end loop;
      latest.live_from := least(expiry, statement_timestamp(), (
        select min(expires_at) from lease
        where target_id = on_target and status = 'live'
          and expires_at >= latest.live_from and expires_at < statement_timestamp()));
      update target_turn set turn = turn + 1, live_from = latest.live_from
        where target_id = on_target and turn = latest.turn;
      return latest.live_from;
    end $$
    """,
)
