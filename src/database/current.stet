// Today's tables, each with its indexes, and the rules and triggers that guard it. The handlers
// refuse a request that would break a rule, so the rules only stop a bug, or another program's
// write.
//
// All of this is in force. Each constant is a step that has run, so never edit one.
// src/database.stet has their order, and says how to change the schema.
import server/db
import server/db_rules

// ## Teams and accounts

pub const create_team =
  db.step("create_team", "create table team (id bigserial primary key, name text not null unique)")

pub const create_account = db.step(
  "create_account",
  """
    create table account (
      id bigserial primary key,
      name text not null,
      role text not null check (role in ('generator', 'engineer', 'operator')),
      team_id bigint references team,
      token_hash bytea unique,
      constraint only_operators_have_no_team check ((role = 'operator') = (team_id is null)));
    insert into account (name, role) values ('admin', 'operator')
    """,
)

// The admin's token is a setting, and no route could revoke a stored one.
pub const admin_has_no_stored_token = db.step(
  "admin_has_no_stored_token",
  """
    update account set token_hash = null where id = 1;
    alter table account add constraint admin_has_no_stored_token check (id <> 1 or token_hash is null)
    """,
)

// ## Targets

pub const create_target = db.step(
  "create_target",
  """
    create table target (
      id bigserial primary key,
      name text not null unique,
      ceiling bigint not null check (ceiling between 1 and 1000000000))
    """,
)

// ## Reservations

pub const create_reservation = db.step(
  "create_reservation",
  """
    create table reservation (
      id bigserial primary key,
      target_id bigint not null references target,
      team_id bigint not null references team,
      rate bigint not null check (rate between 1 and 1000000000),
      starts_at timestamptz not null,
      ends_at timestamptz not null check (ends_at >= starts_at));
    create index reservation_by_target on reservation (target_id, ends_at);
    create index reservation_by_team on reservation (team_id, id)
    """,
)

pub const add_reservation_canceled_at =
  db.step("add_reservation_canceled_at", "alter table reservation add canceled_at timestamptz")

// No stored row had a hold, so there was nothing to validate.
pub const add_reservation_hold = db.step(
  "add_reservation_hold",
  """
    alter table reservation add held_rate bigint, add held_until timestamptz,
      add constraint hold_is_within_reservation check (
        (held_rate is null) = (held_until is null) and held_rate between 1 and 1000000000
          and held_until > starts_at and held_until <= ends_at) not valid
    """,
)

// Nothing is deleted, so what's read under a target's lock needs an index that leaves finished rows
// out. A reservation that was canceled before it began has no time, but may be years ahead.
pub const index_load_by_target = db.step(
  "index_load_by_target",
  """
    create index concurrently if not exists load_by_target
      on reservation (target_id, ends_at) include (starts_at, rate) where starts_at < ends_at
    """,
)

pub const index_uncanceled_reservation = db.step(
  "index_uncanceled_reservation",
  """
    create index concurrently if not exists uncanceled_reservation
      on reservation (target_id, team_id, ends_at) where canceled_at is null
    """,
)

pub const index_hold_by_target = db.step(
  "index_hold_by_target",
  """
    create index concurrently if not exists hold_by_target
      on reservation (target_id, held_until) where held_until is not null
    """,
)

// ## Rules on the ceiling

// A new reservation, a larger one or a lower ceiling leaves the total under the ceiling, counting
// holds. In each of these three rules, a running sum takes in all the changes at one instant
// together, so spans that only touch don't count as overlapping.
pub const new_load_is_under_ceiling_with_holds = db_rules.on_insert(
  "new_load_is_under_ceiling_with_holds",
  "reservation",
  """
    not exists (
      select 1 from (
        select sum(change.amount) over (order by change.at) as total
        from (
          select other.rate, other.starts_at, other.ends_at from reservation other
          where other.target_id = new.target_id and other.starts_at < other.ends_at
          union all
          select held.held_rate - held.rate, held.starts_at, held.held_until from reservation held
          where held.target_id = new.target_id and held.held_rate > held.rate
        ) load, lateral (
          values (load.starts_at, load.rate), (load.ends_at, -load.rate)) change (at, amount)
        where load.ends_at > new.starts_at and load.starts_at < new.ends_at) totals
      where totals.total >= (select ceiling from target where id = new.target_id))
    """,
)

pub const changed_load_is_under_ceiling = db_rules.on_update(
  "changed_load_is_under_ceiling",
  "reservation",
  """
    (new.rate <= old.rate and new.starts_at >= old.starts_at and new.ends_at <= old.ends_at)
      or not exists (
        select 1 from (
          select sum(change.amount) over (order by change.at) as total
          from (
            select other.rate, other.starts_at, other.ends_at from reservation other
            where other.target_id = new.target_id and other.starts_at < other.ends_at
            union all
            select held.held_rate - held.rate, held.starts_at, held.held_until from reservation held
            where held.target_id = new.target_id and held.held_rate > held.rate
          ) load, lateral (
            values (load.starts_at, load.rate), (load.ends_at, -load.rate)) change (at, amount)
          where load.ends_at > greatest(new.starts_at, statement_timestamp())
            and load.starts_at < new.ends_at) totals
        where totals.total >= (select ceiling from target where id = new.target_id))
    """,
)

pub const ceiling_is_over_loads_with_holds = db_rules.on_update(
  "ceiling_is_over_loads_with_holds",
  "target",
  """
    new.ceiling >= old.ceiling or not exists (
      select 1 from (
        select sum(change.amount) over (order by change.at) as total
        from (
          select other.rate, other.starts_at, other.ends_at from reservation other
          where other.target_id = new.id and other.starts_at < other.ends_at
          union all
          select held.held_rate - held.rate, held.starts_at, held.held_until from reservation held
          where held.target_id = new.id and held.held_rate > held.rate
        ) load, lateral (
          values (load.starts_at, load.rate), (load.ends_at, -load.rate)) change (at, amount)
        where load.ends_at > statement_timestamp()) totals
      where totals.total >= new.ceiling)
    """,
)

// ## Rules on changing a reservation

pub const reservation_keeps_its_owner = db_rules.on_update(
  "reservation_keeps_its_owner",
  "reservation",
  "(new.target_id, new.team_id) = (old.target_id, old.team_id)",
)

// This goes by when the transaction began, since either end may pass while a change is saved.
pub const change_is_not_too_late = db_rules.on_update(
  "change_is_not_too_late",
  "reservation",
  """
    (new.starts_at = old.starts_at or (old.canceled_at is null and old.starts_at > now()))
      and ((new.rate = old.rate and new.ends_at <= old.ends_at)
        or (old.canceled_at is null and old.ends_at > now()))
    """,
)

pub const hold_keeps_the_old_rate = db_rules.on_update(
  "hold_keeps_the_old_rate",
  "reservation",
  """
    case when (new.held_rate, new.held_until) is not distinct from (old.held_rate, old.held_until)
        and new.rate >= old.rate then true
      when old.held_until > statement_timestamp() then false
      when new.held_until > statement_timestamp() then new.held_rate = old.rate
      else true end
    """,
)

// This trigger checks two rules, in the target's turn (see Turns, below):
// - change_leaves_room_for_leases: a lower rate has to cover the live leases, and the draining ones
//   that outlast its hold. A later start covers none.
// - reservation_outlasts_its_leases: the end doesn't move to before a live or revoked lease's, and
//   a canceled reservation has no live lease.
pub const check_reservation_in_turn = db.step(
  "check_reservation_in_turn",
  """
    select set_config('search_path', quote_ident(current_schema()) || ', pg_temp', true);

    create function check_reservation() returns trigger language plpgsql
      set search_path from current set enable_seqscan = off set jit = off as $$
    declare broken text;
    begin
      perform take_turn(new.target_id, null);

      if (new.rate < old.rate or new.starts_at > old.starts_at)
        and (case when new.starts_at > old.starts_at then 0 else new.rate end) < (
          select coalesce(sum(rate) filter (where reservation_id = new.id), 0) from lease
          where target_id = new.target_id
            and (status = 'live' or (status = 'revoked'
              and expires_at > greatest(new.held_until, statement_timestamp()))))
      then broken := 'change_leaves_room_for_leases';
      elsif (new.ends_at, new.canceled_at) is distinct from (old.ends_at, old.canceled_at)
        and 0 < (
          select count(*) filter (where reservation_id = new.id) from lease
          where target_id = new.target_id and (
            (status = 'live' and (expires_at > new.ends_at or new.canceled_at is not null))
            or (status = 'revoked' and expires_at > new.ends_at and new.ends_at <> old.ends_at)))
      then broken := 'reservation_outlasts_its_leases';
      end if;

      if broken is not null then
        raise 'the transaction would break the rule %', broken
          using errcode = '23R01', constraint = broken;
      end if;
      return null;
    end $$;
    create constraint trigger check_reservation after update on reservation
      deferrable initially deferred for each row execute function check_reservation()
    """,
)

// ## Leases

// A lease keeps its reservation's target and team, so that neither needs a join.
pub const create_lease = db.step(
  "create_lease",
  """
    alter table reservation add unique (id, target_id, team_id);
    create table lease (
      id bigserial primary key,
      reservation_id bigint not null,
      target_id bigint not null,
      team_id bigint not null,
      holder_id bigint not null references account,
      rate bigint not null check (rate between 1 and 1000000000),
      status text not null default 'live'
        check (status in ('live', 'expired', 'released', 'revoked')),
      expires_at timestamptz not null,
      foreign key (reservation_id, target_id, team_id)
        references reservation (id, target_id, team_id));
    create index lease_by_reservation on lease (reservation_id, id);
    create index lease_by_team on lease (team_id, id);
    create index live_lease_by_target on lease (target_id, expires_at) where status = 'live'
    """,
)

pub const add_lease_key_hash = db.step("add_lease_key_hash", "alter table lease add key_hash bytea")

// It's null until a lease is ramped.
pub const add_lease_original_rate =
  db.step("add_lease_original_rate", "alter table lease add original_rate bigint")

// Every stored row got 0, so there was nothing to validate.
pub const add_lease_sequence = db.step(
  "add_lease_sequence",
  """
    alter table lease add sequence bigint not null default 0,
      add constraint sequence_is_in_range check (sequence between 0 and 9007199254740991) not valid
    """,
)

pub const index_revoked_lease_by_target = db.step(
  "index_revoked_lease_by_target",
  """
    create index concurrently if not exists revoked_lease_by_target
      on lease (target_id, expires_at) where status = 'revoked'
    """,
)

// Requests for different targets share no lock, so only this stops them from using one key.
pub const index_lease_by_key = db.step(
  "index_lease_by_key",
  """
    create unique index concurrently if not exists lease_by_key
      on lease (holder_id, key_hash) where key_hash is not null
    """,
)

// ## Rules on leases
// A lease is also guarded by check_reservation_in_turn, above, and stopped_target_has_no_lease,
// below.

// A lease is only live from its insert on, and a reservation's start never moves past one.
pub const lease_waits_for_reservation = db_rules.on_insert(
  "lease_waits_for_reservation",
  "lease",
  """
    new.status <> 'live'
      or (select starts_at from reservation where id = new.reservation_id) <= statement_timestamp()
    """,
)

pub const new_lease_ends_with_reservation = db_rules.on_insert(
  "new_lease_ends_with_reservation",
  "lease",
  """
    new.status <> 'live' or (
      select canceled_at is null and ends_at >= new.expires_at
      from reservation where id = new.reservation_id)
    """,
)

// These triggers check three rules, in the target's turn (see Turns, below):
// - new_lease_fits_reservation and raised_lease_fits_reservation: the leases that are stored as
//   live, and the draining ones, add up to no more than their reservation's rate.
// - renewed_lease_ends_with_reservation: a live lease's reservation isn't canceled, and doesn't end
//   before it.
//
// A lease that ends needs no turn, since that can't break any of them. A raise first waits for
// whoever is changing the reservation or adding to its leases, who will need the turn to commit.
// They fail with db_rules' code, which gives a 500, where a check's would blame the caller with a
// 400.
pub const check_lease_in_turn = db.step(
  "check_lease_in_turn",
  """
    select set_config('search_path', quote_ident(current_schema()) || ', pg_temp', true);

    create function check_lease() returns trigger language plpgsql
      set search_path from current set enable_seqscan = off set jit = off as $$
    declare
      is_raised boolean := tg_op = 'UPDATE' and new.rate > old.rate;
      live_from timestamptz;
      booked reservation;
      broken text;
    begin
      if is_raised then perform from reservation where id = new.reservation_id for update; end if;
      live_from := take_turn(new.target_id, case when new.status = 'live' then new.expires_at end);
      select * into booked from reservation where id = new.reservation_id;

      if tg_op = 'UPDATE'
        and (booked.canceled_at is null and booked.ends_at >= new.expires_at) is not true
      then broken := 'renewed_lease_ends_with_reservation';
      elsif tg_op = 'INSERT' or is_raised then
        if (booked.rate >= (
          select coalesce(sum(rate) filter (where reservation_id = new.reservation_id), 0)
          from lease
          where target_id = new.target_id
            and ((status = 'live' and expires_at >= live_from)
              or (status = 'revoked' and expires_at > statement_timestamp())))) is not true
        then broken := case when is_raised then 'raised' else 'new' end || '_lease_fits_reservation';
        end if;
      end if;

      if broken is not null then
        raise 'the transaction would break the rule %', broken
          using errcode = '23R01', constraint = broken;
      end if;
      return null;
    end $$;
    create constraint trigger check_new_lease after insert on lease
      deferrable initially deferred for each row execute function check_lease();
    create constraint trigger check_renewed_lease after update on lease
      deferrable initially deferred for each row when (new.status = 'live')
      execute function check_lease()
    """,
)

// A lease that has ended is never updated. A live one keeps its reservation, its holder and the
// rate that it was taken with.
pub const ended_lease_is_final_with_ramps = db_rules.on_update(
  "ended_lease_is_final_with_ramps",
  "lease",
  """
    old.status = 'live'
      and (new.reservation_id, new.holder_id, coalesce(new.original_rate, new.rate))
        = (old.reservation_id, old.holder_id, coalesce(old.original_rate, old.rate))
    """,
)

// This rule and the next go by when the transaction began, since a lease may lapse while its
// renewal is saved.
pub const lapsed_lease_is_not_renewed = db_rules.on_update(
  "lapsed_lease_is_not_renewed",
  "lease",
  "new.expires_at <= old.expires_at or (new.status = 'live' and old.expires_at > now())",
)

pub const only_live_lease_is_ramped = db_rules.on_update(
  "only_live_lease_is_ramped",
  "lease",
  "new.rate = old.rate or (new.status = 'live' and old.expires_at > now())",
)

pub const lease_sequence_never_falls =
  db_rules.on_update("lease_sequence_never_falls", "lease", "new.sequence >= old.sequence")

// This rule and the next keep a lease's rate from being used again while its generator may be
// sending.
pub const lease_is_not_cut_short = db_rules.on_update(
  "lease_is_not_cut_short",
  "lease",
  """
    new.expires_at >= old.expires_at
      and (new.status <> 'expired' or new.expires_at <= statement_timestamp())
    """,
)

// "Held" here means live or draining, and has nothing to do with a reservation's hold.
pub const held_lease_is_not_deleted = db_rules.on_delete(
  "held_lease_is_not_deleted",
  "lease",
  "old.status = 'released' or old.expires_at <= statement_timestamp()",
)

// ## Emergency stops

pub const create_emergency_stop = db.step(
  "create_emergency_stop",
  """
    create table emergency_stop (
      id bigserial primary key,
      target_id bigint not null references target,
      ordered_by bigint not null references account,
      ordered_at timestamptz not null,
      revoked_leases bigint not null,
      liftable_at timestamptz not null,
      lifted_by bigint references account,
      lifted_at timestamptz check (lifted_at >= liftable_at),
      check ((lifted_by is null) = (lifted_at is null)));
    create index stop_by_target on emergency_stop (target_id, id)
    """,
)

pub const index_stop_in_force = db.step(
  "index_stop_in_force",
  """
    create index concurrently if not exists stop_in_force
      on emergency_stop (target_id, id) where lifted_at is null
    """,
)

pub const stopped_target_has_no_lease = db_rules.always(
  "stopped_target_has_no_lease",
  "target",
  """
    not exists (select 1 from emergency_stop where target_id = target.id and lifted_at is null)
      or not exists (select 1 from lease where target_id = target.id and status = 'live')
    """,
)

// ## Turns

// The triggers on a target's leases and reservations take turns to check them.
//
// During a backup, Postgres keeps every version of a row, and a read passes each one that its index
// can't rule out. db_rules takes turns by updating a row, so each renewal would pass all the turns
// before it. Here a target's row gets a higher key at each turn, and its latest version is the
// first that's found.
//
// No lease that's stored as live expires before `live_from`, which follows the clock unless a
// lapsed lease holds it back. Searching from there leaves out the versions that were renewed.
pub const create_target_turn = db.step(
  "create_target_turn",
  """
    create table target_turn (
      target_id bigint not null references target on delete cascade,
      turn bigint not null default 0,
      live_from timestamptz not null default '-infinity',
      primary key (target_id, turn));
    select set_config('search_path', quote_ident(current_schema()) || ', pg_temp', true);

    create function add_target_turn() returns trigger
      language plpgsql set search_path from current as $$
    begin
      insert into target_turn (target_id) values (new.id);
      return null;
    end $$;
    create trigger add_target_turn after insert on target
      for each row execute function add_target_turn();
    insert into target_turn (target_id) select id from target
    """,
)

// `take_turn` waits for whoever else is committing on the target, and fails if they have committed
// since the caller's snapshot. It's given the expiry of a live lease that has been written.
//
// Postgres doesn't count old versions when it plans, so it might sort all of them to find the
// first, or read them all for a `min`. The settings make it follow an index.
pub const take_turn_in_index_order = db.step(
  "take_turn_in_index_order",
  """
    create or replace function take_turn(on_target bigint, expiry timestamptz) returns timestamptz
      language plpgsql set enable_seqscan = off set enable_sort = off set jit = off as $$
    declare latest target_turn;
    begin
      loop
        select * into strict latest from target_turn
          where target_id = on_target order by turn desc limit 1;
        perform from target_turn where target_id = on_target and turn = latest.turn for update;
        exit when found;
      end loop;
      latest.live_from := least(expiry, statement_timestamp(), (
        select expires_at from lease
        where target_id = on_target and status = 'live'
          and expires_at >= latest.live_from and expires_at < statement_timestamp()
        order by expires_at limit 1));
      update target_turn set turn = turn + 1, live_from = latest.live_from
        where target_id = on_target and turn = latest.turn;
      return latest.live_from;
    end $$
    """,
)
