// The tables, and the rules that the database enforces on them. The handlers refuse a request that
// would break a rule, so these only stop a bug, or a write by another program.
import server/db
import server/db_rules
import server/idempotency_sql

pub type Migrations {}

// At startup the server runs any of these that it hasn't run before. To change a table, add a step
// at the end, and never edit one that has run.
pub Migrations is db.Schema {
  steps = [
    db.app_id("732b283fe30ece27"),
    idempotency_sql.create_table,
    db.step(
      "create_team",
      "create table team (id bigserial primary key, name text not null unique)",
    ),
    db.step(
      "create_account",
      """
        create table account (
          id bigserial primary key,
          name text not null,
          role text not null check (role in ('generator', 'engineer', 'operator')),
          team_id bigint references team,
          token_hash bytea unique,
          constraint only_operators_have_no_team check ((role = 'operator') = (team_id is null)));
        insert into account (name, role) values ('admin', 'operator')
        """,
    ),
    db.step(
      "create_target",
      """
        create table target (
          id bigserial primary key,
          name text not null unique,
          ceiling bigint not null check (ceiling between 1 and 1000000000))
        """,
    ),
    db.step(
      "create_reservation",
      """
        create table reservation (
          id bigserial primary key,
          target_id bigint not null references target,
          team_id bigint not null references team,
          rate bigint not null check (rate between 1 and 1000000000),
          starts_at timestamptz not null,
          ends_at timestamptz not null check (ends_at >= starts_at));
        create index reservation_by_target on reservation (target_id, ends_at);
        create index reservation_by_team on reservation (team_id, id)
        """,
    ),
    // A running sum takes in all the changes at one instant together, so spans that only touch
    // don't count as overlapping.
    db_rules.on_insert(
      "booking_is_under_ceiling",
      "reservation",
      """
        not exists (
          select 1 from (
            select sum(change.amount) over (order by change.at) as total
            from reservation other, lateral (
              values (other.starts_at, other.rate), (other.ends_at, -other.rate)) change (at, amount)
            where other.target_id = new.target_id
              and other.ends_at > new.starts_at and other.starts_at < new.ends_at) totals
          where totals.total >= (select ceiling from target where id = new.target_id))
        """,
    ),
    db_rules.on_update(
      "reservation_only_shrinks",
      "reservation",
      """
        new.ends_at <= old.ends_at and (new.target_id, new.team_id, new.rate, new.starts_at)
          = (old.target_id, old.team_id, old.rate, old.starts_at)
        """,
    ),
    db_rules.on_update(
      "ceiling_is_over_bookings",
      "target",
      """
        new.ceiling >= old.ceiling or not exists (
          select 1 from (
            select sum(change.amount) over (order by change.at) as total
            from reservation other, lateral (
              values (other.starts_at, other.rate), (other.ends_at, -other.rate)) change (at, amount)
            where other.target_id = new.id and other.ends_at > statement_timestamp()) totals
          where totals.total >= new.ceiling)
        """,
    ),
    // A lease keeps its reservation's target and team, so that neither needs a join.
    db.step(
      "create_lease",
      """
        alter table reservation add unique (id, target_id, team_id);
        create table lease (
          id bigserial primary key,
          reservation_id bigint not null,
          target_id bigint not null,
          team_id bigint not null,
          holder_id bigint not null references account,
          rate bigint not null check (rate between 1 and 1000000000),
          status text not null default 'live'
            check (status in ('live', 'expired', 'released', 'revoked')),
          expires_at timestamptz not null,
          foreign key (reservation_id, target_id, team_id)
            references reservation (id, target_id, team_id));
        create index lease_by_reservation on lease (reservation_id, id);
        create index lease_by_team on lease (team_id, id);
        create index live_lease_by_target on lease (target_id, expires_at) where status = 'live'
        """,
    ),
    // Only an insert can raise a reservation's total, given the rule after this one.
    db_rules.on_insert(
      "leases_fit_reservation",
      "lease",
      """
        (select rate from reservation where id = new.reservation_id) >= (
          select coalesce(sum(other.rate), 0) from lease other
          where other.target_id = new.target_id and other.reservation_id = new.reservation_id
            and other.status = 'live')
        """,
    ),
    db_rules.on_update(
      "ended_lease_is_final",
      "lease",
      """
        old.status = 'live' and (new.reservation_id, new.holder_id, new.rate)
          = (old.reservation_id, old.holder_id, old.rate)
        """,
    ),
    db_rules.always(
      "lease_ends_with_reservation",
      "lease",
      """
        status <> 'live'
          or expires_at <= (select ends_at from reservation where id = lease.reservation_id)
        """,
    ),
    db.step(
      "create_emergency_stop",
      """
        create table emergency_stop (
          id bigserial primary key,
          target_id bigint not null references target,
          ordered_by bigint not null references account,
          ordered_at timestamptz not null,
          revoked_leases bigint not null,
          liftable_at timestamptz not null,
          lifted_by bigint references account,
          lifted_at timestamptz check (lifted_at >= liftable_at),
          check ((lifted_by is null) = (lifted_at is null)));
        create index stop_by_target on emergency_stop (target_id, id)
        """,
    ),
    db_rules.always(
      "stopped_target_has_no_lease",
      "target",
      """
        not exists (select 1 from emergency_stop where target_id = target.id and lifted_at is null)
          or not exists (select 1 from lease where target_id = target.id and status = 'live')
        """,
    ),
    db.step("add_reservation_canceled_at", "alter table reservation add canceled_at timestamptz"),
    db_rules.always(
      "canceled_booking_has_no_lease",
      "lease",
      """
        status <> 'live'
          or (select canceled_at from reservation where id = lease.reservation_id) is null
        """,
    ),
    db.step(
      "index_revoked_lease_by_target",
      """
        create index concurrently if not exists revoked_lease_by_target
          on lease (target_id, expires_at) where status = 'revoked'
        """,
    ),
    // The next four rules keep a lease's rate from being used again while its generator may be
    // sending.
    db_rules.on_update(
      "lease_is_not_cut_short",
      "lease",
      """
        new.expires_at >= old.expires_at
          and (new.status <> 'expired' or new.expires_at <= statement_timestamp())
        """,
    ),
    db_rules.on_delete(
      "held_lease_is_not_deleted",
      "lease",
      "old.status = 'released' or old.expires_at <= statement_timestamp()",
    ),
    // This asks more than leases_fit_reservation did, and takes its place, since each subquery on
    // leases adds half a second to a stop that revokes 20,000.
    db_rules.on_insert(
      "held_leases_fit_reservation",
      "lease",
      """
        (select rate from reservation where id = new.reservation_id) >= (
          select coalesce(sum(other.rate), 0) from lease other
          where other.target_id = new.target_id and other.reservation_id = new.reservation_id
            and (other.status = 'live'
              or (other.status = 'revoked' and other.expires_at > statement_timestamp())))
        """,
    ),
    db_rules.drop("leases_fit_reservation"),
    // This isn't an `always`, since earlier builds saved cancellations that break it.
    db_rules.on_update(
      "booking_outlasts_draining_leases",
      "reservation",
      """
        new.ends_at = old.ends_at or not exists (
          select 1 from lease
          where target_id = new.target_id and reservation_id = new.id
            and status = 'revoked' and expires_at > new.ends_at)
        """,
    ),
    // A lease is only live from its insert on, and a reservation's start never moves past one.
    db_rules.on_insert(
      "lease_waits_for_reservation",
      "lease",
      """
        new.status <> 'live'
          or (select starts_at from reservation where id = new.reservation_id) <= statement_timestamp()
        """,
    ),
    // This goes by when the transaction began, since a lease may lapse while its renewal is saved.
    db_rules.on_update(
      "lapsed_lease_is_not_renewed",
      "lease",
      "new.expires_at <= old.expires_at or (new.status = 'live' and old.expires_at > now())",
    ),
    // Nothing is deleted, so what's read under a target's lock needs an index that leaves finished
    // rows out. A reservation that was canceled before it began has no time, but may be years
    // ahead.
    db.step(
      "index_load_by_target",
      """
        create index concurrently if not exists load_by_target
          on reservation (target_id, ends_at) include (starts_at, rate) where starts_at < ends_at
        """,
    ),
    db.step(
      "index_uncanceled_reservation",
      """
        create index concurrently if not exists uncanceled_reservation
          on reservation (target_id, team_id, ends_at) where canceled_at is null
        """,
    ),
    db.step(
      "index_stop_in_force",
      """
        create index concurrently if not exists stop_in_force
          on emergency_stop (target_id, id) where lifted_at is null
        """,
    ),
    // The next three rules ask just what those that they replace did, in a way that can use those
    // indexes and the ones on held leases.
    db_rules.on_insert(
      "new_load_is_under_ceiling",
      "reservation",
      """
        not exists (
          select 1 from (
            select sum(change.amount) over (order by change.at) as total
            from reservation other, lateral (
              values (other.starts_at, other.rate), (other.ends_at, -other.rate)) change (at, amount)
            where other.target_id = new.target_id and other.starts_at < other.ends_at
              and other.ends_at > new.starts_at and other.starts_at < new.ends_at) totals
          where totals.total >= (select ceiling from target where id = new.target_id))
        """,
    ),
    db_rules.drop("booking_is_under_ceiling"),
    db_rules.on_update(
      "ceiling_is_over_loads",
      "target",
      """
        new.ceiling >= old.ceiling or not exists (
          select 1 from (
            select sum(change.amount) over (order by change.at) as total
            from reservation other, lateral (
              values (other.starts_at, other.rate), (other.ends_at, -other.rate)) change (at, amount)
            where other.target_id = new.id and other.starts_at < other.ends_at
              and other.ends_at > statement_timestamp()) totals
          where totals.total >= new.ceiling)
        """,
    ),
    db_rules.drop("ceiling_is_over_bookings"),
    db_rules.on_insert(
      "new_lease_fits_reservation",
      "lease",
      """
        (select rate from reservation where id = new.reservation_id) >= (
          select coalesce(sum(other.rate) filter (where other.reservation_id = new.reservation_id), 0)
          from lease other
          where other.target_id = new.target_id
            and (other.status = 'live'
              or (other.status = 'revoked' and other.expires_at > statement_timestamp())))
        """,
    ),
    db_rules.drop("held_leases_fit_reservation"),
    // The admin's token is a setting, and no route could revoke a stored one.
    db.step(
      "admin_has_no_stored_token",
      """
        update account set token_hash = null where id = 1;
        alter table account add constraint admin_has_no_stored_token check (id <> 1 or token_hash is null)
        """,
    ),
    db.step("add_lease_key_hash", "alter table lease add key_hash bytea"),
    // Requests for different targets share no lock, so only this stops them from using one key.
    db.step(
      "index_lease_by_key",
      """
        create unique index concurrently if not exists lease_by_key
          on lease (holder_id, key_hash) where key_hash is not null
        """,
    ),
    // No stored row has a hold, so there's nothing to validate.
    db.step(
      "add_reservation_hold",
      """
        alter table reservation add held_rate bigint, add held_until timestamptz,
          add constraint hold_is_within_reservation check (
            (held_rate is null) = (held_until is null) and held_rate between 1 and 1000000000
              and held_until > starts_at and held_until <= ends_at) not valid
        """,
    ),
    db.step(
      "index_hold_by_target",
      """
        create index concurrently if not exists hold_by_target
          on reservation (target_id, held_until) where held_until is not null
        """,
    ),
    // The next two rules ask what those that they replace did, and count holds too.
    db_rules.on_insert(
      "new_load_is_under_ceiling_with_holds",
      "reservation",
      """
        not exists (
          select 1 from (
            select sum(change.amount) over (order by change.at) as total
            from (
              select other.rate, other.starts_at, other.ends_at from reservation other
              where other.target_id = new.target_id and other.starts_at < other.ends_at
              union all
              select held.held_rate - held.rate, held.starts_at, held.held_until from reservation held
              where held.target_id = new.target_id and held.held_rate > held.rate
            ) load, lateral (
              values (load.starts_at, load.rate), (load.ends_at, -load.rate)) change (at, amount)
            where load.ends_at > new.starts_at and load.starts_at < new.ends_at) totals
          where totals.total >= (select ceiling from target where id = new.target_id))
        """,
    ),
    db_rules.drop("new_load_is_under_ceiling"),
    db_rules.on_update(
      "ceiling_is_over_loads_with_holds",
      "target",
      """
        new.ceiling >= old.ceiling or not exists (
          select 1 from (
            select sum(change.amount) over (order by change.at) as total
            from (
              select other.rate, other.starts_at, other.ends_at from reservation other
              where other.target_id = new.id and other.starts_at < other.ends_at
              union all
              select held.held_rate - held.rate, held.starts_at, held.held_until from reservation held
              where held.target_id = new.id and held.held_rate > held.rate
            ) load, lateral (
              values (load.starts_at, load.rate), (load.ends_at, -load.rate)) change (at, amount)
            where load.ends_at > statement_timestamp()) totals
          where totals.total >= new.ceiling)
        """,
    ),
    db_rules.drop("ceiling_is_over_loads"),
    // The next five rules take the place of reservation_only_shrinks.
    db_rules.on_update(
      "reservation_keeps_its_owner",
      "reservation",
      "(new.target_id, new.team_id) = (old.target_id, old.team_id)",
    ),
    // This goes by when the transaction began, since either end may pass while a change is saved.
    db_rules.on_update(
      "change_is_not_too_late",
      "reservation",
      """
        (new.starts_at = old.starts_at or (old.canceled_at is null and old.starts_at > now()))
          and ((new.rate = old.rate and new.ends_at <= old.ends_at)
            or (old.canceled_at is null and old.ends_at > now()))
        """,
    ),
    db_rules.on_update(
      "hold_keeps_the_old_rate",
      "reservation",
      """
        case when (new.held_rate, new.held_until) is not distinct from (old.held_rate, old.held_until)
            and new.rate >= old.rate then true
          when old.held_until > statement_timestamp() then false
          when new.held_until > statement_timestamp() then new.held_rate = old.rate
          else true end
        """,
    ),
    db_rules.on_update(
      "changed_load_is_under_ceiling",
      "reservation",
      """
        (new.rate <= old.rate and new.starts_at >= old.starts_at and new.ends_at <= old.ends_at)
          or not exists (
            select 1 from (
              select sum(change.amount) over (order by change.at) as total
              from (
                select other.rate, other.starts_at, other.ends_at from reservation other
                where other.target_id = new.target_id and other.starts_at < other.ends_at
                union all
                select held.held_rate - held.rate, held.starts_at, held.held_until from reservation held
                where held.target_id = new.target_id and held.held_rate > held.rate
              ) load, lateral (
                values (load.starts_at, load.rate), (load.ends_at, -load.rate)) change (at, amount)
              where load.ends_at > greatest(new.starts_at, statement_timestamp())
                and load.starts_at < new.ends_at) totals
            where totals.total >= (select ceiling from target where id = new.target_id))
        """,
    ),
    // A lower rate has to cover the live leases, and the draining ones that outlast its hold. A
    // later start covers none.
    db_rules.on_update(
      "change_leaves_room_for_leases",
      "reservation",
      """
        (new.rate >= old.rate and new.starts_at <= old.starts_at)
          or case when new.starts_at > old.starts_at then 0 else new.rate end >= (
            select coalesce(sum(other.rate) filter (where other.reservation_id = new.id), 0)
            from lease other
            where other.target_id = new.target_id
              and (other.status = 'live' or (other.status = 'revoked'
                and other.expires_at > greatest(new.held_until, statement_timestamp()))))
        """,
    ),
    db_rules.drop("reservation_only_shrinks"),
    // The next three rules ask what the three that they replace did. Those could read every lease
    // that a reservation has ever had, each time that it changed.
    db_rules.on_insert(
      "new_lease_ends_with_reservation",
      "lease",
      """
        new.status <> 'live' or (
          select canceled_at is null and ends_at >= new.expires_at
          from reservation where id = new.reservation_id)
        """,
    ),
    db_rules.on_update(
      "renewed_lease_ends_with_reservation",
      "lease",
      """
        new.status <> 'live' or (
          select canceled_at is null and ends_at >= new.expires_at
          from reservation where id = new.reservation_id)
        """,
    ),
    db_rules.on_update(
      "reservation_outlasts_its_leases",
      "reservation",
      """
        (new.ends_at, new.canceled_at) is not distinct from (old.ends_at, old.canceled_at) or 0 = (
          select count(*) filter (where other.reservation_id = new.id)
          from lease other
          where other.target_id = new.target_id and (
            (other.status = 'live' and (other.expires_at > new.ends_at or new.canceled_at is not null))
            or (other.status = 'revoked' and other.expires_at > new.ends_at and new.ends_at <> old.ends_at)))
        """,
    ),
    db_rules.drop("lease_ends_with_reservation"),
    db_rules.drop("canceled_booking_has_no_lease"),
    db_rules.drop("booking_outlasts_draining_leases"),
    // It's null until a lease is ramped, so stored leases need no filling in.
    db.step("add_lease_original_rate", "alter table lease add original_rate bigint"),
    // The next three rules take the place of ended_lease_is_final, which let no rate change.
    db_rules.on_update(
      "ended_lease_is_final_with_ramps",
      "lease",
      """
        old.status = 'live'
          and (new.reservation_id, new.holder_id, coalesce(new.original_rate, new.rate))
            = (old.reservation_id, old.holder_id, coalesce(old.original_rate, old.rate))
        """,
    ),
    // This goes by when the transaction began, since a lease may lapse while its renewal is saved.
    db_rules.on_update(
      "only_live_lease_is_ramped",
      "lease",
      "new.rate = old.rate or (new.status = 'live' and old.expires_at > now())",
    ),
    // This asks of a raised lease what new_lease_fits_reservation does of a new one. As one of
    // db_rules, it would run for every lease that a stop revokes, and slow that by a fifth. Its
    // lock waits for whoever else is changing the reservation or adding to its leases. It fails
    // with db_rules' code, which gives a 500, where a check's would blame the caller with a 400.
    db.step(
      "raised_lease_fits_reservation",
      """
        create function check_raised_lease() returns trigger language plpgsql as $$
        declare reserved bigint;
        begin
          select rate into reserved from reservation where id = new.reservation_id for update;
          if reserved < (
            select sum(other.rate) filter (where other.reservation_id = new.reservation_id)
            from lease other
            where other.target_id = new.target_id
              and (other.status = 'live'
                or (other.status = 'revoked' and other.expires_at > statement_timestamp())))
          then raise using errcode = '23R01', constraint = 'raised_lease_fits_reservation';
          end if;
          return null;
        end $$;
        create constraint trigger raised_lease_fits_reservation after update on lease
          deferrable initially deferred for each row when (new.rate > old.rate)
          execute function check_raised_lease()
        """,
    ),
    db_rules.drop("ended_lease_is_final"),
    // Every stored row gets 0, so there's nothing to validate.
    db.step(
      "add_lease_sequence",
      """
        alter table lease add sequence bigint not null default 0,
          add constraint sequence_is_in_range check (sequence between 0 and 9007199254740991) not valid
        """,
    ),
    db_rules.on_update("lease_sequence_never_falls", "lease", "new.sequence >= old.sequence"),
    // During a backup, Postgres keeps every version of a row, and a read passes each one that its
    // index can't rule out. db_rules takes turns by updating a row, so each renewal would pass all
    // the turns before it. Here a target's row gets a higher key at each turn, and its latest
    // version is the first that's found.
    //
    // No lease that's stored as live expires before `live_from`, which follows the clock unless a
    // lapsed lease holds it back. Searching from there leaves out the versions that were renewed.
    db.step(
      "create_target_turn",
      """
        create table target_turn (
          target_id bigint not null references target on delete cascade,
          turn bigint not null default 0,
          live_from timestamptz not null default '-infinity',
          primary key (target_id, turn));
        select set_config('search_path', quote_ident(current_schema()) || ', pg_temp', true);

        create function add_target_turn() returns trigger
          language plpgsql set search_path from current as $$
        begin
          insert into target_turn (target_id) values (new.id);
          return null;
        end $$;
        create trigger add_target_turn after insert on target
          for each row execute function add_target_turn();
        insert into target_turn (target_id) select id from target
        """,
    ),
    // This waits for whoever else is committing on the target, and fails if they have committed
    // since the caller's snapshot. It's given the expiry of a live lease that has been written.
    db.step(
      "create_take_turn",
      """
        create function take_turn(on_target bigint, expiry timestamptz) returns timestamptz
          language plpgsql as $$
        declare latest target_turn;
        begin
          loop
            select * into strict latest from target_turn
              where target_id = on_target order by turn desc limit 1;
            perform from target_turn where target_id = on_target and turn = latest.turn for update;
            exit when found;
          end loop;
          latest.live_from := least(expiry, statement_timestamp(), (
            select min(expires_at) from lease
            where target_id = on_target and status = 'live'
              and expires_at >= latest.live_from and expires_at < statement_timestamp()));
          update target_turn set turn = turn + 1, live_from = latest.live_from
            where target_id = on_target and turn = latest.turn;
          return latest.live_from;
        end $$
        """,
    ),
    // The next two steps ask just what the rules of the same names did, and take their place. A
    // lease that ends needs no turn, since that can't break any of them. A raise first waits for
    // whoever is changing the reservation or adding to its leases, who will need the turn to
    // commit.
    db.step(
      "check_lease_in_turn",
      """
        select set_config('search_path', quote_ident(current_schema()) || ', pg_temp', true);

        create function check_lease() returns trigger language plpgsql
          set search_path from current set enable_seqscan = off set jit = off as $$
        declare
          is_raised boolean := tg_op = 'UPDATE' and new.rate > old.rate;
          live_from timestamptz;
          booked reservation;
          broken text;
        begin
          if is_raised then perform from reservation where id = new.reservation_id for update; end if;
          live_from := take_turn(new.target_id, case when new.status = 'live' then new.expires_at end);
          select * into booked from reservation where id = new.reservation_id;

          if tg_op = 'UPDATE'
            and (booked.canceled_at is null and booked.ends_at >= new.expires_at) is not true
          then broken := 'renewed_lease_ends_with_reservation';
          elsif tg_op = 'INSERT' or is_raised then
            if (booked.rate >= (
              select coalesce(sum(rate) filter (where reservation_id = new.reservation_id), 0)
              from lease
              where target_id = new.target_id
                and ((status = 'live' and expires_at >= live_from)
                  or (status = 'revoked' and expires_at > statement_timestamp())))) is not true
            then broken := case when is_raised then 'raised' else 'new' end || '_lease_fits_reservation';
            end if;
          end if;

          if broken is not null then
            raise 'the transaction would break the rule %', broken
              using errcode = '23R01', constraint = broken;
          end if;
          return null;
        end $$;
        create constraint trigger check_new_lease after insert on lease
          deferrable initially deferred for each row execute function check_lease();
        create constraint trigger check_renewed_lease after update on lease
          deferrable initially deferred for each row when (new.status = 'live')
          execute function check_lease()
        """,
    ),
    db.step(
      "check_reservation_in_turn",
      """
        select set_config('search_path', quote_ident(current_schema()) || ', pg_temp', true);

        create function check_reservation() returns trigger language plpgsql
          set search_path from current set enable_seqscan = off set jit = off as $$
        declare broken text;
        begin
          perform take_turn(new.target_id, null);

          if (new.rate < old.rate or new.starts_at > old.starts_at)
            and (case when new.starts_at > old.starts_at then 0 else new.rate end) < (
              select coalesce(sum(rate) filter (where reservation_id = new.id), 0) from lease
              where target_id = new.target_id
                and (status = 'live' or (status = 'revoked'
                  and expires_at > greatest(new.held_until, statement_timestamp()))))
          then broken := 'change_leaves_room_for_leases';
          elsif (new.ends_at, new.canceled_at) is distinct from (old.ends_at, old.canceled_at)
            and 0 < (
              select count(*) filter (where reservation_id = new.id) from lease
              where target_id = new.target_id and (
                (status = 'live' and (expires_at > new.ends_at or new.canceled_at is not null))
                or (status = 'revoked' and expires_at > new.ends_at and new.ends_at <> old.ends_at)))
          then broken := 'reservation_outlasts_its_leases';
          end if;

          if broken is not null then
            raise 'the transaction would break the rule %', broken
              using errcode = '23R01', constraint = broken;
          end if;
          return null;
        end $$;
        create constraint trigger check_reservation after update on reservation
          deferrable initially deferred for each row execute function check_reservation()
        """,
    ),
    db.step(
      "drop_check_raised_lease",
      "drop trigger raised_lease_fits_reservation on lease; drop function check_raised_lease",
    ),
    db_rules.drop("new_lease_fits_reservation"),
    db_rules.drop("renewed_lease_ends_with_reservation"),
    db_rules.drop("change_leaves_room_for_leases"),
    db_rules.drop("reservation_outlasts_its_leases"),
    // Postgres doesn't count old versions when it plans, so it may sort all of them to find the
    // first, or read them all for a `min`. This does what it did, but has to follow an index.
    db.step(
      "take_turn_in_index_order",
      """
        create or replace function take_turn(on_target bigint, expiry timestamptz) returns timestamptz
          language plpgsql set enable_seqscan = off set enable_sort = off set jit = off as $$
        declare latest target_turn;
        begin
          loop
            select * into strict latest from target_turn
              where target_id = on_target order by turn desc limit 1;
            perform from target_turn where target_id = on_target and turn = latest.turn for update;
            exit when found;
          end loop;
          latest.live_from := least(expiry, statement_timestamp(), (
            select expires_at from lease
            where target_id = on_target and status = 'live'
              and expires_at >= latest.live_from and expires_at < statement_timestamp()
            order by expires_at limit 1));
          update target_turn set turn = turn + 1, live_from = latest.live_from
            where target_id = on_target and turn = latest.turn;
          return latest.live_from;
        end $$
        """,
    ),
  ]
}
