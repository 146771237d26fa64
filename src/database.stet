// The tables. Every statement in the program is checked against them.
import server/db
import server/db_rules
import server/idempotency_sql

pub type Migrations {}

// At startup the server runs any of these that it hasn't run before. To change a table, add a step
// at the end, and never edit one that has run.
pub Migrations is db.Schema {
  steps = [
    db.app_id("5eaa61e101e47ab6"),
    idempotency_sql.create_table,
    db.step(
      "create_account",
      """
        create table account (
          id bigserial primary key,
          name text not null,
          role text not null check (role in ('driver', 'lead')),
          token_hash bytea unique);
        insert into account (name, role) values ('admin', 'lead')
        """,
    ),
    db.step(
      "create_terms",
      """
        create table terms (
          is_only_row boolean primary key default true check (is_only_row),
          price numeric(7, 2) not null,
          cost numeric(7, 2) not null,
          stale_value numeric(7, 2) not null,
          packs_per_batch integer not null,
          max_batches integer not null)
        """,
    ),
    db.step(
      "create_shop",
      """
        create table shop (
          id bigserial primary key,
          name text not null,
          driver_id bigint not null references account,
          position integer not null,
          opens time not null,
          closes time not null check (opens < closes),
          first_guess integer not null,
          monday integer not null,
          tuesday integer not null,
          wednesday integer not null,
          thursday integer not null,
          friday integer not null,
          saturday integer not null,
          sunday integer not null,
          closed_on text[] not null,
          is_active boolean not null)
        """,
    ),
    db.step(
      "create_plan",
      """
        create table plan (
          day date primary key,
          price numeric(7, 2) not null,
          cost numeric(7, 2) not null,
          stale_value numeric(7, 2) not null,
          packs_per_batch integer not null,
          max_batches integer not null,
          packs_wanted integer not null,
          batches integer not null);
        create table trip (
          day date not null references plan on delete cascade,
          driver_id bigint not null references account,
          primary key (day, driver_id));
        create table stop (
          day date not null,
          shop_id bigint not null references shop,
          driver_id bigint not null,
          position integer not null,
          opens time not null,
          closes time not null,
          standing integer not null,
          planned integer not null,
          primary key (day, shop_id),
          foreign key (day, driver_id) references trip on delete cascade);
        create index stop_by_trip on stop (day, driver_id)
        """,
    ),
    db.step("add_load", "alter table trip add loaded integer"),
    db_rules.on_delete("loaded_trip_stays", "trip", "old.loaded is null"),
    db_rules.on_update(
      "loaded_sheet_is_final",
      "stop",
      """
        new.planned = old.planned or not exists (
          select 1 from trip
          where trip.day = new.day and trip.driver_id = new.driver_id and trip.loaded is not null)
        """,
    ),
    db.step(
      "add_visits",
      """
        alter table stop
          add dropped integer check (dropped >= 0),
          add returned integer,
          add ran_out_at time,
          add constraint returns_were_dropped
            check (returned is null or dropped is not null and returned between 0 and dropped),
          add constraint ran_out_with_nothing_left
            check (ran_out_at is null or returned is not distinct from 0)
        """,
    ),
    db.step("add_production", "alter table plan add produced integer"),
    db.step(
      "create_loss",
      """
        create table loss (
          id bigserial primary key,
          day date not null,
          driver_id bigint not null,
          packs integer not null check (packs > 0),
          reason text not null,
          foreign key (day, driver_id) references trip);
        create index loss_by_trip on loss (day, driver_id)
        """,
    ),
    db.step(
      "add_check_in",
      "alter table trip add counted integer check (counted is null or loaded is not null)",
    ),
    db_rules.on_update(
      "settled_stop_is_final",
      "stop",
      """
        not exists (
          select 1 from trip
          where trip.day = old.day and trip.driver_id = old.driver_id and trip.counted is not null)
        """,
    ),
    db_rules.on_insert(
      "settled_trip_gains_no_loss",
      "loss",
      """
        not exists (
          select 1 from trip
          where trip.day = new.day and trip.driver_id = new.driver_id and trip.counted is not null)
        """,
    ),
    db_rules.on_delete(
      "settled_loss_stays",
      "loss",
      """
        not exists (
          select 1 from trip
          where trip.day = old.day and trip.driver_id = old.driver_id and trip.counted is not null)
        """,
    ),
    db_rules.on_update("loss_is_never_edited", "loss", "false"),
    // Finds a shop's latest days with returns on a weekday, without reading the rest of its record.
    db.step(
      "index_days_with_returns",
      """
        create index concurrently if not exists stop_with_returns
          on stop (shop_id, extract(isodow from day), day) where returned > 0
        """,
    ),
    db_rules.always(
      "sheets_fit_what_was_made",
      "plan",
      """
        (select coalesce(sum(planned), 0) from stop where stop.day = plan.day)
          <= coalesce(produced, batches * packs_per_batch)
        """,
    ),
    db_rules.always(
      "load_is_its_sheet",
      "trip",
      """
        loaded is null or loaded = (
          select coalesce(sum(planned), 0) from stop
          where stop.day = trip.day and stop.driver_id = trip.driver_id)
        """,
    ),
    db_rules.on_update(
      "count_is_final",
      "trip",
      "old.counted is null or new.counted is null or new.counted = old.counted",
    ),
    db_rules.on_update("price_is_final", "plan", "new.price = old.price"),
    // A loss's id is random from here on, so the counter that gave it only says which came first.
    db.step(
      "add_loss_order",
      """
        alter table loss add entered bigint;
        alter table loss alter entered set default nextval('loss_id_seq')
        """,
    ),
    // A stop keeps its shop's name from here on. Earlier stops are too many to fill in, and those
    // that are settled can't be updated, so each shop keeps the name that they showed.
    db.step("add_stop_name", "alter table stop add shop_name text"),
    db.step(
      "add_shop_former_name",
      "alter table shop add former_name text; update shop set former_name = name",
    ),
    db_rules.on_update(
      "stop_keeps_its_details",
      "stop",
      """
        new.shop_id = old.shop_id and new.shop_name is not distinct from old.shop_name
          and new.position = old.position and new.opens = old.opens and new.closes = old.closes
          and new.standing = old.standing
        """,
    ),
    db.step(
      "admin_has_no_stored_token",
      """
        update account set token_hash = null where id = 1;
        alter table account
          add constraint admin_has_no_stored_token check (id <> 1 or token_hash is null)
        """,
    ),
    // Finds a shop's sold-out days on a weekday, since its latest day with returns.
    db.step(
      "index_sold_out_days",
      """
        create index concurrently if not exists stop_sold_out
          on stop (shop_id, extract(isodow from day), day) where returned = 0
        """,
    ),
    db.step(
      "create_marks",
      """
        create table holiday (
          day date primary key,
          percent integer not null);
        create table mark (
          day date not null,
          shop_id bigint not null references shop,
          is_closed boolean not null,
          ordered integer not null,
          percent integer,
          primary key (day, shop_id))
        """,
    ),
    // Finds a shop's marked days on a weekday.
    db.step(
      "index_marks_by_shop",
      "create index mark_by_shop on mark (shop_id, extract(isodow from day), day)",
    ),
    // The defaults are an ordinary day's, so no stored stop is rewritten.
    db.step(
      "add_stop_occasion",
      """
        alter table stop
          add is_closed boolean not null default false,
          add ordered integer not null default 0,
          add percent integer not null default 100
        """,
    ),
    db_rules.on_update(
      "stop_keeps_its_occasion",
      "stop",
      "new.is_closed = old.is_closed and new.ordered = old.ordered and new.percent = old.percent",
    ),
    db.step(
      "add_plan_marks",
      "alter table plan add marks jsonb not null default '\{\"shops\":[]}'",
    ),
    // load_is_its_sheet would miss a stop with no packs, or two equal stops that trade vans.
    db_rules.on_update(
      "loaded_van_keeps_its_stops",
      "stop",
      """
        new.driver_id = old.driver_id or not exists (
          select 1 from trip
          where trip.day = new.day and trip.driver_id in (old.driver_id, new.driver_id)
            and trip.loaded is not null)
        """,
    ),
  ]
}
