// The tables.
import server/db
import server/db_rules
import server/idempotency_sql
import server/members_sql
import server/session_sql

pub type Migrations {}

// At startup the server runs any of these that it hasn't run before. To change a table, add a step
// at the end, and never edit one that has run.
pub Migrations is db.Schema {
  steps = [
    // Another app has another id, so neither starts on the other's database.
    db.app_id("b68456a46b01f55b"),
    members_sql.create_table,
    session_sql.create_table,
    idempotency_sql.create_table,
    db.step(
      "create_reading",
      """
        create table reading (
          id bigserial primary key,
          measure text not null,
          minutes bigint check (minutes between 0 and 1440),
          value numeric(11, 2) not null check (value between 0 and 100000000),
          taken_at timestamptz not null,
          day date not null,
          shift text not null,
          shift_date date not null,
          recorder_id text not null references st_member,
          recorded_at timestamptz not null,
          check ((measure = 'settled_volume') = (minutes is not null)));
        create index reading_by_day on reading (day)
        """,
    ),
    db_rules.on_update("reading_is_never_altered", "reading", "false"),
    db_rules.on_delete("reading_is_never_deleted", "reading", "false"),
    db.step(
      "create_voiding",
      """
        create table voiding (
          reading_id bigint primary key references reading,
          reason text not null,
          voider_id text not null references st_member,
          voided_at timestamptz not null)
        """,
    ),
    db_rules.on_update("voiding_is_never_altered", "voiding", "false"),
    db_rules.on_delete("voiding_is_never_deleted", "voiding", "false"),
    db.step(
      "index_aeration_volumes",
      "create index aeration_volume_by_day on reading (day) where measure = 'aeration_volume'",
    ),
    db.step(
      "create_wasting_order",
      """
        create table wasting_order (
          id bigserial primary key,
          rate numeric(11, 2) not null check (rate between 0 and 100000000),
          issuer_id text not null references st_member,
          issued_at timestamptz not null,
          expires_at timestamptz not null check (expires_at > issued_at),
          day date not null,
          shift text not null,
          shift_date date not null);
        create index wasting_order_by_day on wasting_order (day);
        create index wasting_order_by_issue on wasting_order (issued_at, id)
        """,
    ),
    db_rules.on_update("order_is_never_altered", "wasting_order", "false"),
    db_rules.on_delete("order_is_never_deleted", "wasting_order", "false"),
    db.step(
      "create_early_expiry",
      """
        create table early_expiry (
          order_id bigint not null references wasting_order,
          expires_at timestamptz not null,
          primary key (order_id, expires_at))
        """,
    ),
    db_rules.on_update("early_expiry_is_never_altered", "early_expiry", "false"),
    db_rules.on_delete("early_expiry_is_never_deleted", "early_expiry", "false"),
    db.step(
      "create_target_age",
      """
        create table target_age (
          id bigserial primary key,
          days numeric(4, 1) not null check (days between 0.5 and 100),
          setter_id text not null references st_member,
          set_at timestamptz not null,
          day date not null,
          shift text not null,
          shift_date date not null);
        create index target_age_by_day on target_age (day)
        """,
    ),
    db_rules.on_update("target_is_never_altered", "target_age", "false"),
    db_rules.on_delete("target_is_never_deleted", "target_age", "false"),
    db.step(
      "add_advice_to_orders",
      """
        alter table wasting_order
          add column target_days numeric(4, 1) check (target_days between 0.5 and 100),
          add column suggested_rate numeric(11, 2) check (suggested_rate between 0 and 100000000)
        """,
    ),
    db.step(
      "add_hours_to_orders",
      """
        alter table wasting_order
          add column hours numeric(4, 2) check (hours between 0.25 and 12),
          add constraint order_ends_within_its_hours
            check (expires_at - issued_at <= hours * 3600 * interval '1 second')
        """,
    ),
    db.step(
      "mark_expiries_at_start",
      "alter table early_expiry add column is_at_start boolean not null default false",
    ),
    db.step(
      "add_turns",
      """
        alter table wasting_order
          add column run_id bigint, add column arrival_ticks bigint, add column arrived_by timestamptz;
        alter table target_age
          add column run_id bigint, add column arrival_ticks bigint, add column arrived_by timestamptz
        """,
    ),
    // Orders are found by their day or their id, so no query has a use for this.
    db.step("drop_orders_by_issue", "drop index concurrently if exists wasting_order_by_issue")
      .ignorable(),
  ]
}
