// The tables. Every statement in the program is checked against them when it's tested.
import server/db
import server/db_rules
import server/idempotency_sql

pub type Migrations {}

// At startup the server runs any of these that it hasn't run before. To change a table, add a step
// at the end, and never edit one that has run.
pub Migrations is db.Schema {
  steps = [
    // Another app has another id, so neither starts on the other's database. Only change it if you
    // copy this project to begin a new app.
    db.app_id("3418c7ad8d54a468"),
    idempotency_sql.create_table,
    db.step(
      "create_account",
      """
        create table account (
          id bigserial primary key,
          name text not null,
          role text not null,
          token_hash bytea unique);
        insert into account (name, role) values ('admin', 'admin')
        """,
    ),
    db.step(
      "create_gauge",
      """
        create table gauge (
          id bigserial primary key,
          name text not null,
          interval_minutes integer not null
            check (interval_minutes > 0 and 1440 % interval_minutes = 0));
        create unique index gauge_name on gauge (lower(name))
        """,
    ),
    db.step(
      "create_gauge_day",
      """
        create table gauge_day (
          gauge_id bigint not null references gauge,
          day date not null,
          tenths integer[] not null,
          primary key (gauge_id, day))
        """,
    ),
    db.step(
      "create_gauge_year",
      """
        create table gauge_year (
          gauge_id bigint not null references gauge,
          year integer not null,
          readings integer not null check (readings > 0),
          burst_starts integer[] not null,
          burst_tenths integer[] not null,
          check (cardinality(burst_starts) = cardinality(burst_tenths)),
          primary key (gauge_id, year))
        """,
    ),
    db.step(
      "create_road_and_culvert",
      """
        create table road (id bigserial primary key, name text not null);
        create unique index road_name on road (lower(name));
        create table culvert (
          id bigserial primary key,
          road_id bigint not null references road,
          gauge_id bigint not null references gauge,
          name text not null,
          capacity_m3s numeric(10, 3) not null check (capacity_m3s > 0),
          drainage_area_ha numeric(9, 2) not null check (drainage_area_ha > 0),
          runoff_fraction numeric(4, 3) not null check (runoff_fraction between 0 and 1),
          concentration_minutes bigint not null check (concentration_minutes >= 1),
          return_period_years bigint not null check (return_period_years >= 2));
        create unique index culvert_name on culvert (road_id, lower(name))
        """,
    ),
    db.step(
      "create_report",
      """
        create table report (
          id bigserial primary key,
          road_id bigint references road,
          findings text not null,
          created_by bigint not null references account,
          created_at timestamptz not null default now(),
          status text not null default 'pending'
            check (status in ('pending', 'approved', 'rejected')),
          reviewed_by bigint references account,
          reviewed_at timestamptz,
          comment text,
          constraint not_reviewed_by_author check (reviewed_by <> created_by),
          constraint review_is_signed check (
            (status = 'pending') = (reviewed_by is null)
            and (status = 'pending') = (reviewed_at is null)))
        """,
    ),
    db_rules.on_update(
      "findings_never_change",
      "report",
      """
        new.findings = old.findings and new.road_id is not distinct from old.road_id
        and new.created_by = old.created_by and new.created_at = old.created_at
        """,
    ),
    db_rules.on_update(
      "reviewed_once_by_a_reviewer",
      "report",
      """
        old.status = 'pending'
        and exists (select 1 from account where id = new.reviewed_by and role = 'reviewer')
        """,
    ),
    db_rules.on_delete("reports_are_kept", "report", "false"),
    // A build that doesn't know this column overlooks storms between gaps. So it may not start, and
    // if it's still serving, the check refuses its summaries. Rows that are already there keep
    // null.
    db.step(
      "add_gauge_year_burst_sizes",
      """
        alter table gauge_year
          add column burst_sizes integer[],
          add constraint bursts_have_sizes check (
            burst_sizes is not null and cardinality(burst_sizes) = cardinality(burst_starts))
            not valid
        """,
    ).block_rollback(),
    // It has no rows, and is only there to be locked (locks.stet).
    db.step("create_findings_lock", "create table findings_lock ()").ignorable(),
  ]
}

// Without this, a server that froze in a bulk transaction would keep its locks for good.
pub fn limit_idle_time(edit tx: db.Tx) {
  _ = tx.one<Text>("select set_config('idle_in_transaction_session_timeout', '1min', true)")
}
