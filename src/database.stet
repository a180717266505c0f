// The tables. Every statement in the program is checked against them.
import sql
import server/db
import server/db_rules
import server/idempotency_sql

pub type Migrations {}

// What each entry did to its batches, as tally.stet would have said, for histories that were saved
// before effects were. It's part of a step, so never edit it.
pub const old_effects: Sql = """
  with record as (
    select id, product_id, events,
      min(id) filter (where events -> 'list' -> -1 ->> 'kind' = 'fully_counted') over (
        partition by product_id order by id desc rows between unbounded preceding and 1 preceding)
        as next_full_check
    from entry),
  sighting as (
    select id, product_id, next_full_check, event ->> 'kind' as kind,
      (goods ->> 'date')::date as date, (goods ->> 'units')::bigint as units
    from record, jsonb_array_elements(events -> 'list') event,
      jsonb_array_elements(coalesce(event -> 'found', jsonb_build_array(event))) goods
    where event ->> 'kind' not in ('added', 'wasted')),
  ended as (
    select *, case
        when next_full_check < lead(id) over same_date or lead(id) over same_date is null
          then next_full_check
        when lead(units) over same_date = 0 then lead(id) over same_date
      end as confirmed_by
    from sighting window same_date as (partition by product_id, date order by id)),
  shown as (
    select *, lag(confirmed_by) over same_date as was_confirmed_by,
      lag(id) over same_date is null
        or (kind = 'delivered' and lag(confirmed_by) over same_date is not null) as has_begun,
      case kind when 'delivered' then units else 0 end as adds_delivered,
      case kind when 'returned' then units else 0 end as adds_returned
    from ended where units > 0 window same_date as (partition by product_id, date order by id)),
  numbered as (
    select *, count(*) filter (where has_begun) over (partition by product_id, date order by id) as batch
    from shown),
  tallied as (
    select *, sum(adds_delivered) over same_batch as delivered, sum(adds_returned) over same_batch as returned
    from numbered window same_batch as (partition by product_id, date, batch order by id))
  select id, date, has_begun, false, delivered - adds_delivered, returned - adds_returned,
    (select at from entry where entry.id = was_confirmed_by and not has_begun)
  from tallied where (has_begun or kind in ('delivered', 'returned'))
  union all
  select confirmed_by, date, false, true, delivered, returned, null
  from tallied where confirmed_by is not null
  """

// At startup the server runs any of these that it hasn't run before. To change a table, add a step
// at the end, and never edit one that has run.
pub Migrations is db.Schema {
  steps = [
    // Another app has another id, so neither starts on the other's database.
    db.app_id("6aaa1862789d28c9"),
    idempotency_sql.create_table,
    db.step(
      "create_account",
      """
        create table account (
          id bigserial primary key,
          name text not null,
          role text not null,
          token_hash bytea unique);
        insert into account (name, role) values ('admin', 'staff')
        """,
    ),
    db.step(
      "create_product",
      """
        create table product (
          id bigserial primary key,
          sku text not null unique,
          name text not null,
          aisle text not null,
          cost_cents bigint not null check (cost_cents >= 0),
          notice_days integer not null check (notice_days >= 0));
        create index product_by_aisle on product (aisle)
        """,
    ),
    db.step(
      "give_accounts_store_roles",
      """
        update account set role = 'manager' where role = 'staff';
        alter table account add is_closed boolean not null default false;
        alter table account add check (token_hash is null or not is_closed)
        """,
    ),
    db.step(
      "create_batch_and_entry",
      """
        alter table product add shelf jsonb not null default '\{}';
        create table batch (
          id bigserial primary key,
          product_id bigint not null references product,
          date date not null,
          delivered bigint not null default 0 check (delivered >= 0),
          confirmed_gone_at timestamptz);
        create index batch_by_date on batch (product_id, date, id);
        create unique index one_open_batch on batch (product_id, date)
          where confirmed_gone_at is null;
        create table entry (
          id bigserial primary key,
          product_id bigint not null references product,
          at timestamptz not null,
          account_id bigint not null references account,
          events jsonb not null,
          shelf jsonb not null);
        create index entry_by_product on entry (product_id, id)
        """,
    ),
    db.step(
      "create_receipt",
      "create table receipt (number text primary key, digest bytea not null)",
    ),
    db.step(
      "add_returns_and_checks",
      """
        alter table batch add returned bigint not null default 0 check (returned >= 0);
        alter table product add last_checked_at timestamptz
        """,
    ),
    db_rules.on_update(
      "gone_stays_gone_unless_returned",
      "batch",
      """
        old.confirmed_gone_at is null or new.returned > old.returned
          or (new.confirmed_gone_at is not null and new.delivered = old.delivered)
        """,
    ),
    db.step(
      "add_sales_to_entry",
      "alter table entry add sold_after bigint not null default 0 check (sold_after >= 0)",
    ),
    db.step(
      "summarize_shelf",
      """
        alter table product
          add first_date date,
          add needs_full_count boolean not null default false
        """,
    ),
    db.step(
      "create_assignment",
      """
        create table assignment (
          aisle text primary key,
          account_id bigint not null references account);
        create index assignment_by_account on assignment (account_id)
        """,
    ),
    // Otherwise an aisle would be on the list of someone who can't read it.
    db_rules.always(
      "aisle_has_an_employee",
      "assignment",
      """
        exists (
          select 1 from account
          where account.id = assignment.account_id and not is_closed and role <> 'till')
        """,
      message: "An aisle can't be given to a till or a closed account.",
    ),
    // Limits and lists come from the shelf, so it mustn't have a date whose batches are all gone.
    // As a db_rules step this would run for every sale, and double its time. These triggers skip a
    // write that leaves the dates alone, and rely on writers to hold the product's lock.
    db.step(
      "shelf_holds_only_open_batches",
      """
        create function require_open_batches() returns trigger language plpgsql as $$
        declare changed bigint;
        begin
          if tg_table_name = 'batch' then changed := old.product_id; else changed := new.id; end if;
          if exists (
            select (lot ->> 'date')::date
            from product, jsonb_array_elements(shelf -> 'lots') lot where id = changed
            except select date from batch where product_id = changed and confirmed_gone_at is null)
          then
            raise check_violation using constraint = 'shelf_holds_only_open_batches';
          end if;
          return null;
        end $$;
        create constraint trigger shelf_holds_only_open_batches after update on product
          initially deferred for each row
          when (jsonb_path_query_array(old.shelf, '$.lots[*].date')
            <> jsonb_path_query_array(new.shelf, '$.lots[*].date'))
          execute function require_open_batches();
        create constraint trigger shelf_holds_only_open_batches after update on batch
          initially deferred for each row
          when (old.confirmed_gone_at is null and new.confirmed_gone_at is not null)
          execute function require_open_batches()
        """,
    ),
    // These two stop a batch that's gone from coming back as a new row.
    db_rules.on_insert(
      "only_a_delivery_repeats_a_date",
      "batch",
      """
        new.delivered > 0 or not exists (
          select 1 from batch other
          where other.product_id = new.product_id and other.date = new.date and other.id <> new.id)
        """,
    ),
    db_rules.on_delete("batches_are_kept", "batch", "false"),
    // The check lists find products by these two columns.
    db.step(
      "summary_agrees_with_shelf",
      """
        alter table product
          add constraint flag_agrees_with_shelf check (
            needs_full_count = (shelf @> '\{"needs_full_count": true}')),
          add constraint no_date_is_before_first_date check (
            not jsonb_path_exists(
              shelf, '$.lots[*] ? ($first == null || @.date < $first)',
              jsonb_build_object('first', first_date)))
        """,
    ),
    // The admin's account can't be closed, so changing ADMIN_TOKEN has to end all access to it.
    db.step(
      "admin_has_no_stored_token",
      """
        update account set token_hash = null where id = 1;
        alter table account
          add constraint admin_has_no_stored_token check (id <> 1 or token_hash is null)
        """,
    ),
    db.step(
      "add_untracked_to_receipt",
      "alter table receipt add untracked bigint[] not null default '\{}'",
    ),
    // An older build would take sales off without saving their times.
    db.step(
      "create_sale",
      """
        create table sale (
          product_id bigint not null references product,
          at timestamptz not null,
          units bigint not null check (units >= 0));
        create index sale_by_time on sale (product_id, at);
        alter table product add sales_timed_from timestamptz not null default now()
        """,
    ).block_rollback(),
    // An entry that waited for a lock could be saved after a later one, which it then counted
    // after. Moving that one's time back puts the times in order, and leaves each late sale's place
    // alone.
    db.step(
      "add_received_at_to_entry",
      """
        alter table entry add received_at timestamptz not null default now();
        update entry set received_at = entry.at, at = ordered.at
        from (
          select id, min(at) over (partition by product_id order by id desc) as at from entry) ordered
        where ordered.id = entry.id
        """,
    ),
    // The last three columns are the batch as it was before the entry.
    db.step(
      "create_effect",
      """
        create table effect (
          entry_id bigint not null references entry,
          date date not null,
          has_begun boolean not null,
          has_confirmed_gone boolean not null,
          delivered bigint not null check (delivered >= 0),
          returned bigint not null check (returned >= 0),
          confirmed_gone_at timestamptz,
          primary key (entry_id, date));
        insert into effect {old_effects}
        """,
    ),
    // Entries with the same time are in order of `place`.
    db.step(
      "order_entries_by_time",
      """
        alter table entry add place bigint;
        update entry set place = id;
        alter table entry alter place set not null;
        drop index entry_by_product;
        create index entry_by_time on entry (product_id, at, place, id)
        """,
    ),
    // Sales have their own index, so that they needn't step over entries that were cancelled.
    db.step(
      "cancel_entries",
      """
        alter table entry
          add cancelled_at timestamptz,
          add cancelled_by bigint references account,
          add constraint cancelled_by_someone check ((cancelled_at is null) = (cancelled_by is null)),
          add constraint cancelled_holds_no_sales check (cancelled_at is null or sold_after = 0);
        create index standing_entry_by_time on entry (product_id, at, place) where cancelled_at is null
        """,
    ),
    db_rules.on_delete("entries_are_kept", "entry", "false"),
    // A change to the history can move goods into or out of a batch that's gone, split a batch,
    // join two that a return now links, or leave one with nothing. So these replace three earlier
    // rules.
    db_rules.drop("gone_stays_gone_unless_returned"),
    db_rules.on_update(
      "only_a_return_ends_gone",
      "batch",
      """
        old.confirmed_gone_at is null or new.confirmed_gone_at is not null
          or new.returned > old.returned
          or exists (
            select 1 from entry
            where entry.product_id = new.product_id and entry.at >= old.confirmed_gone_at
              and entry.cancelled_at is null and entry.events -> 'list' -> 0 ->> 'kind' = 'returned'
              and (entry.events -> 'list' -> 0 ->> 'date')::date = new.date)
        """,
    ),
    db_rules.drop("batches_are_kept"),
    db_rules.on_delete(
      "only_a_return_joins_a_gone_batch",
      "batch",
      """
        old.confirmed_gone_at is null or exists (
          select 1 from batch other
          where other.product_id = old.product_id and other.date = old.date and other.returned > 0)
        """,
    ),
    db.step(
      "shelf_holds_no_deleted_batch",
      """
        create constraint trigger shelf_holds_no_deleted_batch after delete on batch
          initially deferred for each row execute function require_open_batches()
        """,
    ),
    // A batch that was confirmed gone is kept, even once its deliveries have been cancelled.
    db_rules.drop("only_a_delivery_repeats_a_date"),
    db_rules.on_insert(
      "only_goods_reopen_a_date",
      "batch",
      """
        new.delivered > 0 or new.returned > 0 or new.confirmed_gone_at is not null or not exists (
          select 1 from batch other
          where other.product_id = new.product_id and other.date = new.date and other.id <> new.id)
        """,
    ),
    db.step(
      "correct_entries",
      """
        alter table entry add replaces bigint references entry;
        create unique index one_correction on entry (replaces) where replaces is not null
        """,
    ),
    // An older build would accept deliveries of a retired product.
    db.step("retire_products", "alter table product add retired_at timestamptz").block_rollback(),
    // Until the new column is analyzed, Postgres plans as if nearly every product were retired.
    db.step(
      "index_current_products",
      """
        create index current_product_by_sku on product (sku) where retired_at is null;
        create index current_product_by_aisle on product (aisle) where retired_at is null;
        analyze product (retired_at)
        """,
    ),
    db.step(
      "index_retired_products",
      "create index retired_product_by_aisle on product (aisle) where retired_at is not null",
    ),
  ]
}
