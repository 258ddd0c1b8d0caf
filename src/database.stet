// The tables.
import server/db
import server/idempotency_sql

pub type Migrations {}

// At startup the server runs any of these that it hasn't run before. To change a table, add a step
// at the end, and never edit one that has run.
pub Migrations is db.Schema {
  steps = [
    // Another app has another id, so neither starts on the other's database.
    db.app_id("ea0aaf778682104b"),
    idempotency_sql.create_table,
    db.step(
      "create_category",
      "create table category (id bigserial primary key, name text not null unique)",
    ),
    db.step(
      "create_store",
      """
        create table store (
          id bigserial primary key,
          name text not null,
          slots_per_page integer not null)
        """,
    ),
    db.step(
      "create_account",
      """
        create table account (
          id bigserial primary key,
          name text not null,
          role text not null,
          store_id bigint references store,
          token_hash bytea not null unique,
          check ((role = 'head_office') = (store_id is null)))
        """,
    ),
    db.step(
      "create_product",
      """
        create table product (
          id bigserial primary key,
          name text not null,
          code text not null unique,
          picture text,
          category_id bigint not null references category);
        create index product_by_category on product (category_id, id)
        """,
    ),
    db.step(
      "create_listing",
      """
        create table listing (
          store_id bigint not null references store,
          product_id bigint not null references product,
          primary key (store_id, product_id));
        create index listing_by_product on listing (product_id)
        """,
    ),
    // Listings and buttons refer to each other, so neither can be committed without the other.
    db.step(
      "create_menu",
      """
        alter table store
          add revision bigint not null default 0,
          add next_page_id bigint not null default 1;
        create table page (
          store_id bigint not null references store,
          id bigint not null,
          category_id bigint references category,
          primary key (store_id, id));
        create index page_by_category on page (category_id);
        create table button (
          store_id bigint not null,
          page_id bigint not null,
          slot integer not null check (slot >= 0),
          product_id bigint,
          category_id bigint references category,
          is_pinned boolean not null,
          primary key (store_id, page_id, slot),
          unique (store_id, product_id),
          unique (category_id, store_id),
          foreign key (store_id, page_id) references page,
          foreign key (store_id, product_id) references listing deferrable initially deferred,
          check (product_id is null or category_id is null),
          check (product_id is not null or not is_pinned));
        alter table listing add foreign key (store_id, product_id)
          references button (store_id, product_id) deferrable initially deferred
        """,
    ),
    db.step(
      "create_sales_total",
      """
        create table sales_total (
          store_id bigint not null references store,
          product_id bigint not null references product on delete cascade,
          sold bigint not null check (sold >= 0),
          primary key (store_id, product_id));
        create index sales_total_by_product on sales_total (product_id)
        """,
    ),
    db.step(
      "create_button_move",
      """
        create table button_move (
          store_id bigint not null references store,
          revision bigint not null,
          position integer not null,
          moved_at timestamptz not null,
          kind text not null,
          label text not null,
          product_id bigint,
          category_id bigint,
          was_at jsonb,
          now_at jsonb,
          primary key (store_id, revision, position))
        """,
    ),
    db.step(
      "create_merged_product",
      """
        create table merged_product (
          former_id bigint primary key,
          survivor_id bigint not null references product on delete cascade);
        create index merged_product_by_survivor on merged_product (survivor_id)
        """,
    ),
    // paces.stet explains these rows.
    db.step(
      "create_sales_period",
      """
        create table sales_period (
          store_id bigint not null references store,
          first_day integer not null check (first_day % 28 = 0),
          product_id bigint not null references product on delete cascade,
          is_dated boolean not null,
          sold_so_far bigint[] not null check (cardinality(sold_so_far) = 28),
          primary key (store_id, first_day, product_id, is_dated));
        create index sales_period_by_product on sales_period (product_id)
        """,
    ),
    db.step(
      "count_old_totals_as_sold_today",
      """
        insert into sales_period (store_id, first_day, product_id, is_dated, sold_so_far)
        select store_id, today - today % 28, product_id, false,
          array_fill(0::bigint, array[today % 28]) || array_fill(sold, array[28 - today % 28])
        from sales_total, (select (now() at time zone 'UTC')::date - date '1970-01-01' as today) clock
        where sold > 0
        """,
    ),
  ]
}
