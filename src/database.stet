// The tables.
import server/db
import server/idempotency_sql

pub type Migrations {}

// At startup the server runs any of these that it hasn't run before. To change a table, add a step
// at the end, and never edit one that has run.
pub Migrations is db.Schema {
  steps = [
    // Another app has another id, so neither starts on the other's database.
    db.app_id("ea0aaf778682104b"),
    idempotency_sql.create_table,
    db.step(
      "create_category",
      "create table category (id bigserial primary key, name text not null unique)",
    ),
    db.step(
      "create_store",
      """
        create table store (
          id bigserial primary key,
          name text not null,
          slots_per_page integer not null)
        """,
    ),
    db.step(
      "create_account",
      """
        create table account (
          id bigserial primary key,
          name text not null,
          role text not null,
          store_id bigint references store,
          token_hash bytea not null unique,
          check ((role = 'head_office') = (store_id is null)))
        """,
    ),
    db.step(
      "create_product",
      """
        create table product (
          id bigserial primary key,
          name text not null,
          code text not null unique,
          picture text,
          category_id bigint not null references category);
        create index product_by_category on product (category_id, id)
        """,
    ),
    db.step(
      "create_listing",
      """
        create table listing (
          store_id bigint not null references store,
          product_id bigint not null references product,
          primary key (store_id, product_id));
        create index listing_by_product on listing (product_id)
        """,
    ),
  ]
}
