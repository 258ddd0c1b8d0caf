// Who is calling, and which rows they may reach. A statement takes each table from one of these
// functions, and the library adds the owner's condition, so a handler can't forget it.

import error
import json { Json }
import keys
import sql { Row }
import server/auth
import server/db { Tx }
import server/http { SignedIn, Staff }
import server/owned
import server/row_ids { Id }
import server/tables
import server/verbs
import ./layout/pages { CategoryId, ProductId }

// ## Callers

// In order of rank, since the library knows a role by its number.
pub type Role = attendant | checkout | manager | head_office
pub Role is Json
pub Role is Row

const admin_id: Str = "admin"

data TokenOwner is Row { id: Int, role: Role }

// The admin's token is a setting. Every other is stored, as its hash.
pub fn sign_in(request: http.SignInRequest, admin_token: keys.Key) -> auth.SignIn<Text> {
  proof = auth.verify_key("ADMIN_TOKEN", request.bearer(), admin_token) catch e {
    return auth.key_unavailable(e)
  }

  if proof is not none {
    return auth.by_proof_lookup(proof, _ => :found(copy admin_id, Int(Role.head_office)))
  }

  auth.by_hash(request.bearer(), hash => {
    owner = Accounts.whole().find_by_token<TokenOwner>("token_hash", hash) else return :unknown
    :found("{owner.id}", Int(owner.role))
  })
}

pub type Accounts {}
Accounts is tables.Shared { name = "account" }

pub fn all_accounts(staff: Staff<Text>) -> sql.Rows<Accounts> {
  Accounts.whole().for_staff(staff).read_only()
}

// Returns the caller's store, or none at head office, and fails if their account has been removed.
// They signed in before the request's body arrived, and before any wait for a lock. So each type
// that lets a handler write calls this, once it has its locks.
fn confirm_account(edit tx: Tx, caller_id: Str) -> Int? {
  if caller_id == admin_id { return none }
  id = caller_id.to_int() else panic("only the admin has no account")
  tx.one<Int?>("select store_id from {Accounts.rows()} where id = {id}")
    else fail error.new(401, "That account has been removed.")
}

// Someone at head office, for a change that takes no lock.
pub check HeadOffice { staff: Staff<Text> }

pub HeadOffice is verbs.Caller<Text> {
  checks = ["head office"]

  fn admit(take by: Staff<Text>, _given: (), edit tx: Tx) -> HeadOffice {
    _ = confirm_account(edit tx, by.id)
    HeadOffice { staff: by }
  }
}

pub fn HeadOffice.accounts(self) -> sql.Writable<Accounts, sql.Everyone> {
  Accounts.whole().for_staff(@staff)
}

// The store in the path, for a caller who works there or at head office.
pub check VisibleStore { pub readonly id: Int, tenant: owned.TenantOf<StoreTenant> }

data InStore { store_id: Int }

pub VisibleStore is verbs.Caller<Text> {
  checks = ["own store"]

  fn admit(take by: SignedIn<Text>, given: InStore, edit tx: Tx) -> VisibleStore {
    open_store(edit tx, by, given.store_id)
  }
}

fn open_store(edit tx: Tx, caller: SignedIn<Text>, id: Int) -> VisibleStore {
  workplace = confirm_account(edit tx, caller.id)
  if caller.role < Int(Role.head_office) and workplace != id { fail error.not_found() }

  store = any_store(id)
  _ = error.found(tx.one<Int>("select id from {store.details()}"))
  store
}

fn any_store(id: Int) -> VisibleStore {
  VisibleStore { id, tenant: owned.any_tenant<StoreTenant>("{id}") }
}

// The manager of the store in the path, or someone at head office, for a read that takes no lock.
pub check ReadingManager { pub readonly store: VisibleStore }

pub ReadingManager is verbs.Caller<Text> {
  checks = ["own store"]
  role = Int(Role.manager)

  fn admit(take by: SignedIn<Text>, given: InStore, edit tx: Tx) -> ReadingManager {
    ReadingManager { store: open_store(edit tx, by, given.store_id) }
  }
}

// ## Locks
// The catalog and a store's own rows are written through these values, and making one takes its
// locks. So one store's changes take turns, and a change to the catalog has every store to itself.

const catalog_lock = 1

// A store that nobody else can change, with a catalog that nobody else can, until the commit.
pub check LockedStore { pub readonly visible: VisibleStore }

fn lock_store(edit tx: Tx, caller: SignedIn<Text>, id: Int) -> LockedStore {
  visible = open_store(edit tx, caller, id)
  _ = tx.one<Text>("select pg_advisory_xact_lock_shared({catalog_lock})::text")
  _ = tx.one<Int>("select id from {Stores.writable(visible.tenant)} for no key update")
  _ = confirm_account(edit tx, caller.id)
  LockedStore { visible }
}

// The manager of the store in the path, or someone at head office.
pub check Manager { pub readonly store: LockedStore }

pub Manager is verbs.Caller<Text> {
  checks = ["own store"]
  role = Int(Role.manager)

  fn admit(take by: SignedIn<Text>, given: InStore, edit tx: Tx) -> Manager {
    Manager { store: lock_store(edit tx, by, given.store_id) }
  }
}

// A checkout at the store in the path, or anyone who could be its Manager. Only those others may
// take a count back.
pub check Checkout { pub readonly store: LockedStore, pub readonly may_correct: Bool }

pub Checkout is verbs.Caller<Text> {
  checks = ["own store"]
  role = Int(Role.checkout)

  fn admit(take by: SignedIn<Text>, given: InStore, edit tx: Tx) -> Checkout {
    Checkout {
      store: lock_store(edit tx, by, given.store_id),
      may_correct: by.role >= Int(Role.manager),
    }
  }
}

// Someone at head office, who has waited for every other change to finish.
pub check CatalogEditor { staff: Staff<Text> }

pub CatalogEditor is verbs.Caller<Text> {
  checks = ["head office"]

  fn admit(take by: Staff<Text>, _given: (), edit tx: Tx) -> CatalogEditor {
    _ = tx.one<Text>("select pg_advisory_xact_lock({catalog_lock})::text")
    _ = confirm_account(edit tx, by.id)
    CatalogEditor { staff: by }
  }
}

pub fn CatalogEditor.find_store(self, edit tx: Tx, id: Int) -> LockedStore? {
  found = try tx.one<Int>("select id from {all_stores(@staff)} where id = {id}")
  LockedStore { visible: any_store(found) }
}

pub fn CatalogEditor.stores_selling(self, edit tx: Tx, product: ProductId) -> List<LockedStore> {
  listings = Listings.whole().for_staff(@staff)
  ids = tx.all<Int>(
    "select store_id from {listings} where product_id = {product} order by store_id"
  )
  ids.map(id => LockedStore { visible: any_store(id) })
}

// ## The catalog
// Anyone who is signed in may read it, and only head office may change it.

pub type Categories {}
pub data Category is Json, Row { id: Id<Categories>, name: Text }

Categories is tables.Unowned {
  name = "category"
  Public = Category
}

pub Categories is row_ids.Table {
  Key = Int
  fn column() -> row_ids.Column { Categories.whole().ids_in("id") }
}

pub fn categories() -> sql.Rows<Category> { Categories.readable() }

pub fn CatalogEditor.categories(self) -> sql.Writable<Categories, sql.Everyone> {
  Categories.whole().for_staff(@staff)
}

pub type Products {}

pub data Product is Json, Row {
  id: Id<Products>,
  name: Text,
  code: Text,
  picture: Text?,
  category_id: CategoryId,
}

Products is tables.Unowned {
  name = "product"
  Public = Product
}

pub Products is row_ids.Table {
  Key = Int
  fn column() -> row_ids.Column { Products.whole().ids_in("id") }
}

pub fn products() -> sql.Rows<Product> { Products.readable() }

pub fn CatalogEditor.products(self) -> sql.Writable<Products, sql.Everyone> {
  Products.whole().for_staff(@staff)
}

// The ids of merged products, each with the product that it now stands for.
pub type MergedProducts {}
pub data MergedProduct is Row { former_id: ProductId, survivor_id: ProductId }

MergedProducts is tables.Unowned {
  name = "merged_product"
  Public = MergedProduct
  outlives = ["former_id"]
}

pub fn merged_products() -> sql.Rows<MergedProduct> { MergedProducts.readable() }

pub fn CatalogEditor.merged_products(self) -> sql.Writable<MergedProducts, sql.Everyone> {
  MergedProducts.whole().for_staff(@staff)
}

// ## A store's own tables

pub type StoreTenant {}
pub StoreTenant is auth.TenantKind { name = "store" }

pub type Stores {}

Stores is tables.OfTenant {
  Tenant = StoreTenant
  name = "store"
  tenant_column = "id"
  outlives = ["next_page_id"]  // It's a counter, and names no page yet.
}

pub Stores is row_ids.Table {
  Key = Int
  fn column() -> row_ids.Column { Stores.whole().ids_in("id") }
}

pub fn all_stores(staff: Staff<Text>) -> sql.Rows<Stores> {
  Stores.whole().for_staff(staff).read_only()
}

pub fn HeadOffice.stores(self) -> sql.Writable<Stores, sql.Everyone> {
  Stores.whole().for_staff(@staff)
}

pub fn CatalogEditor.stores(self) -> sql.Writable<Stores, sql.Everyone> {
  Stores.whole().for_staff(@staff)
}

pub fn VisibleStore.details(self) -> sql.Rows<Stores> { Stores.readable(@tenant) }
pub fn LockedStore.details(self) -> sql.Writable<Stores> { Stores.writable(@visible.tenant) }

// A listing says that a product is in a store's range.
pub type Listings {}

Listings is tables.OfTenant {
  Tenant = StoreTenant
  name = "listing"
  tenant_column = "store_id"
}

pub fn VisibleStore.listings(self) -> sql.Rows<Listings> { Listings.readable(@tenant) }
pub fn LockedStore.listings(self) -> sql.Writable<Listings> { Listings.writable(@visible.tenant) }

pub type Pages {}

Pages is tables.OfTenant {
  Tenant = StoreTenant
  name = "page"
  tenant_column = "store_id"
}

pub fn VisibleStore.pages(self) -> sql.Rows<Pages> { Pages.readable(@tenant) }
pub fn LockedStore.pages(self) -> sql.Writable<Pages> { Pages.writable(@visible.tenant) }

pub fn CatalogEditor.pages(self) -> sql.Rows<Pages> { Pages.whole().for_staff(@staff).read_only() }

pub type Buttons {}

Buttons is tables.OfTenant {
  Tenant = StoreTenant
  name = "button"
  tenant_column = "store_id"
}

pub fn VisibleStore.buttons(self) -> sql.Rows<Buttons> { Buttons.readable(@tenant) }
pub fn LockedStore.buttons(self) -> sql.Writable<Buttons> { Buttons.writable(@visible.tenant) }

pub type SalesTotals {}

SalesTotals is tables.OfTenant {
  Tenant = StoreTenant
  name = "sales_total"
  tenant_column = "store_id"
}

pub fn VisibleStore.sales(self) -> sql.Rows<SalesTotals> { SalesTotals.readable(@tenant) }

pub fn LockedStore.sales(self) -> sql.Writable<SalesTotals> {
  SalesTotals.writable(@visible.tenant)
}

pub fn CatalogEditor.sales(self) -> sql.Writable<SalesTotals, sql.Everyone> {
  SalesTotals.whole().for_staff(@staff)
}

pub type SalesPeriods {}

SalesPeriods is tables.OfTenant {
  Tenant = StoreTenant
  name = "sales_period"
  tenant_column = "store_id"
}

pub fn VisibleStore.sales_periods(self) -> sql.Rows<SalesPeriods> { SalesPeriods.readable(@tenant) }

pub fn LockedStore.sales_periods(self) -> sql.Writable<SalesPeriods> {
  SalesPeriods.writable(@visible.tenant)
}

pub fn CatalogEditor.sales_periods(self) -> sql.Writable<SalesPeriods, sql.Everyone> {
  SalesPeriods.whole().for_staff(@staff)
}

pub type Moves {}

Moves is tables.OfTenant {
  Tenant = StoreTenant
  name = "button_move"
  tenant_column = "store_id"
  outlives = ["product_id", "category_id"]
}

pub fn VisibleStore.moves(self) -> sql.Rows<Moves> { Moves.readable(@tenant) }
pub fn LockedStore.moves(self) -> sql.Writable<Moves> { Moves.writable(@visible.tenant) }
