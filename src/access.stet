// Who is calling, and which rows they may reach. A statement takes each table from a method of its
// caller, so a handler can't forget whose rows they are.

import error
import json { Json }
import keys
import sql { Row }
import server/auth
import server/db { Tx }
import server/http { SignedIn }
import server/owned
import server/row
import server/row_ids
import server/tables
import server/verbs
import ./language { Language }
import ./line

// ## Signing in

pub type Role = admin | writer | reviewer | agency
pub Role is Json
pub Role is Row

// The first migration adds this account.
pub const admin_id = 1

// What a request signed in with. The first admin's has no hash, and nor does that account.
pub type Credential { pub readonly account_id: Int, token_hash: List<u8>? }

fn Credential.account_name(self) -> Text { "{@account_id}" }

data TokenOwner is Row { id: Int }

// The first admin's token is a setting. Every other is stored, as its hash. Roles have no order of
// rank, so the library is told none, and each kind of caller below tests the account's own.
pub fn sign_in(request: http.SignInRequest, admin_token: keys.Key) -> auth.SignIn<Credential> {
  proof = auth.verify_key("ADMIN_TOKEN", request.bearer(), admin_token) catch e {
    return auth.key_unavailable(e)
  }

  if proof is not none {
    first_admin = Credential { account_id: admin_id, token_hash: none }
    return auth.by_proof_lookup_with_id(proof, _ => :found(first_admin, 0), Credential.account_name)
  }

  auth.by_hash_with_id(request.bearer(), hash => find_credential(hash), Credential.account_name)
}

fn find_credential(hash: [u8; 32]) -> auth.LookupResult<Credential> {
  owner = Accounts.whole().find_by_token<TokenOwner>("token_hash", hash) else return :unknown
  :found(Credential { account_id: owner.id, token_hash: copy hash[..] }, 0)
}

// ## Callers
// A route that only reads takes a Viewer. One that writes takes the caller for its role, and only
// those reach a table that can be written.

data Profile is Row {
  id: Int,
  token_hash: List<u8>?,
  role: Role,
  agency_id: Int?,
  languages: List<Language>,
}

// The token may have been revoked or replaced since `sign_in` looked it up.
fn profile_of(edit tx: Tx, by: SignedIn<Credential>) -> Profile {
  claim if succeeds { result.token_hash == by.id.token_hash }

  profile = row.required(tx.find<Profile>(Accounts.rows(), by.id.account_id))
  if profile.token_hash != by.id.token_hash { fail error.new(401, code: "token_revoked") }
  profile
}

// The service has one documentation team, and this is only for its lock.
type Team {}
Team is auth.TenantKind { name = "team" }

// Every write holds one lock until it commits, across all copies of the server, so what it has read
// stays true. Prices depend on all the orders in a language, and one edit reaches every language,
// so finer locks would gain little, and a serializable edit could be run again and again.
fn admit_to_write(edit tx: Tx, by: SignedIn<Credential>, roles: [Role]) -> Profile {
  claim if succeeds { Tx.lock returned _ and roles.has(result.role) }

  // A write goes by its account as it is once its turn has come.
  claim before profile_of(_, _) { Tx.lock returned _ }
  claim if succeeds { profile_of returned result }

  // A caller is also admitted ahead of a large body, in a snapshot, where `for update` would fail.
  tx.lock(owned.any_tenant<Team>("team"))
  profile = profile_of(edit tx, by)
  if not roles.has(profile.role) { fail error.forbidden() }
  profile
}

pub check Viewer { profile: Profile }

pub Viewer is verbs.Caller<Credential> {
  checks = ["account"]

  fn admit(take by: SignedIn<Credential>, _: (), edit tx: Tx) -> Viewer {
    Viewer { profile: profile_of(edit tx, by) }
  }
}

fn Viewer.must_be(self, roles: [Role]) {
  if not roles.has(@profile.role) { fail error.forbidden() }
}

pub check Admin {}

pub Admin is verbs.Caller<Credential> {
  checks = ["admin"]

  fn admit(take by: SignedIn<Credential>, _: (), edit tx: Tx) -> Admin {
    claim if succeeds {
      any admit_to_write(_, _, _) returned own { own.role is :admin }
    }

    _ = admit_to_write(edit tx, by, [:admin])
    Admin {}
  }
}

// An admin may do all that a writer does.
pub check Writer {}

pub Writer is verbs.Caller<Credential> {
  checks = ["admin or writer"]

  fn admit(take by: SignedIn<Credential>, _: (), edit tx: Tx) -> Writer {
    claim if succeeds {
      any admit_to_write(_, _, _) returned own { own.role is :admin | :writer }
    }

    _ = admit_to_write(edit tx, by, [:admin, :writer])
    Writer {}
  }
}

// Someone who works for an agency.
pub check Agent { pub agency_id: Int }

pub Agent is verbs.Caller<Credential> {
  checks = ["agency"]

  fn admit(take by: SignedIn<Credential>, _: (), edit tx: Tx) -> Agent {
    claim if succeeds {
      any admit_to_write(_, _, _) returned own {
        own.role is :agency and own.agency_id == result.agency_id
      }
    }

    profile = admit_to_write(edit tx, by, [:agency])
    Agent { agency_id: profile.agency_id else panic("a constraint gives that role an agency") }
  }
}

pub check Reviewer { pub id: Int, languages: List<Language> }

pub Reviewer is verbs.Caller<Credential> {
  checks = ["reviewer"]

  fn admit(take by: SignedIn<Credential>, _: (), edit tx: Tx) -> Reviewer {
    claim if succeeds {
      any admit_to_write(_, _, _) returned own {
        own.role is :reviewer and own.id == result.id and own.languages == result.languages
      }
    }

    profile = admit_to_write(edit tx, by, [:reviewer])
    Reviewer { id: profile.id, languages: profile.languages }
  }
}

// `turns.change` takes any of these, and has to know the account before the caller is admitted.
pub trait WritingCaller: verbs.Caller<Credential> { account_id(by: Self.By) -> Int }

pub Admin is WritingCaller {
  fn account_id(by: SignedIn<Credential>) -> Int { by.id.account_id }
}

pub Writer is WritingCaller {
  fn account_id(by: SignedIn<Credential>) -> Int { by.id.account_id }
}

pub Agent is WritingCaller {
  fn account_id(by: SignedIn<Credential>) -> Int { by.id.account_id }
}

pub Reviewer is WritingCaller {
  fn account_id(by: SignedIn<Credential>) -> Int { by.id.account_id }
}

// ## Tables

pub type Accounts {}
Accounts is tables.Shared { name = "account" }

pub type Agencies {}
Agencies is tables.Shared { name = "agency" }

// This allows an `Id<Agencies>`. A change that replies with a row's text needs one, so that the
// reply isn't repeated after the row has been deleted.
pub Agencies is row_ids.Table {
  Key = Int
  fn column() -> row_ids.Column { Agencies.whole().ids_in("id") }
}

pub type RateCards {}
RateCards is tables.Shared { name = "rate_card" }

pub type Manuals {}
Manuals is tables.Shared { name = "manual" }

pub Manuals is row_ids.Table {
  Key = Int
  fn column() -> row_ids.Column { Manuals.whole().ids_in("id") }
}

pub type Wordings {}

Wordings is tables.Shared {
  name = "wording"
  fixed = ["hash", "text", "words"]
}

pub type Passages {}
Passages is tables.Shared { name = "passage" }

pub type Orders {}

Orders is tables.Shared {
  name = "translation_order"
  fixed = ["manual_id", "language", "agency_id", "line_total", "reuse"]
}

pub Orders is row_ids.Table {
  Key = Int
  fn column() -> row_ids.Column { Orders.whole().ids_in("id") }
}

pub type Lines {}

Lines is tables.Shared {
  name = "line"
  fixed = ["order_id", "key", "wording_id", "context", "reused_from", "saving", "inherited_rank"]
}

pub type Deliveries {}
Deliveries is tables.Shared { name = "delivery" }

pub type Translations {}

Translations is tables.Shared {
  name = "translation"
  fixed = ["line_id", "text"]
}

pub type ChangeOrders {}

ChangeOrders is tables.Shared {
  name = "change_order"
  fixed = ["amount", "item_total"]
}

pub type ChangeItems {}

ChangeItems is tables.Shared {
  name = "change_item"
  fixed = ["amount"]
}

pub type Invoices {}

Invoices is tables.Shared {
  name = "invoice"
  fixed = ["agency_id", "total", "status"]
}

pub Invoices is row_ids.Table {
  Key = Int
  fn column() -> row_ids.Column { Invoices.whole().ids_in("id") }
}

pub type InvoiceItems {}
InvoiceItems is tables.Shared { name = "invoice_item" }

pub type Editable<T> = sql.Writable<T, sql.Everyone>

// An account, and an order that it delivers for.
pub data Sender is Row { account_id: Int, order_id: Int }

// This is for the queue of writes, which comes before a caller is admitted, so don't reply with it.
pub fn senders_for(orders: sql.Where<Orders>) -> List<Sender> {
  db.all<Sender>("""
    select account.id as account_id, translation_order.id as order_id
    from {Orders.rows().where(orders)} join {Accounts.rows()} using (agency_id)
    """)
}

// ## What each role may read

pub fn Viewer.accounts(self) -> sql.Rows<Accounts> {
  @must_be([:admin])
  Accounts.rows().read_only()
}

pub fn Viewer.agencies(self) -> sql.Rows<Agencies> {
  @must_be([:admin, :writer, :agency])
  all = Agencies.rows().read_only()
  if @profile.agency_id is some(own) { all.where("id = {own}") } else { all }
}

pub fn Viewer.rate_cards(self) -> sql.Rows<RateCards> {
  RateCards.rows().read_only().where("agency_id in (select id from {@agencies()})")
}

pub fn Viewer.manuals(self) -> sql.Rows<Manuals> {
  @must_be([:admin, :writer, :reviewer])
  Manuals.rows().read_only()
}

// These three are everyone's, so only join them to a manual or a line that the caller may see.
pub fn Viewer.passages(self) -> sql.Rows<Passages> { Passages.rows().read_only() }
pub fn Viewer.wordings(self) -> sql.Rows<Wordings> { Wordings.rows().read_only() }
pub fn Viewer.translations(self) -> sql.Rows<Translations> { Translations.rows().read_only() }

pub fn Viewer.orders(self) -> sql.Rows<Orders> {
  @must_be([:admin, :writer, :agency])
  all = Orders.rows().read_only()
  if @profile.agency_id is some(own) { all.where("agency_id = {own}") } else { all }
}

pub fn Viewer.lines(self) -> sql.Rows<Lines> {
  Lines.rows().read_only().where("order_id in (select id from {@orders()})")
}

pub fn Viewer.change_orders(self) -> sql.Rows<ChangeOrders> {
  ChangeOrders.rows().read_only().where("order_id in (select id from {@orders()})")
}

pub fn Viewer.change_items(self) -> sql.Rows<ChangeItems> {
  ChangeItems.rows().read_only().where("change_order_id in (select id from {@change_orders()})")
}

pub fn Viewer.invoices(self) -> sql.Rows<Invoices> {
  Invoices.rows().read_only().where("agency_id in (select id from {@agencies()})")
}

pub fn Viewer.invoice_items(self) -> sql.Rows<InvoiceItems> {
  InvoiceItems.rows().read_only().where("invoice_id in (select id from {@invoices()})")
}

// Whoever may read a manual may see how far its translations have got. That includes reviewers, so
// don't reply with these lines' prices.
pub fn Viewer.live_lines_of(self, manual_id: Int) -> sql.Rows<Lines> {
  @must_be([:admin, :writer, :reviewer])
  Lines.rows().read_only().where("manual_id = {manual_id} and status <> 'cancelled'")
}

pub data OrderedLanguage is Row { language: Language }

pub fn Viewer.languages_of(self, manual_id: Int) -> sql.Rows<OrderedLanguage> {
  @must_be([:admin, :writer, :reviewer])
  "select distinct language from {Orders.rows()} where manual_id = {manual_id}"
}

pub fn Viewer.lines_to_review(self) -> sql.Rows<Lines> {
  @must_be([:reviewer])
  Lines.rows().read_only().where("language = any({@profile.languages}::text[])")
}

pub data AcceptedWork is Row {
  rank: Int,  // its line's
  language: Language,
  wording_id: Int,
  source: Text,
  translation: Text,
}

// Each accepted line's source and translation, whichever agency made it. An agency sees just the
// one that earns us a discount on one of its lines, and its reused lines' copies.
pub fn Viewer.accepted_work(self) -> sql.Rows<AcceptedWork> {
  """
    select {line.rank} as rank, language, wording_id,
      wording.text as source, translation.text as translation
    from {Lines.rows()}
    join {@wordings()} on wording.id = wording_id
    join {@translations()} on line_id = line.id and verdict = 'accepted'
    where status = 'accepted'
    """
}

// ## What an admin may change

pub fn Admin.accounts(self) -> Editable<Accounts> { Accounts.rows() }
pub fn Admin.agencies(self) -> Editable<Agencies> { Agencies.rows() }
pub fn Admin.rate_cards(self) -> Editable<RateCards> { RateCards.rows() }

// ## What a writer may change

pub fn Writer.manuals(self) -> Editable<Manuals> { Manuals.rows() }
pub fn Writer.wordings(self) -> Editable<Wordings> { Wordings.rows() }
pub fn Writer.passages(self) -> Editable<Passages> { Passages.rows() }
pub fn Writer.rate_cards(self) -> sql.Rows<RateCards> { RateCards.rows().read_only() }
pub fn Writer.orders(self) -> Editable<Orders> { Orders.rows() }
pub fn Writer.lines(self) -> Editable<Lines> { Lines.rows() }
pub fn Writer.change_orders(self) -> Editable<ChangeOrders> { ChangeOrders.rows() }
pub fn Writer.change_items(self) -> Editable<ChangeItems> { ChangeItems.rows() }

pub fn Writer.accepted_translations(self) -> sql.Rows<Translations> {
  Translations.rows().read_only().where("verdict = 'accepted'")
}

// These include the ones that were taken back.
pub fn Writer.rejected_translations(self) -> sql.Rows<Translations> {
  Translations.rows().read_only().where("verdict = 'rejected'")
}

// Those of reused lines, and never an agency's.
pub fn Writer.copied_translations(self) -> Editable<Translations> {
  Translations.rows().restrict_to("delivery_id is null")
}

// ## What an agency may change

pub fn Agent.orders(self) -> sql.Rows<Orders> {
  Orders.rows().read_only().where("agency_id = {@agency_id}")
}

pub fn Agent.lines(self) -> Editable<Lines> {
  Lines.rows().restrict_to("order_id in (select id from {@orders()})")
}

pub fn Agent.deliveries(self) -> Editable<Deliveries> {
  Deliveries.rows().restrict_to("order_id in (select id from {@orders()})")
}

pub fn Agent.translations(self) -> Editable<Translations> {
  Translations.rows()
    .restrict_to("exists (select 1 from {@lines()} where line.id = translation.line_id)")
}

pub fn Agent.invoices(self) -> Editable<Invoices> {
  Invoices.rows().restrict_to("agency_id = {@agency_id}")
}

pub fn Agent.invoice_items(self) -> Editable<InvoiceItems> {
  InvoiceItems.rows().restrict_to("invoice_id in (select id from {@invoices()})")
}

// ## What a reviewer may change

pub fn Reviewer.lines(self) -> Editable<Lines> {
  Lines.rows().restrict_to("language = any({@languages}::text[])")
}

pub fn Reviewer.translations(self) -> Editable<Translations> {
  Translations.rows().where("line_id in (select id from {@lines()})")
}

// The rest are for replacing a rejected reused line. They have prices, so don't reply with them.
pub fn Reviewer.orders(self) -> sql.Rows<Orders> {
  Orders.rows().read_only().where("language = any({@languages}::text[])")
}

pub fn Reviewer.passages(self) -> sql.Rows<Passages> { Passages.rows().read_only() }
pub fn Reviewer.wordings(self) -> sql.Rows<Wordings> { Wordings.rows().read_only() }

pub fn Reviewer.change_orders(self) -> Editable<ChangeOrders> {
  ChangeOrders.rows().restrict_to("order_id in (select id from {@orders()})")
}

pub fn Reviewer.change_items(self) -> Editable<ChangeItems> {
  ChangeItems.rows().restrict_to("""
    exists (select 1 from {@change_orders()} where change_order.id = change_item.change_order_id)
    """)
}
