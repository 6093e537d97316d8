// What the scenes share. `play`, which starts one, and its calendar are in main.tests.
//
// `Server.FILE.NAME(…)` makes the call that the page would. A client's `send` sends it and returns
// the result, or fails as it would on the page. `post_call` returns the whole reply. A helper
// whose name ends in "ing", such as `skipping`, only makes its call, for any client to send.
import calls { Edit, Seen }
import test_tabs { BrowserTab, css }
import time { Date }
import server/scenarios {
  Checkpoint, Reply, TestClient, anonymous, as_user, becomes_true, checkpoint, last_as_reply,
}
import ../share/cartons { Cartons, OwnNumber, Stock, WeekChoice }
import ../share/joining { anyone_may_join }
import ../share/money { Amount, EntryKind, EntryNote, Money, Price, Sign }
import ./account
import ./flock { FlockDetails }
import ./households { Details }
import ./ledger { NewEntry, OwnPrice }
import ./main { week }
import ./overview
import ./people
import ./reset
import ./roles { Role }
import ./roster { Listing }
import ./round

// ## Accounts

// The settings in `play` add an admin, who is `signed_in("admin")`.
pub fn signed_in(name: Str) -> TestClient {
  signing_in = Server.account.sign_in("{name}@example.com", "a-password")
  as_user(name).with_login(anonymous().post_call(signing_in))
}

pub fn joined(name: Str) -> TestClient {
  if not anyone_may_join { return invited(name).0 }
  since = checkpoint()
  _ = post_join(name, none)
  as_user(name).with_login(post_join(name, mailed_code(name, since)))
}

pub fn post_join(name: Str, code: Text?) -> Reply {
  anonymous().post_call(Server.account.join(name, "{name}@example.com", "a-password", code))
}

// Returns someone whom the admin has invited, and their account's id.
pub fn invited(name: Str, role: Role = :member) -> (TestClient, Text) {
  (admin, since) = (signed_in("admin"), checkpoint())
  admin.send(Server.people.invite(name, "{name}@example.com", role))
  anonymous().send(Server.reset.set_password(mailed_code(name, since), "a-password"))
  (signed_in(name), id_of(admin, name))
}

pub fn id_of(staff: TestClient, name: Str) -> Text {
  everyone = staff.send(Server.people.list())
  copy (everyone.first_where(it => it.email == "{name}@example.com") else panic("not listed")).id
}

pub fn join_by_form(tab: BrowserTab, name: Str) {
  if not anyone_may_join {
    _ = invited(name)
    return sign_in_by_form(tab, name, "a-password")
  }

  tab.click("Create an account")
  tab.type("Email", "{name}@example.com")
  tab.type("Name", name)
  tab.type("Password", "a-password")
  since = checkpoint()
  tab.click("Join")
  tab.type("Code", mailed_code(name, since))
  tab.click("Join")
}

pub fn sign_in_by_form(tab: BrowserTab, name: Str, password: Str) {
  tab.type("Email", "{name}@example.com")
  tab.type("Password", password)
  tab.click("Sign in")
}

// ## Households

// A household that has an account. `name` is what it signed up with.
pub data Neighbor { client: TestClient, id: Text, name: Text }

// Has asked to join, and is waiting.
pub fn newcomer(name: Str, cartons: Cartons = 1) -> Neighbor {
  client = asked_to_join(name, cartons)
  id = client.send(Server.overview.mine())?.id else panic("it has just asked")
  Neighbor { client, id, name }
}

// Is on the round. This makes no call that it can do without, since a simulation tries fewer of its
// faults when a scene is longer.
pub fn regular(keeper: TestClient, name: Str, cartons: Cartons) -> Neighbor {
  client = asked_to_join(name, cartons)
  listing = listing_of(keeper, name)
  keeper.send(Server.roster.let_in(Seen.of(listing)))
  Neighbor { client, id: listing.id, name }
}

fn asked_to_join(name: Str, cartons: Cartons) -> TestClient {
  client = joined(name)
  client.send(Server.households.ask_to_join(name, cartons))
  client
}

pub data Neighbors { keeper: TestClient, ann: Neighbor, bo: Neighbor, cy: Neighbor }

// They order 3, 3 and 1.
pub fn Neighbors.new(price: Price = 4.5) -> Neighbors {
  keeper = signed_in("admin")
  set_price(keeper, price)
  (ann, bo, cy) = (regular(keeper, "ann", 3), regular(keeper, "bo", 3), regular(keeper, "cy", 1))
  Neighbors { keeper, ann, bo, cy }
}

// Ann gets 2, Bo 2 and Cy 1.
pub fn after_first_week() -> Neighbors {
  neighbors = Neighbors()
  confirm_week(neighbors.keeper, 5)
  neighbors
}

pub fn Neighbors.balances(self) -> List<Money> {
  [@ann.id, @bo.id, @cy.id].map(id => @keeper.send(Server.overview.of(id)).statement.balance)
}

// ## Orders

pub fn reordering(id: Str, name: Str, from: Cartons, to: Cartons) -> calls.ExportCall<Details> {
  change = Edit.of(Details { name, cartons: from }, Details { name, cartons: to })
  Server.households.update(id, change)
}

pub fn skipping(id: Str, week_number: Int, is_skipped: Bool = true) -> calls.ExportCall<()> {
  Server.households.set_skip(id, week(week_number), is_skipped)
}

// An `own_number` of none removes it, and `from` is the one that the week had before.
pub fn numbering(
  id: Str,
  monday: Date,
  own_number: OwnNumber?,
  from: OwnNumber? = none,
) -> calls.ExportCall<WeekChoice> {
  change = Edit.of(WeekChoice { own_number: from }, WeekChoice { own_number })
  Server.households.set_own_number(id, monday, change)
}

pub fn Neighbor.reorder(self, from: Cartons, to: Cartons) {
  _ = @client.send(reordering(@id, @name, from, to))
}

pub fn Neighbor.skip_week(self, week_number: Int) { @client.send(skipping(@id, week_number)) }

pub fn Neighbor.unskip_week(self, week_number: Int) {
  @client.send(skipping(@id, week_number, is_skipped: false))
}

pub fn Neighbor.set_own_number(
  self,
  monday: Date,
  own_number: OwnNumber?,
  from: OwnNumber? = none,
) {
  _ = @client.send(numbering(@id, monday, own_number, from))
}

// Saves these over whatever the household has now.
pub fn save_details(client: TestClient, id: Str, details: Details) {
  saved = client.send(Server.overview.of(id)).details
  _ = client.send(Server.households.update(id, Edit.of(saved, details)))
}

// ## The round

pub fn listing_of(keeper: TestClient, name: Str) -> Listing {
  listings = keeper.send(Server.roster.list())
  copy (listings.first_where(listing => listing.name == name) else panic("not listed"))
}

pub fn let_in(keeper: TestClient, name: Str) {
  keeper.send(Server.roster.let_in(Seen.of(listing_of(keeper, name))))
}

pub fn take_off(keeper: TestClient, name: Str) {
  keeper.send(Server.roster.take_off(Seen.of(listing_of(keeper, name))))
}

// ## The flock

// The call that the Flock screen would make, if a keeper drew it now and made this edit.
pub fn changing_flock(
  keeper: TestClient,
  make_edit: fn(edit FlockDetails),
) -> calls.ExportCall<FlockDetails> {
  saved = keeper.send(Server.flock.details())
  var edited = copy saved
  make_edit(edit edited)
  Server.flock.update(Edit.of(saved, edited))
}

pub fn change_flock(keeper: TestClient, make_edit: fn(edit FlockDetails)) {
  _ = keeper.send(changing_flock(keeper, make_edit))
}

pub fn set_price(keeper: TestClient, price: Price, sign: Sign = "$") {
  change_flock(keeper, it => { (it.price, it.sign) = (price, sign) })
}

pub fn set_pickup(keeper: TestClient, pickup: flock.Pickup) {
  change_flock(keeper, it => { it.pickup = pickup })
}

pub fn set_zone(keeper: TestClient, zone: Str) {
  change_flock(keeper, it => { it.zone = zone })
}

// ## Confirming

// The call that the keeper's screen would make, if it were drawn now.
pub fn confirming(keeper: TestClient, on_hand: Stock) -> calls.ExportCall<()> {
  Server.round.confirm(Seen.of(keeper.send(Server.round.sheet())), on_hand)
}

pub fn confirm_week(keeper: TestClient, on_hand: Stock) { keeper.send(confirming(keeper, on_hand)) }

pub fn press_confirm(tab: BrowserTab) {
  tab.click("Confirm the week")
  tab.click("Confirm")
}

// Each household in line, with the cartons that it has missed.
pub fn missed_in_line(keeper: TestClient) -> List<Text> {
  keeper.send(Server.round.sheet()).line.map(request => "{request.name} {request.missed}")
}

// ## Money

// The call that the household's screen would make, if a keeper drew it now.
pub fn pricing(keeper: TestClient, id: Str, price: Price?) -> calls.ExportCall<OwnPrice> {
  saved = keeper.send(Server.overview.of(id)).statement.own_price
  Server.ledger.set_own_price(id, Edit.of(saved, OwnPrice { price }))
}

pub fn give_price(keeper: TestClient, id: Str, price: Price?) {
  _ = keeper.send(pricing(keeper, id, price))
}

pub fn recording(
  id: Str,
  kind: EntryKind,
  amount: Amount,
  note: EntryNote = "",
) -> calls.ExportCall<()> {
  Server.ledger.record(id, NewEntry { kind, amount, note })
}

pub fn statement_in(tab: BrowserTab) -> List<Text> {
  tab.texts(css(".statement td:nth-child(-n+3)")).chunks(3).map(row => row.join(" | "))
}

// ## Mail

// Returns the code in the newest mail to them, which starts with that or with a link that ends in
// it.
pub fn mailed_code(name: Str, since: Checkpoint) -> Text {
  to_them: Text = "MAIL {name.lower_ascii()}@example.com"
  expect becomes_true(20s, () => not since.outgoing_calls(to_them).is_empty())
  line = copy last_as_reply(since.outgoing_calls(to_them)).body.lines()[0]
  Text(line.cut('#').1 else line)
}

// The paragraphs of the one email to them, without its footer.
pub fn mailed_to(name: Str, since: Checkpoint) -> List<Text> {
  sent = since.outgoing_calls("MAIL {name}@example.com")
  expect sent.size == 1
  body = last_as_reply(sent).body
  lines = body.cut_text("To change your order").0.lines()
  lines.filter(line => not line.is_blank()).map(line => Text(line))
}
