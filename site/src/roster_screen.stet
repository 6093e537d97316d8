// The keeper's list of households.
import avatar { Avatar }
import calls
import locale
import widgets/dialog
import ../../share/cartons { in_cartons }
import ../../src/households { Status }
import ../../src/people { Person }
import ../../src/roster { Listing }
import ./layout { CartonsField, Field, HouseholdLink, Shell }
import ./words { numbered_name }

view RosterScreen() at "/households" in Shell {
  live listings = await Server.roster.list()
  live accounts = await Server.people.list()

  <title>"Households"</title>
  <header>
    <h1>"Households"</h1>
    <a class="button" href="/people">"Accounts"</a>
  </header>
  <div class="columns">
    <div class="wide stack">
      if @listings.is_empty() {
        <p class="empty">
          "Nobody is on the round yet. Give your customers this site's address, and let them in here once they've asked to join."
        </p>
      }
      for status in Status.all {
        <Group status={status} listings={with_status(@listings, status)} accounts={@accounts}/>
      }
    </div>
    <div><AddForm/></div>
  </div>
}

fn with_status(listings: [Listing], status: Status) -> List<Listing> {
  var found = listings.filter(listing => listing.status == status)
  locale.sort_by(edit found, listing => listing.name)
  found
}

table heading(status: Status) -> Str {
  :waiting   => "Waiting to join"
  :on_round  => "On the round"
  :off_round => "Off the round"
}

view Group(status: Status, listings: List<Listing>, accounts: List<Person>) {
  if not listings.is_empty() {
    <div class="card stack {status.name}">
      <h2>"{heading(status)} ({listings.size})"</h2>
      <ul class="list roster">
        for listing in listings {
          <ListingRow
            listing={listing}
            email={accounts.first_where(it => it.id == listing.id)?.email}
          />
        }
      </ul>
    </div>
  }
}

view ListingRow(listing: Listing, email: Text?) {
  live decision = calls.deciding_on(listing)
  live who = numbered_name(listing.number, listing.name)

  fn take_off() {
    detail = "They'll get no eggs until you let them in. Their missed cartons are kept."
    if await dialog.confirm("Leave {@who} off the round?", detail, accept: "Leave them off") {
      await Server.roster.take_off(@decision.seen)
    }
  }

  <li>
    <Avatar name={listing.name}/>
    <div>
      <HouseholdLink id={listing.id} number={listing.number} name={listing.name}/>
      <small>"{in_cartons(listing.cartons)} a week · {email else "you order for them"}"</small>
    </div>
    <span class="row end">
      if listing.status != :on_round {
        <button aria-label="Let in {@who}" on.click={await Server.roster.let_in(@decision.seen)}>
          "Let in"
        </button>
      }
      if listing.status != :off_round {
        verb = if listing.status == :waiting { "Turn down" } else { "Take off" }
        <button class="ghost" aria-label="{verb} {@who}" on.click={await take_off()}>{verb}</button>
      }
    </span>
  </li>
}

view AddForm() {
  <form
    class="card"
    on.submit={
      _ = await Server.roster.add(form)
      form.reset()
    }
  >
    <hgroup>
      <h2>"Add a household"</h2>
      <p>"For a neighbor who'd rather phone. You keep their order for them."</p>
    </hgroup>
    <Field label="Household name" name="name" required autocomplete="off"/>
    <CartonsField name="cartons" value="1"/>
    <button class="primary">"Add to the round"</button>
  </form>
}
