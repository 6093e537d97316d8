// Where the keeper enters the cartons on hand, sees how they'd be dealt, and confirms the week.
import calls
import icons { Icon }
import widgets/dialog
import ../../share/cartons { Stock, in_cartons }
import ../../share/dealing { Request, Totals }
import ../../share/money { in_money }
import ../../share/refusals { orders_changed }
import ../../src/flock
import ../../src/history
import ../../src/roster
import ../../src/round { Sheet }
import ./confirmed_week { PackingList }
import ./layout { Shell }
import ./line_list { LineRow, Portion, WeekFigures }
import ./words { week_name, who_goes_first }

view DealScreen() at "/week" in Shell {
  live sheet = await Server.round.sheet()
  live confirmed = await Server.history.current()
  live details = await Server.flock.details()
  live listings = await Server.roster.list()
  live waiting = @listings.count(listing => listing.status == :waiting)

  <title>"This week"</title>
  if @details.zone == "UTC" and @details.pickup.is_blank() {
    <p class="alert"><a href="/flock">"Set your time zone, and say where to collect"</a></p>
  }
  if @waiting > 0 {
    <p class="alert primary">
      <a href="/households">
        "{@waiting.with_noun("household is", "households are")} waiting to join"
      </a>
    </p>
  }
  if @confirmed is some(week) {
    <PackingList week={week} sign={@details.sign}/>
    <NextLine sheet={@sheet}/>
  } else {
    <Dealer sheet={@sheet} sign={@details.sign} key={@sheet.monday}/>
  }
}

view NextLine(sheet: Sheet) {
  <section>
    <hgroup>
      <h2>"The line for {week_name(sheet.monday)}"</h2><p>"You can deal that week from Monday."</p>
    </hgroup>
    <ol class="list line next">
      for index, request in sheet.line {
        <LineRow place={index + 1} request={request}>
          <Portion asked={request.asked} got={none}/>
        </LineRow>
      }
    </ol>
  </section>
}

view Dealer(sheet: Sheet, sign: Str) {
  var on_hand: Stock? = none
  var first_drawn = sheet.line
  live decision = calls.deciding_on(sheet)
  live shares = dealing.deal(sheet.line, @on_hand else 0)

  fn confirm() {
    count = @on_hand else fail calls.invalid("Enter the cartons on hand, from 0 to 9,999.")
    totals = Totals(@shares, count)
    cost = in_money(totals.charged, sign)
    detail = "{outcome(totals)} That comes to {cost}. A confirmed week can't be changed."
    if await dialog.confirm("Confirm {week_name(sheet.monday)}?", detail, accept: "Confirm") {
      await Server.round.confirm(@decision.seen, count) catch error {
        fail if error.code == "changed_elsewhere" { calls.invalid(orders_changed) } else { error }
      }
    }
  }

  <hgroup><h1>"This week's eggs"</h1><p>"{week_name(sheet.monday)} · not confirmed yet"</p></hgroup>
  <form class="card counter" on.submit={await confirm()}>
    <StockField on_hand={edit @on_hand}/>
    if @on_hand is some(count) {
      <WeekFigures totals={Totals(@shares, count)} sign={sign}/>
    } else {
      <p>
        <strong>"{in_cartons(Totals(@shares, 0).asked)} ordered. "</strong>
        "Enter what the hens have laid to see how it's dealt."
      </p>
    }
    <button class="primary">"Confirm the week"</button>
  </form>

  <hgroup>
    <h2>"The line"</h2>
    <p>"{who_goes_first} Each gets one carton in turn, and then it goes round again."</p>
  </hgroup>
  if @shares.is_empty() {
    <p class="empty">"Nobody is on the round yet." <a href="/households">"Add a household"</a></p>
  }
  <ol class="list line">
    for index, share in @shares key share.request.id {
      <LineRow place={index + 1} request={share.request}>
        if not @first_drawn.has(share.request) { <span class="badge warning">"Just changed"</span> }
        <Portion asked={share.request.asked} got={@on_hand.map(_ => Int(share.got))}/>
        if share.request.price > 0 {
          <p class="dues">"{in_money(share.request.price, sign)} a carton"</p>
        }
      </LineRow>
    }
  </ol>
}

view StockField(edit on_hand: Stock?) {
  fn step(by: Int) {
    @on_hand = Stock.of((@on_hand else 0) + by) else @on_hand else 0
  }

  <div class="stock">
    <label for="on-hand">"Cartons on hand"</label>
    <div class="row">
      <button type="button" class="icon" aria-label="One fewer" on.click={step(-1)}>
        <Icon name={icons.minus}/>
      </button>
      <input
        id="on-hand"
        inputmode="numeric"
        autocomplete="off"
        data-never-store=""
        value={edit @on_hand}
      />
      <button type="button" class="icon" aria-label="One more" on.click={step(1)}>
        <Icon name={icons.plus}/>
      </button>
    </div>
  </div>
}

fn outcome(totals: Totals) -> Text {
  dealt: Text = "You'll deal {in_cartons(totals.dealt)}"
  if totals.short == 0 {
    "{dealt}, which fills every order."
  } else {
    "{dealt}, which is {totals.short} short."
  }
}
