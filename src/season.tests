// Whole seasons through the server, compared with the plain model in model.tests.
import calls { Edit, Seen }
import random
import test_tabs { css }
import zone
import server/scenarios { Checkpoint, TestClient, checkpoint, kill, start, wait }
import ../share/cartons { Cartons, OwnNumber, Stock, WeekChoice }
import ../share/money { EntryKind, Money }
import ./balances
import ./helpers {
  confirm_week, give_price, listing_of, mailed_to, newcomer, recording, save_details, set_price,
  signed_in, skipping,
}
import ./history
import ./households { Details }
import ./ledger
import ./main { pass_weeks, play, week }
import ./model { Home, Model, deal_by_hand }
import ./overview
import ./people
import ./roster
import ./round { Sheet }

test "thirty weeks of good and lean laying are dealt as the model deals them"
    with scenarios, test_tabs {
  set_time_limit(5m)
  play(() => {
    var chance = random.new(each(1, 2)), line = List<Home>(), keeper = signed_in("admin")
    for number in 0..12 {
      cartons = 1 + chance.below(4)
      id = keeper.send(Server.roster.add("House {number}", cartons))
      line.push(Home { id, number, cartons })
    }

    for number in 0..30 {
      for edit member in line {
        member.asked = if chance.below(5) == 0 { 0 } else { member.cartons }
        if member.asked == 0 { keeper.send(skipping(member.id, number)) }
      }

      on_hand = chance.below(36)
      confirm_week(keeper, on_hand)
      deal_by_hand(edit line, on_hand)
      parcels = keeper.send(Server.history.week_of(week(number))).parcels
      expect parcels.map(it => (it.request.number, it.got)) == line.map(it => (it.number, it.got))
      pass_weeks(1)
      keeper = signed_in("admin")  // A session doesn't last a whole season.
    }

    tab = keeper.open_tab("/history")
    bars = tab.texts(css(".chart small"))
    expect bars.size == 12 and bars[0] == "Jul 5" and bars[11] == "Sep 20"
    tab.click("Next page")
    expect tab.is_visible("Mar 1, 2027")
  })
}

// ## Seasons in which people come and go

// The numbers are small, so that steps often meet the same household and the same week.
type Few = Int where 0 <= it <= 3
type Laid = Int where 0 <= it <= 11

type Deed =
  | let_in
  | take_off
  | toggle_disabled
  | rename
  | reorder(Few)
  | toggle_skip(weeks_ahead: Few)
  | own_number(weeks_ahead: Few, cartons: OwnNumber?)
  | own_price(Few?)
  | record(EntryKind, Few)
  | void(Few)
  | pay_off

type Step =
  | join(Few)
  | add(Few)
  | to_home(who: u8, deed: Deed)
  | set_price(Few)
  | draw
  | confirm(Laid)
  | next_week
  | restart

type Steps = List<Step> where it.size <= 16

test "after any steps, the line, places, shares, balances and emails are the model's" (steps: Steps)
    with scenarios {
  set_time_limit(5m)
  play(() => {
    var season = Season()
    season.take_steps([
      :join(2), :join(3), :add(3), :to_home(1, :let_in), :to_home(0, :let_in), :set_price(2), :draw,
    ])
    season.take_steps(steps)
    season.take_steps([:confirm(2), :next_week, :draw, :confirm(4)])
    season.check_history()
  })
}

test "a season of newcomers, leavers, new orders and forgotten weeks goes as in the model"
    with scenarios {
  set_time_limit(5m)
  play(() => {
    var chance = random.new(each(1, 2)), season = Season(), refused = 0
    season.take_steps([:join(3), :add(2), :to_home(0, :let_in), :set_price(3)])
    for number in 0..30 {
      if number % 6 == 1 {
        season.take_steps([:join(2), :to_home(u8(season.model.homes.size), :let_in)])
      }

      for _ in 0..3 {
        season.take_steps([
          some_step(edit chance),
          money_step(edit chance),
          own_number_step(edit chance),
        ])
      }

      if number % 7 != 3 {
        on_hand = chance.below(9)
        season.take_steps([
          :draw,
          some_step(edit chance),
          money_step(edit chance),
          own_number_step(edit chance),
          :confirm(on_hand),
        ])
        if not season.model.confirmed.has(number) { refused += 1 }
        season.take_steps([:draw, :confirm(on_hand), some_step(edit chance)])
      }

      if number == 15 { season.take_steps([:restart]) }
      season.take_steps([:next_week])
    }

    season.check_history()
    expect season.model.confirmed.size == 26 and 0 < refused < 26
  })
}

fn some_step(edit chance: random.Rng) -> Step {
  deed: Deed = match chance.below(14) {
    0 => :take_off
    1 => :toggle_disabled
    2 => :rename
    3..=6 => :let_in
    7..=9 => :reorder(chance.below(4))
    else => :toggle_skip(chance.below(3))
  }

  :to_home(u8(chance.below(256)), deed)
}

fn own_number_step(edit chance: random.Rng) -> Step {
  cartons = OwnNumber.of(chance.below(5))  // A 0 removes it.
  :to_home(u8(chance.below(256)), :own_number(chance.below(3), cartons))
}

fn money_step(edit chance: random.Rng) -> Step {
  deed: Deed = match chance.below(10) {
    0 => return :set_price(chance.below(4))
    1 => :own_price(chance.below(4))
    2 => :own_price(none)
    3 | 4 => :void(chance.below(4))
    5 => :pay_off
    else => :record(EntryKind.all[chance.below(4)], chance.below(4))
  }

  :to_home(u8(chance.below(256)), deed)
}

// Prices and amounts are multiples of this, so that balances often tie, or come to nothing.
const step_in_cents = 115

// `accounts` has the households that can sign in, and `screen` is what the keeper last drew.
data Season {
  keeper: TestClient,
  screen: Sheet,
  accounts: Map<Int, TestClient> = Map(),
  model: Model = Model {},
}

fn Season.new() -> Season {
  keeper = signed_in("admin")
  Season { screen: keeper.send(Server.round.sheet()), keeper }
}

fn login(who: Int) -> Text { "home{who}" }

fn Season.take_steps(edit self, steps: [Step]) {
  for step in steps {
    match step {
      :join(cartons) => @sign_up(cartons, has_account: true)
      :add(cartons) => @sign_up(cartons, has_account: false)
      :to_home(who, deed) => @carry_out(Int(who) % @model.homes.size, deed)
      :confirm(on_hand) => @confirm(on_hand)
      :set_price(steps_up) => {
        @model.price = steps_up * step_in_cents
        set_price(@keeper, Money.units(@model.price))
      }
      :draw => {
        @screen = @keeper.send(Server.round.sheet())
        @model.draw()
      }
      :next_week => {
        pass_weeks(1)
        @model.this_week += 1
        @keeper = signed_in("admin")
        for who in @accounts.keys() { @accounts[who] = signed_in(login(who)) }
      }
      :restart => {
        kill()
        start([])
      }
    }

    @check_line()
    @check_balances()
  }
}

fn Season.sign_up(edit self, cartons: Cartons, has_account: Bool) {
  number = @model.homes.size
  name = login(number)
  if has_account {
    @accounts[number] = newcomer(name, cartons).client
  } else {
    _ = @keeper.send(Server.roster.add(name, cartons))
  }

  id = listing_of(@keeper, name).id
  @model.homes.push(Home { id, number, name, cartons, has_account, is_on_round: not has_account })
}

fn Season.carry_out(edit self, who: Int, deed: Deed) {
  home = copy @model.homes[who]
  listing = Seen.of(listing_of(@keeper, home.name))
  orderer: TestClient? = if home.has_account { @accounts.get(who) } else { @keeper }
  match deed {
    :let_in => {
      expect is_accepted(@keeper, Server.roster.let_in(listing)) == (not home.is_disabled)
      @model.homes[who].is_on_round = not home.is_disabled
    }
    :take_off => {
      @keeper.send(Server.roster.take_off(listing))
      @model.homes[who].is_on_round = false
    }
    :toggle_disabled => if home.has_account {
      @keeper.send(Server.people.set_disabled(home.id, not home.is_disabled))
      @model.homes[who] = Home { ..home, is_disabled: not home.is_disabled, is_on_round: false }
      if home.is_disabled {
        @accounts[who] = signed_in(login(who))
      } else {
        _ = @accounts.swap_remove(who)
      }
    }
    :rename => if orderer is some(client) {
      save_details(client, home.id, Details { name: "{home.name}s", cartons: home.cartons })
      @model.homes[who].name = "{home.name}s"
    }
    :reorder(cartons) => if orderer is some(client) {
      save_details(client, home.id, Details { name: home.name, cartons })
      @model.reorder(who, cartons)
    }
    :toggle_skip(weeks_ahead) => if orderer is some(client) {
      week_number = @model.this_week + weeks_ahead
      call = skipping(home.id, week_number, is_skipped: not home.skips.has(week_number))
      expect is_accepted(client, call) == @model.toggle_skip(who, week_number)
    }
    :own_number(weeks_ahead, cartons) => if orderer is some(client) {
      week_number = @model.this_week + weeks_ahead
      seen = WeekChoice {
        own_number: OwnNumber.of(home.own_numbers.get(week_number) else 0),
        is_skipped: home.skips.has(week_number),
      }

      change = Edit.of(seen, WeekChoice { ..seen, own_number: cartons })
      call = Server.households.set_own_number(home.id, week(week_number), change)
      expect is_accepted(client, call)
        == @model.set_own_number(who, week_number, cartons.map(it => Int(it)))
    }
    :own_price(steps_up) => {
      cents = steps_up.map(it => it * step_in_cents)
      give_price(@keeper, home.id, if cents is some(it) { Money.units(it) } else { none })
      @model.homes[who].own_price = cents
    }
    :record(kind, steps_up) => {
      cents = (1 + steps_up) * step_in_cents
      @keeper.send(recording(home.id, kind, Money.units(cents)))
      @model.homes[who].record(if kind is :payment | :write_off { -cents } else { cents })
    }
    :void(from_last) => {
      number = home.entries.size - 1 - from_last
      expect is_accepted(@keeper, Server.ledger.void(home.id, number)) == (number >= 0)
      if number >= 0 { @model.homes[who].void(number) }
    }
    :pay_off => {
      call = Server.ledger.pay_off(home.id, Money.units(home.balance))
      expect is_accepted(@keeper, call) == (home.balance > 0)
      if home.balance > 0 { @model.homes[who].record(-home.balance) }
    }
  }
}

// A 500 doesn't count as a refusal, since it means that a store rule was broken, or a panic.
fn is_accepted<T: Owned>(client: TestClient, call: calls.ExportCall<T>) -> Bool {
  status = client.post_call(call).status()
  expect status < 500
  status == 200
}

fn Season.confirm(edit self, on_hand: Stock) {
  since = checkpoint()
  is_confirmed = is_accepted(@keeper, Server.round.confirm(Seen.of(@screen), on_hand))
  expect is_confirmed == @model.confirm(on_hand)
  wait(1m)
  @check_mail(since, if is_confirmed { @model.confirmed[@model.this_week] } else { [] })
}

fn Season.check_mail(self, since: Checkpoint, dealt: [Home]) {
  mailed = dealt.filter(home => home.has_account and home.asked > 0)
  expect since.outgoing_calls("MAIL").size == mailed.size
  for home in mailed {
    (number, out_of) = @model.place(home.number) else panic("it was just dealt to")
    paragraphs = mailed_to(login(home.number), since)
    expect paragraphs[1..paragraphs.size - 1] == about_money(home, @model.this_week)
    (news, place) = (paragraphs[0], paragraphs[paragraphs.size - 1])
    expect news.starts_with(
      if home.got == 0 { "The hens laid too few" } else { "You have {home.got} " }
    )
    next_week = zone.format("%B %-d", week(@model.this_week + 1).start_of_day())
    expect place == "You're number {number} of {out_of} in line for the week of {next_week}."
  }
}

// Weeks are confirmed on their Mondays here.
fn about_money(home: Home, week_number: Int) -> List<Text> {
  if home.last_charge == 0 and home.balance == 0 { return [] }
  var text = "", ending = "you owe nothing"
  if home.last_charge > 0 { text = "That comes to {dollars(home.last_charge)}. " }
  if home.balance > 0 { ending = "you owe {dollars(home.balance)}" }
  if home.balance < 0 { ending = "you're {dollars(-home.balance)} in credit" }
  ["{text}As of {zone.format("%B %-d", week(week_number).start_of_day())}, {ending}."]
}

fn dollars(cents: Int) -> Text { "${cents / 100}.{(cents % 100).zero_pad(2)}" }

fn Season.check_balances(self) {
  shown = @keeper.send(Server.balances.list())
  homes = @model.homes.filter(it => it.balance != 0).sorted_by(it => -it.balance)
  expect shown.households.map(it => (it.number, it.amount.units))
    == homes.map(it => (it.number, it.balance))
  expect shown.owed.units == homes.filter(it => it.balance > 0).sum(it => it.balance)
  expect shown.in_credit.units == -homes.filter(it => it.balance < 0).sum(it => it.balance)
}

fn Season.check_line(self) {
  sheet = @keeper.send(Server.round.sheet())
  expect sheet.monday == week(@model.open_week())
  expect sheet.line.map(it => (it.id, it.name, it.missed, it.empty_weeks, Int(it.asked)))
    == @model.line().map(it => (it.id, it.name, it.missed, it.empty_weeks, it.asked))

  for who, home in @model.homes {
    place = if @accounts.get(who) is some(client) {
      client.send(Server.overview.my_place())
    } else {
      @keeper.send(Server.overview.place_of(home.id))
    }

    expect place.map(it => (it.number, it.out_of)) == @model.place(who)
  }
}

// This comes last, so it also shows that nothing since has changed a confirmed week.
fn Season.check_history(self) {
  expect @keeper.send(Server.history.summaries()).map(it => (it.monday, it.asked, it.dealt))
    == @model.confirmed.map(
      (number, line) => (week(number), line.sum(it => it.asked), line.sum(it => it.got))
    )

  for number, line in @model.confirmed {
    parcels = @keeper.send(Server.history.week_of(week(number))).parcels
    expect parcels.map(it => (it.request.name, it.got)) == line.map(it => (it.name, it.got))
    expect parcels.map(it => (it.charge.units, it.balance.units))
      == line.map(it => (it.last_charge, @model.homes[it.number].balance))
  }

  for who, home in @model.homes {
    shown = (@accounts.get(who) else @keeper).send(Server.overview.of(home.id))
    expect shown.details.cartons == home.cartons
    for ahead, planned in shown.planned {
      number = @model.open_week() + ahead
      expect planned.asked == home.wants(number)
      expect (planned.own_number is not none) == home.own_numbers.has(number)
    }

    past = shown.past
    expect past.sum(it => it.short) == home.missed
    expect shown.empty_weeks == home.empty_weeks
    expect shown.statement.price.units == (home.own_price else @model.price)
    counted = shown.statement.rows.filter(it => not (it.item is :entry(entry) and entry.is_void))
    expect shown.statement.balance.units == home.balance
    expect counted.sum(it => it.amount.units) == home.balance
    for number, line in @model.confirmed {
      expect past.first_where(it => it.monday == week(number)).map(it => (it.asked, it.got))
        == line.first_where(it => it.number == who).map(it => (it.asked, it.got))
    }
  }
}
