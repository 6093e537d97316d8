// Whole seasons through the server, compared with the plain model in model.tests.
import calls { Seen }
import random
import test_tabs { css }
import zone
import server/scenarios { Checkpoint, TestClient, checkpoint, kill, start, wait }
import ../share/cartons { Cartons, Stock }
import ./account { signed_in }
import ./history
import ./households { Details, save_details, skip_week }
import ./main { pass_weeks, play, week }
import ./model { Home, Model, deal_by_hand }
import ./notices { mailed_to }
import ./overview
import ./people
import ./roster { entry_of, newcomer }
import ./round { Sheet, confirm_week }

test "thirty weeks of good and lean laying are dealt as the model deals them"
    with scenarios, test_tabs {
  set_time_limit(5m)
  play(() => {
    var chance = random.new(each(1, 2)), line = List<Home>(), keeper = signed_in("admin")
    for number in 0..12 {
      cartons = 1 + chance.below(4)
      id = keeper.send(Server.roster.add("House {number}", cartons))
      line.push(Home { id, number, cartons })
    }

    for number in 0..30 {
      for edit member in line {
        member.asked = if chance.below(5) == 0 { 0 } else { member.cartons }
        if member.asked == 0 { keeper.send(skip_week(member.id, number)) }
      }

      on_hand = chance.below(36)
      confirm_week(keeper, on_hand)
      deal_by_hand(edit line, on_hand)
      parcels = keeper.send(Server.history.week_of(week(number))).parcels
      expect parcels.map(it => (it.request.number, it.got)) == line.map(it => (it.number, it.got))
      pass_weeks(1)
      keeper = signed_in("admin")  // A session doesn't last a whole season.
    }

    tab = keeper.open_tab("/history")
    bars = tab.texts(css(".chart small"))
    expect bars.size == 12 and bars[0] == "Jul 5" and bars[11] == "Sep 20"
    tab.click("Next page")
    expect tab.is_visible("Mar 1, 2027")
  })
}

// ## Seasons in which people come and go

// The numbers are small, so that steps often meet the same household and the same week.
type Few = Int where 0 <= it <= 3
type Laid = Int where 0 <= it <= 11

type Deed =
  | let_in
  | take_off
  | toggle_disabled
  | rename
  | reorder(Few)
  | toggle_skip(weeks_ahead: Few)

type Step =
  | join(Few)
  | add(Few)
  | to_home(who: u8, deed: Deed)
  | draw
  | confirm(Laid)
  | next_week
  | restart

type Steps = List<Step> where it.size <= 16

test "after any steps, the line, places, shares and emails are the model's" (steps: Steps)
    with scenarios {
  set_time_limit(5m)
  play(() => {
    var season = Season()
    season.take_steps([
      :join(2), :join(3), :add(3), :to_home(1, :let_in), :to_home(0, :let_in), :draw,
    ])
    season.take_steps(steps)
    season.take_steps([:confirm(2), :next_week, :draw, :confirm(4)])
    season.check_history()
  })
}

test "a season of newcomers, leavers, new orders and forgotten weeks goes as in the model"
    with scenarios {
  set_time_limit(5m)
  play(() => {
    var chance = random.new(each(1, 2)), season = Season(), refused = 0
    season.take_steps([:join(3), :add(2), :to_home(0, :let_in)])
    for number in 0..30 {
      if number % 6 == 1 {
        season.take_steps([:join(2), :to_home(u8(season.model.homes.size), :let_in)])
      }

      for _ in 0..3 { season.take_steps([some_step(edit chance)]) }
      if number % 7 != 3 {
        on_hand = chance.below(9)
        season.take_steps([:draw, some_step(edit chance), :confirm(on_hand)])
        if not season.model.confirmed.has(number) { refused += 1 }
        season.take_steps([:draw, :confirm(on_hand), some_step(edit chance)])
      }

      if number == 15 { season.take_steps([:restart]) }
      season.take_steps([:next_week])
    }

    season.check_history()
    expect season.model.confirmed.size == 26 and 0 < refused < 26
  })
}

fn some_step(edit chance: random.Rng) -> Step {
  deed: Deed = match chance.below(14) {
    0 => :take_off
    1 => :toggle_disabled
    2 => :rename
    3..=6 => :let_in
    7..=9 => :reorder(chance.below(4))
    else => :toggle_skip(chance.below(3))
  }

  :to_home(u8(chance.below(256)), deed)
}

// `accounts` has the households that can sign in, and `screen` is what the keeper last drew.
data Season {
  keeper: TestClient,
  screen: Sheet,
  accounts: Map<Int, TestClient> = Map(),
  model: Model = Model {},
}

fn Season.new() -> Season {
  keeper = signed_in("admin")
  Season { screen: keeper.send(Server.round.sheet()), keeper }
}

fn login(who: Int) -> Text { "home{who}" }

fn Season.take_steps(edit self, steps: [Step]) {
  for step in steps {
    match step {
      :join(cartons) => @sign_up(cartons, has_account: true)
      :add(cartons) => @sign_up(cartons, has_account: false)
      :to_home(who, deed) => @carry_out(Int(who) % @model.homes.size, deed)
      :confirm(on_hand) => @confirm(on_hand)
      :draw => {
        @screen = @keeper.send(Server.round.sheet())
        @model.draw()
      }
      :next_week => {
        pass_weeks(1)
        @model.this_week += 1
        @keeper = signed_in("admin")
        for who in @accounts.keys() { @accounts[who] = signed_in(login(who)) }
      }
      :restart => {
        kill()
        start([])
      }
    }

    @check_line()
  }
}

fn Season.sign_up(edit self, cartons: Cartons, has_account: Bool) {
  number = @model.homes.size
  name = login(number)
  if has_account {
    @accounts[number] = newcomer(name, cartons)
  } else {
    _ = @keeper.send(Server.roster.add(name, cartons))
  }

  id = entry_of(@keeper, name).id
  @model.homes.push(Home { id, number, name, cartons, has_account, is_on_round: not has_account })
}

fn Season.carry_out(edit self, who: Int, deed: Deed) {
  home = copy @model.homes[who]
  entry = Seen.of(entry_of(@keeper, home.name))
  orderer: TestClient? = if home.has_account { @accounts.get(who) } else { @keeper }
  match deed {
    :let_in => {
      expect is_accepted(@keeper, Server.roster.let_in(entry)) == (not home.is_disabled)
      @model.homes[who].is_on_round = not home.is_disabled
    }
    :take_off => {
      @keeper.send(Server.roster.take_off(entry))
      @model.homes[who].is_on_round = false
    }
    :toggle_disabled => if home.has_account {
      @keeper.send(Server.people.set_disabled(home.id, not home.is_disabled))
      @model.homes[who] = Home { ..home, is_disabled: not home.is_disabled, is_on_round: false }
      if home.is_disabled {
        @accounts[who] = signed_in(login(who))
      } else {
        _ = @accounts.swap_remove(who)
      }
    }
    :rename => if orderer is some(client) {
      save_details(client, home.id, Details { name: "{home.name}s", cartons: home.cartons })
      @model.homes[who].name = "{home.name}s"
    }
    :reorder(cartons) => if orderer is some(client) {
      save_details(client, home.id, Details { name: home.name, cartons })
      @model.reorder(who, cartons)
    }
    :toggle_skip(weeks_ahead) => if orderer is some(client) {
      number = @model.this_week + weeks_ahead
      call = Server.households.set_skip(home.id, week(number), not home.skips.has(number))
      expect is_accepted(client, call) == @model.toggle_skip(who, number)
    }
  }
}

// A 500 doesn't count as a refusal, since it means that a store rule was broken, or a panic.
fn is_accepted(client: TestClient, call: calls.ExportCall<()>) -> Bool {
  status = client.post_call(call).status()
  expect status < 500
  status == 200
}

fn Season.confirm(edit self, on_hand: Stock) {
  since = checkpoint()
  is_confirmed = is_accepted(@keeper, Server.round.confirm(Seen.of(@screen), on_hand))
  expect is_confirmed == @model.confirm(on_hand)
  wait(1m)
  @check_mail(since, if is_confirmed { @model.confirmed[@model.this_week] } else { [] })
}

fn Season.check_mail(self, since: Checkpoint, dealt: [Home]) {
  mailed = dealt.filter(home => home.has_account and home.asked > 0)
  expect since.outgoing_calls("MAIL").size == mailed.size
  for home in mailed {
    (number, out_of) = @model.place(home.number) else panic("it was just dealt to")
    [news, place] = mailed_to(login(home.number), since) else panic("a notice has two paragraphs")
    expect news.starts_with(
      if home.got == 0 { "The hens laid too few" } else { "You have {home.got} " }
    )
    next_week = zone.format("%B %-d", week(@model.this_week + 1).start_of_day())
    expect place == "You're number {number} of {out_of} in line for the week of {next_week}."
  }
}

fn Season.check_line(self) {
  sheet = @keeper.send(Server.round.sheet())
  expect sheet.monday == week(@model.open_week())
  expect sheet.line.map(it => (it.id, it.name, it.missed, it.empty_weeks, Int(it.asked)))
    == @model.line().map(it => (it.id, it.name, it.missed, it.empty_weeks, it.asked))

  for who, home in @model.homes {
    place = if @accounts.get(who) is some(client) {
      client.send(Server.overview.my_place())
    } else {
      @keeper.send(Server.overview.place_of(home.id))
    }

    expect place.map(it => (it.number, it.out_of)) == @model.place(who)
  }
}

// This comes last, so it also shows that nothing since has changed a confirmed week.
fn Season.check_history(self) {
  expect @keeper.send(Server.history.summaries()).map(it => (it.monday, it.asked, it.dealt))
    == @model.confirmed.map(
      (number, line) => (week(number), line.sum(it => it.asked), line.sum(it => it.got))
    )

  for number, line in @model.confirmed {
    parcels = @keeper.send(Server.history.week_of(week(number))).parcels
    expect parcels.map(it => (it.request.name, it.got)) == line.map(it => (it.name, it.got))
  }

  for who, home in @model.homes {
    shown = (@accounts.get(who) else @keeper).send(Server.overview.of(home.id))
    past = shown.past
    expect past.sum(it => it.short) == home.missed
    expect shown.empty_weeks == home.empty_weeks
    for number, line in @model.confirmed {
      expect past.first_where(it => it.monday == week(number)).map(it => (it.asked, it.got))
        == line.first_where(it => it.number == who).map(it => (it.asked, it.got))
    }
  }
}
