// A plain model of the round, written from NOTES.md, which shares no code with the server.
// season.tests takes each step in both, and compares them.

pub data Home {
  id: Text,
  number: Int,
  name: Text = "",
  cartons: Int,
  has_account: Bool = false,
  is_disabled: Bool = false,
  is_on_round: Bool = true,
  skips: Set<Int> = Set(),
  own_numbers: Map<Int, Int> = Map(),
  missed: Int = 0,
  empty_weeks: Int = 0,
  asked: Int = 0,
  got: Int = 0,

  // Money is in cents. Each entry is what it adds to the balance, which is 0 once it's void.
  own_price: Int? = none,
  balance: Int = 0,
  entries: List<Int> = [],
  last_charge: Int = 0,
}

pub fn Home.wants(self, week: Int) -> Int {
  var count = @cartons
  for own_week, own_number in @own_numbers {
    if own_week == week { count = own_number }
  }

  if @skips.has(week) { 0 } else { count }
}

// Each carton goes to the first in line of those who still want one and have had the fewest.
pub fn deal_by_hand(edit line: List<Home>, on_hand: Int) {
  line.sort_with(goes_before)
  for edit member in line { member.got = 0 }
  for _ in 0..on_hand {
    fewest = line.filter(it => it.got < it.asked).map(it => it.got).min() else break
    place = line.find_where(it => it.got < it.asked and it.got == fewest) else break
    line[place].got += 1
  }

  for edit member in line {
    member.missed += member.asked - member.got
    if member.asked > 0 { member.empty_weeks += 1 }
    if member.got > 0 { member.empty_weeks = 0 }
  }
}

fn goes_before(a: Home, b: Home) -> Bool {
  if a.empty_weeks >= 2 and a.empty_weeks > b.empty_weeks { return true }
  if b.empty_weeks >= 2 and b.empty_weeks > a.empty_weeks { return false }
  a.missed > b.missed or (a.missed == b.missed and a.number < b.number)
}

// Weeks count from 0, and so do homes, in the order that they signed up.
pub data Model {
  homes: List<Home> = [],
  this_week: Int = 0,
  price: Int = 0,
  confirmed: Map<Int, List<Home>> = Map(),

  // What the keeper's screen shows, and who has changed their order since it was drawn.
  drawn_week: Int = 0,
  drawn_names: List<(Int, Text)> = [],
  drawn_prices: List<Int> = [],
  changed: Set<Int> = Set(),
}

pub fn Model.open_week(self) -> Int {
  if @confirmed.has(@this_week) { @this_week + 1 } else { @this_week }
}

pub fn Model.line(self) -> List<Home> {
  var line = @homes.filter(home => home.is_on_round)
  for edit home in line { home.asked = home.wants(@open_week()) }
  line.sort_with(goes_before)
  line
}

// Its place, and the length of the line.
pub fn Model.place(self, who: Int) -> (Int, Int)? {
  if not @homes[who].is_on_round { return none }
  line = @line()
  (1 + line.count(other => goes_before(other, @homes[who])), line.size)
}

pub fn Model.reorder(edit self, who: Int, cartons: Int) {
  if @homes[who].cartons != cartons { @changed.add(who) }
  @homes[who].cartons = cartons
}

// Returns whether it's allowed.
pub fn Model.toggle_skip(edit self, who: Int, week: Int) -> Bool {
  if not (@open_week() <= week < @open_week() + 12) { return false }
  if week == @open_week() { @changed.add(who) }
  edit skips = @homes[who].skips
  if skips.has(week) { skips.swap_remove(week) } else { skips.add(week) }
  true
}

// Returns whether it's allowed. None removes the week's own number.
pub fn Model.set_own_number(edit self, who: Int, week: Int, cartons: Int?) -> Bool {
  if not (@open_week() <= week < @open_week() + 12) { return false }
  earlier = copy @homes[who]
  edit home = @homes[who]
  home.own_numbers.swap_remove(week)
  if cartons is some(count) {
    home.own_numbers[week] = count
    home.skips.swap_remove(week)
  }

  if @homes[who] != earlier and week == @open_week() { @changed.add(who) }
  true
}

pub fn Model.draw(edit self) {
  (@drawn_week, @drawn_names, @changed) = (@open_week(), @names(), Set())
  @drawn_prices = @prices()
}

// Confirms from the screen that was last drawn, and returns whether that's allowed.
pub fn Model.confirm(edit self, on_hand: Int) -> Bool {
  if @drawn_week != @this_week or @confirmed.has(@this_week) { return false }
  var line = @line()
  if @names() != @drawn_names or line.any(home => @changed.has(home.number)) { return false }
  if @prices() != @drawn_prices { return false }
  deal_by_hand(edit line, on_hand)
  for edit home in line {
    home.last_charge = home.got * (home.own_price else @price)
    home.balance += home.last_charge
  }

  for home in line { @homes[home.number] = home }
  @confirmed[@this_week] = line
  true
}

fn Model.names(self) -> List<(Int, Text)> { @line().map(home => (home.number, copy home.name)) }

fn Model.prices(self) -> List<Int> { @line().map(home => home.own_price else @price) }

pub fn Home.record(edit self, change: Int) {
  @entries.push(change)
  @balance += change
}

pub fn Home.void(edit self, number: Int) {
  @balance -= @entries[number]
  @entries[number] = 0
}
