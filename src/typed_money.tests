// What's made of the text in each field that takes an amount or a price.
import test_tabs { BrowserTab, css, open_blank_tab }
import server/scenarios { wait }
import ../share/money { Money, Price }
import ./flock
import ./helpers { Neighbors, set_price, sign_in_by_form }
import ./main { play }
import ./overview

with scenarios, test_tabs

table MoneyField | label: Str          | button: Str {
  payment        | "Amount"            | "Record"
  own_price      | "Own price"         | "Save price"
  flock_price    | "Price of a carton" | "Save"
}

// The keeper, at one of those fields. The payments and the own price are Bo's.
data Typist { neighbors: Neighbors, field: MoneyField, tab: BrowserTab }

fn Typist.new(language: Str, field: MoneyField) -> Typist {
  neighbors = Neighbors()
  tab = open_blank_tab()
  tab.set_language(language)
  tab.visit(if field is :flock_price { "/flock" } else { "/households/{neighbors.bo.id}" })
  sign_in_by_form(tab, "admin", "a-password")
  Typist { neighbors, field, tab }
}

// For payments, it's their total.
fn Typist.saved(self) -> Money? {
  statement = @neighbors.keeper.send(Server.overview.of(@neighbors.bo.id)).statement
  match @field {
    :payment => -statement.balance
    :own_price => statement.own_price.price
    :flock_price => @neighbors.keeper.send(Server.flock.details()).price
  }
}

fn Typist.enter(self, typed: Str) {
  @tab.type(@field.label, typed)
  @tab.click(@field.button)
}

fn Typist.check_refused(self, typed: Str) {
  before = @saved()
  @enter(typed)
  expect (typed, @saved()) == (typed, before)
  expect @tab.value(@field.label) == typed
  expect @tab.texts(css("label:has(+ .field-error)")) == [@field.label]
}

test "in an American browser, a payment is digits and a point" {
  play(() => {
    keeper = Typist("en-US", :payment)
    for typed in ["4,500", "4.500", "4,50", "1,000.00", "4 500", "+5", "-5", "1e3"] {
      keeper.check_refused(typed)
    }

    for typed in ["4", "4.5", " 4.50 ", "1000.00"] { keeper.enter(typed) }
    expect keeper.tab.is_visible("$1,013.00 in credit")
  })
}

test "in a German browser, a payment may have a comma in place of the point" {
  play(() => {
    keeper = Typist("de-DE", :payment)
    for typed in ["4,50", "4.50"] { keeper.enter(typed) }
    for typed in ["4,500", "1.000,00", "+5", "1e3"] { keeper.check_refused(typed) }
    expect keeper.tab.is_visible("$9.00 in credit")
  })
}

test "a price is typed plainly too, and can be saved again untouched" {
  play(() => {
    keeper = Typist(each("en-US", "de-DE"), each(MoneyField.flock_price, MoneyField.own_price))
    for typed in ["1e2", "+5"] { keeper.check_refused(typed) }
    keeper.enter("4.50")
    keeper.tab.reload()
    keeper.tab.click(keeper.field.button)
    expect keeper.tab.count(css(".toast")) == 1 and keeper.tab.count(css(".field-error")) == 0
    expect keeper.saved() == 4.5
  })
}

test "emptying an own price puts the household back on the flock's" {
  play(() => {
    keeper = Typist(each("en-US", "de-DE"), :own_price)
    keeper.enter("3")
    keeper.check_refused("four")
    keeper.enter(each("", " "))
    expect keeper.saved() is none and keeper.tab.is_visible("$4.50 a carton")
  })
}

test "an amount that was refused is still refused when a reload brings it back" {
  play(() => {
    keeper = Typist("en-US", :payment)
    keeper.enter("4,500")
    wait(5s)
    keeper.tab.reload()
    expect keeper.tab.value("Amount") == "4,500"
    keeper.tab.click("Record")
    expect keeper.saved() == 0 and keeper.tab.count(css(".field-error")) == 1
  })
}

test "a price that isn't plain is still refused after someone else's change comes in" {
  play(() => {
    keeper = Typist("en-US", :flock_price)
    keeper.tab.type("Price of a carton", "1e2")
    price: Price = each(4.5, 5)
    set_price(keeper.neighbors.keeper, price, sign: "€")
    wait(5s)
    for _ in 0..3 { keeper.tab.press_in("Price of a carton", "enter") }
    expect keeper.saved() == price and keeper.tab.value("Price of a carton") == "1e2"
  })
}

type Whole = Int where 0 <= it <= 10_999
type Digit = Int where 0 <= it <= 9
type Mark = point | comma

// A number in its parts, so that its worth is known without reading its text.
data Numeral { whole: Whole?, mark: Mark?, tenths: Digit?, hundredths: Digit? }

fn Numeral.decimals(self) -> List<Int> {
  if @mark is none { [] } else { [@tenths, @hundredths].filter_map(it => it.map(n => Int(n))) }
}

fn Numeral.text(self) -> Text {
  mark = match @mark {
    none => ""
    some(:point) => "."
    some(:comma) => ","
  }

  "{@whole.map(it => Text("{it}")) else ""}{mark}{@decimals().map(it => Text("{it}")).join("")}"
}

fn Numeral.cents(self) -> Int {
  100 * (@whole else 0) + 10 * (@decimals().get(0) else 0) + (@decimals().get(1) else 0)
}

// Ways to write something else, each of which has to be refused.
fn slips(plain: Str) -> List<Text> {
  [
    "+{plain}", "-{plain}", "${plain}", "{plain}e0", "{plain}E1", "0x{plain}", "{plain}.000",
    "{plain},000", "{plain} 000", "{plain}'000", "{plain}_000", "1,00{plain}", "1.00{plain}",
    "{plain}..",
  ]
}

test "every field saves a plain number in its range exactly, and refuses all else" (
  numeral: Numeral,
  field: MoneyField,
  language: Language,
) {
  set_time_limit(2m)
  if numeral.whole is none and numeral.decimals().is_empty() { return }
  play(() => {
    keeper = Typist(language.tag, field)
    for typed in slips(numeral.text()) + [".", ","] { keeper.check_refused(typed) }

    (least, most) = if field is :payment { (1, 999_999) } else { (0, 99_999) }
    if least <= numeral.cents() <= most and (language.has_comma or numeral.mark != :comma) {
      keeper.enter(" {numeral.text()} ")
      expect keeper.saved()?.units == numeral.cents()
    } else {
      keeper.check_refused(numeral.text())
    }
  })
}

table Language  | tag: Str | has_comma: Bool {
  american      | "en-US"  | false
  german        | "de-DE"  | true
  swiss         | "de-CH"  | false
  french        | "fr"     | true
  south_african | "en-ZA"  | true
  egyptian      | "ar-EG"  | false
}
