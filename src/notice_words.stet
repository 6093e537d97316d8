// What a notice says. It may be read at any time, so it names each week by its date.
import time { Date }
import zone
import ../share/calendar
import ../share/cartons { in_cartons }
import ../share/dealing { Place, Share }
import ../share/money { Money, in_money }

// How things stood for one household, just after the week was confirmed. `place` is for the next.
pub data Facts {
  monday: Date,
  today: Date,
  share: Share,
  place: Place,
  balance: Money,
  pickup: Str,
  sign: Str,
}

pub fn subject(facts: Facts) -> Text { "Your eggs for {week_of(facts.monday)}" }

pub fn text(facts: Facts) -> Text {
  paragraphs = [about_eggs(facts), about_money(facts), about_place(facts)]
  paragraphs.filter(it => not it.is_empty()).join("\n\n")
}

// This is added as the notice is sent, since the site's address may have changed while it waited.
pub fn with_footer(saved_text: Str, site_url: Href) -> Text {
  "{saved_text}\n\nTo change your order or stop these emails:\n{site_url}\n"
}

fn about_eggs(facts: Facts) -> Text {
  (got, short, week) = (facts.share.got, facts.share.short(), week_of(facts.monday))
  if got == 0 {
    return "The hens laid too few, and there are none for you for {week}."
  }

  extent: Text = if short == 0 { "your whole order" } else { "{short} fewer than you ordered" }
  news: Text = "You have {in_cartons(got)} for {week}, which is {extent}.\n\n{facts.pickup}"
  news.trim()
}

// This is empty if there's nothing to say.
fn about_money(facts: Facts) -> Text {
  charge = facts.share.charge()
  if charge == 0 and facts.balance == 0 { return "" }
  amount = in_money(facts.balance.abs(), facts.sign)
  ending: Text = if facts.balance > 0 {
    "you owe {amount}"
  } else if facts.balance < 0 {
    "you're {amount} in credit"
  } else {
    "you owe nothing"
  }

  as_of: Text = "As of {day_name(facts.today)}, {ending}."
  if charge == 0 { as_of } else { "That comes to {in_money(charge, facts.sign)}. {as_of}" }
}

fn about_place(facts: Facts) -> Text {
  next_week = week_of(calendar.days_after(facts.monday, 7))
  "You're number {facts.place.number} of {facts.place.out_of} in line for {next_week}."
}

pub fn week_of(monday: Date) -> Text { "the week of {day_name(monday)}" }

fn day_name(day: Date) -> Text { zone.format("%B %-d", day.start_of_day()) }
