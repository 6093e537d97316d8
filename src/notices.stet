// The email that tells a household its share, once a week is confirmed.
import error
import json { Json }
import smtp
import time { Date }
import zone
import server/backend { Staff, Tx, User }
import server/jobs
import server/mail
import ../share/calendar
import ../share/cartons { in_cartons }
import ../share/dealing { Place, Share }
import ../share/money { Money, in_money }
import ./access
import ./line_spec
import ./mail_settings { Mailer }
import ./money_spec { balance_of }
import ./roles { Role }
import ./state { database, State }

data Notice { household_id: Text, subject: Text, text: Text }

Notice is Json { is_saved = true }

data Notices {}

Notices is jobs.Queue {
  name = "notices"
  Value = Notice
}

// Call this in the change that confirms the week, so that a crash can't lose the emails.
pub fn queue(db: State, edit tx: Tx, keeper: Staff, monday: Date, shares: [Share]) {
  // The week's shares are saved first, since they decide the next places.
  proved require every place in 1..=shares.size { db.shares.row((monday, place)) is not none }

  claim before add_notice(_, _, share, place, _, _) {
    shares.has(share) and line_spec.is_its_place(db, share.request.id, place)
  }

  claim before add_notice(_, _, share, _, _, bill) {
    bill.balance.units == balance_of(db, share.request.id)
  }

  // An email never holds up a confirmation.
  claim if keeper.role >= Role.staff.rank() { succeeds }

  next_week = calendar.days_after(monday, 7)
  next_line = access.line(db, keeper, next_week)
  today = db.flock.today(tx.now)
  for share in shares {
    id = share.request.id
    place = dealing.place_in(next_line, id) else panic("only those on the round have a share")
    if share.request.asked == 0 or not wants_mail(db, keeper, id) { continue }
    proof line_spec.one_line_settles_a_place(db, next_line, next_week, id, place)
    balance = access.balance(db, User.of_staff(keeper), id)
    add_notice(edit tx, monday, share, place, db.flock.pickup, Bill {
      today,
      balance,
      sign: db.flock.sign,
    })
  }
}

// A notice may wait for weeks if mail can't be sent.
pub fn cancel_for(edit tx: Tx, household_id: Str) { Notices {}.remove_for(edit tx, household_id) }

pub fn is_waiting_for(tx: Tx, household_id: Str) -> Bool {
  Notices {}.count_for(tx, household_id) > 0
}

// How things stood just after the week was confirmed.
data Bill { today: Date, balance: Money, sign: Text }

fn add_notice(edit tx: Tx, monday: Date, share: Share, place: Place, pickup: Str, bill: Bill) {
  subject: Text = "Your eggs for {week_of(monday)}"
  next_week = week_of(calendar.days_after(monday, 7))
  place_in_line: Text = "You're number {place.number} of {place.out_of} in line for {next_week}."
  paragraphs = [news(monday, share, pickup), about_money(share.charge(), bill), place_in_line]
  text = paragraphs.filter(it => not it.is_empty()).join("\n\n")
  id = share.request.id
  Notices {}.add(edit tx, id, Notice { household_id: id, subject, text })
}

fn wants_mail(db: State, keeper: Staff, id: Str) -> Bool {
  user = User.of_staff(keeper)
  access.household(db, user, id).has_account and access.order(db, user, id).wants_mail
}

// An email may be read at any time, so it names each week by its date.
fn week_of(monday: Date) -> Text { "the week of {day_name(monday)}" }

fn day_name(day: Date) -> Text { zone.format("%B %-d", day.start_of_day()) }

fn news(monday: Date, share: Share, pickup: Str) -> Text {
  if share.got == 0 {
    return "The hens laid too few, and there are none for you for {week_of(monday)}."
  }

  short = share.short()
  extent: Text = if short == 0 { "your whole order" } else { "{short} fewer than you ordered" }
  text: Text =
    "You have {in_cartons(share.got)} for {week_of(monday)}, which is {extent}.\n\n{pickup}"
  text.trim()
}

// This is empty if there's nothing to say.
fn about_money(charge: Money, bill: Bill) -> Text {
  if charge == 0 and bill.balance == 0 { return "" }
  amount = in_money(bill.balance.abs(), bill.sign)
  ending: Text = if bill.balance > 0 {
    "you owe {amount}"
  } else if bill.balance < 0 {
    "you're {amount} in credit"
  } else {
    "you owe nothing"
  }

  as_of: Text = "As of {day_name(bill.today)}, {ending}."
  if charge == 0 { as_of } else { "That comes to {in_money(charge, bill.sign)}. {as_of}" }
}

// Sends the notices until the server stops. account_mail logs what's wrong with the settings.
pub fn send_all() {
  (mailer, site_url) = (mail_settings.mailer(), mail_settings.site_url()) catch _ { return }

  // The eggs may still be waiting, however long the relay has been down.
  options = jobs.Options { give_up: :not_ever }
  Notices {}.run_calls(database, :one_peer, job => send(mailer, site_url, job), options: options)
}

fn send(mailer: Mailer, site_url: Href, job: jobs.Job<Notice>) {
  member = database.members().get(job.value.household_id) else return

  // An earlier release left an email waiting when its household was taken off, or disabled.
  if database.state().households.get(member.id)?.status != :on_round { return }

  text = with_dates(job.value, job.added_at)
  address =
    smtp.Address.parse_international(member.name) else fail jobs.give_up(error.other("bad address"))
  message = smtp.Mail {
    sender: smtp.Mailbox { name: "", address: mailer.sender },
    to: [smtp.Mailbox { name: "", address }],
    subject: job.value.subject,
    text: "{text}\n\nTo change your order or stop these emails:\n{site_url}\n",
  }

  verdict = mail.try_send_smtp(mailer.relay, job.idempotency_key, message)

  // Otherwise this queue would go on offering an email that the relay has refused for good.
  if verdict is :give_up(reason, _) { fail jobs.give_up(reason) }
  jobs.require_sent(verdict)
}

// A notice that an earlier release left waiting says "this week" and "Next week".
fn with_dates(notice: Notice, confirmed_at: Moment) -> Text {
  (share, last_line) = notice.text.cut_last('\n')
  place = last_line?.strip_prefix("Next week you're ")?.strip_suffix(".") else return notice.text

  // The subject has no year, and the keeper's date may have been a day either side of UTC's.
  mondays = [-24h, 24h].map(offset => time.date(confirmed_at + offset).monday())
  monday = mondays.first_where(it => notice.subject.ends_with(week_of(it)))
    else panic("a week is confirmed while it lasts")
  (start, rest) = share.cut_text("this week")
  next_week = week_of(calendar.days_after(monday, 7))
  "{start}for {week_of(monday)}{rest else ""}\nYou're {place} for {next_week}."
}
