// The email that tells a household its share, once a week is confirmed.
import error
import json { Json }
import smtp
import time { Date }
import zone
import server/backend { Staff, Tx, User }
import server/jobs
import server/mail
import ../share/calendar
import ../share/cartons { in_cartons }
import ../share/dealing { Share }
import ./access
import ./mail_settings { Mailer }
import ./roles { Role }
import ./state { database, State }

data Notice { household_id: Text, subject: Text, text: Text }

Notice is Json { is_saved = true }

data Notices {}

Notices is jobs.Queue {
  name = "notices"
  Value = Notice
}

// Call this in the change that confirms the week, so that a crash can't lose the emails.
pub fn queue(db: State, edit tx: Tx, keeper: Staff, monday: Date, shares: [Share]) {
  // An email never holds up a confirmation.
  claim if keeper.role >= Role.staff.rank() { succeeds }

  subject: Text = "Your eggs for the week of {zone.format("%B %-d", monday.start_of_day())}"
  next_line = access.line(db, keeper, calendar.days_after(monday, 7))
  for index, request in next_line {
    share = shares.first_where(it => it.request.id == request.id) else continue
    if share.request.asked == 0 or not wants_mail(db, keeper, request.id) { continue }

    place: Text = "Next week you're number {index + 1} of {next_line.size} in line."
    text: Text = "{news(share, db.flock.pickup)}\n\n{place}"
    Notices {}.add(edit tx, request.id, Notice { household_id: request.id, subject, text })
  }
}

fn wants_mail(db: State, keeper: Staff, id: Str) -> Bool {
  user = User.of_staff(keeper)
  access.household(db, user, id).has_account and access.order(db, user, id).wants_mail
}

fn news(share: Share, pickup: Str) -> Text {
  if share.got == 0 {
    return "The hens laid too few, and there are none for you this week."
  }

  short = share.short()
  extent: Text = if short == 0 { "your whole order" } else { "{short} fewer than you ordered" }
  text: Text = "You have {in_cartons(share.got)} this week, which is {extent}.\n\n{pickup}"
  text.trim()
}

// Sends the notices until the server stops. account_mail logs what's wrong with the settings.
pub fn send_all() {
  (mailer, site_url) = (mail_settings.mailer(), mail_settings.site_url()) catch _ { return }
  Notices {}.run_calls(database, :one_peer, job => send(mailer, site_url, job))
}

fn send(mailer: Mailer, site_url: Href, job: jobs.Job<Notice>) {
  member = database.members().get(job.value.household_id) else return
  if member.disabled { return }
  address =
    smtp.Address.parse_international(member.name) else fail jobs.give_up(error.other("bad address"))
  message = smtp.Mail {
    sender: smtp.Mailbox { name: "", address: mailer.sender },
    to: [smtp.Mailbox { name: "", address }],
    subject: job.value.subject,
    text: "{job.value.text}\n\nTo change your order or stop these emails:\n{site_url}\n",
  }

  jobs.require_sent(mail.try_send_smtp(mailer.relay, job.idempotency_key, message))
}
