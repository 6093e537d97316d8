// A notice is the email that tells a household its share, once a week is confirmed. This chooses
// who gets one, and queues it. notice_words.stet words it, and notice_sending.stet sends it.
import json { Json }
import time { Date }
import server/backend { Staff, Tx, User }
import server/jobs
import ../share/calendar
import ../share/dealing { Share }
import ./access
import ./line_spec
import ./money_spec { balance_of }
import ./notice_words { Facts }
import ./roles { Role }
import ./state { State }

pub data Notice { household_id: Text, subject: Text, text: Text }

pub Notice is Json { is_saved = true }

pub data Notices {}

pub Notices is jobs.Queue {
  name = "notices"
  Value = Notice
}

// Call this in the change that confirms the week, so that a crash can't lose the emails.
pub fn queue(db: State, edit tx: Tx, keeper: Staff, monday: Date, shares: [Share]) {
  // The week's shares are saved first, since they decide the next places.
  proved require every place in 1..=shares.size { db.shares.row((monday, place)) is not none }

  claim before add_notice(_, facts) {
    shares.has(facts.share) and line_spec.is_its_place(db, facts.share.request.id, facts.place)
  }

  claim before add_notice(_, facts) {
    facts.balance.units == balance_of(db, facts.share.request.id)
  }

  // An email never holds up a confirmation.
  claim if keeper.role >= Role.staff.rank() { succeeds }

  next_week = calendar.days_after(monday, 7)
  next_line = access.line(db, keeper, next_week)
  today = db.flock.today(tx.now)
  for share in shares {
    id = share.request.id
    place = dealing.place_in(next_line, id) else panic("only those on the round have a share")
    if share.request.asked == 0 or not wants_mail(db, keeper, id) { continue }
    proof line_spec.one_line_settles_a_place(db, next_line, next_week, id, place)
    add_notice(edit tx, Facts {
      monday,
      today,
      share,
      place,
      balance: access.balance(db, User.of_staff(keeper), id),
      pickup: db.flock.pickup,
      sign: db.flock.sign,
    })
  }
}

fn wants_mail(db: State, keeper: Staff, id: Str) -> Bool {
  user = User.of_staff(keeper)
  access.household(db, user, id).has_account and access.order(db, user, id).wants_mail
}

fn add_notice(edit tx: Tx, facts: Facts) {
  id = facts.share.request.id
  (subject, text) = (notice_words.subject(facts), notice_words.text(facts))
  Notices {}.add(edit tx, id, Notice { household_id: id, subject, text })
}

// A notice may wait for weeks if mail can't be sent.
pub fn cancel_for(edit tx: Tx, household_id: Str) { Notices {}.remove_for(edit tx, household_id) }

pub fn is_waiting_for(tx: Tx, household_id: Str) -> Bool {
  Notices {}.count_for(tx, household_id) > 0
}
