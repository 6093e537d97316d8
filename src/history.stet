// The confirmed weeks, as a keeper sees them.
import calls
import fields
import time { Date }
import server/backend { Now, Staff, User }
import ../share/dealing { Request, Totals }
import ../share/money { Money }
import ./access
import ./money_spec { balance_of }
import ./state { State, Week }

pub data ConfirmedWeek { monday: Date, totals: Totals, parcels: List<Parcel> }

// `charge` is for that week, and `balance` is the household's now.
pub data Parcel {
  key place: Int,
  request: Request,
  got: Int,
  is_collected: Bool,
  charge: Money,
  balance: Money,
}

fn ConfirmedWeek.new(db: State, keeper: Staff, monday: Date) -> ConfirmedWeek {
  claim if succeeds {
    every parcel in result.parcels {
      parcel.charge == parcel.request.price * parcel.got
        and parcel.balance.units == balance_of(db, parcel.request.id)
    }
  }

  saved = saved_week(db, monday)
  shares = access.shares_of_week(db, keeper, monday)
  parcels = List.filled_by(shares.size, index => {
    (place, share) = (index + 1, shares[index])
    is_collected = db.collected.get((monday, place)) == true
    Parcel {
      place,
      request: share.request,
      got: share.got,
      is_collected,
      charge: share.charge(),
      balance: access.balance(db, User.of_staff(keeper), share.request.id),
    }
  })

  ConfirmedWeek { monday, totals: Totals(shares, saved.on_hand), parcels }
}

fn saved_week(db: State, monday: Date) -> Week {
  db.weeks.get(monday) else fail calls.not_found("That week hasn't been confirmed.")
}

// Gives none while this week is still to be dealt.
export query current(keeper: Staff, db: State, now: Now) -> ConfirmedWeek? {
  ConfirmedWeek(db, keeper, try db.settled_week(now))
}

export query week_of(keeper: Staff, db: State, monday: Date) -> ConfirmedWeek {
  ConfirmedWeek(db, keeper, monday)
}

pub data WeekSummary {
  monday: Date,
  asked: Int,
  dealt: Int,
  short: Int,
  spare: Int,
  charged: Money,
}

pub WeekSummary is fields.Fields

// The oldest is first.
export query summaries(keeper: Staff, db: State) -> List<WeekSummary> {
  db.weeks.all().to_list().map(((monday, week)) => {
    Totals { asked, dealt, short, spare, charged } =
      Totals(access.shares_of_week(db, keeper, monday), week.on_hand)
    WeekSummary { monday, asked, dealt, short, spare, charged }
  })
}

// A tick is kept beside the week, and changes nobody's share or place.
export mutation set_collected(
  keeper: Staff,
  edit db: State,
  place: Int,
  monday: Date,
  is_collected: Bool,
) {
  _ = saved_week(db, monday)
  shares = access.shares_of_week(db, keeper, monday)
  if place < 1 or (shares.get(place - 1)?.got else 0) == 0 {
    fail calls.not_found("There's nothing to collect.")
  }

  db.collected.put((monday, place), is_collected)
}
