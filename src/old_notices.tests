import ./main { week }
import ./state { Household, Status }

fn round_with_bo(status: Status) -> State {
  var db = State {}
  db.households.insert("bo", Household { name: "bo", number: 0, status, has_account: true })
  db
}

fn to_bo(text: Str) -> Notice {
  Notice { household_id: "bo", subject: "Your eggs for the week of March 1", text }
}

test "an email that an earlier release left waiting gets its dates, and keeps the keeper's words" {
  pickup = "Gate this week.\nNext week you're on your own."
  waiting = to_bo(
    "You have 1 carton this week, which is your whole order.\n\n{pickup}\n\nNext week you're number 2 of 2 in line."
  )
  dated = to_bo(
    "You have 1 carton for the week of March 1, which is your whole order.\n\n{pickup}\n\nYou're number 2 of 2 in line for the week of March 8."
  )

  // The week begins 14 hours early in one time zone, and ends 12 hours late in another.
  confirmed_at = week(0).start_of_day() + each(-14h, 9h, 160h, 180h - 1s)
  expect mended(round_with_bo(:on_round), waiting, confirmed_at) == dated
  expect mended(round_with_bo(:on_round), dated, confirmed_at) == dated
}

test "an email that an earlier release left waiting goes only if its household is on the round" {
  waiting = to_bo(
    "The hens laid too few, and there are none for you this week.\n\nNext week you're number 1 of 2 in line."
  )
  confirmed_at = week(0).start_of_day()
  expect mended(round_with_bo(:off_round), waiting, confirmed_at) is none
  expect mended(round_with_bo(:on_round), waiting, confirmed_at)?.text
    == "The hens laid too few, and there are none for you for the week of March 1.\n\nYou're number 1 of 2 in line for the week of March 8."
}
