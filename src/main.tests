// Scenes run the real main on a simulated network, disk and clock.
import time { Date }
import server/scenarios
import ../share/calendar
import ./helpers { joined }  // so that stet eval has it

// Starts the server and runs a scene. Put any settings that the server needs here, as in "LIMIT=5".
pub fn play(scene: fn()) {
  settings: [Str] = [
    "ADMIN_EMAIL=admin@example.com",
    "ADMIN_PASSWORD=a-password",
    "SMTP={scenarios.mail_relay_address("smtp")}",
    "MAIL_FROM=app@example.com",
    "SITE_URL=https://app.example",
  ]

  scenarios.run(main, settings: settings, scene)
}

// A scene starts on Monday 2027-03-01, which begins week 0.
pub fn week(number: Int) -> Date {
  calendar.days_after(Date.of(2027, 3, 1) else panic("that's a date"), 7 * number)
}

pub fn pass_weeks(count: Int) { scenarios.wait(168h * count) }
