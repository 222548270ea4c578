// Scenes run the real main on a simulated network, disk and clock.
import time
import server/scenarios
import ./sample { busy_week }  // so that stet eval has it

// Starts the server and runs a scene. Put any settings that the server needs here, as in "LIMIT=5".
pub fn play(scene: fn()) {
  settings: [Str] = [
    "ADMIN_EMAIL=admin@example.com",
    "ADMIN_PASSWORD=a-password",
    "SMTP={scenarios.mail_relay_address("smtp")}",
    "MAIL_FROM=app@example.com",
    "SITE_URL=https://app.example",
  ]

  scenarios.run(main, settings: settings, scene)
}

// Every scene starts on Monday, March 1, 2027, just after 09:00 UTC.
pub fn march(day: Int) -> time.Date { time.Date.of(2027, 3, day) else panic("it's not in March") }

// That many days after a scene's first. The last that's open then is 365, or February 29, 2028.
pub fn ahead(days: Int) -> time.Date { march(1).plus_days(days) else panic("that's too far") }
