// Scenes run the real main on a simulated network, disk and clock.
import time { TimeOfDay }
import server/scenarios
import ../share/helpers { march }
import ./helpers/team { invited, signed_in }  // so that stet eval has them

// These add the admin, and send mail to a simulated relay.
pub fn scene_settings() -> List<Text> {
  [
    "ADMIN_EMAIL=admin@example.com",
    "ADMIN_PASSWORD=a-password",
    "SMTP={scenarios.mail_relay_address("smtp")}",
    "MAIL_FROM=app@example.com",
    "SITE_URL=https://app.example",
  ]
}

// Starts the server and runs a scene.
pub fn play(scene: fn()) { scenarios.run(main, settings: scene_settings(), scene) }

// Sets every clock to a time in March 2027, whose first day is a Monday. Call it before anyone
// signs in, or their session may have ended.
pub fn skip_to(day_of_march: Int, clock: TimeOfDay) {
  scenarios.move_clock(march(day_of_march).at(clock) - Clock.now())
}
