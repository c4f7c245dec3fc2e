// Scenes run the real main on a simulated network, disk and clock.
import server/scenarios
import ./account { joined }  // so that stet eval has it

// Starts the server and runs a scene.
pub fn play(scene: fn()) { play_in("UTC", scene) }

pub fn play_in(time_zone: Str, scene: fn()) {
  scenarios.run(main, settings: settings_for(time_zone), scene)
}

// Each call to this server may hold only so many bytes.
pub fn play_with_memory(memory: http.PositiveSize, scene: fn()) {
  scenarios.run(() => {
    serve(http.Config { ..routes.config(), memory })
    0
  }, settings: settings_for("UTC"), scene)
}

fn settings_for(time_zone: Str) -> List<Text> {
  [
    "ADMIN_EMAIL=admin@example.com",
    "ADMIN_PASSWORD=a-password",
    "SMTP={scenarios.mail_relay_address("smtp")}",
    "TIME_ZONE={time_zone}",
    "MAIL_FROM=app@example.com",
    "SITE_URL=https://app.example",
  ]
}
