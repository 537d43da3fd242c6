// Scenes run the real main on a simulated network, disk and clock.
import server/scenarios
import ./company { Company, Depot }  // so that stet eval has it

pub fn working_mail_settings() -> List<Text> {
  [
    "SMTP={scenarios.mail_relay_address("smtp")}",
    "MAIL_FROM=app@example.com",
    "SITE_URL=https://app.example",
  ]
}

// Starts the server and runs a scene.
pub fn play(scene: fn()) {
  admin: List<Text> = ["ADMIN_EMAIL=admin@example.com", "ADMIN_PASSWORD=a-password"]
  scenarios.run(main, settings: admin + working_mail_settings(), scene)
}
