// Scenes run the real main on a simulated network, disk and clock.
import server/scenarios

// Only this file can name `main`, so `helpers.play` comes here. Put any settings that the server
// needs below, as in "LIMIT=5".
pub fn play_on(files: [(Str, [u8])], scene: fn()) {
  settings: [Str] = [
    "ADMIN_EMAIL=admin@example.com",
    "ADMIN_PASSWORD=a-password",
    "SMTP={scenarios.mail_relay_address("smtp")}",
    "MAIL_FROM=app@example.com",
    "SITE_URL=https://app.example",
  ]

  scenarios.run(main, settings: settings, files: files, scene)
}

test "the server starts with no settings and no data" with scenarios {
  scenarios.run(main, () => { expect scenarios.anonymous().get("/healthz").status() == 200 })
}
