// Scenes run the real main on a simulated network, disk and clock.
import server/scenarios
import ./helpers { signed_in }
import ./lists

// Starts the server and runs a scene.
pub fn play(scene: fn()) { play_on_files([], scene) }

// The same, on a disk that starts with these files.
pub fn play_on_files(files: [(Str, [u8])], scene: fn()) {
  settings: [Str] = [
    "ADMIN_EMAIL=lead@example.com",
    "ADMIN_PASSWORD=a-password",
    "SMTP={scenarios.mail_relay_address("smtp")}",
    "MAIL_FROM=app@example.com",
    "SITE_URL=https://app.example",
  ]

  scenarios.run(main, settings: settings, files: files, scene)
}

// The same, once the lead has added the suggested subjects and regions.
pub fn play_with_lists(scene: fn()) {
  play(() => {
    signed_in("lead").send(Server.lists.add_suggestions())
    scene()
  })
}
