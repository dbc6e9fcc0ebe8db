// Scenes run the real main on a simulated network, disk and clock.
import test_tabs { css, open_tab }
import server/scenarios { wait }
import ./helpers { fill_in, play, sign_in_by_form }

// Only this file can name `main`, so `helpers.play` comes here. Put any settings that the server
// needs below, as in "LIMIT=5".
pub fn play_on(files: [(Str, [u8])], scene: fn()) {
  settings: [Str] = [
    "ADMIN_EMAIL=admin@example.com",
    "ADMIN_PASSWORD=a-password",
    "SMTP={scenarios.mail_relay_address("smtp")}",
    "MAIL_FROM=app@example.com",
    "SITE_URL=https://app.example",
  ]

  scenarios.run(main, settings: settings, files: files, scene)
}

// `stet eval` runs its lines in the function of this file that takes just a scene. With none, it
// would start the server with no settings, and nobody could sign in.
fn play_for_eval(scene: fn()) { play(scene) }

test "the server starts with no settings and no data" with scenarios {
  scenarios.run(main, () => { expect scenarios.anonymous().get("/healthz").status() == 200 })
}

test "the example in README.md works as it's shown" with scenarios, test_tabs {
  play(() => {
    tab = open_tab("/")
    sign_in_by_form(tab, "admin", "a-password")
    tab.click("Enter a felled tree")
    for (width, volume) in [("20", "0.240"), ("32", "0.600")] {
      fill_in(tab, width, "16", volume)
      tab.click("Send to the forester")
    }

    tab.click("Review (2)")
    for width in [20, 32] {
      tab.click("Accept {width}.0 cm × 16.0 m")
      wait(1s)
    }

    tab.click("Table")
    expect tab.texts(css(".tile b")) == ["0.240", "0.360", "0.480", "0.600"]
    tab.type("Trunk width (cm)", "25")
    tab.type("Height (m)", "16")
    expect tab.texts(css(".answer")) == ["Nearest size: 24 cm × 16 m 0.360 m³ Estimate"]
  })
}
