// Scenes run the real main on a simulated network, disk and clock.
import test_tabs { open_tab }
import server/scenarios
import ./helpers/sample_club { busy_club }

// Starts the server and runs a scene. Put any settings that the server needs here, as in "LIMIT=5".
pub fn play(scene: fn()) {
  settings: [Str] = [
    "ADMIN_EMAIL=admin@example.com",
    "ADMIN_PASSWORD=a-password",
    "SMTP={scenarios.mail_relay_address("smtp")}",
    "MAIL_FROM=app@example.com",
    "SITE_URL=https://app.example",
  ]

  scenarios.run(main, settings: settings, scene)
}

test "a restart changes nothing that a greeter sees" with scenarios, test_tabs {
  play(() => {
    club = busy_club()
    addresses = ["/", "/nights", "/nights/{club.friday}", "/newcomers", "/newcomers/{club.ida}"]
    before = addresses.map(address => club.ann.open_tab(address).screen())
    scenarios.kill()
    scenarios.start([])
    expect addresses.map(address => club.ann.open_tab(address).screen()) == before
  })
}

test "the server starts with no settings and no data" with scenarios, test_tabs {
  scenarios.run(main, () => {
    tab = open_tab("/")
    expect tab.is_visible("Sign in") and tab.is_visible("Create an account")
  })
}
