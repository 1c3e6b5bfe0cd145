// Scenes run the real main on a simulated network, disk and clock.
import test_tabs { css, open_tab }
import server/scenarios
import ./helpers { Account, sign_in_by_form, signed_in }
import ./sample_company

// Starts the server and runs a scene.
pub fn play(scene: fn()) {
  play_with(() => {}, scene)
}

// Put any settings that the server needs here, as in "LIMIT=5".
pub fn play_with(before_each_start: concurrent fn(), scene: fn()) {
  settings: [Str] = [
    "ADMIN_EMAIL=admin@example.com",
    "ADMIN_PASSWORD=a-password",
    "SMTP={scenarios.mail_relay_address("smtp")}",
    "MAIL_FROM=app@example.com",
    "SITE_URL=https://app.example",
  ]

  scenarios.run(() => {
    before_each_start()
    main()
  }, settings: settings, scene)
}

test "every screen fits a phone" with scenarios, test_tabs {
  set_time_limit(3m)
  play(() => {
    company = sample_company.create()
    screens: List<(Account, List<Text>)> = [
      (
        company.mia,
        [
          "/",
          "/history",
          "/customers",
          "/customers/new",
          "/customers/{company.customer_id}",
          "/thanks",
        ],
      ),
      (company.sam, ["/deals", "/deals/{company.deal_id}"]),
      (signed_in("admin"), ["/people", "/settings"]),
    ]

    for (person, addresses) in screens {
      tab = person.open_tab("/")
      tab.resize(360, 800)
      for address in addresses {
        tab.visit(address)
        expect tab.is_visible("Sign out") and not tab.overflows_horizontally(css("html"))
      }
    }
  })
}

test "a visitor who follows a link is told where they are, and signs in to it"
    with scenarios, test_tabs {
  play(() => {
    tab = open_tab("/thanks")
    expect tab.is_visible("Spare Our Happy Customers")
    sign_in_by_form(tab, "admin", "a-password")
    expect tab.is_visible("Customers whose calls helped us win.")
  })
}
