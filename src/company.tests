import test_tabs { css }
import server/scenarios
import ./account { signed_in }
import ./helpers { manager }
import ./main { play }

with scenarios

test "an admin sets the time zone, which decides what day it is" with test_tabs {
  play(() => {
    tab = signed_in("admin").open_tab("/settings")
    expect tab.has_text(css("main"), "It's now Mar 1, 2027.")
    tab.type("The company's time zone", "Pacific/Honolulu")
    tab.click("Save")
    expect tab.has_text(css("main"), "It's now Feb 28, 2027.")
  })
}

test "only an admin sets the time zone, and only to one that exists" {
  play(() => {
    expect manager("Mia").send(Server.company.set_time_zone("Asia/Tokyo")) fails e
      and e.kind is :forbidden
    expect signed_in("admin").send(Server.company.set_time_zone("Mars/Olympus")) fails e
      and e.message == "Choose one of the time zones."
  })
}
