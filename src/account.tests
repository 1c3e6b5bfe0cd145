import test_tabs { css, open_tab }
import server/scenarios { anonymous, becomes_true, checkpoint }
import ./helpers { go_to, mail_to, salesperson, sign_in_by_form, signed_in }
import ./main { play }
import ./people
import ./reset

test "signing in takes the right password, which its owner can change" with scenarios, test_tabs {
  play(() => {
    (_, tab) = (salesperson("ann"), open_tab("/"))
    sign_in_by_form(tab, "ann", "a-wrong-one")
    expect tab.is_visible("Those details don't match an account.")
    sign_in_by_form(tab, "ann", "a-password")
    tab.visit("/account")
    tab.type("Current password", "a-password")
    tab.type("New password", "another-password")
    tab.click("Change password")
    expect tab.is_visible("Your password has been changed.")
  })
}

test "a stranger can't join, by asking to or by choosing a password" with scenarios {
  play(() => {
    (stranger, since) = (anonymous(), checkpoint())
    joining = `{"name":"Bo","email":"bo@example.com","password":"a-password"}`
    reply = stranger.post("/_calls/account/join", joining)
    expect reply.status() == 400 and reply.contains("out_of_date")  // There's no such export.
    expect stranger.send(Server.people.invite("Bo", "bo@example.com", :salesperson)) fails e
      and e.kind is :signed_out
    stranger.send(Server.reset.send_link("bo@example.com"))
    expect stranger.send(Server.reset.set_password("a-guess", "a-password")) fails _

    expect mail_to("bo", since).is_empty()
    expect stranger.send(Server.account.sign_in("bo@example.com", "a-password")) fails _
    expect signed_in("admin").send(Server.people.list()).map(it => it.name) == ["Admin"]
  })
}

test "a visitor can sign in or ask for a new password, and isn't offered an account"
    with scenarios, test_tabs {
  play(() => {
    tab = open_tab("/")
    expect tab.texts(css("a, button")) == ["Sign in", "Forgot your password?"]
    expect tab.is_visible("New here? Ask your admin for an invitation.")
  })
}

test "what's typed is hidden when a session ends, and is back after signing in"
    with scenarios, test_tabs {
  play(() => {
    go_to("2027-01-08")
    sam = salesperson("Sam")
    tab = sam.open_tab("/deals")
    tab.click("Add a deal")
    tab.type("Buyer's company", "Hooli")
    expect sam.client.post("/_calls/sign_out", "").status() == 204
    expect becomes_true(1m, () => tab.is_visible("Your session has ended."))

    // The form is covered by the sign-in, which `screen` allows for and `is_visible` doesn't.
    expect not tab.screen().contains("Buyer's company")

    sign_in_by_form(tab, "sam", "a-password")
    expect tab.screen().contains("Buyer's company") and tab.value("Buyer's company") == "Hooli"
  })
}

test "the first admin gives their own name" with scenarios, test_tabs {
  play(() => {
    tab = signed_in("admin").open_tab("/account")
    tab.type("Your name", "Ada")
    tab.click("Change name")
    expect tab.is_visible("Ada · Admin")
  })
}
