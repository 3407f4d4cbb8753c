import test_tabs { css, open_tab }
import server/scenarios { anonymous }
import ./lab { joined, own_name, sign_in_by_form }
import ./main { play }

test "signing in takes the right password, which its owner can change" with scenarios, test_tabs {
  play(() => {
    (_, tab) = (joined("ann"), open_tab("/"))
    sign_in_by_form(tab, "ann", "a-wrong-one")
    expect tab.is_visible("Those details don't match an account.")
    sign_in_by_form(tab, "ann", "a-password")
    tab.visit("/account")
    tab.type("Current password", "a-password")
    tab.type("New password", "another-password")
    tab.click("Change password")
    expect tab.is_visible("Your password has been changed.")
  })
}

test "someone corrects their own name" with scenarios, test_tabs {
  play(() => {
    ann = joined("ann")
    tab = ann.open_tab("/account")
    tab.type("Your name, as the lab sees it", "Ann Lee")
    tab.click("Save name")
    expect own_name(ann) == "Ann Lee"
  })
}

test "a visitor is offered no way to create an account" with scenarios, test_tabs {
  play(() => {
    tab = open_tab("/")
    expect tab.texts(css(".sign-in :is(label, button, a, p)")) == [
      "Email",
      "Password",
      "Sign in",
      "Forgot your password?",
      "New here? Ask the lab manager for an invitation.",
    ]

    expect (tab.count(css("input")), tab.count(css("button, a"))) == (2, 2)
  })
}

test "a call to join is refused, with or without a code, and makes no account" with scenarios {
  play(() => {
    for code in [none, some(Text(""))] {
      joining = Server.account.join("Cy", "cy@example.com", "a-password", code)
      expect anonymous().post_call(joining).status() == 403
      expect anonymous().send(joining) fails e and e.message == "You need an invitation to join."
    }

    expect anonymous().send(Server.account.sign_in("cy@example.com", "a-password")) fails _
  })
}
