import calls { Edit }
import test_tabs { BrowserTab, css, open_tab }
import server/scenarios {
  Checkpoint, TestClient, anonymous, as_user, becomes_true, checkpoint, last_as_reply, wait,
}
import ./helpers { invited, sign_in_by_form, signed_in }
import ./main { play }
import ./people
import ./reset

test "signing in takes the right password, which its owner can change" with scenarios, test_tabs {
  play(() => {
    (_, tab) = (invited("ann").0, open_tab("/"))
    sign_in_by_form(tab, "ann", "a-wrong-one")
    expect tab.is_visible("Those details don't match an account.")
    sign_in_by_form(tab, "ann", "a-password")
    tab.visit("/account")
    tab.type("Current password", "a-password")
    tab.type("New password", "another-password")
    tab.click("Change password")
    expect tab.is_visible("Your password has been changed.")
  })
}

test "a new password takes the old one, and signs out the other devices" with scenarios {
  play(() => {
    (ann, phone) = (invited("ann").0, signed_in("ann"))
    expect phone.send(Server.account.change_password("a-wrong-one", "a-thief's-one")) fails e
      and e.kind is :invalid
    ann.send(Server.account.change_password("a-password", "another-password"))
    expect phone.send(Server.account.me()) fails e and e.kind is :signed_out
    works = ["a-password", "a-thief's-one", "another-password"].map(
      password => anonymous()
          .post_call(Server.account.sign_in("ann@example.com", password))
          .status()
        == 200
    )
    expect works == [false, false, true]
  })
}

test "a stranger can't join, and is mailed nothing" with scenarios {
  play(() => {
    since = checkpoint()
    expect anonymous()
        .send(Server.account.join("Ann", "ann@example.com", "a-password", none)) fails e
      and e.kind is :forbidden
      and e.message == "You need an invitation to join."
    details = `{"name":"Ann","email":"ann@example.com","password":"a-password"}`
    with_code = details.replace("}", `,"code":"123456"}`)
    reply = anonymous().post("/_calls/account/join", each(details, with_code))
    expect reply.status() == 403 and reply.contains("You need an invitation to join.")
    expect anonymous().send(Server.account.sign_in("ann@example.com", "a-password")) fails _
    anonymous().send(Server.reset.send_link("ann@example.com"))
    wait(1m)
    expect since.outgoing_calls("MAIL").is_empty()
    expect signed_in("admin").send(Server.people.list()).map(person => person.name) == ["Admin"]
  })
}

test "a visitor can only sign in, and is told to ask for an invitation" with scenarios, test_tabs {
  play(() => {
    tab = open_tab("/")
    expect tab.is_visible("New here? Ask your agency's admin for an invitation.")
    expect tab.texts(css("button")) == ["Sign in"]
  })
}

test "a performer or a manager can't change their own name, and is told who can"
    with scenarios, test_tabs {
  play(() => {
    (kai, id) = invited("Kai", each(Role.performer, Role.manager))
    expect kai.send(Server.people.rename(id, Edit.of("Kai", "Luna"))) fails e
      and e.kind is :forbidden
    tab = kai.open_tab("/account")
    expect tab.texts(css("div.card > *"))
      == ["Others see you as Kai.", "An admin can change your name."]
    expect not tab.is_visible("Save name")
  })
}

test "an admin changes the name that others see" with scenarios, test_tabs {
  play(() => {
    (ann, _) = invited("ann", :admin)
    tab = ann.open_tab("/account")
    tab.type("The name that others see", "Hoshino Luna")
    tab.click("Save name")
    expect ann.send(Server.account.me()).name == "Hoshino Luna"
  })
}
