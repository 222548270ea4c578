import calls { Edit }
import tasks
import test_tabs { css, open_tab }
import server/scenarios { TestClient, anonymous, checkpoint, wait }
import ./helpers { book, invited, listed_id, mailed_code, new_manager, new_performer, signed_in }
import ./main { play }
import ./people
import ./reset

test "an admin invites someone as an admin, demotes them, and disables them"
    with scenarios, test_tabs {
  play(() => {
    (office, since) = (signed_in("admin").open_tab("/"), checkpoint())
    office.click("People")
    office.click("Invite someone")
    office.type("Their name", "ann")
    office.type("Their email", "ann@example.com")
    office.type("Their role", "Admin")
    office.click("Invite")
    anonymous().send(Server.reset.set_password(mailed_code("ann", since), "a-password"))

    ann = signed_in("ann")
    expect ann.send(Server.people.list()).size == 2
    office.click("Change ann@example.com")
    office.click("Make manager")
    expect ann.send(Server.people.list()) fails e and e.kind is :forbidden
    office.click("Change ann@example.com")
    office.click("Disable")
    expect ann.send(Server.people.list()) fails e and e.kind is :signed_out
  })
}

test "a manager can't invite anyone, give a role or disable an account" with scenarios {
  play(() => {
    ((ann, _), _) = (invited("ann", :manager), invited("bo", :performer))
    inviting = Server.people.invite("cy", "cy@example.com", :performer)
    expect ann.send(inviting) fails e and e.kind is :forbidden
    for person in signed_in("admin").send(Server.people.list()) {
      expect ann.send(Server.people.set_role(person.id, :admin)) fails e and e.kind is :forbidden
      expect ann.send(Server.people.set_disabled(person.id, true)) fails e and e.kind is :forbidden
    }
  })
}

test "an admin can disable another, even the first, but not themselves" with scenarios {
  play(() => {
    ((ann, ann_id), first) = (invited("ann", :admin), signed_in("admin"))
    ann.send(Server.people.set_disabled(listed_id(ann, "admin"), true))
    expect first.send(Server.people.list()) fails e and e.kind is :signed_out
    expect ann.send(Server.people.set_disabled(ann_id, true)) fails e and e.kind is :forbidden
  })
}

test "only an admin withdraws an invitation, and its link then lets nobody in" with scenarios {
  play(() => {
    (admin, (mori, _), (luna, _)) = (signed_in("admin"), invited("mori", :manager), invited("luna"))
    since = checkpoint()
    admin.send(Server.people.invite("Ann", "ann@example.com", :performer))
    (code, withdrawing) =
      (mailed_code("ann", since), Server.people.withdraw(listed_id(admin, "ann")))
    for other in [mori, luna] {
      expect other.send(withdrawing) fails e and e.kind is :forbidden
    }

    admin.send(withdrawing)
    expect anonymous().send(Server.reset.set_password(code, "a-password")) fails e
      and e.kind is :invalid
    expect admin.send(Server.people.list()).size == 3
  })
}

test "inviting a member again doesn't change their name or role" with scenarios {
  play(() => {
    (admin, (luna, _)) = (signed_in("admin"), invited("luna"))
    _ = admin.post_call(Server.people.invite("Other", "luna@example.com", :manager))
    me = luna.send(Server.account.me())
    expect (me.name, me.role) == ("luna", :performer)
  })
}

test "an invitation under another's name is refused, and adds and mails nobody" with scenarios {
  play(() => {
    (admin, _, (_, kai_id)) = (signed_in("admin"), invited("Luna"), invited("Kai"))
    admin.send(Server.people.set_disabled(kai_id, true))
    admin.send(Server.people.invite("Zoé", "zoe@example.com", :manager))
    since = checkpoint()
    for name in ["LUNA", " luna ", "Luna\u{3000}", "kai", "admin", "ZOÉ", "Zoe\u{301}"] {
      expect admin.send(Server.people.invite(name, "new@example.com", :performer)) fails e
        and e.message == "That name is taken."
    }

    wait(1m)
    expect admin.send(Server.people.list()).size == 4
    expect since.outgoing_calls("MAIL new@example.com").is_empty()
  })
}

test "an address can be invited again under its own name" with scenarios {
  play(() => {
    admin = signed_in("admin")
    admin.send(Server.people.invite("Ann", "ann@example.com", :performer))
    wait(1m)
    (name, since) = (each("Ann", "ANN"), checkpoint())
    admin.send(Server.people.invite(name, "ann@example.com", :performer))
    anonymous().send(Server.reset.set_password(mailed_code("ann", since), "a-password"))
    expect signed_in("ann").send(Server.account.me()).name == name
  })
}

test "an admin renames someone, though not to a name that's taken, and every screen follows"
    with scenarios, test_tabs {
  play(() => {
    (mori, _, kai) = (new_manager("Mori"), new_performer("Luna", 10), new_performer("Kai", 10))
    id = book(mori, kai, 4, 2)
    office = signed_in("admin").open_tab("/people")
    office.click("Change kai@example.com")
    office.click("Change name")
    expect office.value("The name that others see") == "Kai"
    office.type("The name that others see", " luna ")
    office.click("Save name")
    expect office.has_text(css("dialog"), "That name is taken.")
    expect kai.send(Server.account.me()).name == "Kai"
    office.type("The name that others see", "Kai Aozora")
    office.click("Save name")
    expect office.count(css("dialog")) == 0

    tab = mori.open_tab("/board")
    expect tab.texts(css(".performer b")) == ["Kai Aozora", "Luna"]
    tab.visit("/propose")
    expect tab.texts(css("option")) == ["Choose a performer", "Kai Aozora", "Luna"]
    tab.visit("/jobs/{id}")
    expect tab.texts(css(".history p"))[1] == "Kai Aozora accepted it"
  })
}

test "an admin's own row offers just a change of name" with scenarios, test_tabs {
  play(() => {
    office = signed_in("admin").open_tab("/people")
    office.click("Change admin@example.com")
    expect office.texts(css("[role=menuitem]")) == ["Change name"]
    office.click("Change name")
    office.type("The name that others see", "Ada")
    office.click("Save name")
    expect office.texts(css(".me .wide-only")) == ["Ada"]
  })
}

test "a withdrawn invitation frees its name, and can't be renamed" with scenarios {
  play(() => {
    admin = signed_in("admin")
    admin.send(Server.people.invite("Ann", "ann@example.com", :performer))
    id = listed_id(admin, "ann")
    admin.send(Server.people.withdraw(id))
    expect admin.send(Server.people.rename(id, Edit.of("Ann", "Amy"))) fails e
      and e.kind is :not_found
    admin.send(Server.people.invite("Ann", "amy@example.com", :performer))
  })
}

test "of two renames and an invitation that want one name at once, just one gets it"
    with scenarios {
  play(() => {
    (admin, (_, kai_id), (_, nia_id)) = (signed_in("admin"), invited("Kai"), invited("Nia"))
    simulate(only: [], () => {
      replies = tasks.map_index(3, i => match i {
        0 => admin.post_call(Server.people.rename(kai_id, Edit.of("Kai", "Luna")))
        1 => admin.post_call(Server.people.rename(nia_id, Edit.of("Nia", "LUNA")))
        else => admin.post_call(Server.people.invite("luna", "luna@example.com", :performer))
      })

      expect replies.map(reply => reply.status()).sorted() == [200, 400, 400]
    })
  })
}

test "names that already match stay until one is changed" {
  var db = State {}
  for id in ["luna", "kai"] { db.names.put(id, "Luna") }
  set_name(edit db, "kai", "Luna")
  expect set_name(edit db, "kai", "LUNA") fails _
  set_name(edit db, "kai", "Kai")
  expect set_name(edit db, "kai", "Luna") fails _
  expect db.names.all().values() == ["Kai", "Luna"]
}
