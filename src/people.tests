import test_tabs { css, open_tab }
import server/scenarios { anonymous, checkpoint, kill, start }
import ./account
import ./helpers { id_of, invited, mailed_code, signed_in }
import ./main { play }
import ./people
import ./reset

test "a leader invites someone, promotes them, demotes them and disables them"
    with scenarios, test_tabs {
  play(() => {
    (office, since) = (signed_in("leader").open_tab("/people"), checkpoint())
    office.click("Invite someone")
    office.type("Their name", "ann")
    office.type("Their email", "ann@example.com")
    office.click("Invite")
    anonymous().send(Server.reset.set_password(mailed_code("ann", since), "a-password"))

    ann = signed_in("ann")
    for step in ["Change ann", "Make plot leader", "Promote"] { office.click(step) }
    expect ann.send(Server.people.list()).size == 2
    for step in ["Change ann", "Make field worker"] { office.click(step) }
    expect ann.send(Server.people.list()) fails e and e.kind is :forbidden
    for step in ["Change ann", "Disable"] { office.click(step) }
    expect ann.send(Server.people.list()) fails e and e.kind is :signed_out
  })
}

test "withdrawing an invitation ends its link, and frees its name" with scenarios, test_tabs {
  play(() => {
    (leader, since) = (signed_in("leader"), checkpoint())
    leader.send(Server.people.invite("Di", "di@example.com", :worker))
    code = mailed_code("di", since)
    office = leader.open_tab("/people")
    for step in ["Change Di", "Withdraw invitation"] { office.click(step) }
    expect office.texts(css("tbody td:first-child")) == ["Plot leader"]
    expect anonymous().send(Server.reset.set_password(code, "a-password")) fails e
      and e.message == "This link has been used or has expired."

    leader.send(Server.people.invite("Di", "diana@example.com", :worker))
    expect leader.send(Server.people.list()).any(it => it.name == "Di" and it.is_invited)
  })
}

test "a field worker can't invite anyone, give a role or disable someone" with scenarios {
  play(() => {
    ((ann, ann_id), (_, bo_id)) = (invited("ann"), invited("bo"))
    for call in [
      Server.people.invite("cy", "cy@example.com", :worker),
      Server.people.set_role(ann_id, :leader),
      Server.people.set_disabled(bo_id, true),
    ] {
      expect ann.send(call) fails e and e.kind is :forbidden
    }
  })
}

test "a leader can disable another, even the first, but not themselves" with scenarios {
  play(() => {
    ((ann, ann_id), first) = (invited("ann", :leader), signed_in("leader"))
    ann.send(Server.people.set_disabled(id_of(ann, "leader"), true))
    expect first.send(Server.people.list()) fails e and e.kind is :signed_out
    expect ann.send(Server.people.set_disabled(ann_id, true)) fails e and e.kind is :forbidden
  })
}

test "a leader can take their own name, but no two people share one" with scenarios, test_tabs {
  play(() => {
    (leader, _) = (signed_in("leader"), invited("ann"))
    refusal = "Someone else has that name. Add an initial to tell them apart."
    expect leader.send(Server.people.invite("Ann", "a2@example.com", :worker)) fails e
      and e.message == refusal

    tab = leader.open_tab("/people")
    for step in ["Change Plot leader", "Rename"] { tab.click(step) }
    tab.type("New name", "ANN")
    tab.click("Save")
    expect tab.is_visible(refusal)
    tab.type("New name", "Lee")
    tab.click("Save")
    expect tab.is_visible("Menu for Lee")
  })
}

test "a new ADMIN_EMAIL adds a second leader, with a name of their own" with scenarios {
  play(() => {
    kill()
    start(["ADMIN_EMAIL=second@example.com"])
    expect signed_in("second").send(Server.account.my_name()) == "Plot leader 2"
  })
}
