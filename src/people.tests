import tasks
import test_tabs { css, open_tab, wait }
import server/scenarios { TestClient, anonymous, checkpoint, kill, start }
import ./helpers/forms { marked_wrong }
import ./helpers/users {
  accepts, id_of, invite_as, invited, joined, mailed_code, pending, signed_in,
}
import ./main { play }
import ./people
import ./reset
import ./roles { Role }

test "an admin invites someone as staff, demotes them, and disables them"
    with scenarios, test_tabs {
  play(() => {
    (office, since) = (signed_in("admin").open_tab("/account"), checkpoint())
    office.click("People")
    office.type("Their name", "ann")
    office.type("Their email", "ann@example.com")
    office.type("Their role", "staff")
    office.click("Invite")
    anonymous().send(Server.reset.set_password(mailed_code("ann", since), "a-password"))

    ann = signed_in("ann")
    expect ann.send(Server.people.list()).size == 2
    office.click("Make ann@example.com member")
    expect ann.send(Server.people.list()) fails e and e.kind is :forbidden
    expect office.count(css(marked_wrong)) == 0
    office.click("Disable ann@example.com")
    expect ann.send(Server.people.list()) fails e and e.kind is :signed_out
  })
}

test "staff can't give a role, or change their equals or an admin" with scenarios {
  play(() => {
    ((ann, _), _) = (invited("ann", :staff), invited("bo", :staff))
    inviting = Server.people.invite("cy", "cy@example.com", :staff)
    expect ann.send(inviting) fails e and e.kind is :forbidden
    for person in ann.send(Server.people.list()) {
      expect ann.send(Server.people.set_disabled(person.id, true)) fails e and e.kind is :forbidden
    }
  })
}

test "an admin can disable another, even the first, but not themselves" with scenarios {
  play(() => {
    ((ann, ann_id), first) = (invited("ann", :admin), signed_in("admin"))
    ann.send(Server.people.set_disabled(id_of(ann, "admin"), true))
    expect first.send(Server.people.list()) fails e and e.kind is :signed_out
    expect ann.send(Server.people.set_disabled(ann_id, true)) fails e and e.kind is :forbidden
  })
}

fn names(staff: TestClient) -> List<Text> {
  staff.send(Server.people.list()).map(person => copy person.name).sorted()
}

test "withdrawing an invitation ends its link and frees its address" with scenarios, test_tabs {
  play(() => {
    ((sam, _), (_, code), _) = (invited("sam", :staff), pending("ann"), pending("bo"))
    sam.open_tab("/people").click("Delete ann@example.com")
    expect names(sam) == ["Admin", "bo", "sam"]
    expect anonymous().send(Server.reset.set_password(code, "a-password")) fails _
    expect joined("ann").send(Server.account.my_name()) == "ann"
  })
}

test "only staff withdraw an invitation, and not one to a rank as high as theirs" with scenarios {
  play(() => {
    role = each(Role.member, Role.staff, Role.admin)
    ((sam, _), bo, (id, code)) = (invited("sam", :staff), joined("bo"), pending("ann", role))
    caller = if role is :member { bo } else { sam }
    expect caller.send(Server.people.withdraw(id)) fails e and e.kind is :forbidden
    anonymous().send(Server.reset.set_password(code, "a-password"))
    expect signed_in("ann").send(Server.account.my_name()) == "ann"
  })
}

test "someone who has accepted, or who joined by themselves, can't be withdrawn" with scenarios {
  play(() => {
    (admin, ann) =
      (signed_in("admin"), if each(true, false) { invited("ann").0 } else { joined("ann") })
    expect admin.post_call(Server.people.withdraw(id_of(admin, "ann"))).status() == 409
    expect ann.send(Server.account.my_name()) == "ann"
  })
}

test "of accepting an invitation and withdrawing it at once, just one works" with scenarios {
  play(() => {
    (admin, (id, code)) = (signed_in("admin"), pending("ann"))
    simulate(only: [], () => {
      worked = tasks.map_index(2, i => {
        reply = if i == 0 {
          anonymous().post_call(Server.reset.set_password(code, "a-password"))
        } else {
          admin.post_call(Server.people.withdraw(id))
        }

        reply.status() == 200
      })

      expect worked[0] != worked[1]
      expect names(admin) == if worked[0] { ["Admin", "ann"] } else { ["Admin"] }
    })
  })
}

// ## An invitation's sender

test "disabling someone withdraws the open invitations that she was the last to send"
    with scenarios, test_tabs {
  play(() => {
    ((al, al_id), admin) = (invited("al", :admin), signed_in("admin"))
    (di, ed) = (invite_as(al, "di", :admin), invite_as(al, "ed"))
    expect accepts(invite_as(al, "flo"))
    _ = invite_as(al, "gus")
    gus = invite_as(admin, "gus")
    kill()
    start([])

    office = admin.open_tab("/people")
    office.click("Disable al@example.com")
    expect office.texts(css(".member")) == [
      "Admin (admin@example.com) admin",
      "al (al@example.com) admin, disabled",
      "flo (flo@example.com) member",
      "gus (gus@example.com) member, invited",
    ]
    expect not accepts(di) and not accepts(ed)
    admin.send(Server.people.set_disabled(al_id, false))
    expect not accepts(di) and not accepts(ed)

    expect signed_in("flo").send(Server.account.my_name()) == "flo"
    expect accepts(gus) and accepts(invite_as(admin, "di"))
  })
}

test "lowering someone's role withdraws her invitations, and raising it doesn't" with scenarios {
  play(() => {
    ((al, al_id), (sam, sam_id)) = (invited("al", :admin), invited("sam", :staff))
    (di, ed, admin) = (invite_as(al, "di", :admin), invite_as(sam, "ed"), signed_in("admin"))
    admin.send(Server.people.set_role(al_id, :staff))
    admin.send(Server.people.set_role(sam_id, :admin))
    expect not accepts(di) and accepts(ed)
  })
}

test "an invitation that races with its sender's removal is withdrawn, unless it was accepted first"
    with scenarios {
  play(() => {
    ((al, al_id), admin) = (invited("al", :admin), signed_in("admin"))
    (code, is_demotion) = (invite_as(al, "di", :admin), each(true, false))
    simulate(only: [], () => {
      worked = tasks.map_index(3, i => {
        reply = match i {
          0 => anonymous().post_call(Server.reset.set_password(code, "a-password"))
          1 => al.post_call(Server.people.invite("ed", "ed@example.com", :admin))
          _ if is_demotion => admin.post_call(Server.people.set_role(al_id, :staff))
          else => admin.post_call(Server.people.set_disabled(al_id, true))
        }

        reply.status() == 200
      })

      expect worked[2] and not accepts(code)
      expect names(admin) == if worked[0] { ["Admin", "al", "di"] } else { ["Admin", "al"] }
    })
  })
}

test "a removal and its withdrawals are saved together, even if the server crashes or its disk fails"
    with scenarios {
  play(() => {
    ((al, al_id), admin) = (invited("al", :admin), signed_in("admin"))
    code = invite_as(al, "di", :admin)
    reply = simulate(() => admin.post_call(Server.people.set_disabled(al_id, true)))
    is_disabled = admin.send(Server.people.list()).any(person => person.is_disabled)
    expect accepts(code) != is_disabled and (is_disabled or reply.end is not :status(200))
  })
}

test "someone who has accepted can disable the admin who invited her" with scenarios {
  play(() => {
    (al, al_id) = invited("al", :admin)
    expect accepts(invite_as(al, "di", :admin))
    signed_in("di").send(Server.people.set_disabled(al_id, true))
    expect names(signed_in("di")) == ["Admin", "al", "di"]
  })
}

test "an invitee who is disabled, or has asked for another link, is withdrawn too"
    with scenarios, test_tabs {
  play(() => {
    ((al, al_id), admin) = (invited("al", :admin), signed_in("admin"))
    _ = (invite_as(al, "di", :admin), invite_as(al, "ed", :admin))
    admin.send(Server.people.set_disabled(id_of(admin, "di"), true))
    wait(1h)
    since = checkpoint()
    anonymous().send(Server.reset.send_link("ed@example.com"))
    code = mailed_code("ed", since)
    admin.send(Server.people.set_disabled(al_id, true))
    expect names(admin) == ["Admin", "al"] and not accepts(code)
  })
}
