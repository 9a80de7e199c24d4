import tasks
import test_tabs { css, role }
import server/scenarios { TestClient }
import ../share/samples { carpet }
import ./clues
import ./helpers/posts { add_comments, post_scrambled_star, posted, tester, thread_texts }
import ./helpers/users { id_of, invited, joined, signed_in }
import ./main { play }
import ./reports
import ./roles { Role }
import ./solving
import ./comments
import ./board
import ./people

test "staff take a clue down, and restore it with its results" with scenarios, test_tabs {
  play(() => {
    (ann, id) = posted()
    bo = tester("bo", id, guesses: ["planet"])
    desk = invited("sam", :staff).0.open_tab("/clues/{id}")
    desk.click("Take this clue down")
    expect not desk.is_visible("How it works")

    expect bo.send(Server.solving.page(id)) fails e and e.message.contains("taken this clue down")
    expect bo.send(Server.comments.list(id)) fails e and e.kind is :forbidden
    expect tester("cy", id).send(Server.solving.give_up(id)) fails e and e.kind is :forbidden
    expect bo.open_tab("/").texts(css("[role=tab]"))
      == ["New to you (0)", "Started (0)", "Finished (0)"]

    expect ann.open_tab("/mine").is_visible("Taken down")
    expect not ann.open_tab("/clues/{id}").is_visible("Restore this clue")
    expect ann.send(Server.moderation.set_taken_down(id, false)) fails e and e.kind is :forbidden

    desk.click("Solve")
    desk.click("Taken down (1)")
    desk.click(css(".cards a"))
    desk.click("Restore this clue")
    expect bo.send(Server.solving.page(id)).card.results == 1
  })
}

test "an author can't keep staff from her clue by closing it" with scenarios, test_tabs {
  play(() => {
    (ann, id) = posted()
    (bo, (sam, _)) = (tester("bo", id, hints: 1), invited("sam", :staff))
    ann.send(Server.clues.set_closed(id, true))
    expect sam.send(Server.board.list()).waiting == 0

    desk = sam.open_tab("/clues/{id}")
    expect desk.is_visible("The author has closed this clue to new solvers.")
    expect not desk.is_visible("Guess") and not desk.is_visible("Give up")
    desk.click("Take this clue down")
    expect bo.send(Server.solving.page(id)) fails e and e.message.contains("taken this clue down")
    desk.click("Restore this clue")
    expect desk.is_visible("Take this clue down") and bo.send(Server.solving.guess(id, "planet"))
  })
}

test "staff can't begin a closed clue, even while it's taken down" with scenarios {
  play(() => {
    (ann, id) = posted()
    (sam, _) = invited("sam", :staff)
    sam.send(Server.moderation.set_taken_down(id, each(true, false)))
    ann.send(Server.clues.set_closed(id, true))
    expect sam.send(Server.solving.give_up(id)) fails e and e.message.contains("has closed")
    expect sam.send(Server.solving.uncover(id, 1)) fails e and e.message.contains("has closed")
    expect sam.send(Server.solving.guess(id, "planet")) fails e and e.message.contains("has closed")
  })
}

// ## Clearing a member's posts

data Flood { ann: TestClient, bo: TestClient, sam: TestClient, id: Text, clues_by_cy: List<Text> }

// Bo has solved Ann's clue and commented. Cy has missed, given up, commented three times and posted
// two clues. Ann has taken a hint on the first, and has closed her own. Sam has made no move.
fn flooded() -> Flood {
  (ann, id) = posted(entry: carpet())
  (bo, cy) = (tester("bo", id, guesses: ["carpet"]), tester("cy", id, guesses: ["carpal"]))
  bo.send(Server.comments.add(id, "Neat."))
  cy.send(Server.solving.give_up(id))
  add_comments(cy, id, 3)
  clues_by_cy = [post_scrambled_star(cy, "Spam"), post_scrambled_star(cy, "More spam")]
  ann.send(Server.solving.uncover(clues_by_cy[0], 1))
  ann.send(Server.clues.set_closed(id, true))
  Flood { ann, bo, sam: invited("sam", :staff).0, id, clues_by_cy }
}

fn waiting_for(member: TestClient) -> List<Text> {
  member.send(Server.board.list()).cards.map(card => copy card.text)
}

test "staff clear a disabled member's posts, and neither see a spoiler nor change a result"
    with scenarios, test_tabs {
  play(() => {
    Flood { ann, bo, sam, id, .. } = flooded()
    desk = sam.open_tab("/people")
    desk.click("Disable cy@example.com")
    desk.click("Clear posts by cy@example.com")
    expect desk.has_text(role(:dialog), "deletes all their comments")
    expect desk.has_text(role(:dialog), "The deleted clues and comments can't be restored.")
    desk.click("Cancel")
    expect thread_texts(ann, id).size == 4 and waiting_for(bo) == ["More spam", "Spam"]

    desk.click("Clear posts by cy@example.com")
    desk.click(css("dialog button", text: "Clear posts"))
    expect desk.is_visible("cy's posts have been cleared.")
    expect thread_texts(ann, id) == ["Neat."] and waiting_for(bo).is_empty()
    card = ann.send(Server.solving.page(id)).card
    expect card.rating == 50 and card.results == 2
    wrong_answers = ann.send(Server.reports.of_clue(id)).wrong_answers
    expect wrong_answers.map(it => (copy it.letters, it.solvers)) == [("CARPAL", 1)]

    desk.visit("/clues/{id}")
    expect desk.is_visible("The author has closed this clue to new solvers.")
    expect not ["CARPET", "Neat.", "Comment 1"].any(secret => desk.received_text().contains(secret))
    expect sam.send(Server.comments.list(id)) fails e and e.kind is :forbidden
  })
}

test "clearing deletes her clues that nobody has tried, and takes down the rest"
    with scenarios, test_tabs {
  play(() => {
    ((ann, anns), cy, admin) = (posted(), joined("cy"), signed_in("admin"))
    untried = ["Commented", "Closed", "Taken down"].map(text => post_scrambled_star(cy, text))
    (hinted, solved) = (post_scrambled_star(cy, "Hinted"), post_scrambled_star(cy, "Solved"))
    cy.send(Server.comments.add(untried[0], "Mine."))
    cy.send(Server.clues.set_closed(untried[1], true))
    admin.send(Server.moderation.set_taken_down(untried[2], true))
    bo = tester("bo", hinted, hints: 1)
    expect bo.send(Server.solving.guess(solved, "star"))
    anns_page = ann.send(Server.solving.page(anns))

    cy_id = id_of(admin, "cy")
    admin.send(Server.people.set_disabled(cy_id, true))
    for _ in 0..2 { expect admin.send(Server.moderation.clear_posts(cy_id)) }
    desk = admin.open_tab("/?shelf=taken_down&order=newest")
    expect desk.texts(css(".cards .clue")) == ["Solved (4)", "Hinted (4)"]
    for id in untried {
      desk.visit("/clues/{id}")
      expect desk.is_visible("That clue isn't here. It may have been deleted.")
    }

    for id in [copy hinted, copy solved] { admin.send(Server.moderation.set_taken_down(id, false)) }
    expect bo.send(Server.solving.page(hinted)).progress?.hints.size == 1
    expect bo.send(Server.solving.page(solved)).card.rating == 0
    expect ann.send(Server.solving.page(anns)) == anns_page
  })
}

test "a wrong guess counts as trying a clue, and a refused one doesn't" with scenarios {
  play(() => {
    (bo, cy, admin) = (joined("bo"), joined("cy"), signed_in("admin"))
    (refused, missed, solved) = (
      post_scrambled_star(cy, "Refused"),
      post_scrambled_star(cy, "Missed"),
      post_scrambled_star(cy, "Solved"),
    )
    expect bo.send(Server.solving.guess(refused, "STARS")) fails e and e.kind is :invalid
    expect not bo.send(Server.solving.guess(missed, "TSAR"))
    expect bo.send(Server.solving.guess(solved, "STAR"))
    bo.send(Server.comments.add(solved, "Neat."))
    cy.send(Server.comments.add(solved, "Thanks."))

    cy_id = id_of(admin, "cy")
    admin.send(Server.people.set_disabled(cy_id, true))
    expect admin.send(Server.moderation.clear_posts(cy_id))
    expect admin.send(Server.solving.page(refused)) fails e and e.kind is :not_found
    for id in [copy missed, copy solved] {
      expect admin.send(Server.solving.page(id)).card.is_taken_down
      admin.send(Server.moderation.set_taken_down(id, false))
    }

    expect bo.send(Server.solving.page(missed)).progress?.wrong_guesses == ["TSAR"]
    expect thread_texts(bo, solved) == ["Neat."]
  })
}

test "a member's posts are cleared just while she's disabled, and by those who could enable her"
    with scenarios {
  play(() => {
    (rank, her_rank) =
      (each(Role.member, Role.staff, Role.admin), each(Role.member, Role.staff, Role.admin))
    ((caller, caller_id), (_, id)) = (invited("sam", rank), invited("cy", her_rank))
    for target in [copy id, caller_id] {
      expect caller.send(Server.moderation.clear_posts(target)) fails e and e.kind is :forbidden
    }

    signed_in("admin").send(Server.people.set_disabled(id, true))
    clearing = caller.post_call(Server.moderation.clear_posts(id)).status()
    enabling = caller.post_call(Server.people.set_disabled(id, false)).status()
    is_allowed = (rank, her_rank) is (:staff, :member) | (:admin, _)
    expect (clearing, enabling) == if is_allowed { (200, 200) } else { (403, 403) }
  })
}

test "clearing twice is no error, and enabling her brings nothing back" with scenarios {
  play(() => {
    Flood { ann, bo, sam, id, clues_by_cy } = flooded()
    cy_id = id_of(sam, "cy")
    sam.send(Server.people.set_disabled(cy_id, true))
    for _ in 0..2 { expect sam.send(Server.moderation.clear_posts(cy_id)) }
    sam.send(Server.people.set_disabled(cy_id, false))
    expect thread_texts(ann, id) == ["Neat."] and waiting_for(bo).is_empty()
    expect signed_in("cy").send(Server.solving.page(id)).progress?.wrong_guesses == ["CARPAL"]

    sam.send(Server.moderation.set_taken_down(clues_by_cy[0], false))
    expect sam.send(Server.moderation.set_taken_down(clues_by_cy[1], false)) fails e
      and e.kind is :not_found
    expect waiting_for(bo) == ["Spam"]
  })
}

test "only a disabled member has the button, and only for those who could enable her"
    with scenarios, test_tabs {
  play(() => {
    Flood { ann, bo, sam, id, .. } = flooded()
    (admin, cy_id, (_, di_id)) = (signed_in("admin"), id_of(sam, "cy"), invited("di", :staff))
    expect not sam.open_tab("/people").is_visible("Clear posts by cy@example.com")
    expect sam.send(Server.moderation.clear_posts(cy_id)) fails e and e.message.contains("Disable")

    for member_id in [copy cy_id, copy di_id] {
      admin.send(Server.people.set_disabled(member_id, true))
    }

    expect bo.send(Server.moderation.clear_posts(cy_id)) fails e and e.kind is :forbidden
    expect sam.send(Server.moderation.clear_posts(di_id)) fails e and e.kind is :forbidden
    expect sam.send(Server.moderation.clear_posts("nobody")) fails e and e.kind is :not_found
    desk = sam.open_tab("/people")
    expect desk.is_visible("Clear posts by cy@example.com")
    expect not desk.is_visible("Clear posts by di@example.com")
    expect admin.open_tab("/people").is_visible("Clear posts by di@example.com")
    expect admin.send(Server.moderation.clear_posts(di_id)) and thread_texts(ann, id).size == 4
  })
}

test "posts that race with being disabled and cleared aren't left behind" with scenarios {
  play(() => {
    ((ann, id), admin) = (posted(), signed_in("admin"))
    (cy, cy_id) = (tester("cy", id, guesses: ["planet"]), id_of(admin, "cy"))
    simulate(only: [], () => {
      _ = tasks.map_index(3, i => match i {
        0 => {
          admin.send(Server.people.set_disabled(cy_id, true))
          admin.post_call(Server.moderation.clear_posts(cy_id))
        }
        1 => cy.post_call(Server.comments.add(id, "Spam"))
        else => cy.post_call(Server.clues.post(carpet()))
      })

      expect thread_texts(ann, id).is_empty() and waiting_for(ann).is_empty()
    })
  })
}

test "a first move that races with clearing either keeps its clue or is refused" with scenarios {
  play(() => {
    Flood { bo, sam, clues_by_cy, .. } = flooded()
    (id, cy_id) = (copy clues_by_cy[1], id_of(sam, "cy"))
    sam.send(Server.people.set_disabled(cy_id, true))
    simulate(only: [], () => {
      statuses = tasks.map_index(2, i => {
        if i == 0 {
          sam.post_call(Server.moderation.clear_posts(cy_id)).status()
        } else {
          bo.post_call(Server.solving.give_up(id)).status()
        }
      })

      if statuses == [200, 200] {
        card = sam.send(Server.solving.page(id)).card
        expect card.is_taken_down and card.rating == 100
      } else {
        expect statuses == [200, 404] and sam.post_call(Server.solving.page(id)).status() == 404
      }
    })
  })
}

test "a batch is cleared whole or not at all, even if the server crashes or its disk fails"
    with scenarios {
  play(() => {
    Flood { ann, bo, sam, id, .. } = flooded()
    cy_id = id_of(sam, "cy")
    sam.send(Server.people.set_disabled(cy_id, true))
    reply = simulate(() => sam.post_call(Server.moderation.clear_posts(cy_id)))
    left = (thread_texts(ann, id).size, waiting_for(bo).size)
    expect left == (1, 0) or (left == (4, 2) and reply.end is not :status(200))
  })
}
