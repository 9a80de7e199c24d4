import tasks
import test_tabs { css, in_row }
import server/scenarios { TestClient, becomes_true }
import ../share/samples { anagram, carpet }
import ./clues
import ./helpers/forms { marked_wrong }
import ./helpers/posts { add_comments, post_scrambled_star, posted, tester, thread, thread_texts }
import ./helpers/users { invited, joined, signed_in }
import ./main { play }
import ./moderation
import ./solving

with scenarios

test "nobody reads, adds or deletes a comment until they've finished that clue" {
  play(() => {
    (ann, id) = posted()
    ann.send(Server.comments.add(id, "Too easy?"))
    comment_id = thread(ann, id)[0].id

    // Having finished another of her clues doesn't help.
    bo = tester("bo", id, hints: 3, guesses: ["saturn"])
    bo.send(Server.solving.give_up(ann.send(Server.clues.post(anagram("Sun", "rats", "star")))))
    for outsider in [bo, tester("cy", id), signed_in("admin")] {
      expect outsider.send(Server.comments.list(id)) fails e
        and e.message.contains("Solve this clue")
      expect outsider.send(Server.comments.add(id, "Hi")) fails e and e.kind is :forbidden
      expect outsider.send(Server.comments.delete(id, comment_id)) fails e and e.kind is :forbidden
    }
  })
}

test "each clue has its own comments" {
  play(() => {
    (ann, id) = posted()
    other_id = ann.send(Server.clues.post(anagram("Sun", "rats", "star")))
    ann.send(Server.comments.add(id, "One"))
    ann.send(Server.comments.add(other_id, "Two"))
    expect thread_texts(ann, id) == ["One"]
  })
}

test "a comment can be deleted by its writer, its clue's author or staff, but not by another solver" {
  play(() => {
    (ann, id) = posted()
    (bo, admin) = (tester("bo", id, guesses: ["planet"]), signed_in("admin"))
    admin.send(Server.solving.give_up(id))
    cy = tester("cy", id, guesses: ["planet"])
    for (member, may_delete) in [(cy, false), (copy ann, true), (copy bo, true), (admin, true)] {
      bo.send(Server.comments.add(id, "Weak surface."))
      comment = copy thread(member, id).last() else panic("it was just added")
      expect comment.may_delete == may_delete
      expect may_delete != (member.send(Server.comments.delete(id, comment.id)) fails _)
    }

    expect thread(ann, id).size == 1
  })
}

test "deleting a comment that has gone is no error, except for someone who hasn't finished" {
  play(() => {
    (ann, id) = posted()
    bo = joined("bo")
    bo.send(Server.solving.give_up(id))
    bo.send(Server.comments.add(id, "Too hard."))
    comment_id = thread(bo, id)[0].id
    ann.send(Server.comments.delete(id, comment_id))
    expect thread(bo, id).is_empty()
    bo.send(Server.comments.delete(id, comment_id))
    expect joined("cy").send(Server.comments.delete(id, comment_id)) fails e
      and e.kind is :forbidden
  })
}

test "a solver comments once she has finished, and the author replies" with test_tabs {
  play(() => {
    (ann, id) = posted()
    (desk, bo) = (ann.open_tab("/clues/{id}"), tester("bo", id, hints: 1).open_tab("/clues/{id}"))
    expect not bo.is_visible("Comments") and not bo.is_visible("Is the definition too easy?")
    bo.type("Your guess", "planet")
    bo.click("Guess")
    expect bo.is_visible("Is the definition too easy?")
    bo.type("Your comment", " ")
    bo.click("Add comment")
    expect bo.is_visible("Write a comment of up to 2,000 characters.")
    bo.type("Your comment", "Not at all.")
    bo.click("Add comment")

    desk.type("Your comment", "Thanks!")
    desk.click("Add comment")
    expect becomes_true(15s, () => bo.texts(css(".thread .text")) == ["Not at all.", "Thanks!"])
    expect bo.texts(css(".byline > span")) == ["solved it after 1 hint", "Author"]

    bo.click("Delete bo's comment")
    bo.click("Delete")
    expect bo.texts(css(".thread .text")) == ["Thanks!"]
    expect bo.count(css(marked_wrong)) == 0
  })
}

// ## Deleting an insult

test "an author deletes a comment on her closed clue, and its rating stays" with test_tabs {
  play(() => {
    (ann, id) = posted(entry: carpet())
    (bo, cy) = (tester("bo", id, guesses: ["carpet"]), tester("cy", id, guesses: ["carpet"]))
    cy.send(Server.comments.add(id, "You fool."))
    tab = bo.open_tab("/clues/{id}")
    expect tab.is_visible("You fool.") and not tab.is_visible("Delete cy's comment")
    expect bo.send(Server.comments.delete(id, thread(bo, id)[0].id)) fails e
      and e.kind is :forbidden

    desk = ann.open_tab("/clues/{id}")
    desk.click("Close to new solvers")
    desk.click("Delete cy's comment")
    expect desk.is_visible("Delete this comment?") and thread(bo, id).size == 1
    desk.click("Delete")
    expect desk.is_visible("Nobody has commented yet.")
    for member in [ann, bo, cy] {
      card = member.send(Server.solving.page(id)).card
      expect thread(member, id).is_empty() and card.rating == 0 and card.results == 2
    }
  })
}

test "an author deletes comments just on her own clue, even staff's, and while it's taken down" {
  play(() => {
    ((ann, _), bo, (sam, _)) = (posted(entry: carpet()), joined("bo"), invited("sam", :staff))
    id = post_scrambled_star(bo, "Mad rats")
    cy = tester("cy", id, guesses: ["star"])
    for finisher in [copy ann, copy sam] { finisher.send(Server.solving.give_up(id)) }
    for writer in [cy, copy sam] { writer.send(Server.comments.add(id, "You fool.")) }
    for comment in thread(ann, id) {
      expect not comment.may_delete
      expect ann.send(Server.comments.delete(id, comment.id)) fails e and e.kind is :forbidden
    }

    sam.send(Server.moderation.set_taken_down(id, true))
    expect thread(bo, id).map(comment => comment.may_delete) == [true, true]
    for comment in thread(bo, id) { bo.send(Server.comments.delete(id, comment.id)) }
    expect thread(sam, id).is_empty()
  })
}

// ## The limit

const limit_message = "You can have at most 50 comments on one clue. Delete some to make room."

test "a 51st comment is refused, and stays in its box until she has made room" with test_tabs {
  play(() => {
    (ann, id) = posted(entry: carpet())
    (cy, other_id) = (tester("cy", id, guesses: ["carpet"]), post_scrambled_star(ann, "Mad rats"))
    add_comments(cy, id, 50)
    tab = cy.open_tab("/clues/{id}")
    tab.type("Your comment", "One more")
    tab.click("Add comment")
    expect tab.is_visible(limit_message) and tab.value("Your comment") == "One more"
    expect thread(cy, id).size == 50

    ann.send(Server.comments.add(id, "That's plenty."))
    cy.send(Server.solving.give_up(other_id))
    cy.send(Server.comments.add(other_id, "Another clue"))

    tab.click(in_row("Comment 50", "Delete cy's comment"))
    tab.click("Delete")
    tab.click("Add comment")
    expect tab.texts(css(".thread .text"))[48..] == ["Comment 49", "That's plenty.", "One more"]
    expect not tab.is_visible(limit_message) and tab.value("Your comment") == ""
    expect cy.send(Server.comments.add(id, "Again")) fails e and e.message == limit_message
  })
}

test "of two comments that are sent at once for the last place, just one is saved" {
  play(() => {
    (ann, id) = posted()
    add_comments(ann, id, 49)
    simulate(only: [], () => {
      statuses = tasks.map_index(2, _ => ann.post_call(Server.comments.add(id, "Last")).status())
      expect statuses.sorted() == [200, 400] and thread(ann, id).size == 50
    })
  })
}
