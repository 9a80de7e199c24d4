import test_tabs { css }
import server/scenarios { TestClient, becomes_true }
import ../share/entries { anagram }
import ./account { signed_in }
import ./clues
import ./main { play }
import ./solving { posted, tester }

with scenarios

fn thread(member: TestClient, id: Str) -> List<Comment> { member.send(Server.comments.list(id)) }

test "nobody reads, adds or deletes a comment until they've finished that clue" {
  play(() => {
    (ann, id) = posted()
    ann.send(Server.comments.add(id, "Too easy?"))
    comment_id = thread(ann, id)[0].id

    // Having finished another of her clues doesn't help.
    bo = tester("bo", id, hints: 3, guesses: ["saturn"])
    bo.send(Server.solving.give_up(ann.send(Server.clues.post(anagram("Sun", "rats", "star")))))
    for outsider in [bo, tester("cy", id), signed_in("admin")] {
      expect outsider.send(Server.comments.list(id)) fails e
        and e.message.contains("Solve this clue")
      expect outsider.send(Server.comments.add(id, "Hi")) fails e and e.kind is :forbidden
      expect outsider.send(Server.comments.delete(id, comment_id)) fails e and e.kind is :forbidden
    }
  })
}

test "each clue has its own comments" {
  play(() => {
    (ann, id) = posted()
    other_id = ann.send(Server.clues.post(anagram("Sun", "rats", "star")))
    ann.send(Server.comments.add(id, "One"))
    ann.send(Server.comments.add(other_id, "Two"))
    expect thread(ann, id).map(comment => copy comment.text) == ["One"]
  })
}

test "a comment can be deleted by its writer or by staff, but not by the clue's author" {
  play(() => {
    (ann, id) = posted()
    (bo, admin) = (tester("bo", id, guesses: ["planet"]), signed_in("admin"))
    admin.send(Server.solving.give_up(id))
    for (member, may_delete) in [(copy ann, false), (copy bo, true), (admin, true)] {
      bo.send(Server.comments.add(id, "Weak surface."))
      comment = copy thread(member, id).last() else panic("it was just added")
      expect comment.may_delete == may_delete
      expect may_delete != (member.send(Server.comments.delete(id, comment.id)) fails _)
    }

    expect thread(ann, id).size == 1
  })
}

test "a solver comments once she has finished, and the author replies" with test_tabs {
  play(() => {
    (ann, id) = posted()
    (desk, bo) = (ann.open_tab("/clues/{id}"), tester("bo", id, hints: 1).open_tab("/clues/{id}"))
    expect not bo.is_visible("Comments") and not bo.is_visible("Is the definition too easy?")
    bo.type("Your guess", "planet")
    bo.click("Guess")
    expect bo.is_visible("Is the definition too easy?")
    bo.type("Your comment", " ")
    bo.click("Add comment")
    expect bo.is_visible("Write a comment of up to 2,000 characters.")
    bo.type("Your comment", "Not at all.")
    bo.click("Add comment")

    desk.type("Your comment", "Thanks!")
    desk.click("Add comment")
    expect becomes_true(15s, () => bo.texts(css(".thread .text")) == ["Not at all.", "Thanks!"])
    expect bo.texts(css(".byline > span")) == ["solved it after 1 hint", "Author"]

    bo.click("Delete bo's comment")
    bo.click("Delete")
    expect bo.texts(css(".thread .text")) == ["Thanks!"]
  })
}
