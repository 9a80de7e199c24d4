// The example in README.md, step by step.
import test_tabs { css, open_tab }
import server/scenarios
import ./helpers/users { join_by_form, sign_in_by_form }
import ./main { play }

test "the example in README.md runs as it's shown" with scenarios, test_tabs {
  play(() => {
    tab = open_tab("/")
    join_by_form(tab, "ann")

    tab.click("Write")
    tab.type("Clue", "Rats turned celebrity")
    tab.type("Answer", "STAR")
    tab.type("Step 1 letters", "RATS")
    tab.click("Reverse")
    expect tab.is_visible("Every letter checks out.")
    tab.click("Post for testing")

    tab.click("Sign out")
    join_by_form(tab, "bo")

    tab.click("Solve")
    tab.click(css(".cards a"))
    tab.click("Uncover step 1")
    expect tab.texts(css(".steps .squares")) == ["R A T S"] and tab.is_visible("Unrated")
    tab.type("Your guess", "STAR")
    tab.click("Guess")
    expect tab.is_visible("You solved it after 1 hint.") and tab.is_visible("Moderate")

    tab.click("Sign out")
    sign_in_by_form(tab, "ann", "a-password")
    tab.click("My clues")
    tab.click("Rats turned celebrity")
    expect tab.texts(css(".stats dd"))[..2] == ["30", "of 100, early days"]
  })
}
