// How scenes fill in the page's forms, and read them back.
import test_tabs { BrowserTab, css }

// Stet's look gives these a red border.
pub const marked_wrong = ":user-invalid, [aria-invalid=true]"

// The place that step 3 shows.
pub fn place_in(tab: BrowserTab) -> Text {
  after = tab.value("Step 3 position")
  tab.texts(css(`[aria-label="Step 3 position"] option[value="` + after + `"]`)).join("")
}

// Writes a clue for PLANET, whose third step puts LAN inside PET.
pub fn write_planet(tab: BrowserTab) {
  tab.type("Clue", "Favourite swallows network, for example Mars")
  tab.type("Answer", "planet")
  tab.type("Step 1 letters", "pet")
  tab.click("Word")
  tab.type("Step 2 letters", "lan")
  tab.click("Put inside")
  tab.type("Step 3 cue", "swallows")
}

// Reloads the composer with one of the files in src/old_drafts, which all have this id.
pub fn load_old_draft(tab: BrowserTab, draft: Str) {
  tab.store(:unsent, "stet-draft/10f79fff-8440-46f3-b9ce-93da92da6899", draft)
  tab.reload()
}
