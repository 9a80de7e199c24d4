// Where a constructor writes a clue, and builds its recipe.
import drafts
import editing { Draft }
import router
import widgets/dialog
import ../../share/entries { Entry }
import ../../src/clues
import ./layout { Field, Shell }
import ./new_steps
import ./recipe_editor { RecipeEditor }
import ./verdict { Verdict }

view WriteScreen() at "/write" in Shell {
  <title>"Write a clue"</title>
  <main class="flow">
    <hgroup>
      <h1>"Write a clue"</h1>
      <p>"Build its wordplay a step at a time. Each step becomes a hint for your test solvers."</p>
    </hgroup>
    <Composer start={Entry { steps: [new_steps.first_step] }}/>
  </main>
}

view ReworkScreen(id: Text) at "/write/{id}" in Shell {
  live start = await Server.clues.to_rework(id)

  <title>"Rework a clue"</title>
  <main class="flow">
    <hgroup>
      <h1>"Rework a clue"</h1>
      <p>"This is posted as a new clue, with a fresh rating. The first one keeps its results."</p>
    </hgroup>
    <Composer start={@start}/>
  </main>
}

view Composer(start: Entry) {
  var draft = Draft<Entry>.blank().preset((edit fresh) => fresh.set(start))
  live entry = @draft.value() else Entry {}

  <form
    class="composer"
    edits={edit @draft}
    key={1}
    on.submit={
      id = await Server.clues.post(form)
      form.reset()
      router.push("/clues/{id}")
    }
  >
    // Enter in a field presses the form's first button. This one keeps that from posting a clue.
    <button disabled hidden>"Enter"</button>
    <div class="stack fields">
      <drafts.Autosave name="clue"/>
      <Field
        label="Clue"
        placeholder="Chicken or fish? There's conflict inside"
        class="clue"
        value={edit @draft.text}
        autocomplete="off"
        required
      />
      <div class="columns">
        <Field
          label="Answer"
          placeholder="Coward"
          class="capitals"
          value={edit @draft.answer}
          autocomplete="off"
          required
        />
        <Field
          label="Definition (optional)"
          placeholder="The clue's words that mean the answer"
          value={edit @draft.definition}
          autocomplete="off"
        />
      </div>
      <RecipeEditor steps={edit @draft.steps} entry={@entry}/>
      <label>
        "Note for your solvers (optional)"
        <textarea
          value={edit @draft.note}
          placeholder="What would you like feedback on? They see this once they've finished."
        ></textarea>
      </label>
    </div>
    <aside class="card sheet" aria-label="Preview">
      <Verdict entry={@entry}/>
      <div class="row">
        <button class="primary">"Post for testing"</button>
        <button
          type="button"
          class="ghost"
          on.click={
            if await dialog.confirm(
              "Discard what you've typed?",
              accept: "Discard",
              is_destructive: true,
            ) {
              form.reset()
            }
          }
        >
          "Start over"
        </button>
      </div>
      <small class="muted">"A clue can't be edited once it's posted."</small>
    </aside>
  </form>
}
