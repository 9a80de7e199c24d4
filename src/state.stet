// What the server saves, and the rules that it follows. Rows are held in memory, and each change is
// synced to a log on disk before the reply is sent.
import server/members
import server/private_rows { Private }
import server/saved_state
import server/store
import ../share/entries { ClueText, Solution }
import ./roles { Role }

// A form shows the message that follows each `where`.
pub type UserName = Text
  where not it.is_blank() and it.char_count() <= 100, "Enter a name of up to 100 characters."

// The part of a clue that every solver may see. `pattern` is the answer with its letters blanked
// out, as in "___ _____".
pub data Clue { author_id: Text, text: ClueText, pattern: Text, posted_at: Moment }

pub type State {
  // By user id. Show these to others, and not email addresses.
  pub names: store.Table<Text, UserName> = store.Table(),
  pub clues: store.Table<Text, Clue> = store.Table(),  // by id

  // By clue id, which is also each row's owner. Only access.stet can look inside.
  pub solutions: store.Table<Text, Private<Solution>> = store.Table(),
}

pub State is store.Tables

pub const database = saved_state.Database<State>.new()

// Users sign in with an email address that they've shown is theirs. Their session is in a cookie.
pub const store_options: saved_state.Options = saved_state.Options {
  members: members.Options {
    token_transport: :cookie,
    names: :confirmed_emails,
    // So that an admin who leaves can be removed by another. Any admin can then demote or disable
    // the rest, so say that in your README.
    top_role: Role.admin.rank(),
  },
}

pub State is saved_state.Stored {
  keeps_members = true
  keeps_jobs = true
  staff_role = Role.staff.rank()  // The lowest rank for an export that takes `Staff`.

  // This runs after every change, whichever mutation, job or sign-up made it. If a rule is broken,
  // nothing is saved. state.tests breaks each rule on purpose.
  fn rules(before: State, after: State, edit tx: saved_state.Tx) {
    // A new table won't compile until it's listed here. Give it a rule, or write `name: _`.
    State { names, clues, solutions } = after

    only_own_name = names.all_changes(before.names, (member_id, _, _) => member_id == tx.user_id)
    tx.guard_rule(
      "only staff can set someone else's name",
      only_own_name or tx.role >= Role.staff.rank(),
    )

    own_clues = clues.all_new_values(before.clues, clue => clue.author_id, id => id == tx.user_id)
    kept_own_clues = tx.keeps_rule("nobody posts a clue in someone else's name", own_clues)
    proved require kept_own_clues

    is_fixed = clues.all_old_rows(before.clues, _ => false)
      and solutions.all_changes(
        before.solutions,
        (id, _, _) => before.clues.has(id) != clues.has(id),
      )
    kept_fixed = tx.keeps_rule("a posted clue never changes", is_fixed)
    proved require kept_fixed
  }

  // These are true of all the rows, so a release also tests them on those that it starts with.
  fn invariants(before: State, after: State, edit checks: saved_state.Checks) {
    State { clues, solutions, .. } = after

    are_paired = clues.all_changes(before.clues, (id, _, _) => clues.has(id) == solutions.has(id))
      and solutions.all_changes(before.solutions, (id, _, _) => clues.has(id) == solutions.has(id))
    kept_paired = checks.keeps_rule("each clue has a solution", are_paired)
    proved require kept_paired
  }
}
