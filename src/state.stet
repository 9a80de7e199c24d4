// What the server saves, and the rules that it follows. Rows are held in memory, and each change is
// synced to a log on disk before the reply is sent.
import server/members
import server/private_rows { Private }
import server/saved_state
import server/store
import ../share/entries { ClueText, Solution }
import ../share/ratings { Tally }
import ./attempts { Attempt, StepCount }
import ./roles { Role }
import ./rules

// A form shows the message that follows each `where`.
pub type UserName = Text
  where not it.is_blank() and it.char_count() <= 100, "Enter a name of up to 100 characters."

// The part of a clue that every solver may see. `pattern` is the answer with its letters blanked
// out, as in "___ _____".
pub data Clue {
  author_id: Text,
  text: ClueText,
  pattern: Text,
  step_count: StepCount,
  posted_at: Moment,
  is_closed: Bool = false,      // by its author, to new solvers
  is_taken_down: Bool = false,  // by staff
}

pub data ClueIndexes { author: store.Index<Text> }

pub ClueIndexes is store.Indexes<Text, Clue> {
  fn add_keys(edit self, _id: Text, clue: Clue) { @author.add(clue.author_id) }
}

pub type CommentText = Text
  where not it.is_blank() and it.char_count() <= 2_000, "Write a comment of up to 2,000 characters."

pub data Comment { text: CommentText, written_at: Moment }

pub data CommentIndexes { writer_and_clue: store.Index<(Text, Text)> }

pub CommentIndexes is store.Indexes<(Text, Text), Private<Comment>> {
  fn add_keys(edit self, key: (Text, Text), comment: Private<Comment>) {
    @writer_and_clue.add((comment.owner, key.0))
  }
}

pub data InviterIndexes { sender: store.Index<Text> }

pub InviterIndexes is store.Indexes<Text, Text> {
  fn add_keys(edit self, _invitee_id: Text, sender_id: Text) { @sender.add(sender_id) }
}

pub type State {
  // By user id. Show these to others, and not email addresses.
  pub names: store.Table<Text, UserName> = store.Table(),

  // By an invitee's id, the id of whoever last invited her. She may have accepted since, and the
  // invitations of builds before this table have no row.
  pub inviters: store.Table<Text, Text, store.InMemory, InviterIndexes> = store.Table(),
  pub clues: store.Table<Text, Clue, store.InMemory, ClueIndexes> = store.Table(),  // by id

  // By clue id, which is also each row's owner. Only access.stet can look inside.
  pub solutions: store.Table<Text, Private<Solution>> = store.Table(),

  // By clue id and solver id, so nobody can have two attempts at a clue.
  pub attempts: store.Table<(Text, Text), Attempt> = store.Table(),
  pub tallies: store.Table<Text, Tally> = store.Table(),  // by clue id

  // By clue id and comment id. Each row's owner is its writer, and only access.stet can look
  // inside.
  pub comments: store.Table<(Text, Text), Private<Comment>, store.InMemory, CommentIndexes> =
    store.Table(),
}

pub State is store.Tables

pub const database = saved_state.Database<State>.new()

// Users sign in with an email address that they've shown is theirs. Their session is in a cookie.
pub const store_options: saved_state.Options = saved_state.Options {
  members: members.Options {
    token_transport: :cookie,
    names: :confirmed_emails,
    // So that an admin who leaves can be removed by another. Any admin can then demote or disable
    // the rest.
    top_role: Role.admin.rank(),
  },
}

pub State is saved_state.Stored {
  keeps_members = true
  keeps_jobs = true
  staff_role = Role.staff.rank()  // The lowest rank for an export that takes `Staff`.

  // This runs after every change, whichever mutation, job or sign-up made it. If a rule is broken,
  // nothing is saved. state.tests breaks each rule on purpose.
  fn rules(before: State, after: State, edit tx: saved_state.Tx) {
    // A new table won't compile until it's listed here. Give it a rule in rules.stet.
    State { names, inviters: _, clues: _, solutions: _, attempts: _, tallies: _, comments: _ } =
      after

    only_own_name = names.all_changes(before.names, (member_id, _, _) => member_id == tx.user_id)
    tx.guard_rule(
      "only staff can set someone else's name",
      only_own_name or tx.role >= Role.staff.rank(),
    )

    own_invitations = tx.keeps_rule(
      "nobody invites in someone else's name",
      rules.invitations_are_own(before, after, tx.user_id),
    )
    proved require own_invitations

    own_clues = tx.keeps_rule(
      "nobody posts a clue in someone else's name",
      rules.clues_are_own(before, after, tx.user_id),
    )
    proved require own_clues

    fixed_clues = tx.keeps_rule("a posted clue never changes", rules.clues_are_fixed(before, after))
    proved require fixed_clues

    closed_clues = tx.keeps_rule(
      "only its author closes a clue or reopens it",
      rules.authors_close_clues(before, after, tx.user_id),
    )
    proved require closed_clues

    deleted_clues = tx.keeps_rule(
      "a clue is deleted only while it's untried, by its author or, if she's disabled, by staff",
      rules.only_untried_clues_go(before, after, tx),
    )
    proved require deleted_clues

    moderated = tx.keeps_rule(
      "only staff take a clue down or restore it",
      rules.staff_moderate(before, after, tx.role),
    )
    proved require moderated

    own_attempts = tx.keeps_rule(
      "nobody solves in someone else's name",
      rules.attempts_are_own(before, after, tx.user_id),
    )
    proved require own_attempts

    no_authors =
      tx.keeps_rule("an author never attempts her own clue", rules.authors_stay_out(before, after))
    proved require no_authors

    open_clues = tx.keeps_rule(
      "nobody begins a closed clue, and only staff move in one that's taken down",
      rules.moves_are_in_open_clues(before, after, tx.role),
    )
    proved require open_clues

    final_results = tx.keeps_rule("a result is final", rules.results_are_final(before, after))
    proved require final_results

    advancing = tx.keeps_rule(
      "hints come one at a time, and no hint or guess is taken back",
      rules.attempts_only_advance(before, after),
    )
    proved require advancing

    earned_comments = tx.keeps_rule(
      "only a clue's author and its finishers comment, each in their own name",
      rules.comments_are_earned(before, after, tx.user_id),
    )
    proved require earned_comments

    few_comments = tx.keeps_rule(
      "no new comment leaves its writer with more than 50 on that clue",
      rules.comments_are_few(before, after),
    )
    proved require few_comments

    own_comments = tx.keeps_rule(
      "only its writer, its clue's author or staff can remove a comment",
      rules.comments_stay(before, after, tx.user_id, tx.role),
    )
    proved require own_comments

    // The invariants look only at the rows that changed. This is about all of them.
    if not tx.skips_proof {
      proved require if before.is_valid() { after.is_valid() }
    }
  }

  // These are true of all the rows, so a release also tests them on those that it starts with.
  fn invariants(before: State, after: State, edit checks: saved_state.Checks) {
    solutions =
      checks.keeps_rule("each clue has a solution", rules.clues_have_solutions(before, after))
    proved require solutions

    tallies =
      checks.keeps_rule("a rating counts each result once", rules.tallies_add_up(before, after))
    proved require tallies

    patterns = checks.keeps_rule(
      "a clue's pattern and step count are its solution's",
      rules.clues_match_solutions(before, after),
    )
    proved require patterns

    step_counts = checks.keeps_rule(
      "an attempt's step count is its clue's",
      rules.attempts_match_clues(before, after),
    )
    proved require step_counts

    guesses =
      checks.keeps_rule("a solver's wrong guesses all differ", rules.guesses_differ(before, after))
    proved require guesses
  }
}

// Whether nobody has taken a hint, had a guess accepted or given up.
pub fn State.is_untried(self, clue_id: Str) -> Bool { @attempts.count_under(clue_id) == 0 }

// The caller sees to the clue's comments.
pub fn State.remove_clue_and_solution(edit self, id: Str) {
  @clues.remove(id)
  @solutions.remove(id)
}

pub fn State.count_comments(self, writer_id: Str, clue_id: Str) -> Int {
  // It counts all of her comments on that clue, and nothing else.
  spec counted = @comments.rows_with(it => it.writer_and_clue, (writer_id, clue_id))
  claim result == min(counted.size(), 1 << 50)
  claim every key: (Text, Text) {
    counted.has(key) == (key.0 == clue_id and @comments.row(key)?.owner == writer_id)
  }

  @comments.count_by(it => it.writer_and_clue, (writer_id, clue_id))
}

// How the rows agree with one another. It's true of a new server, and every change keeps it true.
pub spec fn State.is_valid(self) -> Bool {
  rules.all_clues_match(self)
    and rules.all_attempts_match(self)
    and rules.no_guess_is_repeated(self)
}

pub proof fn new_state_is_valid() { claim State {}.is_valid() }
