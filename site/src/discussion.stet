// A clue's comments, and the form that adds one.
import avatar { Avatar }
import icons { Icon }
import widgets/dialog
import widgets/relative_time { RelativeTime }
import ../../src/comments { Comment }
import ./wording

// `note` is what the author wrote for her solvers when she posted the clue.
pub view Discussion(clue_id: Text, author: Str, note: Str, is_author: Bool) {
  live thread = Server.comments.list(clue_id)

  <section>
    <h2>"Comments"</h2>
    if not note.is_empty() {
      <blockquote class="note named">
        <small class="muted">"A note from {author}"</small><p>{note}</p>
      </blockquote>
    }
    if @thread is some(thread) {
      if thread.is_empty() { <p class="muted">"Nobody has commented yet."</p> }
      <ul class="thread" tabindex="-1">
        for comment in thread { <CommentRow clue_id={clue_id} comment={comment}/> }
      </ul>
    }
    <form
      key={clue_id}
      on.submit={
        await Server.comments.add(clue_id, form)
        form.reset()
      }
    >
      <div>
        <textarea
          name="text"
          aria-label="Your comment"
          placeholder={
            if is_author {
              "Reply to your solvers"
            } else {
              "Was it fair? What led you astray, and what made it click?"
            }
          }
          required
        ></textarea>
      </div>
      <div class="row">
        <button class="primary">"Add comment"</button>
        <small class="muted">"Only the author and those who have finished can read it."</small>
      </div>
    </form>
  </section>
}

view CommentRow(clue_id: Text, comment: Comment) {
  <li>
    <Avatar name={comment.writer}/>
    <div>
      <p class="byline">
        <strong class="named">{comment.writer}</strong>
        if comment.result is some(result) {
          <span class="muted">{wording.result(result)}</span>
        } else {
          <span class="badge primary">"Author"</span>
        }
        <RelativeTime class="muted" at={comment.written_at} is_past={true}/>
      </p>
      <p class="text">{comment.text}</p>
    </div>
    if comment.may_delete {
      <button
        class="ghost icon small"
        aria-label="Delete {comment.writer}'s comment"
        on.click={
          if await dialog.confirm("Delete this comment?", accept: "Delete", is_destructive: true) {
            await Server.comments.delete(clue_id, comment.id)
          }
        }
      >
        <Icon name={icons.trash_2}/>
      </button>
    }
  </li>
}
