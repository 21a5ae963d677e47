// The private comment that goes with a review or a check.
import calls
import ../../share/text_limits { Comment, comment_refusal }

// `purpose` says which verdicts need a comment.
pub view CommentBox(edit text: Text, purpose: Str, ...textarea) {
  <div>
    <label>
      "Private comment"
      <textarea
        name="comment"
        placeholder="{purpose} The customer never sees it."
        value={edit @text}
        ...
      ></textarea>
    </label>
  </div>
}

// Refuses what's in the box if it's too long.
pub fn as_comment(text: Str) -> Comment {
  Comment.of(text) else fail calls.invalid(comment_refusal, field: "comment")
}
