// The pieces of a conversation that several screens draw.
import avatar { Avatar }
import icons { Icon }
import widgets/relative_time { RelativeTime }
import ../../src/conversation { Line }
import ../../src/reviews { Verdict }

// `children` is drawn below the text.
pub view MessageCard(line: Line, children: view()) {
  <li class="message" class.reply={line.is_reply}>
    <Byline author={line.author} at={line.sent_at}/>
    <p class="wording">{line.text}</p>
    children()
  </li>
}

pub view Byline(author: Str, at: Moment, children: view()) {
  <div class="row byline">
    <Avatar name={author}/>
    <strong>{author}</strong>
    <RelativeTime class="muted" at={at} is_past={true}/>
    children()
  </div>
}

pub view VerdictNote(verdict: Verdict) {
  <div class="verdict" class.returned={not verdict.is_pass}>
    <div class="row byline">
      <Icon name={if verdict.is_pass { icons.check } else { icons.undo_2 }}/>
      <strong>
        if verdict.is_pass { "Passed by " } else { "Returned by " }
        {verdict.reviewer}
      </strong>
      <RelativeTime class="muted" at={verdict.at} is_past={true}/>
      <small class="route muted end"><Icon name={icons.eye_off}/>"Private"</small>
    </div>
    if not verdict.comment.is_blank() { <p class="wording">{verdict.comment}</p> }
  </div>
}
