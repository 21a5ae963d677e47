// The pieces of a conversation that several screens draw.
import avatar { Avatar }
import icons { Icon }
import widgets/relative_time { RelativeTime }
import ../../src/conversation { Line }
import ../../src/verdicts { Verdict, VerdictKind }

// `children` is drawn below the text.
pub view MessageCard(line: Line, children: view(), ...li) {
  <li class="message" class.reply={line.is_reply} ...>
    <Byline author={line.author} at={line.sent_at}/>
    <p class="wording">{line.text}</p>
    children()
  </li>
}

pub view Byline(author: Str, at: Moment, children: view()) {
  <div class="row byline">
    <Avatar name={author}/>
    <strong>{author}</strong>
    <RelativeTime class="muted" at={at} is_past={true}/>
    children()
  </div>
}

table heading(kind: VerdictKind) -> Str {
  :passed   => "Passed by"
  :returned => "Returned by"
  :fine     => "Marked Fine by"
  :flagged  => "Flagged by"
}

pub view VerdictNote(verdict: Verdict) {
  <div class="verdict" class.faulted={verdict.kind is :returned | :flagged}>
    <div class="row byline">
      match verdict.kind {
        :passed | :fine => <Icon name={icons.check}/>
        :returned => <Icon name={icons.undo_2}/>
        :flagged => <Icon name={icons.flag}/>
      }
      <strong>"{heading(verdict.kind)} {verdict.reviewer}"</strong>
      <RelativeTime class="muted" at={verdict.at} is_past={true}/>
      <small class="route muted end"><Icon name={icons.eye_off}/>"Private"</small>
    </div>
    if not verdict.comment.is_blank() { <p class="wording">{verdict.comment}</p> }
  </div>
}
