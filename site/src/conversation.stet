// The messages of a conversation, as the customer and the desk both see them.
import avatar { Avatar }
import widgets/relative_time { RelativeTime }
import ../../src/conversation { Line }

// `children` is drawn below the text.
pub view MessageCard(line: Line, children: view()) {
  <li class="message" class.reply={line.is_reply}>
    <Byline author={line.author} at={line.sent_at}/>
    <p class="wording">{line.text}</p>
    children()
  </li>
}

pub view Byline(author: Str, at: Moment, children: view()) {
  <div class="row byline">
    <Avatar name={author}/>
    <strong>{author}</strong>
    <RelativeTime class="muted" at={at} is_past={true}/>
    children()
  </div>
}
