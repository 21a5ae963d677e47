// The rules that what's typed can be seen. They leave alone what's already saved, since earlier
// builds accepted text that looks blank.
import server/saved_state { Tx }
import ../../share/blanks { looks_blank }
import ../state { State }
import ./inside { message_at, question_at, reply_at }

pub fn enforce(before: State, after: State, edit tx: Tx) {
  kept_names = tx.keeps_rule("a new name can be seen", new_names_can_be_seen(before, after))
  proved require kept_names

  kept_topic_names =
    tx.keeps_rule("a topic's new name can be seen", new_topics_can_be_seen(before, after))
  proved require kept_topic_names

  kept_questions = tx.keeps_rule(
    "a new subject or customer's message can be seen",
    what_customers_write_can_be_seen(before, after),
  )
  proved require kept_questions

  kept_answers = tx.keeps_rule(
    "a new wording, comment or signature can be seen, and a return or a flag says why",
    what_the_desk_writes_can_be_seen(before, after),
  )
  proved require kept_answers
}

fn new_names_can_be_seen(before: State, after: State) -> Bool {
  after.names.all_changes(before.names, (_, _, new_name) => {
    name = new_name else return true
    not looks_blank(name)
  })
}

fn new_topics_can_be_seen(before: State, after: State) -> Bool {
  after.topics.all_changes(before.topics, (_, old_topic, new_topic) => {
    topic = new_topic else return true
    old_topic?.name == topic.name or not looks_blank(topic.name)
  })
}

fn what_customers_write_can_be_seen(before: State, after: State) -> Bool {
  have_subjects = after.questions.all_changes(before.questions, (id, _, _) => {
    question = question_at(after, id) else return true
    question_at(before, id)?.subject == question.subject or not looks_blank(question.subject)
  })

  have_subjects and after.messages.all_changes(before.messages, (key, _, _) => {
    message = message_at(after, key) else return true
    message.reply_number is not none or not looks_blank(message.text)
  })
}

fn what_the_desk_writes_can_be_seen(before: State, after: State) -> Bool {
  have_words = after.replies.all_changes(before.replies, (key, _, _) => {
    reply = reply_at(after, key) else return true
    has_text = reply_at(before, key)?.text == reply.text or not looks_blank(reply.text)
    has_text and match reply.outcome {
      :sent | :held => true
      :passed(review) | :fine(review) => review.comment == "" or not looks_blank(review.comment)
      :returned(review) | :flagged(review) => not looks_blank(review.comment)
    }
  })

  have_words and after.signatures.all_changes(before.signatures, (_, _, new_signature) => {
    signature = new_signature else return true
    not looks_blank(signature)
  })
}
