// The rules about questions and messages.
import server/saved_state { Tx }
import ../state { ReplyKey, State }
import ./caller
import ./inside { message_at, question_at, reply_at }

pub fn enforce(before: State, after: State, edit tx: Tx) {
  kept_customers = tx.keeps_rule(
    "a question stays with the customer who asked it",
    questions_stay_with_their_customer(before, after, tx.user_id),
  )
  proved require kept_customers

  kept_apart = tx.keeps_rule(
    "a customer changes only their own questions",
    caller.is_agent(tx) or only_own_questions_change(before, after, tx.user_id),
  )
  proved require kept_apart

  kept_movers = tx.keeps_rule(
    "only a senior moves a question to another topic",
    caller.is_senior(tx) or questions_keep_their_topic(before, after),
  )
  proved require kept_movers

  kept_messages =
    tx.keeps_rule("a message is never changed or removed", messages_are_final(before, after))
  proved require kept_messages

  kept_sources = tx.keeps_rule(
    "a message is the customer's own, or a reply that has just gone out",
    messages_are_accounted_for(before, after, tx.user_id),
  )
  proved require kept_sources

  kept_delivery = tx.keeps_rule(
    "a reply that goes out reaches the customer",
    replies_are_delivered(before, after),
  )
  proved require kept_delivery

  kept_silence = tx.keeps_rule(
    "a draft changes nothing in any conversation",
    drafts_leave_no_trace(before, after),
  )
  proved require kept_silence

  kept_numbers = tx.keeps_rule(
    "a new message comes at the end of its conversation, and is counted",
    messages_are_numbered_in_turn(before, after),
  )
  proved require kept_numbers
}

fn questions_stay_with_their_customer(before: State, after: State, user_id: Str) -> Bool {
  after.questions.all_changes(before.questions, (_, old_row, new_row) => {
    row = new_row else return false
    if old_row is some(previous) { row.owner == previous.owner } else { row.owner == user_id }
  })
}

fn only_own_questions_change(before: State, after: State, user_id: Str) -> Bool {
  after.questions.all_old_rows(before.questions, row => row.owner == user_id)
}

fn questions_keep_their_topic(before: State, after: State) -> Bool {
  after.questions.all_changes(before.questions, (id, _, _) => {
    previous = question_at(before, id) else return true
    question_at(after, id)?.topic_id == previous.topic_id
  })
}

fn messages_are_final(before: State, after: State) -> Bool {
  after.messages.all_old_rows(before.messages, _ => false)
}

fn messages_are_numbered_in_turn(before: State, after: State) -> Bool {
  come_next = after.messages.all_changes(before.messages, ((id, position), _, _) => {
    position == message_count(before, id) and position.checked_add(1) == message_count(after, id)
  })

  come_next and after.questions.all_changes(before.questions, (id, _, _) => {
    next_key = (id, message_count(before, id))
    message_count(after, id) == next_key.1
      or (after.messages.has(next_key) and not before.messages.has(next_key))
  })
}

fn message_count(db: State, id: Str) -> Int { question_at(db, id)?.message_count else 0 }

fn messages_are_accounted_for(before: State, after: State, user_id: Str) -> Bool {
  after.messages.all_changes(before.messages, (key, _, new_row) => {
    (some(row), some(message)) = (new_row, message_at(after, key)) else return true
    if after.questions.get(key.0)?.owner != row.owner { return false }
    number = message.reply_number else return row.owner == user_id and message.author_id == user_id
    reply = reply_at(after, (key.0, number)) else return false
    has_just_gone_out(before, after, (key.0, number))
      and message.text == reply.signed_text()
      and message.author_id == reply.agent_id
      and question_at(before, key.0)?.message_count == key.1
  })
}

fn replies_are_delivered(before: State, after: State) -> Bool {
  after.replies.all_changes(before.replies, (key, _, _) => {
    if not has_just_gone_out(before, after, key) { return true }
    question = question_at(before, key.0) else return false
    message_at(after, (key.0, question.message_count)) is some(message)
      and message.reply_number == key.1
  })
}

fn drafts_leave_no_trace(before: State, after: State) -> Bool {
  touches_no_draft = after.replies.all_changes(
    before.replies,
    (key, _, _) => reply_at(after, key)?.is_out() != false,
  )
  touches_no_draft
    or (after.questions.all_changes(before.questions, (_, _, _) => false)
      and after.messages.all_changes(before.messages, (_, _, _) => false))
}

pub fn has_just_gone_out(before: State, after: State, key: ReplyKey) -> Bool {
  reply_at(after, key)?.is_out() == true and reply_at(before, key)?.is_out() != true
}
