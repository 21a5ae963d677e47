// The rules about questions and messages. `State.rules` holds every change to them.
import ../state { State }

pub fn questions_stay_with_their_customer(before: State, after: State, user_id: Str) -> Bool {
  after.questions.all_changes(before.questions, (_, old_row, new_row) => {
    row = new_row else return false
    if old_row is some(previous) { row.owner == previous.owner } else { row.owner == user_id }
  })
}

pub fn messages_are_final(before: State, after: State) -> Bool {
  after.messages.all_old_rows(before.messages, _ => false)
}

pub fn messages_are_accounted_for(before: State, after: State, user_id: Str) -> Bool {
  after.messages.all_changes(before.messages, ((question_id, _), _, new_row) => {
    row = new_row else return true
    after.questions.get(question_id)?.owner == row.owner and row.owner == user_id
  })
}
