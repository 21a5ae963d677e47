// The desk's lists of questions.
import fields
import text_search
import extra/data_table { Query, ServerPage }
import server/backend { User }
import ../share/blanks { looks_blank }
import ../share/trust { Route }
import ./access
import ./account
import ./filing
import ./rules/inside
import ./state { Question, ReplyKey, State, Status }

// A question's status, with what the user may know of its latest draft and its corrections.
pub type Stage = needs_reply | returned | correction_owed | in_review | answered | closed

pub fn stage_of(db: State, user: User, id: Str, status: Status) -> Stage {
  is_owed = access.owes_correction(db, user, id)
  if status is :closed and not is_owed { return :closed }
  if access.has_held_draft(db, user, id) { return :in_review }
  if access.read_reply(db, user, db.latest_reply_key(id))?.outcome is some(:returned(_)) {
    return :returned
  }

  if is_owed { return :correction_owed }
  if status is :waiting { :needs_reply } else { :answered }
}

pub type Folder = to_answer | mine | in_review | answered | closed

table is_in(folder: Folder, stage: Stage, is_mine: Bool) -> Bool {
  :to_answer | :needs_reply or :returned or :correction_owed | _    => true
  :mine      | :needs_reply or :returned or :correction_owed | true => true
  :mine      | :in_review | true                                    => true
  :in_review | :in_review | _                                       => true
  :answered  | :answered  | _                                       => true
  :closed    | :closed    | _                                       => true
  _          | _          | _                                       => false
}

table Folder.status(self) -> Status {
  :to_answer or :mine or :in_review => :waiting
  :answered                         => :answered
  :closed                           => :closed
}

pub fn ids_in(db: State, user: User, folder: Folder) -> List<Text> {
  claim every id: Text { result.has(id) == filing.belongs_in(db, user, id, folder) }

  candidates(db, folder.status()).filter(id => folders_of(db, user, id).has(folder))
}

fn folders_of(db: State, user: User, id: Text) -> List<Folder> {
  claim every folder: Folder {
    result.has(folder) == filing.belongs_in(db, user, id, folder)
  }

  if not access.may_handle(db, user, id) { return [] }
  row = db.questions.get(id) else return []
  question = access.read_question(user, row) else return []
  (stage, is_mine) = (stage_of(db, user, id, question.status), db.assignees.get(id) == user.id)
  Folder.all.filter(folder => is_in(folder, stage, is_mine))
}

// The questions that might be in the folders for this status. A draft or a flag leaves its
// question's status alone, so an answered or closed question may still be waiting for the desk.
fn candidates(db: State, status: Status) -> List<Text> {
  claim every user: User {
    every id: Text {
      every folder: Folder {
        if folder.status() == status and filing.belongs_in(db, user, id, folder) { result.has(id) }
      }
    }
  }

  ids = db.questions.all_with_key(it => it.status, status.name).keys()
  prove every id: Text {
    if inside.question_at(db, id)?.status == status { ids.has(id) }
  }

  if status is not :waiting { return ids }
  union(ids, ids_ending_in_a_draft(db) + db.corrections.all().keys().map(key => key.0))
}

fn union(first: [Text], second: [Text]) -> List<Text> {
  claim every id: Text { result.has(id) == (first.has(id) or second.has(id)) }

  Set.of(first).union(Set.of(second)).into_list()
}

// Every screen shows a count, so this starts from the drafts and not from all the answered
// questions.
fn ids_ending_in_a_draft(db: State) -> List<Text> {
  claim every id: Text {
    if filing.latest_outcome(db, id) is some(:held | :returned(_)) { result.has(id) }
  }

  held = db.replies.all_by(it => it.held).keys()
  returned = db.replies.all_by(it => it.returned).keys()
  prove every key: ReplyKey {
    if inside.reply_at(db, key)?.outcome is some(:held) { held.has(key) }
  }

  prove every key: ReplyKey {
    if inside.reply_at(db, key)?.outcome is some(:returned(_)) { returned.has(key) }
  }

  (held + returned).filter(key => key == db.latest_reply_key(key.0)).map(key => key.0)
}

pub data Counts { to_answer: Int, mine: Int, in_review: Int, to_review: Int }

export query counts(user: User, db: State) -> Counts {
  claim if succeeds {
    result.to_answer == ids_in(db, user, :to_answer).size
      and result.mine == ids_in(db, user, :mine).size
      and result.in_review == ids_in(db, user, :in_review).size
  }

  access.check_agent(user)
  filed = candidates(db, :waiting).map(id => folders_of(db, user, id))
  Counts {
    to_answer: filed.count(folders => folders.has(:to_answer)),
    mine: filed.count(folders => folders.has(:mine)),
    in_review: filed.count(folders => folders.has(:in_review)),
    to_review: access.reviewable_keys(db, user).size,
  }
}

pub data Row {
  key id: Text,
  subject: Text,
  customer: Text,
  topic: Text,
  route: Route,  // what would become of the user's reply
  stage: Stage,
  assignee: Text,
  since: Moment,
}

pub Row is fields.Fields

pub fn Row.new(db: State, user: User, id: Str, question: Question) -> Row {
  Row {
    id,
    subject: question.subject,
    customer: account.name_of(db, question.customer_id),
    topic: access.topic(db, question.topic_id).name,
    route: db.standing(user.id, question.topic_id).route(),
    stage: stage_of(db, user, id, question.status),
    assignee: account.name_of(db, db.assignees.get(id) else ""),
    since: question.since,
  }
}

// Whoever has waited longest comes first. In the folders of finished work, the latest does.
export query list(user: User, db: State, folder: Folder, query: Query) -> ServerPage<Row> {
  access.check_agent(user)
  words = if looks_blank(query.search) { [] } else { query.search_words() }
  var rows =
    ids_in(db, user, folder).map(id => Row(db, user, id, access.desk_question(db, user, id)))
  rows.retain(row => words.all(word => {
    text_search.contains("{row.subject} {row.customer} {row.topic} {row.assignee}", word)
  }))

  rows.sort_by(row => row.since)
  if folder.status() is not :waiting { rows.reverse() }
  query.page_of(rows)
}
