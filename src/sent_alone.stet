// The seniors' lists of the replies that went straight out.
import fields
import extra/data_table { FilterOption, Query, ServerPage }
import server/backend { User }
import ./access
import ./account
import ./roles { Role }
import ./state { ReplyKey, State }

pub type CheckStatus = state.CheckStatus

pub data Row {
  question_id: Text,
  number: Int,
  subject: Text,
  agent: Text,
  topic: Text,  // the one that it was submitted under
  sent_at: Moment,
}

pub Row is fields.Fields

// The latest comes first. The filters "agent" and "topic" take ids.
export query list(user: User, db: State, status: CheckStatus, query: Query) -> ServerPage<Row> {
  claim if succeeds {
    user.role >= Role.senior.rank() and every item in result.rows { is_anothers(db, user, item) }
  }

  access.check_senior(user)
  agent_ids = Set.of(query.filter_values("agent"))
  topic_ids = Set.of(query.filter_values("topic"))
  keys = access.sent_alone_keys(db, user, status, (agent_id, topic_id) => {
    (agent_ids.is_empty() or agent_ids.has(agent_id))
      and (topic_ids.is_empty() or topic_ids.has(topic_id))
  })

  page = query.page_of(keys)
  ServerPage {
    rows: page.rows.map(key => row(db, user, key)),
    total: page.total,
    query: page.query,
  }
}

// The user neither wrote the reply nor asked the question.
spec fn is_anothers(db: State, user: User, item: Row) -> Bool {
  db.replies.row((item.question_id, item.number)) is some(reply)
    and db.questions.row(item.question_id) is some(question)
    and reply.owner != user.id
    and question.owner != user.id
}

fn row(db: State, user: User, key: ReplyKey) -> Row {
  reply = access.reply_to_judge(db, user, key, :check)
  Row {
    question_id: key.0,
    number: key.1,
    subject: access.desk_question(db, user, key.0).subject,
    agent: account.name_of(db, reply.agent_id),
    topic: access.topic(db, reply.topic_id).name,
    sent_at: reply.submitted_at,
  }
}

// Everyone else who has sent a reply straight out, even if they've since left.
export query agents(user: User, db: State) -> List<FilterOption> {
  access.check_senior(user)
  tiles = db.records.all().keys().filter(tile => db.replies.count_by(it => it.sent, tile) > 0)
  ids = Set.of(tiles.map(tile => tile.0)).into_list().filter(id => id != user.id)
  ids.map(id => FilterOption { value: id, label: account.name_of(db, id) })
}
