// Where each agent is trusted, and what the seniors have told them.
import fields
import server/backend { User }
import ../share/trust { Standing }
import ./access
import ./account
import ./roles { Role }
import ./rules/inside
import ./state { database, ReplyKey, State, Topic }
import ./verdicts { Verdict }

// One agent in one topic. The counts are of all their replies there, and don't start again.
pub data Tile {
  key topic_id: Text,
  topic: Text,
  standing: Standing,
  held: Int,
  passed: Int,
  returned: Int,
  sent: Int,
  flagged: Int,  // of those that were sent
}

pub data Feedback { question_id: Text, number: Int, subject: Text, topic: Text, verdict: Verdict }

pub data Grid { agent: Text, tiles: List<Tile>, feedback: List<Feedback> }

const feedback_shown = 10

// With no id, this gives the user's own grid.
export query of_agent(user: User, db: State, agent_id: Text?) -> Grid {
  spec is_own = agent_id is none or agent_id == user.id
  claim if succeeds {
    user.role >= Role.senior.rank() or (is_own and user.role >= Role.agent.rank())
  }

  claim if succeeds {
    every item in result.feedback { may_read(db, user, item) }
  }

  claim if succeeds {
    every tile in result.tiles {
      tile.standing == db.standing(agent_id else user.id, tile.topic_id)
    }
  }

  id = agent_id else user.id
  access.check_may_see_grid(db, user, id)
  topics = access.topics(db, user)
    .filter(((topic_id, topic)) => { not topic.is_retired or db.records.has((id, topic_id)) })

  Grid {
    agent: account.name_of(db, id),
    tiles: topics.map(((topic_id, topic)) => tile(db, user, id, topic_id, topic)),
    feedback: latest_feedback(db, user, id),
  }
}

// The comment is on one of the user's own replies, or they're a senior. They didn't ask the
// question.
spec fn may_read(db: State, user: User, item: Feedback) -> Bool {
  key = (item.question_id, item.number)
  inside.reply_at(db, key)?.review()?.comment == item.verdict.comment
    and (db.replies.row(key)?.owner == user.id or user.role >= Role.senior.rank())
    and db.questions.row(item.question_id)?.owner != user.id
}

fn tile(db: State, user: User, agent_id: Str, topic_id: Str, topic: Topic) -> Tile {
  held_keys = db.replies.all_with_key(it => it.held, (agent_id, topic_id)).keys()
  Tile {
    topic_id,
    topic: topic.name,
    standing: db.standing(agent_id, topic_id),
    held: held_keys.count(key => access.may_handle(db, user, key.0)),
    passed: db.replies.count_by(it => it.passed, (agent_id, topic_id)),
    returned: db.replies.count_by(it => it.returned, (agent_id, topic_id)),
    sent: db.replies.count_by(it => it.sent, (agent_id, topic_id)),
    flagged: db.replies.count_by(it => it.flagged, (agent_id, topic_id)),
  }
}

fn latest_feedback(db: State, user: User, agent_id: Str) -> List<Feedback> {
  latest_commented_keys(db, user, agent_id).filter_map(key => {
    reply = try access.read_reply(db, user, key)
    Feedback {
      question_id: key.0,
      number: key.1,
      subject: access.desk_question(db, user, key.0).subject,
      topic: access.topic(db, reply.topic_id).name,
      verdict: try verdicts.verdict_on(db, reply),
    }
  })
}

// A comment that's hidden from the user doesn't count towards the limit, or the gap would show it.
fn latest_commented_keys(db: State, user: User, agent_id: Str) -> List<ReplyKey> {
  var keys = List<ReplyKey>()
  for row in db.replies.all_by(it => it.commented).under(agent_id).reversed() {
    if access.may_handle(db, user, row.key().0) { keys.push(row.key()) }
    if keys.size == feedback_shown { break }
  }

  keys
}

pub data Colleague { key id: Text, name: Text }

pub Colleague is fields.Fields

// `standings` is by agent id, and then by topic id.
pub data Team { agents: List<Colleague>, standings: Map<Text, Map<Text, Standing>> }

export query team(user: User) -> Team {
  claim if succeeds { user.role >= Role.senior.rank() }

  access.check_senior(user)
  everyone = database.members().list().items
  agents = everyone.filter(member => member.role >= Role.agent.rank() and not member.disabled)
  team_of(database.state(), agents.map(agent => agent.id))
}

fn team_of(db: State, agent_ids: [Text]) -> Team {
  topic_ids = db.topics.all().keys()
  Team {
    agents: agent_ids.map(id => Colleague { id, name: account.name_of(db, id) }),
    standings: Map.of(agent_ids, id => {
      (id, Map.of(topic_ids, topic_id => (topic_id, db.standing(id, topic_id))))
    }),
  }
}
