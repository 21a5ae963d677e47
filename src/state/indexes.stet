// The ways to find a row other than by its key. The store keeps them up to date.
part of state

pub data QuestionIndexes { customer: store.Index<Text>, status: store.Index<Text> }

pub QuestionIndexes is store.Indexes<Text, Private<Question>> {
  fn add_keys(edit self, _id: Text, row: Private<Question>) {
    @customer.add(row.owner)
    @status.add(row.read_for_index(@status).status.name)
  }
}

// These leave out replies, which count towards neither of a customer's limits.
pub data MessageIndexes {
  written: store.Index<(Text, Moment)>,  // by customer, and when
  question: store.Index<Text>,
}

pub MessageIndexes is store.Indexes<(Text, Int), Private<Message>> {
  fn add_keys(edit self, key: (Text, Int), row: Private<Message>) {
    message = row.read_for_index(@written)
    if message.reply_number is not none { return }
    @written.add((row.owner, message.sent_at))
    @question.add(key.0)
  }
}

pub data ReplyIndexes {
  held_since: store.Index<Moment>,
  commented: store.Index<(Text, Moment)>,          // by agent, and the time of the review
  returned_at: store.Index<(Text, Text, Moment)>,  // by agent, topic and the time of the review

  // By check status and time. The agent and topic follow, so that a filter needn't open any row.
  sent_at: store.Index<(Text, Moment, Text, Text)>,

  // These are by agent and topic.
  sent: store.Index<(Text, Text)>,  // whether or not it has been checked
  held: store.Index<(Text, Text)>,
  passed: store.Index<(Text, Text)>,
  returned: store.Index<(Text, Text)>,
  flagged: store.Index<(Text, Text)>,
}

pub ReplyIndexes is store.Indexes<ReplyKey, Private<Reply>> {
  fn add_keys(edit self, _key: ReplyKey, row: Private<Reply>) {
    reply = row.read_for_index(@held_since)
    if reply.outcome is :held { @held_since.add(reply.submitted_at) }
    if reply.review() is some(review) and not review.comment.is_blank() {
      @commented.add((reply.agent_id, review.at))
    }

    if reply.outcome is :returned(review) {
      @returned_at.add((reply.agent_id, reply.topic_id, review.at))
    }

    if reply.check_status() is some(status) {
      @sent_at.add((status.name, reply.submitted_at, reply.agent_id, reply.topic_id))
    }

    tile = (reply.agent_id, reply.topic_id)
    match reply.outcome {
      :sent | :fine(_) | :flagged(_) => @sent.add(tile)
      :held => @held.add(tile)
      :passed(_) => @passed.add(tile)
      :returned(_) => @returned.add(tile)
    }

    if reply.outcome is :flagged(_) { @flagged.add(tile) }
  }
}
