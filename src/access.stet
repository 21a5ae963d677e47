// Who may see and do what. Queries and mutations get their rows from these functions, and don't
// test the user themselves.
import calls
import server/backend { User }
import ./roles { Role }
import ./state { State, Topic }

// Each role includes the ones below it, so a senior is an agent too.
pub fn is_agent(user: User) -> Bool { user.role >= Role.agent.rank() }
pub fn is_senior(user: User) -> Bool { user.role >= Role.senior.rank() }

pub fn check_senior(user: User) {
  if not is_senior(user) { fail calls.forbidden("That's only for senior agents.") }
}

// Everyone who is signed in may see the topics. They come by id, which is oldest first.
pub fn topics(db: State, _user: User) -> List<(Text, Topic)> { db.topics.all().to_list() }

pub fn topic(db: State, id: Str) -> Topic {
  db.topics.get(id) else fail calls.not_found("There's no such topic.")
}
