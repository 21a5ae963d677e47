// Who may see and do what. Queries and mutations get their rows from these functions, and don't
// test the user themselves.
import server/backend { User }
import ./state { State, Topic }

// Everyone who is signed in may see the topics. They come by id, which is oldest first.
pub fn topics(db: State, _user: User) -> List<(Text, Topic)> { db.topics.all().to_list() }
