// The rank of whoever is making a change. The rules don't ask access.stet, since they check it.
import server/saved_state { Tx }
import ../roles { Role }

pub fn is_agent(tx: Tx) -> Bool { tx.role >= Role.agent.rank() }
pub fn is_senior(tx: Tx) -> Bool { tx.role >= Role.senior.rank() }
pub fn is_admin(tx: Tx) -> Bool { tx.role >= Role.admin.rank() }
