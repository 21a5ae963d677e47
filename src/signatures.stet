// What an agent saves once, to go under each of their replies.
import calls { Edit }
import unicode
import server/backend { User }
import ../share/blanks { looks_blank }
import ../share/text_limits { Signature }
import ./access
import ./state { State }

// This takes any text, since the limit is for what's left after trimming. A blank one removes it.
export mutation save(user: User, edit db: State, change: Edit<Text>) -> Text {
  access.check_agent(user)
  typed = change.over(access.own_signature(db, user) else "")
  trimmed = unicode.trim(typed)
  if looks_blank(trimmed) {
    db.signatures.remove(user.id)
    return ""
  }

  signature =
    Signature.of(trimmed) else fail calls.invalid("Keep your signature to 200 characters.")
  db.signatures.put(user.id, signature)
  signature
}
