// For the tables that search their own rows.
import extra/data_table { Query }
import ../../share/blanks { looks_blank }

// A table already ignores white space, but would look for some invisible characters.
pub fn without_blank_search(query: Query) -> Query {
  if looks_blank(query.search) { Query { ..query, search: "" } } else { query }
}
