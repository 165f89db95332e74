// The server's routes.
import server/backend
import server/http
import server/private_rows
import ./absence
import ./account
import ./account_mail
import ./games
import ./lobby
import ./match_turns
import ./matches
import ./my_games
import ./my_matches
import ./practice
import ./recent_rules
import ./reset
import ./state { database }
import ./turns

// The limit keeps one account from trying every code, or from crowding out the others.
pub fn config() -> http.Config { http.Config { calls_per_tenant_per_second: 50 } }

// A file's add_routes serves its queries and mutations.
pub fn add(edit router: backend.Router) {
  absence.add_routes(edit router)
  games.add_routes(edit router)
  lobby.add_routes(edit router)
  match_turns.add_routes(edit router)
  matches.add_routes(edit router)
  my_games.add_routes(edit router)
  my_matches.add_routes(edit router)
  practice.add_routes(edit router)
  recent_rules.add_routes(edit router)
  turns.add_routes(edit router)
  add_accounts(edit router)
}

fn add_accounts(edit router: backend.Router) {
  // None of these looks inside a game's secrets, which is why secrecy.stet can leave them out.
  claim never uses private_rows.read_as except [state.State.rules]

  account.add_routes(edit router)
  reset.add_routes(edit router)
  backend.add_sign_out(edit router, database)
  router.background(() => account_mail.send_codes(database))
  router.background(() => account_mail.send_links(database))
}

// Says who sent each request.
pub fn identify(request: backend.Credentials) -> backend.Identity {
  backend.identify(request, database.members())
}
