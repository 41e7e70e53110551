// The Stockpile Exercise: a server where depot keepers practice for an emergency. NOTES.md lists
// the rules that must always hold.

import cores
import settings
import system
import server/auth
import server/config
import server/http
import server/members
import server/private_rows
import server/saved_state
import ./access
import ./accounts
import ./debrief
import ./depots
import ./exercises
import ./facilitation
import ./game
import ./join_code { JoinCode }
import ./keepers
import ./ledger
import ./secrecy
import ./shelf
import ./state { database }
import ./turns

// A saved game can only be read for someone who takes part in its exercise.
claim never uses private_rows.read_as except [access.viewer_for, access.writer_for]

// The only way to get an account is the route that checks the join code.
claim never uses members.sign_up_by_name except [accounts.join]
claim never uses members.sign_up except [members.sign_up_by_name]
claim never uses members.sign_up_and_log_in except [members.sign_up_by_name]
claim never uses members.add_account except [members.sign_up_by_name]

// There's one way to play a month, and its claims tie the month to what's saved.
claim never uses game.Game.resolve except [turns.resolve_month]

// The only way to set a budget is the one that checks for the facilitator.
claim never uses game.Game.set_budget except [facilitation.game_with_budget]

// Stock leaves a shelf only while a month is being resolved.
claim never uses shelf.Shelf.pick except [game.Game.resolve]

// Stock is added only when an exercise is set up, or by a month's orders.
claim never uses ledger.Ledger.add_opening_stock except [game.Game.new]
claim never uses ledger.Ledger.buy except [game.Game.resolve]

fn add_routes(edit router: http.Router<Text>) {
  accounts.add_routes(edit router)
  exercises.add_routes(edit router)
  keepers.add_routes(edit router)
  depots.add_routes(edit router)
  turns.add_routes(edit router)
  facilitation.add_routes(edit router)
  debrief.add_routes(edit router)
  router.health("/healthz", () => true)
}

fn sign_in(request: http.SignInRequest) -> auth.SignIn<Text> {
  members.identify_caller(request, database.members())
}

// HOSTS lists the names that the server answers to, DATA is the folder for its data, and JOIN_CODE
// is what people need to join, if it's set.
fn main() {
  system.private_file_modes()  // so that this machine's other users can't read what it saves
  host = settings.host("HOST") else "127.0.0.1"
  port = settings.port("PORT") else 8080
  code = JoinCode.from_settings()

  http_config = http.Config {
    max_body: 65_536,
    logged_params: ["id"],  // The log shows each write's :id, so it mustn't be a secret.
  }

  // Check the settings first, since opening the data may upgrade it, and that can't be undone.
  http_config.validate(host)
  with saved_state.Store = database.open(), settings.Given = settings.give(code) {
    // Up to four cores serve requests. They share what's provided above, and each has its own
    // copy of anything that's created inside this call.
    cores.each(config.core_count(port), _ => {
      http.serve(
        host,
        port,
        http_config,
        sign_in,
        http.coded_errors,
        add_routes,
        store: database.upkeep(),
      )
    })
  }
}
