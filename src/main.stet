// A correspondence club for ayo. NOTES.md lists the rules that must always hold, and README.md says
// what checks each of them.

import cores
import settings
import system
import server/auth
import server/config
import server/http
import server/members
import server/saved_state
import server/slots
import ./accounts
import ./endgame
import ./game
import ./matches
import ./privacy
import ./record
import ./retrograde
import ./review
import ./routes
import ./state { database }
import ./tables { Shelf, Tables }

// A value is only looked up by a move or an agreement that ends its game, or for the review or the
// record of a game that's over. Those functions' own claims say the rest.
claim never uses endgame.Table.value except [
  game.Game.play,
  game.Game.end_as_agreed,
  review.of_game,
  record.best_play,
]

claim never uses retrograde.solve except [endgame.Table.build]

// Only four routes wait for a table or build one, and their own claims say when.
claim never uses tables.table_for except [
  routes.play,
  routes.agree,
  routes.show_review,
  routes.show_record,
]

claim never uses endgame.Table.build except [tables.table_for]

// A table is only built while a slot is held, so not before its turn or after giving up on it.
claim before endgame.Table.build(_) inside slots.run_when_free { true }

// Nor can another route get at one by playing ahead in a copy of a game, or settling or reviewing a
// copy.
claim never uses game.Game.play except [routes.make_move]
claim never uses routes.make_move except [routes.play]
claim never uses game.Game.end_as_agreed except [routes.make_agreement]
claim never uses routes.make_agreement except [routes.agree]
claim never uses review.of_game except [routes.make_review]
claim never uses routes.make_review except [routes.show_review]
claim never uses record.best_play except [routes.make_record]
claim never uses routes.make_record except [routes.show_record]

// No proposal gets round the rule on copies.
claim never uses matches.Match.propose except [routes.make_proposal]

// Nor does a sign-up get round the club's code.
claim never uses members.sign_up_and_log_in except [accounts.join]

fn add_routes(edit router: http.Router<Text>) {
  accounts.add_routes(edit router)
  routes.add_routes(edit router)
  router.health("/healthz", () => true)
}

fn sign_in(request: http.SignInRequest) -> auth.SignIn<Text> {
  members.identify_caller(request, database.members())
}

fn main() {
  with Tables = Shelf(), slots.Slots = slots.SlotTable.new() { serve() }
}

// HOSTS lists the names that the server answers to, and DATA is the folder for its data.
fn serve() {
  system.private_file_modes()  // so that this machine's other users can't read what it saves
  host = settings.host("HOST") else "127.0.0.1"
  port = settings.port("PORT") else 8080

  http_config = http.Config {
    max_body: 65_536,
    logged_params: ["id"],  // The log shows each write's :id, so it mustn't be a secret.
  }

  club = accounts.Club.from_settings()

  // Check the settings first, since opening the data may upgrade it, and that can't be undone.
  http_config.validate(host)
  with saved_state.Store = database.open(), settings.Given = settings.give(club) {
    cores.each(config.core_count(port), _ => {
      http.serve(
        host,
        port,
        http_config,
        sign_in,
        http.coded_errors,
        add_routes,
        store: database.upkeep(),
      )
    })
  }
}
