// Callers who hang up while their table is waited for or built.
import sim
import server/scenarios { Reply, wait }
import ../endgame
import ../game { Game }
import ../house_rules { Rules }
import ../main { with_shared_tables }
import ../samples
import ../tables { Shelf, Tables }
import ./support/building { ask_and_wait, while_building }
import ./support/club { Pair, ade_and_bisi, ask, best_play_of, score }
import ./support/games { small }

with Tables = Shelf()

// While `hangs_up` is set, the next caller to look for a table is disconnected.
shared type HangUpShelf { tables: List<endgame.Table> = [], hangs_up: Bool = false }

HangUpShelf is Tables {
  fn find(edit self, rules: Rules) -> endgame.Table? {
    if replace(edit @hangs_up, false) { Sim.disconnect(Sim.caller()) }
    @tables.first_where(table => table.rules == rules)
  }

  fn keep(edit self, take table: endgame.Table) { @tables.push(table) }
}

// Leaves a match so that the request for this route needs the game's table, and returns its path.
fn Pair.prepare_for(self, route: Str, game: Game) -> Text {
  path = @play_to_the_brink(game)
  if route == "agree" { _ = ask(@north, path, "propose", "settle", game.moves.size) }
  if route is "review" | "record" { _ = @north.post("{path}/resign", "") }
  path
}

fn Pair.call_route(self, route: Str, path: Str, game: Game) -> Reply {
  match route {
    "moves" => @finish(path, game)
    "agree" => ask(@south, path, "agree", "settle", game.moves.size)
    else => @south.get("{path}/{route}")
  }
}

// The match has to be as it was, or else settled in full. Asking again mustn't wait for a turn.
fn Pair.expect_whole(self, route: Str, path: Str, game: Game, before: Str) {
  while_building(() => {
    if @south.get(path).body == before { expect @call_route(route, path, game).status() == 200 }
    expect @south.get("{path}/review").status() == 200
  })

  if route is "moves" | "agree" {
    (south, north) = score(@south.get(path))
    expect south + north >= 47 and best_play_of(@south, path) == "Best play: {south} to {north}"
  }
}

test "whichever request begins a table, it's kept though the caller hangs up"
    with scenarios, Tables = HangUpShelf {} {
  set_time_limit(120s)
  (route, game) = (each("review", "record", "moves", "agree"), samples.settled_game(small))
  with_shared_tables(() => {
    players = ade_and_bisi()
    path = players.prepare_for(route, game)
    before = players.south.get(path).body

    // A build takes no time in a scene, so no timeout can fall inside one. Instead the caller is
    // disconnected by the look that they take as their turn begins.
    _ = ask_and_wait(() => players.call_route(route, path, game), meanwhile: () => {
      Tables.hangs_up = true
    })

    expect not Tables.hangs_up
    players.expect_whole(route, path, game, before)
    expect Tables.keep.calls.size == 1
  })
}

test "a reader who hangs up before their turn builds no table, and a change is made whole"
    with scenarios {
  set_time_limit(120s)
  (route, game) = (each("review", "record", "moves", "agree"), samples.settled_game(small))
  with_shared_tables(() => {
    players = ade_and_bisi()
    path = players.prepare_for(route, game)
    before = players.south.get(path).body

    impatient = Pair {
      south: players.south.with_timeout(1s),
      north: players.north.with_timeout(1s),
    }

    while_building(() => {
      expect impatient.call_route(route, path, game).end is :gave_up
      wait(1s)
    })

    wait(5s)
    if route is "review" | "record" {
      expect Tables.keep never called
    } else {
      players.expect_whole(route, path, game, before)
    }
  })
}
