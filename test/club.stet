// Runs the built server with the largest endgame tables. Five colleagues each play the next, all at
// once and by different rules, and their reviews and records have to read the same after a kill.
// A proposal has to outlast the kill too, and be settled by the table. And a caller who keeps
// hanging up has to get a record in the end, which no scene can show, since a build takes no time
// there.
import exec
import json { Json }
import random
import settings
import tasks
import web

const names = ["ade", "bisi", "dayo", "femi", "kemi"]

const house_rules = [
  `{}`,
  `{"capture":"two_to_four","grand_slam":"captures_nothing"}`,
  `{"capture":"four","chain":false}`,
  `{"feeding":"optional","leftovers":"starved"}`,
  `{"grand_slam":"captures_all"}`,
]

data Login is Json { name: Text, password: Text }
data Joined is Json { token: Text }
data Move is Json { number: Int, pit: Int }
data Row { pits: List<Int>, captured: Int }
data Turn { side: Text, number: Int, legal_pits: List<Int> }
data Ended { ended_by: Text }
data Match is Json { id: Text, south: Row, north: Row, turn: Turn?, result: Ended? }
data Reviewed is Json { review: json.RawJson }

// Starts the server, and waits until it says that it's ready.
fn start() -> exec.Child {
  program = settings.program("PROGRAM") else panic("PROGRAM isn't set")
  options = exec.Start { output: :pipe, error: :inherit, overrides: exec.any_environment() }
  :started(server) = exec.start(program, options) else panic("the server didn't start")
  if Exec.stream(server, :output)?.next() is none { panic("the server didn't start") }
  server
}

fn join(name: Str) -> web.Client {
  url = settings.url("URL") else panic("URL isn't set")
  guest = web.Client { site: web.site(url), timeout: 90s }
  login = Login { name, password: "a long password" }
  token = guest.post_json<Joined>("/join", json.encode(login)).token
  web.Client { ..guest, auth: web.bearer_from_secret(copy token, url) }
}

// Plays at random until a match is settled by the table, and returns its id.
fn play_until_settled(clients: [web.Client], host: Size) -> Text {
  guest = (host + 1) % names.size
  rules = json.decode<json.RawJson>(house_rules[host])
  offer = json.object().put("opponent", names[guest]).put("rules", rules).finish()
  var rng = random.new(u64(host))
  for _ in 0..100 {
    id = clients[host].post_json<Match>("/matches", offer).id
    var now = clients[guest].post_json<Match>("/matches/{id}/accept", `{}`)
    while now.turn is some(turn) {
      pit = rng.choice(turn.legal_pits) else panic("the player to move has no move")
      mover = if turn.side == "south" { guest } else { host }
      now = clients[mover].post_json<Match>("/matches/{id}/moves", json.encode(Move {
        number: turn.number,
        pit,
      }))

      if [now.south, now.north].sum(row => row.pits.sum() + row.captured) != 48 {
        panic("the seeds don't add up")
      }
    }

    if now.result?.ended_by == "endgame_table" { return id }
  }

  panic("no match circled")
}

const settle_at_13 = `{"kind":"settle","number":13}`

// Plays down to twelve seeds that are worth 4 to south, and returns the match's id.
fn play_to_twelve_seeds(south: web.Client, north: web.Client) -> Text {
  offer = json.object()
    .put("opponent", names[0])
    .object("rules", json.object().put("finish", "majority"))
    .finish()
  id = north.post_json<Match>("/matches", offer).id
  _ = south.post_json<Match>("/matches/{id}/accept", `{}`)
  for made, pit in [3, 6, 2, 5, 6, 4, 4, 3, 5, 2, 1, 1] {
    move = json.encode(Move { number: made + 1, pit })
    _ = (if made % 2 == 0 { south } else { north }).post_json<Match>("/matches/{id}/moves", move)
  }

  id
}

fn reviews(clients: [web.Client], ids: [Text]) -> List<Text> {
  tasks.map_index(ids.size, host => {
    json.encode(clients[host].get_json<Reviewed>("/matches/{ids[host]}/review"))
  })
}

// These matches were settled by the table, so each one's best play has to be its score.
fn records(clients: [web.Client], ids: [Text]) -> List<Text> {
  tasks.map_index(ids.size, host => {
    record = clients[host].get("/matches/{ids[host]}/record").body.utf8()
      else panic("a record isn't UTF-8")
    [_, _, _, _, score, _, best_play] = record.lines() else panic("a record isn't seven lines")
    if best_play != score.replace("Score", "Best play") { panic("a best play is wrong") }
    record
  })
}

// Each try is far too short to build a table in, so only one that was kept can answer it.
fn impatient_record(client: web.Client, id: Str, pause: Duration) -> Text {
  impatient = web.Client { ..client, timeout: 250ms }
  began_at = Clock.monotonic()
  while Clock.monotonic() - began_at < 45s {
    reply = impatient.get("/matches/{id}/record") catch failure {
      if failure.cause is not :timed_out { fail failure }
      _ = tasks.sleep(pause)
      continue
    }

    return reply.body.utf8() else panic("a record isn't UTF-8")
  }

  panic("a caller who hangs up never got a record")
}

fn main() {
  var server = start()
  clients = names.map(join)
  ids = tasks.map_index(names.size, host => play_until_settled(clients, host))
  before = reviews(clients, ids)
  if not before.all(review => review.contains("choices")) { panic("a review has no moves") }
  records_before = records(clients, ids)
  proposed = play_to_twelve_seeds(south: clients[0], north: clients[1])
  _ = clients[1].post_json<Match>("/matches/{proposed}/propose", settle_at_13)

  _ = exec.stop(server, :kill, 0s)
  server = start()
  settled = clients[0].post_json<Match>("/matches/{proposed}/agree", settle_at_13)
  if (settled.south.captured, settled.north.captured) != (26, 22) {
    panic("the settlement is wrong")
  }

  if records(clients, ids) != records_before { panic("a record has changed") }
  if reviews(clients, ids) != before { panic("a review has changed") }

  resigned = play_to_twelve_seeds(south: clients[0], north: clients[1])
  _ = clients[0].post_json<Match>("/matches/{resigned}/resign", `{}`)
  for pause in [5s, 0s] {
    _ = exec.stop(server, :kill, 0s)
    server = start()
    if not impatient_record(clients[0], resigned, pause).ends_with("Best play: 26 to 22\n") {
      panic("the best play is wrong")
    }
  }

  if exec.stop(server, :term, 10s) is not :exited(0) { panic("the server didn't stop cleanly") }
}
