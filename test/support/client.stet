// What the scripts share, to start the built server and play on it.
import exec
import json { Json }
import settings
import web

data Login is Json { name: Text, password: Text }
data Joined is Json { token: Text }
pub data Move is Json { number: Int, pit: Int }
pub data Row { pits: List<Int>, captured: Int }
pub data Turn { side: Text, number: Int, legal_pits: List<Int> }
pub data Ended { ended_by: Text }
pub data Match is Json { id: Text, south: Row, north: Row, turn: Turn?, result: Ended? }

// Starts the server, and waits until it says that it's ready.
pub fn start() -> exec.Child {
  program = settings.program("PROGRAM") else panic("PROGRAM isn't set")
  options = exec.Start { output: :pipe, error: :inherit, overrides: exec.any_environment() }
  :started(server) = exec.start(program, options) else panic("the server didn't start")
  if Exec.stream(server, :output)?.next() is none { panic("the server didn't start") }
  server
}

pub fn join(name: Str) -> web.Client {
  url = settings.url("URL") else panic("URL isn't set")
  guest = web.Client { site: web.site(url), timeout: 90s }
  login = Login { name, password: "a long password" }
  token = guest.post_json<Joined>("/join", json.encode(login)).token
  web.Client { ..guest, auth: web.bearer_from_secret(copy token, url) }
}

// Plays down to twelve seeds that are worth 4 to south, and returns the match's id. Nobody has 25
// by then, so `finish` may be either.
pub fn play_to_twelve_seeds(
  souths_name: Str,
  south: web.Client,
  north: web.Client,
  finish: Str,
) -> Text {
  offer = json.object()
    .put("opponent", souths_name)
    .object("rules", json.object().put("finish", finish))
    .finish()
  id = north.post_json<Match>("/matches", offer).id
  _ = south.post_json<Match>("/matches/{id}/accept", `{}`)
  for made, pit in [3, 6, 2, 5, 6, 4, 4, 3, 5, 2, 1, 1] {
    move = json.encode(Move { number: made + 1, pit })
    _ = (if made % 2 == 0 { south } else { north }).post_json<Match>("/matches/{id}/moves", move)
  }

  id
}
