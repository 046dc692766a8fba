// Runs the built server with the largest endgame tables. Five colleagues each play the next, all at
// once and by different rules, and their reviews and records have to read the same after a kill.
// A proposal has to outlast the kill too, and be settled by the table.
import exec
import json { Json }
import random
import tasks
import web
import ./support/client { join, Match, Move, play_to_twelve_seeds, start }

const names = ["ade", "bisi", "dayo", "femi", "kemi"]

const house_rules = [
  `{}`,
  `{"capture":"two_to_four","grand_slam":"captures_nothing"}`,
  `{"capture":"four","chain":false}`,
  `{"feeding":"optional","leftovers":"starved"}`,
  `{"grand_slam":"captures_all"}`,
]

data Reviewed is Json { review: json.RawJson }

// Plays at random until a match is settled by the table, and returns its id.
fn play_until_settled(clients: [web.Client], host: Size) -> Text {
  guest = (host + 1) % names.size
  rules = json.decode<json.RawJson>(house_rules[host])
  offer = json.object().put("opponent", names[guest]).put("rules", rules).finish()
  var rng = random.new(u64(host))
  for _ in 0..100 {
    id = clients[host].post_json<Match>("/matches", offer).id
    var now = clients[guest].post_json<Match>("/matches/{id}/accept", `{}`)
    while now.turn is some(turn) {
      pit = rng.choice(turn.legal_pits) else panic("the player to move has no move")
      mover = if turn.side == "south" { guest } else { host }
      now = clients[mover].post_json<Match>("/matches/{id}/moves", json.encode(Move {
        number: turn.number,
        pit,
      }))

      if [now.south, now.north].sum(row => row.pits.sum() + row.captured) != 48 {
        panic("the seeds don't add up")
      }
    }

    if now.result?.ended_by == "endgame_table" { return id }
  }

  panic("no match circled")
}

const settle_at_13 = `{"kind":"settle","number":13}`

fn reviews(clients: [web.Client], ids: [Text]) -> List<Text> {
  tasks.map_index(ids.size, host => {
    json.encode(clients[host].get_json<Reviewed>("/matches/{ids[host]}/review"))
  })
}

// These matches were settled by the table, so each one's best play has to be its score.
fn records(clients: [web.Client], ids: [Text]) -> List<Text> {
  tasks.map_index(ids.size, host => {
    record = clients[host].get("/matches/{ids[host]}/record").body.utf8()
      else panic("a record isn't UTF-8")
    [_, _, _, _, score, _, best_play] = record.lines() else panic("a record isn't seven lines")
    if best_play != score.replace("Score", "Best play") { panic("a best play is wrong") }
    record
  })
}

fn main() {
  var server = start()
  clients = names.map(join)
  ids = tasks.map_index(names.size, host => play_until_settled(clients, host))
  before = reviews(clients, ids)
  if not before.all(review => review.contains("choices")) { panic("a review has no moves") }
  records_before = records(clients, ids)
  proposed =
    play_to_twelve_seeds(names[0], south: clients[0], north: clients[1], finish: "majority")
  _ = clients[1].post_json<Match>("/matches/{proposed}/propose", settle_at_13)

  _ = exec.stop(server, :kill, 0s)
  server = start()
  settled = clients[0].post_json<Match>("/matches/{proposed}/agree", settle_at_13)
  if (settled.south.captured, settled.north.captured) != (26, 22) {
    panic("the settlement is wrong")
  }

  if records(clients, ids) != records_before { panic("a record has changed") }
  if reviews(clients, ids) != before { panic("a review has changed") }
  if exec.stop(server, :term, 10s) is not :exited(0) { panic("the server didn't stop cleanly") }
}
