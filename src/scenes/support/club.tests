// Members, their requests and their matches, for the scenes. Pits count from 1, as they do for a
// player, and a match is known by its path.
import json
import server/scenarios { Reply, TestClient, anonymous, as_user }
import ../../game { Game }
import ../../house_rules { Rules }
import ./games { quick_ending, tiny_table }

pub fn application(name: Str, code: Str = "") -> Text {
  json.object().put("name", name).put("password", "{name} password").put("code", code).finish()
}

pub fn sign_up(name: Str) -> TestClient {
  as_user(name).with_login(anonymous().post("/join", application(name)))
}

// Offers a match in which the challenger moves first, and returns its path.
pub fn offer(challenger: TestClient, opponent: Str, rules: Str = `{}`) -> Text {
  body = `{"side":"south","opponent":` + json.quote(opponent) + `,"rules":` + rules + `}`
  "/matches/{challenger.post("/matches", body).text_at("id")}"
}

pub fn move(player: TestClient, path: Str, number: Int, pit: Int) -> Reply {
  player.post("{path}/moves", json.object().put("number", number).put("pit", pit).finish())
}

pub fn ask(player: TestClient, path: Str, verb: Str, kind: Str, number: Int) -> Reply {
  player.post("{path}/{verb}", json.object().put("kind", kind).put("number", number).finish())
}

pub fn refusal(reply: Reply) -> Text {
  expect reply.status() == 409
  reply.text_at("error")
}

pub fn is_held_back(reply: Reply) -> Bool {
  if reply.status() == 200 { return false }
  expect refusal(reply) == "ending_in_play"
  true
}

// Every byte but the date is compared, so there's nowhere for a hint to go.
pub fn expect_exactly(
  reply: Reply,
  status: Str,
  body: Str,
  content_type: Str = "application/json",
) {
  expect reply.body == body
  expect reply.header_text.lines().filter(line => not line.starts_with("date: ")).join("\n") == """
    HTTP/1.1 {status}
    content-type: {content_type}
    cache-control: no-store
    connection: close
    x-content-type-options: nosniff
    content-length: {body.size}
    """
}

pub fn expect_bare_refusal(reply: Reply, code: Str) {
  body = json.object().put("error", code).put("message", code).finish()
  expect_exactly(reply, "409 Conflict", body)
}

pub fn score(shown: Reply) -> (Int, Int) {
  (shown.int_at("south.captured"), shown.int_at("north.captured"))
}

pub fn rows(shown: Reply) -> (Text, Text) {
  (shown.json_at("south.pits"), shown.json_at("north.pits"))
}

pub fn expect_settled_as(reply: Reply, game: Game) {
  expect reply.text_at("result.ended_by") == "endgame_table"
  expect reply.int_at("south.captured") == game.south_captured
  expect reply.int_at("north.captured") == game.north_captured
}

pub fn record_of(player: TestClient, path: Str) -> Text {
  reply = player.get("{path}/record")
  expect reply.status() == 200 and reply.header("content-type") == "text/plain; charset=utf-8"
  reply.body
}

pub fn best_play_of(player: TestClient, path: Str) -> Text { record_of(player, path).lines()[6] }

// A Game counts pits from 0. Scenes count them from 1, as players do.
pub fn pits_of(game: Game) -> List<Int> { game.moves.map(pit => pit + 1) }

pub fn last_pit_of(game: Game) -> Int { pits_of(game).last() else panic("the game has moves") }

pub fn all_but_last_pit_of(game: Game) -> List<Int> { copy pits_of(game)[..game.moves.size - 1] }

// Two members who play each other. South sends their challenges.
pub data Pair { south: TestClient, north: TestClient }

pub fn ade_and_bisi() -> Pair { Pair { south: sign_up("ade"), north: sign_up("bisi") } }

pub fn Pair.begin(self, rules: Str = `{}`) -> Text {
  path = offer(@south, @north.name, rules)
  expect @north.post("{path}/accept", "").status() == 200
  path
}

// Sends move `number` from the player whose turn that is.
pub fn Pair.move(self, path: Str, number: Int, pit: Int) -> Reply {
  move(if number % 2 == 1 { @south } else { @north }, path, number, pit)
}

// Plays these moves in a match that has had none.
pub fn Pair.play(self, path: Str, pits: [Int]) {
  for made, pit in pits { expect @move(path, made + 1, pit).status() == 200 }
}

pub fn Pair.begin_with(self, pits: [Int], rules: Str = `{}`) -> Text {
  path = @begin(rules)
  @play(path, pits)
  path
}

// Starts a match by the game's rules or others, and plays all of the game but its last move.
pub fn Pair.play_to_the_brink(self, game: Game, other_rules: Rules? = none) -> Text {
  @begin_with(all_but_last_pit_of(game), json.encode(other_rules else game.rules))
}

// Sends the move that `play_to_the_brink` left out.
pub fn Pair.finish(self, path: Str, game: Game) -> Reply {
  @move(path, game.moves.size, last_pit_of(game))
}

// Starts a match and resigns it, and returns the path of its review.
pub fn Pair.resigned_review(self, rules: Rules) -> Text {
  path = @begin(json.encode(rules))
  expect @south.post("{path}/resign", "").status() == 200
  "{path}/review"
}

// Returns the path of a match that's over, and whose best play takes only a tiny table.
pub fn Pair.resigned_quick_ending(self) -> Text {
  path = @begin_with(quick_ending, tiny_table)
  expect @south.post("{path}/resign", "").status() == 200
  path
}

pub data Trio { ade: TestClient, bisi: TestClient, dayo: TestClient }

pub fn trio() -> Trio {
  Trio { ade: sign_up("ade"), bisi: sign_up("bisi"), dayo: sign_up("dayo") }
}

// Ade is south in a match with Bisi, and in another with Dayo. The last two fields are their paths.
pub data TwoMatches {
  ade: TestClient,
  bisi: TestClient,
  dayo: TestClient,
  with_bisi: Text,
  with_dayo: Text,
}

// The match with Bisi has the default rules.
pub fn Trio.begin_two(
  self,
  with_bisi: [Int],
  with_dayo: [Int],
  rules_with_dayo: Str = `{}`,
) -> TwoMatches {
  TwoMatches {
    ade: @ade,
    bisi: @bisi,
    dayo: @dayo,
    with_bisi: Pair { south: @ade, north: @bisi }.begin_with(with_bisi),
    with_dayo: Pair { south: @ade, north: @dayo }.begin_with(with_dayo, rules_with_dayo),
  }
}

// Bisi's match is live, and Dayo has resigned the other.
pub fn Trio.live_and_finished(
  self,
  live: [Int],
  finished: [Int],
  finished_rules: Str = `{}`,
) -> TwoMatches {
  club = @begin_two(live, finished, finished_rules)
  expect @dayo.post("{club.with_dayo}/resign", "").status() == 200
  club
}

// The path of the review of Dayo's match.
pub fn TwoMatches.review(self) -> Text { "{@with_dayo}/review" }
