// What an outsider can see or do, on every route.
import json
import server/access_test { Customer }
import server/request_search
import server/scenarios { anonymous }
import server/two_worlds
import ../house_rules { Rules }
import ../main { with_server }
import ../samples
import ./support/club { Pair, ade_and_bisi, ask, move, offer, sign_up }
import ./support/games { quick_ending, small, tiny_table }

// Here a customer is two members who play each other.
fn set_up_pair(name: Str) -> Customer {
  (host, guest) = (sign_up(name), sign_up("{name}2"))
  paths = List.filled_by(4, _ => offer(host, "{name}2", json.encode(small)))
  _ = host.post("{paths[0]}/cancel", "")
  for path in paths[1..3] {
    _ = guest.post("{path}/accept", "")
    _ = move(host, path, 1, 3)
  }

  _ = guest.post("{paths[1]}/resign", "")

  players = Pair { south: host, north: guest }
  (drawn, settled) = (players.begin(), players.begin_with(quick_ending, tiny_table))
  for (player, verb) in [
    (host, "propose"),
    (guest, "decline"),
    (guest, "propose"),
    (host, "agree"),
  ] {
    expect ask(player, drawn, verb, "draw", 1).status() == 200
    expect ask(player, settled, verb, "settle", 15).status() == 200
  }

  _ = ask(guest, paths[2], "propose", "draw", 2)

  Customer { people: [host, guest] }
}

test "an outsider can't tell that two others have played, or that one has an ending in play"
    with scenarios {
  set_time_limit(120s)
  game = samples.settled_game(small)
  two_worlds.run(with_server, worlds => {
    (players, dayo) = (ade_and_bisi(), sign_up("dayo"))

    // Dayo's own match is a copy of the secret one, so Ade's review of it has to wait.
    own = Pair { south: dayo, north: players.south }.play_to_the_brink(game)
    _ = players.south.post("{own}/resign", "")

    _ = worlds.secretly(owner: players.south, outsiders: [dayo, anonymous()], () => {
      _ = players.resigned_review(Rules { ..small, capture: :four })
      _ = offer(players.south, "bisi")
      _ = ask(players.north, players.begin_with(quick_ending, tiny_table), "propose", "settle", 15)
      players.south.get(players.play_to_the_brink(game))
    })

    // Nor does asking to end another copy tell Dayo anything.
    copied = Pair { south: dayo, north: players.south }.begin_with(quick_ending, tiny_table)
    for (verb, status) in [("propose", 200), ("agree", 409), ("decline", 200)] {
      expect ask(dayo, copied, verb, "settle", 15).status() == status
    }

    _ = dayo.post("{copied}/resign", "")
    worlds.also_get(["/matches?limit=1", "{own}/review", "{own}/record"])
  })
}

test "each route keeps a match to its players" with scenarios {
  set_time_limit(5m)

  // Any member may see the name of any other, and challenge them.
  access_test.run(with_server, set_up_pair, [
    :shared_input("POST /matches", "opponent"),
    :shared_reply("GET /members"),
  ])
}

test "no sequence of requests breaks a rule" (seed: request_search.Seed) with scenarios {
  set_time_limit(120s)
  request_search.run(with_server, seed, set_up_pair)
}
