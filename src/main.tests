// These tests run the real server on a simulated network, disk and clock.
import json
import tasks
import server/access_test { Customer }
import server/request_search
import server/scenarios { Reply, TestClient, anonymous, as_user }

fn with_server(scenario: fn()) { scenarios.run(main, scenario) }

fn sign_up(name: Str) -> TestClient {
  as_user(name).with_login(anonymous().post("/join", "name={name}&password={name}+password", :form))
}

test "a challenge spells out every rule, and gives the opponent the first move" with scenarios {
  with_server(() => {
    (ann, _) = (sign_up("ann"), sign_up("bo"))
    offer = ann.post("/matches", `{"opponent":"bo","rules":{"capture":"four"}}`)
    expect offer.status() == 201
    expect offer.text_at("rules.capture") == "four" and offer.text_at("rules.feeding") == "required"
    expect offer.text_at("south.name") == "bo" and offer.text_at("challenger") == "north"
  })
}

test "a challenge needs another member, and rules that exist" with scenarios {
  with_server(() => {
    (ann, _) = (sign_up("ann"), sign_up("bo"))
    for body in [
      `{"opponent":"ann"}`,
      `{"opponent":"cy"}`,
      `{"opponent":"bo","rules":{"capture":"five"}}`,
      `{"opponent":"bo","rules":{"feding":"optional"}}`,
      `{"opponent":"bo","rules":{"table_seeds":13}}`,
    ] {
      expect ann.post("/matches", body).status() == 400
    }

    expect anonymous().post("/matches", `{"opponent":"bo"}`).status() == 401
  })
}

// Offers a match in which the challenger moves first, and returns its path.
fn offer(challenger: TestClient, opponent: Str, rules: Str = `{}`) -> Text {
  body = `{"side":"south","opponent":` + json.quote(opponent) + `,"rules":` + rules + `}`
  "/matches/{challenger.post("/matches", body).text_at("id")}"
}

fn refusal(reply: Reply) -> Text {
  expect reply.status() == 409
  reply.text_at("error")
}

test "only the opponent can accept, and only once" with scenarios {
  with_server(() => {
    (ann, bo, cy) = (sign_up("ann"), sign_up("bo"), sign_up("cy"))
    path = offer(ann, "bo")
    expect refusal(ann.post("{path}/accept", "")) == "own_challenge"
    expect cy.post("{path}/accept", "").status() == 404 and cy.get(path).status() == 404
    expect bo.post("{path}/accept", "").text_at("status") == "playing"
    expect refusal(bo.post("{path}/accept", "")) == "already_answered"
    expect refusal(ann.post("{path}/cancel", "")) == "already_answered"
  })
}

test "a challenge that's accepted and withdrawn at once ends up as just one of them"
    with scenarios {
  with_server(() => {
    (ann, bo) = (sign_up("ann"), sign_up("bo"))
    path = offer(ann, "bo")
    (accepted, canceled) = simulate(only: [], () => {
      tasks.all(
        () => bo.post("{path}/accept", "").status(),
        () => ann.post("{path}/cancel", "").status(),
      )
    })

    outcome = (accepted, canceled, ann.get(path).text_at("status"))
    expect outcome is (200, 409, "playing") | (409, 200, "canceled")
  })
}

test "members list their own matches, newest first" with scenarios {
  with_server(() => {
    (ann, bo, cy) = (sign_up("ann"), sign_up("bo"), sign_up("cy"))
    paths = [offer(ann, "bo"), offer(bo, "cy"), offer(cy, "ann")]
    first = ann.get("/matches?limit=1")
    second = ann.get("/matches?limit=1&from={first.text_at("next")}")
    expect "/matches/{first.text_at("matches.0.id")}" == paths[2]
    expect "/matches/{second.text_at("matches.0.id")}" == paths[0]
    expect second.json_at("next") == "null"
  })
}

// Here a customer is two members who play each other.
fn set_up_pair(name: Str) -> Customer {
  (host, guest) = (sign_up(name), sign_up("{name}2"))
  paths = List.filled_by(3, _ => offer(host, "{name}2"))
  _ = host.post("{paths[0]}/cancel", "")
  _ = guest.post("{paths[1]}/accept", "")
  Customer { people: [host, guest] }
}

test "each route keeps a match to its players" with scenarios {
  set_time_limit(5m)

  // Any member may challenge any other.
  access_test.run(with_server, set_up_pair, [:shared_input("POST /matches", "opponent")])
}

test "no sequence of requests breaks a rule" (seed: request_search.Seed) with scenarios {
  request_search.run(with_server, seed, set_up_pair)
}
