// These tests run the real server on a simulated network, disk and clock.
import json
import server/access_test { Customer }
import server/request_search
import server/scenarios { TestClient, anonymous, as_user }

fn with_server(scenario: fn()) { scenarios.run(main, scenario) }

fn sign_up(name: Str) -> TestClient {
  as_user(name).with_login(anonymous().post("/join", "name={name}&password={name}+password", :form))
}

test "a challenge spells out every rule, and gives the opponent the first move" with scenarios {
  with_server(() => {
    (ann, _) = (sign_up("ann"), sign_up("bo"))
    offer = ann.post("/matches", `{"opponent":"bo","rules":{"capture":"four"}}`)
    expect offer.status() == 201
    expect offer.text_at("rules.capture") == "four" and offer.text_at("rules.feeding") == "required"
    expect offer.text_at("south.name") == "bo" and offer.text_at("challenger") == "north"
  })
}

test "a challenge needs another member, and rules that exist" with scenarios {
  with_server(() => {
    (ann, _) = (sign_up("ann"), sign_up("bo"))
    for body in [
      `{"opponent":"ann"}`,
      `{"opponent":"cy"}`,
      `{"opponent":"bo","rules":{"capture":"five"}}`,
      `{"opponent":"bo","rules":{"feding":"optional"}}`,
      `{"opponent":"bo","rules":{"table_seeds":13}}`,
    ] {
      expect ann.post("/matches", body).status() == 400
    }

    expect anonymous().post("/matches", `{"opponent":"bo"}`).status() == 401
  })
}

// Here a customer is two members who play each other.
fn set_up_pair(name: Str) -> Customer {
  (host, guest) = (sign_up(name), sign_up("{name}2"))
  _ = host.post("/matches", json.object().put("opponent", "{name}2").finish())
  Customer { people: [host, guest] }
}

test "no sequence of requests breaks a rule" (seed: request_search.Seed) with scenarios {
  request_search.run(with_server, seed, set_up_pair)
}
