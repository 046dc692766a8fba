// Offering a match, and accepting or canceling it.
import json
import tasks
import server/scenarios { anonymous }
import ../main { with_server }
import ./support/club { Trio, move, offer, refusal, sign_up, trio }

test "a challenge spells out every rule, and gives the opponent the first move" with scenarios {
  with_server(() => {
    (ade, _) = (sign_up("ade"), sign_up("bisi"))
    offered = ade.post("/matches", `{"opponent":"bisi","rules":{"capture":"four"}}`)
    expect offered.status() == 201
    expect offered.text_at("rules.capture") == "four"
    expect offered.text_at("rules.feeding") == "required"
    expect offered.text_at("south.name") == "bisi" and offered.text_at("challenger") == "north"
  })
}

test "a challenge needs another member, and rules that exist" with scenarios {
  with_server(() => {
    (ade, _) = (sign_up("ade"), sign_up("bisi"))
    for body in [
      `{"opponent":"ade"}`,
      `{"opponent":"dayo"}`,
      `{"opponent":"bisi","rules":{"capture":"five"}}`,
      `{"opponent":"bisi","rules":{"feding":"optional"}}`,
      `{"opponent":"bisi","rules":{"table_seeds":13}}`,
      `{"opponent":"bisi","rules":{"finish":"early"}}`,
    ] {
      expect ade.post("/matches", body).status() == 400
    }

    expect anonymous().post("/matches", `{"opponent":"bisi"}`).status() == 401
  })
}

test "whoever is listed as a member can be challenged, whatever their name looks like"
    with scenarios {
  with_server(() => {
    ade = sign_up("ade")
    for name in ["Ṣọ̀lá", "Ade Bayo", "bisi@example.com", "kemi@home"] {
      opponent = sign_up(name)
      expect json.decode<List<Text>>(ade.get("/members").json_at("names")).has(name)

      offered = ade.post("/matches", json.object().put("opponent", name).finish())
      expect offered.status() == 201 and offered.text_at("south.name") == name
      expect opponent.post("/matches/{offered.text_at("id")}/accept", "").status() == 200
    }
  })
}

test "only the opponent can accept, and only once" with scenarios {
  with_server(() => {
    Trio { ade, bisi, dayo } = trio()
    path = offer(ade, "bisi")
    expect refusal(ade.post("{path}/accept", "")) == "own_challenge"
    expect dayo.post("{path}/accept", "").status() == 404 and dayo.get(path).status() == 404
    expect bisi.post("{path}/accept", "").text_at("status") == "playing"
    expect refusal(bisi.post("{path}/accept", "")) == "already_answered"
    expect refusal(ade.post("{path}/cancel", "")) == "already_answered"
  })
}

test "a challenge that's accepted and withdrawn at once ends up as just one of them"
    with scenarios {
  with_server(() => {
    (ade, bisi) = (sign_up("ade"), sign_up("bisi"))
    path = offer(ade, "bisi")
    (accepted, canceled) = simulate(only: [], () => {
      tasks.all(
        () => bisi.post("{path}/accept", "").status(),
        () => ade.post("{path}/cancel", "").status(),
      )
    })

    outcome = (accepted, canceled, ade.get(path).text_at("status"))
    expect outcome is (200, 409, "playing") | (409, 200, "canceled")
  })
}

test "nothing more can be done with a challenge that's canceled" with scenarios {
  with_server(() => {
    (ade, bisi) = (sign_up("ade"), sign_up("bisi"))
    path = "/matches/{bisi.post("/matches", `{"opponent":"ade"}`).text_at("id")}"
    expect ade.post("{path}/cancel", "").text_at("status") == "canceled"
    for player in [ade, bisi] {
      expect refusal(player.get("{path}/review")) == "not_over"
      expect refusal(move(player, path, 1, 1)) == "not_started"
      expect refusal(player.post("{path}/resign", "")) == "not_started"
      expect refusal(player.post("{path}/accept", "")) == "already_answered"
      expect refusal(player.post("{path}/cancel", "")) == "already_answered"
    }
  })
}

test "whoever accepts a challenge can't change its rules as they do" with scenarios {
  with_server(() => {
    (ade, bisi) = (sign_up("ade"), sign_up("bisi"))
    id = bisi.post("/matches", `{"opponent":"ade","rules":{"capture":"four"}}`).text_at("id")
    accepted = ade.post("/matches/{id}/accept", `{"rules":{"capture":"two_to_four"}}`)
    expect accepted.text_at("status") == "playing" and accepted.text_at("rules.capture") == "four"
  })
}
