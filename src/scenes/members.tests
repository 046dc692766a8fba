// Members, their names and their tokens. The club's code is in ../main.tests.
import json
import server/scenarios { TestClient, anonymous, as_user }
import ../main { with_server }
import ./support/club { ade_and_bisi, application, refusal, sign_up }

fn log_in(name: Str) -> TestClient {
  form = json.object().put("name", name).put("password", "{name} password")
  as_user(name).with_login(anonymous().post("/login", form.finish()))
}

test "members see each other's names while they're logged in" with scenarios {
  with_server(() => {
    _ = ade_and_bisi()
    ade = log_in("ade")
    expect json.decode<List<Text>>(ade.get("/members").json_at("names")).sorted() == ["ade", "bisi"]
    _ = ade.post("/logout", "")
    expect ade.get("/members").status() == 401
  })
}

test "case doesn't tell names apart, but names that only look alike are different members"
    with scenarios {
  with_server(() => {
    ade = ade_and_bisi().south
    expect refusal(anonymous().post("/join", application("Bisi"))) == "taken"
    offered = ade.post("/matches", `{"opponent":"BISI"}`)
    expect offered.status() == 201 and offered.text_at("south.name") == "bisi"
    expect ade.post("/matches", `{"opponent":"ADE"}`).status() == 400

    // One has a dot below its last letter, and the other a line.
    for name in ["Ad\u{1eb9}\u{301}", "Ad\u{e9}\u{329}"] {
      expect anonymous().post("/join", application(name)).status() == 201
    }
  })
}

test "a member's twenty-first token ends the one that was used least recently" with scenarios {
  with_server(() => {
    joined = sign_up("ade")
    var logins = List.filled_by(19, _ => log_in("ade"))
    expect joined.get("/members").status() == 200
    logins.push(log_in("ade"))

    expect logins[0].get("/members").status() == 401
    expect joined.get("/members").status() == 200
    for login in logins[1..] { expect login.get("/members").status() == 200 }
  })
}
