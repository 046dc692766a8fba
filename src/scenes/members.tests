// Members, their names and their tokens. The club's code is in ../main.tests.
import json
import server/scenarios { anonymous, as_user }
import ../main { with_server }
import ./support/club { ade_and_bisi }

test "members see each other's names while they're logged in" with scenarios {
  with_server(() => {
    _ = ade_and_bisi()
    ade = as_user("ade")
      .with_login(anonymous().post("/login", `{"name":"ade","password":"ade password"}`))
    expect json.decode<List<Text>>(ade.get("/members").json_at("names")).sorted() == ["ade", "bisi"]
    _ = ade.post("/logout", "")
    expect ade.get("/members").status() == 401
  })
}
