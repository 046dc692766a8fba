// A member's list of matches, in pages and by status.
import json
import random
import server/scenarios { Reply, TestClient, start }
import ../main { with_server }
import ./support/club { Trio, ade_and_bisi, offer, sign_up, trio }

fn paths_in(page: Reply) -> List<Text> {
  json.parse(page.body).at("matches").items().map(item => "/matches/{item.at("id").text()}")
}

// Follows a list to its end. Every page but the last has to be full, and only a first may be empty.
fn all_pages(member: TestClient, status: Str, limit: Int) -> List<Text> {
  var paths = List<Text>(), from = ""
  loop {
    page = member.get("/matches?status={status}&limit={limit}&from={from}")
    listed = paths_in(page)
    expect listed.size <= limit and (from.is_empty() or not listed.is_empty())
    paths.extend(listed)
    if page.json_at("next") == "null" { return paths }
    expect listed.size == limit
    from = page.text_at("next")
  }
}

test "members list their own matches, newest first" with scenarios {
  with_server(() => {
    Trio { ade, bisi, dayo } = trio()
    paths = [offer(ade, "bisi"), offer(bisi, "dayo"), offer(dayo, "ade")]
    first = ade.get("/matches?limit=1")
    second = ade.get("/matches?limit=1&from={first.text_at("next")}")
    expect "/matches/{first.text_at("matches.0.id")}" == paths[2]
    expect "/matches/{second.text_at("matches.0.id")}" == paths[0]
    expect second.json_at("next") == "null"
  })
}

test "a list by status finds a match that challenges have buried" with scenarios {
  set_time_limit(120s)
  with_server(() => {
    (players, dayo) = (ade_and_bisi(), sign_up("dayo"))
    ade = players.south
    (playing, over, offered) = (players.begin(), players.begin(), offer(players.north, "ade"))
    _ = ade.post("{over}/resign", "")
    canceled = List.filled_by(300, _ => offer(dayo, "ade")).reversed()
    for path in canceled { expect dayo.post("{path}/cancel", "").status() == 200 }

    for (status, path) in [("playing", playing), ("over", over), ("offered", offered)] {
      expect ade.get("/matches?status={status}").body
        == `{"matches":[` + ade.get(path).body + `],"next":null}`
    }

    first = ade.get("/matches?status=canceled&limit=200")
    second = ade.get("/matches?status=canceled&limit=200&from={first.text_at("next")}")
    expect paths_in(first) == canceled[..200] and paths_in(second) == canceled[200..]
    expect second.json_at("next") == "null"
    expect paths_in(dayo.get("/matches?status=playing")).is_empty()
    expect paths_in(ade.get("/matches")) == canceled[..50]

    for other in ["won", "", "Playing", "playing,over", "playing&status=over"] {
      expect ade.get("/matches?status={other}").status() == 400
    }
  })
}

test "whatever is done, a list by status has all of a member's matches of that status, and no others"
    with scenarios {
  set_time_limit(120s)
  var rng = random.new(u64(each(0..3)))
  with_server(() => {
    members = ["ade", "bisi", "dayo"].map(sign_up)
    var newest_first = List<Text>(), seen = Set<Text>()
    for round in 0..6 {
      for _ in 0..25 {
        actor = rng.below(3)
        verb = ["offer", "accept", "accept", "cancel", "resign"][rng.below(5)]
        if verb != "offer" and rng.choice(newest_first[..min(4, newest_first.size)]) is some(path) {
          _ = members[actor].post("{path}/{verb}", "")
        } else {
          newest_first.insert(
            0,
            offer(members[actor], members[(actor + 1 + rng.below(2)) % 3].name),
          )
        }
      }

      if round == 3 { start([]) }
      for member in members {
        shown =
          newest_first.map(path => (path, member.get(path))).filter(it => it.1.status() == 200)
        for status in ["offered", "canceled", "playing", "over"] {
          expected = shown.filter(it => it.1.text_at("status") == status).map(it => it.0)
          expect all_pages(member, status, limit: 1 + rng.below(3)) == expected
          if not expected.is_empty() { seen.add(status) }
        }
      }
    }

    expect seen.size == 4
  })
}

test "a list by status goes on from its cursor, though that match no longer has the status"
    with scenarios {
  with_server(() => {
    players = ade_and_bisi()
    (ade, paths) = (players.south, List.filled_by(3, _ => players.begin()))
    first = ade.get("/matches?status=playing&limit=1")
    expect paths_in(first) == paths[2..]

    for path in paths[1..] { expect ade.post("{path}/resign", "").status() == 200 }
    second = ade.get("/matches?status=playing&limit=1&from={first.text_at("next")}")
    expect paths_in(second) == paths[..1] and second.json_at("next") == "null"
    for limit in [0, 201] {
      expect ade.get("/matches?status=playing&limit={limit}").status() == 400
    }
  })
}
