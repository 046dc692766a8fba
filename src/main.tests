// Starting the real server on a simulated network, disk and clock, and its settings. The scenes
// for each of the club's rules are in scenes/.
import server/scenarios { anonymous, start }
import ./scenes/support/club { application }

with Tables = Shelf()

pub fn with_server(scenario: fn()) { scenarios.run(main, scenario) }

// Runs the server with the test's own `Tables` and slots, where `main` would make new ones.
pub fn with_shared_tables(scenario: fn()) {
  scenarios.run(() => {
    serve()
    0
  }, scenario)
}

fn has_data_folder() -> Bool {
  scenarios.main_host().edit_disk(disk => disk.is_folder("club"))
}

test "a club with a code only admits those who know it, and limits guesses" with scenarios {
  scenarios.run(main, settings: ["CLUB_CODE=kola nut"], () => {
    expect anonymous().post("/join", application("ade", "kola nut")).status() == 201
    expect anonymous().post("/join", application("bisi")).status() == 403
    for guess in 0..58 {
      expect anonymous().post("/join", application("bisi", "{guess}")).status() == 403
    }

    expect anonymous().post("/join", application("bisi", "one more")).status() == 429
  })
}

test "an empty club code stops the service before it has any data, and with none anyone may join"
    with scenarios {
  scenarios.run(main, autostart: false, () => {
    stopped = scenarios.start_command("CLUB_CODE= PORT=8090 DATA=club")
    expect stopped.wait_for_exit(10s) == 2 and stopped.stderr().contains("CLUB_CODE")
    expect not has_data_folder()

    start(["DATA=club"])
    expect has_data_folder()
    expect anonymous().post("/join", `{"name":"ade","password":"ade password"}`).status() == 201
  })
}

test "whatever the club code is set to, nobody joins without it" with scenarios {
  code = each("", " ", "\t", "0", "false", "kola nut", " kola nut ", "ọ̀pẹ")
  scenarios.run(main, autostart: false, () => {
    server = scenarios.start_command("CLUB_CODE='{code}' PORT=8090 DATA=data")
    if server.wait_for_exit(10s) is some(exit_code) {
      expect exit_code == 2 and code.is_empty()
      return
    }

    for guess in ["", "wrong", code.trim(), code.upper_ascii(), "{code} ", code.repeat(2)] {
      if guess == code { continue }
      reply = anonymous().post("/join", application("ade", guess))
      expect reply.status() == 403 and reply.text_at("error") == "wrong_code"
    }

    expect anonymous().post("/join", application("ade", code)).status() == 201
  })
}

test "a club code's marks may be joined or separate, but they count, as case and spaces do"
    with scenarios {
  (joined, separate) = ("ob\u{ec} \u{e0}b\u{e0}t\u{e0}", "obi\u{300} a\u{300}ba\u{300}ta\u{300}")
  (setting, typed) = (each(joined, separate), each(joined, separate))
  scenarios.run(main, settings: ["CLUB_CODE={setting}"], () => {
    for wrong in ["obi abata", "Obì àbàtà", "obí àbàtà", "obìàbàtà", "obì\u{a0}àbàtà"] {
      reply = anonymous().post("/join", application("ade", wrong))
      expect reply.status() == 403 and reply.text_at("error") == "wrong_code"
    }

    expect anonymous().post("/join", application("ade", typed)).status() == 201
  })
}

test "the health check needs no token" with scenarios {
  with_server(() => {
    reply = anonymous().get("/healthz")
    expect reply.status() == 200 and reply.body == "ok"
  })
}
