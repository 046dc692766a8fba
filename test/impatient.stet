// A caller who keeps hanging up has to get a record in the end, whether or not they pause between
// tries. This runs the built server, since a build takes no time in a scene.
import exec
import tasks
import web
import ./support/client { join, Match, play_to_twelve_seeds, start }

// Each try is far too short to build a table in, so only one that was kept can answer it.
fn impatient_record(caller: web.Client, id: Str, pause: Duration) -> Text {
  impatient = web.Client { ..caller, timeout: 250ms }
  began_at = Clock.monotonic()
  while Clock.monotonic() - began_at < 45s {
    reply = impatient.get("/matches/{id}/record") catch failure {
      if failure.cause is not :timed_out { fail failure }
      _ = tasks.sleep(pause)
      continue
    }

    return reply.body.utf8() else panic("a record isn't UTF-8")
  }

  panic("a caller who hangs up never got a record")
}

fn main() {
  var server = start()
  (ade, bisi) = (join("ade"), join("bisi"))
  id = play_to_twelve_seeds("ade", south: ade, north: bisi, finish: "majority")
  _ = ade.post_json<Match>("/matches/{id}/resign", `{}`)
  for pause in [5s, 0s] {
    _ = exec.stop(server, :kill, 0s)
    server = start()
    if not impatient_record(ade, id, pause).ends_with("Best play: 26 to 22\n") {
      panic("the best play is wrong")
    }
  }

  if exec.stop(server, :term, 10s) is not :exited(0) { panic("the server didn't stop cleanly") }
}
