// The routes for matches.
import error
import json { Json }
import server/http { Created, Reply, Request, Response, SignedIn }
import server/saved_state { Tx }
import server/verbs { Verbs }
import ./game { Side }
import ./house_rules { Rules }
import ./matches { Match, Player, Terms }
import ./state { database }
import ./views

pub fn add_routes(edit router: http.Router<Text>) { router.write("POST /matches", challenge) }

// `side` is the challenger's own, so the opponent moves first unless they say otherwise.
data Challenge is Json { opponent: Text, side: Side = :north, rules: Rules = Rules {} }

fn challenge(caller: SignedIn<Text>, request: Request, offer: Challenge) -> Response {
  database.write(request, caller, (state, tx) => {
    id = tx.new_id()
    new = Match(terms_of(offer, tx), tx.now)
    state.add_match(id, new)
    Created(views.of_match(id, new)).respond()
  })
}

fn terms_of(offer: Challenge, tx: Tx) -> Terms {
  sender = error.found(tx.members.get(tx.user_id))
  opponent = error.check_field("opponent", tx.members.by_name(offer.opponent), "isn't a member")
  if opponent.id == sender.id { fail error.bad_request("You can't challenge yourself.") }

  me = Player { id: tx.user_id, name: sender.name }
  them = Player { id: opponent.id, name: opponent.name }
  (south, north) = if offer.side is :south { (me, them) } else { (them, me) }
  Terms { south, north, challenger: offer.side, rules: offer.rules }
}
