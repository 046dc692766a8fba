# Ayo Between Colleagues

A correspondence club for ayo, the Yoruba seed-sowing game, as an HTTP service. Two members agree on
house rules, and move when they have a moment. An ending that circles, or that both agree to settle, is
settled by an exact endgame table for those rules, and the same table reviews the closing moves once the
match is over.

## Running it

    stet build && tmp/main

It listens on `HOST` and `PORT` (127.0.0.1 and 8080), and saves its data in the folder `DATA`
(data/). If you set `CLUB_CODE`, joining takes that code. Otherwise anyone who can reach it may join.
If it's set but empty, the service exits with 2 before it touches any data. A code's marks may be joined
to their letters or separate, but case, spaces and the marks themselves count.

    club=127.0.0.1:8080
    field() { sed "s/.*\"$1\":\"\([^\"]*\)\".*/\1/"; }
    ade=$(curl -s $club/join --json '{"name":"ade","password":"a long password"}' | field token)
    bisi=$(curl -s $club/join --json '{"name":"bisi","password":"another long one"}' | field token)

    id=$(curl -s $club/matches --oauth2-bearer $ade \
      --json '{"opponent":"bisi","rules":{"capture":"two_to_four"}}' | field id)
    curl $club/matches/$id/accept --oauth2-bearer $bisi -X POST
    curl $club/matches/$id/moves --oauth2-bearer $bisi --json '{"number":1,"pit":3}'
    curl $club/matches/$id/resign --oauth2-bearer $ade -X POST
    curl $club/matches/$id/review --oauth2-bearer $bisi
    curl $club/matches/$id/record --oauth2-bearer $bisi

| Route | What it does |
|-|-|
| `POST /join`, `POST /login` | Take `name` and `password`, and return a `token`. Joining also takes the club's `code`. |
| `POST /logout` | Ends the token. |
| `GET /members` | Lists the members' names. |
| `POST /matches` | Challenges `opponent` under `rules`. `side` is your own, north by default. South moves first. |
| `GET /matches` | Lists your matches, newest first, up to `?limit=` (50, at most 200). Pass a list's `next` as `?from=` to go on. `?status=` lists just those that are now `offered`, `canceled`, `playing` or `over`. |
| `GET /matches/:id` | Shows the rules, the pits, the captures, the moves, any `proposal`, and the `turn` or the `result`. |
| `POST /matches/:id/accept` | The opponent accepts the rules, and play begins. |
| `POST /matches/:id/cancel` | Declines or withdraws a challenge. |
| `POST /matches/:id/moves` | Sows your `pit`, 1 to 6. `number` is the one in the match's `turn`, so a late or repeated move is refused. |
| `POST /matches/:id/resign` | Gives the match to your opponent. |
| `POST /matches/:id/propose` | Proposes to end the match. `kind` is `draw` or `settle`, and `number` is the one in the match's `turn`. |
| `POST /matches/:id/agree` | Accepts your opponent's proposal, named by its `kind` and `number`, and ends the match. |
| `POST /matches/:id/decline` | Turns down your opponent's proposal or withdraws your own, named in the same way. |
| `GET /matches/:id/review` | Reviews the closing moves of a match that's over. |
| `GET /matches/:id/record` | Gives a match that has started as seven lines of plain text, to paste into a chat. |

A refusal is a 409 whose `error` says why: `own_challenge`, `already_answered`, `not_started`,
`stale_move`, `not_your_turn`, `illegal_move`, `game_over`, `not_over`, `ending_in_play` (see
The wait), or `table_not_ready` (your move crossed with your opponent's, so look and send it again).
Proposals have more, which are listed under Ending by agreement.

## The game

Each player has six pits of four seeds, numbered in the direction of sowing, so your pit 6 is followed
by your opponent's pit 1. A move lifts all the seeds from one of your pits and drops one in each pit
after it, passing over the pit that they came from. If the last falls in your opponent's row and makes
the right count, you capture that pit. The match ends when the player to move has no move, and whoever
has captured more wins.

| House rule | Choices, with the default first |
|-|-|
| `capture` | The counts that are captured: `two_or_three`, `two_to_four` or `four`. |
| `chain` | `true` if the capture runs back through your opponent's pits for as long as they have such a count, or `false`. |
| `grand_slam` | A move that would capture all of your opponent's seeds is `forbidden`, `captures_nothing` or `captures_all`. If you have only forbidden moves, you play one and capture nothing. |
| `feeding` | Sowing into your opponent's row when it's empty is `required` or `optional`. If it's required and you can't, you have no move. |
| `leftovers` | The seeds that are left when there's no move go to their `holder`, or to the `starved` player. |
| `table_seeds` | The endgame table covers positions of up to this many seeds: 12, or as few as 2. |
| `finish` | The match is `played_out`, or ends as soon as a player has captured a `majority` of the seeds. |

**A majority.** Under `finish: majority`, the move that brings your captures to 25 or more wins, with
`ended_by: majority`. The seeds stay where they are, even if your opponent is left with no move. Values,
outcomes and `lead_lost` still count every seed, as if play went on.

**Endings that circle.** A position's *value* is how many more of the board's seeds the player to move
gets than the other, if both play as well as they can and seeds that circle forever count for nobody.
A match ends as soon as a position comes back with the same player to move, or after 100 moves in a
row without a capture. Whoever the value favors takes that many seeds, the rest are shared evenly,
and an odd one stays on the board. With more seeds than the table covers, the limit is 1,000 moves,
and all of them are shared evenly.

**A small table can change who wins,** so look at `table_seeds` before you accept a challenge. Sharing
evenly takes no account of who would have got the seeds, and the smaller the table, the more matches
end that way. It's rare at 12, but ends about a third of random games at 2.

A rule set's table has 2,704,156 positions. It's built when it's first needed after a start, which
keeps that request waiting for about two seconds. Once begun, it's finished and kept even if everyone who
asked has hung up, so a caller who can't wait can ask again. Rules that differ only in `finish` share one.
Allow the server 256 MB for its tables.

**Ending by agreement.** In a match that's in play, either player may propose one of these, on either
player's turn:
- `draw`: nobody wins, whatever the score, and the seeds stay where they are. `ended_by` is `agreed_draw`.
- `settle`: the seeds on the board are shared by the position's value, just as when an ending circles, and
  whoever then has more wins. `ended_by` is `agreed_settlement`.

A match's `proposal` is null, or has `by` (a side), `kind` and `number`. One stands at a time. It doesn't
stop play or count as a move, and any move or any end of the match clears it. A refusal changes nothing,
and is the first of these that applies:
1. `not_started`, `game_over` or `stale_move`, as for a move.
2. To propose: `proposal_stands` if there is one already, `too_many_seeds` to settle with more on the board
   than `table_seeds`, or `already_won` for a draw when someone has captured 25 or more.
3. To agree or decline: `no_proposal` unless one of that kind stands. To agree: `own_proposal` if it's yours.
4. To propose or agree to settle: `ending_in_play` if you have a *copy* in play, since a settled score shows
   the value. That's another match of yours, under any house rules, that's at a linked position or has the
   same halfway position (see The wait).

An agreement to settle may have to wait for its table, and can get 503 `busy` as a move can. It's judged
again after the wait, so a move or a withdrawal that came first stands.

**Reviews.** For each move that was made within the table, a review gives the position's value, the
value of each legal pit, and the `lead_lost` by the one that was played. An `outcome` says whether best
play from there wins the match for the mover, counting what's already been captured. `last_position` is
where play stopped, before any sharing, so after an agreed draw its outcome may differ from the result.

**Records.** A match that has started has a record, which is plain UTF-8 text. A challenge that's
unanswered or canceled gets `not_started`, and refusals are JSON as elsewhere.

    South: ade
    North: bisi
    Rules: default
    Moves: 3 6 2 5 6 4 4 3 5 2 1 1
    Score: 18 to 18
    Result: north wins by resignation
    Best play: 26 to 22

- `Rules` lists those that aren't the defaults, in the order of the table above, as in
  `chain=false finish=majority`. `Moves` is the pits that were sown, or `none`.
- `Score` is the captures as the match shows them. Scores give south first.
- `Result` is `in play`, or `south wins by`, `north wins by` or `drawn by` and then the match's `ended_by`.
- `Best play` is the final score that settling would give at the position that the last move left, before
  any sharing. An odd seed counts for nobody. It's `none` if that position has more seeds than
  `table_seeds`, while the match is in play, and while the wait holds back your review of it.

A record with a best play to show may wait for its table, and can get 503 `busy` as a review can.

**The wait.** A review is held back if it would give away the ending of a match that you're playing.
A *position* is the twelve pits as the player to move sees them, whether that's south or north, and
whatever has been captured. A match's *halfway position* is its first with 24 seeds or fewer on the
board. Until then it has none.

A position's *forced line* is the position itself, and each that follows while the player to move has
exactly one legal move. It's followed under its own match's house rules, and stops only at a choice, no
move or a repeat. Two positions are *linked* if their forced lines have a position in common.

A review that shows no value never waits, and needs no table. Any other gets 409 `ending_in_play` just
when you have a match in play, under any house rules, of which one of these is true:
- Its position now is linked to one that the review gives a value for: a reviewed move's position, the
  position after any listed choice, or `last_position`.
- Its halfway position is the same as the reviewed match's.

Only your own matches count, so your opponent may be able to read a review while you wait. The wait lifts
as soon as neither is true of any of them. Until then you can still get the match's record, but it has
`Best play: none`.

This can't stop a determined cheat. Any reasoning from a review that goes further than forced lines is left
to honor. So are a second account or a helpful colleague, a copy played ahead of a match that isn't yet
halfway, a copy played until it circles, and a solver of one's own. So is a proposer's other match that
catches up later, since only the matches of the player who agrees to settle are looked at then.

## What's proved, checked and tested

**Proved of the game,** under every rule set. src/rulebook.stet and src/history.stet restate the rules
above for these proofs.
- A move is allowed just when the rules allow it. It leaves each pit as they say, and captures only the
  opponent's pits with an agreed count. Nobody is stuck while both rows have seeds.
- The seeds on the board and the seeds captured add up to 48, and no move takes back a captured seed.
- A move is made just when the match is in play, it's that player's turn, its number is right, the rules
  allow it, and any table that it needs is ready. A refused move changes nothing, and moves can't go on
  forever.
- Unless someone resigns or both agree, a match ends just when the player to move has no move, a position
  comes back, the limit on moves without a capture is reached, or a player has captured 25 under
  `finish: majority`.
- The last seeds go to the players as the rules say. Settling by the table, agreed or not, changes the lead
  by exactly the position's value.
- Whoever captured more wins, except that whoever resigns loses and an agreed draw has no winner.
- A table that passes its check is exact: each value is what trying every line of play would give. Every
  table is checked when it's built, and one that failed would never be used. No value depends on `finish`.

**Proved of the stored matches,** for every route
- A match keeps its players and the rules of its challenge, and starts only when the opponent accepts,
  with nothing played.
- Only its players change it, each for themselves. No move or cancellation is taken back, and no result
  is changed.
- A match ends by agreement only when one player agrees to what the other proposed, with the same kind and
  at the same move. Nobody proposes for another, and no proposal outlasts a move or the end of its match.
- A proposal or an agreement is made just when none of the refusals under Ending by agreement applies.
  Which refusal is given is only tested.
- A match's board, captures and ending are what its rules make of its moves, and of any resignation or
  agreement. This holds of a club that starts empty. Nothing checks it of data that came from elsewhere.

**Proved of what a player is shown**
- A match's rules, rows, captures, moves, turn, legal pits, proposal and result are the stored ones, and
  its seeds add up to 48.
- A value is only looked up by a move or an agreement that ends its match, or for the review or the record
  of a match that's over. The reply to any other move or agreement doesn't depend on the table.
- A review is allowed just when the caller played the match, it's over, and the wait doesn't hold it back.
- A review has every move that was made within the table, with the position that was really on the board,
  and the right values, outcomes and `lead_lost`. No lead is lost unless a listed choice would have kept
  it. If play stopped within the table, and not by a resignation or an agreed draw, its last outcome is the
  match's result.
- Either player can get the record of a match that has started, and nobody else can. It's made from the
  stored names, rules, moves, captures and result, and asking for it saves nothing.
- The wait and the rule on copies follow every forced line to its end, each under its own match's rules.
- A record has a best play just when its match is over, play stopped within the table, and the wait doesn't
  hold back the reader's review.
- A best play is what each player's moves captured, plus their share of the last board by its exact value
  under the match's rules. It equals the final score if the match was settled by the table or ended by
  starvation.
- No review and no best play gives a value for the current position of a match that its reader is playing,
  or for any position that's linked to it.
- A table is only asked for by a move or an agreement that would settle its match as it then stands, a
  review with a value to show, or a record with a best play to show.
- Looking up, moving in, proposing or agreeing to end, reviewing, or asking for the record of someone else's
  match is refused just as if it didn't exist. A list has only the caller's matches, and with a status, only
  those that have it.

**Where the proofs stop**
- They end at the data that a reply is made from, and most begin at the functions that a handler calls.
  Signing in, reading a request, passing it on and writing the JSON or a record's seven lines are only
  tested.
- They trust the store's library, and are about calls that return. So they don't say that a table gets
  built, or that it has every position that it should.
- They say nothing of how long a reply takes, or of what another member can read and pass on.
- A request that waits for its table is judged again afterwards. That it then sees the matches as they
  are after the wait is only tested.
- A settled match's score shows a value too, and the wait never hides a score. So a settled copy can still
  tell you the value of a match that you're playing, in the ways that The wait leaves to honor.

**Checked as it runs**
- A change isn't saved if it would alter a match's players or rules, start it unaccepted, act for another
  player, take anything back, or pass the limit on challenges.
- A table is checked in full when it's built. A request that needs one fails unless it has the table for
  its match's rules.

**Only tested**
- That nobody joins without the club's code if one is set, that its marks may be typed either way, and that
  an empty one stops the service. It's proved that joining puts the code that was sent to the check first.
- That tables pass their check, that a move, an agreement, a review or a record fetches the one that it
  needs, and that rules which differ only in `finish` build just one.
- That a match's replies, record, refusals and headers are, byte for byte, what a separate plain version
  gives. That version knows no value until the match ends. One game is played for each ending but
  resignation.
- That an outsider gets the same reply from every route whether or not two others have played.
- That a review which is held back is refused as `ending_in_play`, without waiting for a table.
- That no name can add a line to a record.
- That an agreement which is refused doesn't wait for a table, and that a refused proposal is undone.
- That a challenge reaches the member whom it names.
- That a list leaves out none of your matches, or none of that status, and is in order. With a status, every
  page but the last is full.
- That moves and agreements survive races, crashes and a full disk.
- That a table is finished and kept though its caller hangs up, that those who wait for it share it, and that
  a move or an agreement whose caller hangs up is made whole or not at all.
- That tables are built one at a time, and that a request that has waited a minute for its turn
  gets 503 `busy` and changes nothing. It's proved that no request builds one before its turn.
