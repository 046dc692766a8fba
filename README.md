# Ayo Between Colleagues

A correspondence club for ayo, the Yoruba seed-sowing game, as an HTTP service. Two members agree on
house rules, and move when they have a moment. An ending that circles is settled by an exact endgame
table for those rules, and the same table reviews the closing moves once the match is over.

## Running it

    stet build && tmp/main

It listens on `HOST` and `PORT` (127.0.0.1 and 8080), and saves its data in the folder `DATA`
(data/). If you set `CLUB_CODE`, joining takes that code. Otherwise anyone who can reach it may join.

    club=127.0.0.1:8080
    field() { sed "s/.*\"$1\":\"\([^\"]*\)\".*/\1/"; }
    ade=$(curl -s $club/join --json '{"name":"ade","password":"a long password"}' | field token)
    bisi=$(curl -s $club/join --json '{"name":"bisi","password":"another long one"}' | field token)

    id=$(curl -s $club/matches --oauth2-bearer $ade \
      --json '{"opponent":"bisi","rules":{"capture":"two_to_four"}}' | field id)
    curl $club/matches/$id/accept --oauth2-bearer $bisi -X POST
    curl $club/matches/$id/moves --oauth2-bearer $bisi --json '{"number":1,"pit":3}'
    curl $club/matches/$id/resign --oauth2-bearer $ade -X POST
    curl $club/matches/$id/review --oauth2-bearer $bisi

| Route | What it does |
|-|-|
| `POST /join`, `POST /login` | Take `name` and `password`, and return a `token`. Joining also takes the club's `code`. |
| `POST /logout` | Ends the token. |
| `GET /members` | Lists the members' names. |
| `POST /matches` | Challenges `opponent` under `rules`. `side` is your own, north by default. South moves first. |
| `GET /matches` | Lists your matches, newest first, up to `?limit=` (50, at most 200). Pass a list's `next` as `?from=` to go on. |
| `GET /matches/:id` | Shows the rules, the pits, the captures, the moves, and the `turn` or the `result`. |
| `POST /matches/:id/accept` | The opponent accepts the rules, and play begins. |
| `POST /matches/:id/cancel` | Declines or withdraws a challenge. |
| `POST /matches/:id/moves` | Sows your `pit`, 1 to 6. `number` is the one in the match's `turn`, so a late or repeated move is refused. |
| `POST /matches/:id/resign` | Gives the match to your opponent. |
| `GET /matches/:id/review` | Reviews the closing moves of a match that's over. |

A refusal is a 409 whose `error` says why: `own_challenge`, `already_answered`, `not_started`,
`stale_move`, `not_your_turn`, `illegal_move`, `game_over`, `not_over`, `ending_in_play` (see
Reviews), or `table_not_ready` (your move crossed with your opponent's, so look and send it again).

## The game

Each player has six pits of four seeds, numbered in the direction of sowing, so your pit 6 is followed
by your opponent's pit 1. A move lifts all the seeds from one of your pits and drops one in each pit
after it, passing over the pit that they came from. If the last falls in your opponent's row and makes
the right count, you capture that pit. The match ends when the player to move has no move, and whoever
has captured more wins.

| House rule | Choices, with the default first |
|-|-|
| `capture` | The counts that are captured: `two_or_three`, `two_to_four` or `four`. |
| `chain` | `true` if the capture runs back through your opponent's pits for as long as they have such a count, or `false`. |
| `grand_slam` | A move that would capture all of your opponent's seeds is `forbidden`, `captures_nothing` or `captures_all`. If you have only forbidden moves, you play one and capture nothing. |
| `feeding` | Sowing into your opponent's row when it's empty is `required` or `optional`. If it's required and you can't, you have no move. |
| `leftovers` | The seeds that are left when there's no move go to their `holder`, or to the `starved` player. |
| `table_seeds` | The endgame table covers positions of up to this many seeds: 12, or as few as 2. |

**Endings that circle.** A position's *value* is how many more of the board's seeds the player to move
gets than the other, if both play as well as they can and seeds that circle forever count for nobody.
A match ends as soon as a position comes back with the same player to move, or after 100 moves in a
row without a capture. Whoever the value favors takes that many seeds, the rest are shared evenly,
and an odd one stays on the board. With more seeds than the table covers, the limit is 1,000 moves,
and all of them are shared evenly.

A rule set's table has 2,704,156 positions. It's built when it's first needed after a start, which
keeps that request waiting for about two seconds. Allow the server 256 MB for its tables.

**Reviews.** For each move that was made within the table, a review gives the position's value, the
value of each legal pit, and the `lead_lost` by the one that was played. An `outcome` says whether best
play from there wins the match for the mover, counting what's already been captured. While you're
playing another match by the same rules that's down to the table's seeds, the review has to wait.

## What's proved, checked and tested

**Proved**
- In every game, the seeds on the board and the seeds captured add up to 48, and no move takes back a
  captured seed.
- A match's game has the rules of its challenge, and accepting it succeeds only for the other side.
- A move is made just when the game is on, it's that player's turn, the rules allow it, and any table
  that it needs is at hand. A refused move changes nothing. Moves can't go on forever, and none
  leaves a player on turn with nothing to play.
- A value that's read from a table is what trying every line of play would give. This rests on a check
  of the whole table that runs each time one is built. A table that failed it would never be used.
- When play is found to circle within the table, the settlement changes the lead by exactly the value.
- A value is only looked up by a move that ends its game, or for the review of a game that's over.

**Checked on every change to the data**
- A match keeps its players and its rules, and starts only when the opponent accepts.
- Only its players change it, each for themselves. No move is taken back, and no result is changed.

**Only tested**
- That sowing, capturing, feeding and leftovers are as described above, which the proofs of values take
  as given, and that circling is noticed. These are compared with a separate plain version under all 72
  rule sets.
- That tables pass their check, that a review shows the right positions, and that it waits for an ending
  in play.
- That only its players see a match, and that moves survive races, crashes and a full disk.
