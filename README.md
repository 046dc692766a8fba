# Ayo Between Colleagues

This is a correspondence club for ayo, the Yoruba seed-sowing game, run as an HTTP service. Two members agree
on house rules, and move when they have a moment. For each set of rules, the service works out an *endgame
table*, which has the exact value of every position with few seeds. The table settles endings that could
circle forever, and reviews the closing moves once a match is over.

## Playing a match

Build the service and start it:

    stet build && tmp/main

Then run this in another terminal. Ade and Bisi join, play 13 moves, and agree to let the table settle the rest.

    club=127.0.0.1:8080
    field() { sed "s/.*\"$1\":\"\([^\"]*\)\".*/\1/"; }
    ade=$(curl -s $club/join --json '{"name":"ade","password":"a long password"}' | field token)
    bisi=$(curl -s $club/join --json '{"name":"bisi","password":"another long one"}' | field token)

    id=$(curl -s $club/matches --oauth2-bearer $bisi --json '{"opponent":"ade"}' | field id)
    send() { curl -fsS -o /dev/null $club/matches/$id/$2 --oauth2-bearer $1 --json "$3"; }
    send $ade accept '{}'

    number=1
    for pit in 3 6 2 5 6 4 4 3 5 2 1 1 1; do
      if [ $((number % 2)) = 1 ]; then player=$ade; else player=$bisi; fi
      send $player moves "{\"number\":$number,\"pit\":$pit}"
      number=$((number + 1))
    done

    send $bisi propose '{"kind":"settle","number":14}'
    send $ade agree '{"kind":"settle","number":14}'
    curl -s $club/matches/$id/record --oauth2-bearer $ade
    curl -s $club/matches/$id/review --oauth2-bearer $ade | grep -o '"played".*}]}]'

The agreement takes about two seconds, while the table is built. Then you see the match's record, and the part
of its review that's about move 13:

    South: ade
    North: bisi
    Rules: default
    Moves: 3 6 2 5 6 4 4 3 5 2 1 1 1
    Score: 23 to 25
    Result: north wins by agreed_settlement
    Best play: 23 to 25
    "played":{"pit":1,"value":-2,"outcome":"loss"},"lead_lost":6,"choices":[{"pit":1,"value":-2,"outcome":"loss"},{"pit":6,"value":4,"outcome":"win"}]}]

So Ade lost by two seeds, and would have won by four if he had sown pit 6.

## Running a club

The service listens on `HOST` and `PORT` (127.0.0.1 and 8080), and saves its data in the folder `DATA` (data/).
An empty `DATA`, `HOST` or `PORT` counts as not set. Allow it 256 MB for its tables.

If you set `CLUB_CODE`, joining takes that code, and otherwise anyone may join. An empty code makes the service
exit with 2 before it touches any data. A code's marks may be joined to their letters or separate, but case,
spaces and the marks themselves count.

Case doesn't tell members' names apart, but names that only look alike are different members. A member has at
most 20 tokens. A further login ends the least recently used, even before its 30 days.

| Route | What it does |
|-|-|
| `POST /join`, `POST /login` | Take `name` and `password`, and return a `token`. Joining also takes the club's `code`. |
| `POST /logout` | Ends the token. |
| `GET /members` | Lists the members' names. |
| `POST /matches` | Challenges `opponent` under `rules`. `side` is your own, north by default. South moves first. |
| `GET /matches` | Lists your matches, newest first, up to `?limit=` (50, at most 200). Pass a list's `next` as `?from=` to go on. `?status=` lists just those that are now `offered`, `canceled`, `playing` or `over`. |
| `GET /matches/:id` | Shows the rules, the pits, the captures, the moves, any `proposal`, and the `turn` or the `result`. |
| `POST /matches/:id/accept` | The opponent accepts the rules, and play begins. |
| `POST /matches/:id/cancel` | Declines or withdraws a challenge. |
| `POST /matches/:id/moves` | Sows your `pit`, 1 to 6. `number` is the one in the match's `turn`, so a late or repeated move is refused. |
| `POST /matches/:id/resign` | Gives the match to your opponent. |
| `POST /matches/:id/propose` | Proposes to end the match. `kind` is `draw` or `settle`, and `number` is the one in the match's `turn`. |
| `POST /matches/:id/agree` | Accepts your opponent's proposal, named by its `kind` and `number`, and ends the match. |
| `POST /matches/:id/decline` | Turns down your opponent's proposal or withdraws your own, named in the same way. |
| `GET /matches/:id/review` | Reviews the closing moves of a match that's over. |
| `GET /matches/:id/record` | Gives a match that has started as seven lines of plain text, to paste into a chat. |
| `GET /healthz` | Says `ok`, and needs no token. |

A refusal is a 409 whose `error` says why: `own_challenge`, `already_answered`, `not_started`, `stale_move`,
`not_your_turn`, `illegal_move`, `game_over`, `not_over`, `ending_in_play` (see The wait), or `table_not_ready`
(your move crossed with your opponent's, so look and send it again). Proposals have more, which are listed below.

Only a move or an agreement that settles its match, or a review or a record with a value to show, needs a table.
A table is built when it's first needed after a start, and is finished even if everyone who asked has hung up.
Rules that differ only in `finish` share one. Tables are built one at a time, and a request that has waited a
minute for its turn gets 503 `busy` and changes nothing.

## The game

Each player has six pits of four seeds, numbered in the direction of sowing, so your pit 6 is followed
by your opponent's pit 1. A move lifts all the seeds from one of your pits and drops one in each pit
after it, passing over the pit that they came from. If the last falls in your opponent's row and makes
the right count, you capture that pit. The match ends when the player to move has no move, and whoever
has captured more wins.

| House rule | Choices, with the default first |
|-|-|
| `capture` | The counts that are captured: `two_or_three`, `two_to_four` or `four`. |
| `chain` | `true` if the capture runs back through your opponent's pits for as long as they have such a count, or `false`. |
| `grand_slam` | A move that would capture all of your opponent's seeds is `forbidden`, `captures_nothing` or `captures_all`. If you have only forbidden moves, you play one and capture nothing. |
| `feeding` | Sowing into your opponent's row when it's empty is `required` or `optional`. If it's required and you can't, you have no move. |
| `leftovers` | The seeds that are left when there's no move go to their `holder`, or to the `starved` player. |
| `table_seeds` | The endgame table covers positions of up to this many seeds: 12, or as few as 2. |
| `finish` | The match is `played_out`, or ends as soon as a player has captured a `majority` of the seeds. |

Under `finish: majority`, the move that brings your captures to 25 or more wins. The seeds stay where they are,
even if your opponent is left with no move. Values, outcomes and `lead_lost` still count every seed, as if play
went on.

A result's `ended_by` is `starvation` (there was no move), `resignation`, `majority`, `agreed_draw`,
`agreed_settlement` or, if play circled, `endgame_table` or `even_share`.

### Endings that circle

A position's *value* is how many more of the board's seeds the player to move gets than the other, if both play
as well as they can and seeds that circle forever count for nobody. A match ends as soon as a position comes back
with the same player to move, or after 100 moves in a row without a capture. Whoever the value favors takes that
many seeds, the rest are shared evenly, and an odd one stays on the board. With more seeds than the table covers,
the limit is 1,000 moves, and all of them are shared evenly.

**A small table can change who wins,** since an even share ignores who would have got the seeds. So look at
`table_seeds` before you accept a challenge. An even share is rare at 12. At 2, it ends about 31% of random games
if the other rules are the defaults, 70% under `capture: four`, and 10% under `feeding: optional`.

### Ending by agreement

Either player may propose one of these, on either player's turn:
- In a `draw`, nobody wins, whatever the score, and the seeds stay where they are.
- To `settle` is to share the board by its value, as when an ending circles.

A match's `proposal` is null, or has `by` (a side), `kind` and `number`. One stands at a time, until it's declined,
a move is made or the match ends. It doesn't stop play or count as a move. A refusal changes nothing, and is the
first of these that applies:
1. Any request gets `not_started`, `game_over` or `stale_move`, as a move would.
2. A proposal gets `proposal_stands` if there is one already, `too_many_seeds` to settle with more on the board
   than `table_seeds`, or `already_won` for a draw when someone has captured 25 or more.
3. Agreeing or declining gets `no_proposal` unless one of that kind stands. Agreeing to your own gets `own_proposal`.
4. Proposing or agreeing to settle gets `ending_in_play` if you have a copy in play (see The wait).

An agreement that waits for its table is judged again afterward, so a move or a withdrawal that came first stands.

### Reviews and records

For each move that was made within the table, a review gives the position's value, the value of each legal pit,
and the `lead_lost` by the one that was played. An `outcome` says whether best play from there wins the match for
the mover, counting what's already been captured. `last_position` is where play stopped, before any sharing, so
after an agreed draw its outcome may differ from the result.

A record is seven lines of UTF-8 text, as above. A challenge that's unanswered or canceled gets `not_started`, in JSON.
- `Rules` lists those that aren't the defaults, in the order of the table above, as in
  `chain=false finish=majority`. `Moves` is the pits that were sown, or `none`.
- `Score` is the captures as the match shows them. Scores give south first.
- `Result` is `in play`, or `south wins by`, `north wins by` or `drawn by` and then the match's `ended_by`.
- `Best play` is the final score that settling would give where play stopped, and an odd seed counts for nobody.
  It's `none` if that position has more seeds than `table_seeds`, while the match is in play, and while the wait
  holds back your review of it.

### The wait

A review is held back if it would give away the ending of a match that you're playing. These terms say when:
- A *position* is the twelve pits as the player to move sees them, whichever side that is and whatever the score.
- A match's *halfway position* is its first with 24 seeds or fewer on the board. Until then it has none.
- A position's *forced line* is itself, and each that follows while the player to move has exactly one legal move
  under that match's rules. It stops only at a choice, no move or a repeat.
- Two positions are *linked* if their forced lines have a position in common, so a position is linked to itself.
- A *copy* of a match is another, under any rules, that's at a linked position or has the same halfway position.

A review that shows no value never waits. Any other gets `ending_in_play` for just as long as you have a match in
play, under any house rules, of which one of these is true:
- Its position now is linked to one that the review gives a value for: a reviewed move's position, the position
  after any listed choice, or `last_position`.
- Its halfway position is the same as the reviewed match's.

Only your own matches count, so your opponent may be able to read a review while you wait. The wait never hides
a score, though a settled match's score shows a value too.

This can't stop a determined cheat. Any reasoning that goes further than forced lines is left to honor. So are a
second account or a helpful colleague, a copy played ahead of a match that isn't yet halfway, a copy played until
it circles, a solver of one's own, and a proposer's other match that catches up before the opponent agrees.

## What's proved and what's tested

`stet prove` runs the proofs, and `stet test --scripts` runs the tests. The tests of each rule are in src/scenes/.

**These are proved,** under every set of house rules:
- Moves sow, capture and feed by the rules above, and the seeds always add up to 48. A match ends just when the
  rules say so, with the score and the winner that they give.
- A match starts only when the opponent accepts, and keeps its rules. Nobody acts for another player, nothing is
  taken back, and an ending by agreement is one that both asked for.
- A move, a proposal or an agreement is made just when the rules allow it, if any table that it needs is ready.
- A table that passes its check is exact, and so are the settlements, reviews and best plays that come from it.
- What a player is shown of a match, in its review and for its record, is what was really played.
- No reply to a move or an agreement depends on the table while its match goes on. No review or best play gives a
  value for a position that's linked to one which its reader is playing, and neither is held back except as The
  wait says. A table is only asked for by a request that needs it.
- Someone else's match can't be looked up, played, reviewed or recorded, and the refusal is the same as if it
  didn't exist. A list has only the caller's matches, and with a status, only those that have it.

**These are checked as it runs.** Each table is checked in full when it's built, and one that failed would never
be used. A change isn't saved if it would alter a match's terms, act for another player, take anything back or
pass the limit on challenges.

**These are only tested:**
- Tests cover signing in, the club's code, reading a request, which refusal is given, and writing the JSON and a
  record's lines. Whole matches are compared, byte for byte, with a separate plain version of the game.
- They show that a challenge reaches the member whom it names, that a list is complete and in order, and that no
  route tells an outsider whether two others have played.
- They show that tables pass their check, are built one at a time and outlast a hang-up, and that a request which
  waited for one sees the matches as they then are.
- They show that moves and agreements survive races, crashes and a full disk.

The proofs trust the store's library, and assume that the club started empty. Most begin at the functions that a
handler calls, and they end at the data that a reply is made from. They don't say that a call returns, or how
long it takes. `stet prove --list-claims` gives their exact words.
