# Notes

## Rules that must always hold
1. The seeds on the board and the seeds that we've captured always add up to 48.
2. My match starts only when both of us have accepted its rules, and it keeps those rules.
3. Nobody moves for me or out of turn, and a move that's been made, or a result, is never changed.
4. An endgame value is exactly what best play gives under the rules of my match.
5. Neither of us is shown an endgame value until the match is over.
6. An ending that circles is settled, and with few seeds I get what best play would have given me.
7. My moves sow, capture and feed by the rules that we agreed, and my match ends only when they say so,
   when one of us resigns, or when we both agree.
8. What I'm shown of my match, in its review and in its record, is what we really played. Asking for a record
   changes nothing.
9. Only its two players can see a match. Anyone else gets 404.
10. No review or best play that I can read gives a value for a position that's linked to one that I'm playing.
    README.md defines *linked*, and a position is linked to itself.
11. My review gets `ending_in_play` only if it has a value to show, and a match that I'm playing is at a
    position that's linked to one that it gives a value for, or has the same halfway position. A match that
    I don't play in never holds it back.
12. My match ends by agreement only if my opponent and I both asked for that same ending at that same move.
13. An agreed settlement gives me just what best play would have, and nothing about a proposal hints at the
    value before the match is over.
14. I can't propose or agree to settle while another match that I'm playing is at a linked position, or has
    the same halfway position. A match that I don't play in never stops me.
15. A score that's given as best play is exactly that, under the rules of my match.
16. A record gives me a best play just when I could read that position's value in the match's review. So it
    gives none while its match is in play, and none that would give away another match that I'm playing.
17. When `CLUB_CODE` is set, nobody joins without that code.
18. A list by status has all my matches of that status, and no others.

## Other rules that a player would notice
- Seeds that circle forever are shared evenly, and an odd one stays on the board.
- If play circles with more seeds than the table covers, all of them are shared evenly.
- A table may be as small as 2 seeds, though that can change who wins, since both players accept it.
- The house rules to choose from are the common ones, which README.md lists.
- The wait on reviews isn't meant to stop a determined cheat. README.md says what's left to honor.
- A review that has to wait for its table is judged again when the table is ready, so it can still get
  `ending_in_play` then. So is a record, which then has `Best play: none`.
- While a review waits, its record has `Best play: none` even if the match was settled, and its `Score` tells
  as much.
- There are no clocks. A challenge or a match waits for as long as it takes, and only resigning ends a
  match whose opponent has gone quiet.
- Play goes on after someone has 25 seeds, unless `finish` is `majority`. Values count every seed either way.
- Only what a move captures by its sowing makes a `majority`. If it's the leftovers or a share of the board
  that take a player to 25, the match ends by `starvation`, `endgame_table` and so on, as under `played_out`.
- A proposal stands until it's agreed to or declined, a move is made, or the match ends.
- An agreement to settle that has to wait for its table is judged again when the table is ready, so a move or
  a withdrawal that came first stands.
- You may resign on either player's turn. You lose whatever the score, and the seeds stay where they are.
- A challenge can't be edited. To propose other rules, cancel it and send a new one. One that's
  canceled stays so.
- An odd seed that can't be shared stays in the first pit that had any, counting from pit 1 of the player
  who would move next.
- Matches and accounts are never deleted, and names and passwords can't be changed.
- A token ends 30 days after its login, however often it's used. A password needs 8 characters, and can't
  be a common one.
- A name belongs to whoever joins with it first. That goes for an email address too, which nothing checks.
- An empty `?status=` gets 400, as any other that isn't a status does.
- A page of a list without `status` may end early if its matches are very long. Its `next` still leads on.
- A member can send 10,000 challenges in all, and one address can try to join 60 times an hour.
- Tables are built one at a time. A request that has waited a minute for its turn gets 503, and changes
  nothing. Only a move or an agreement that settles its match, a review with a value to show, or a record
  with a best play to show, needs a table. Rules that differ only in `finish` share one.
- A review or a record whose caller hangs up before its turn begins no table. A move or an agreement keeps its
  place, and is made when its table is ready.
- The 16 tables that were built last are kept, until the service stops. Any other is built again when needed.
