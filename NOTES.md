# Notes

## Rules that must always hold
1. The seeds on the board and the seeds that we've captured always add up to 48.
2. My match starts only when both of us have accepted its rules, and it keeps those rules.
3. Nobody moves for me or out of turn, and a move that's been made, or a result, is never changed.
4. My moves sow, capture and feed by the rules that we agreed. My match ends only when they say so, when one
   of us resigns, or when we both ask for the same ending at the same move.
5. An endgame value, or a score that's given as best play, is exactly what best play gives under the rules of
   my match.
6. An ending that circles is settled. If it has few seeds, or if we agree to settle, I get just what best play
   would have given me.
7. I'm not shown the value of a match that I'm still playing. Nothing about that match or a proposal in it
   hints at one, no review or best play gives me a value for a position that's linked to it, and I can't
   propose or agree to settle a copy of it. README.md defines *linked* and *copy*.
8. Only my own matches in play hold back my review or my settlement, and only as README.md says under The wait.
   A record gives me a best play just when I could read that position's value in the match's review.
9. What I'm shown of my match, in its review and in its record, is what we really played. Asking for a record
   changes nothing.
10. Only its two players can see a match. Anyone else gets 404.
11. When `CLUB_CODE` is set, nobody joins without that code.
12. A list by status has all my matches of that status, and no others.

## Other rules that a player would notice
- There are no clocks. A challenge or a match waits for as long as it takes, and only resigning ends a
  match whose opponent has gone quiet.
- You may resign on either player's turn. You lose whatever the score, and the seeds stay where they are.
- A challenge can't be edited. To propose other rules, cancel it and send a new one. One that's
  canceled stays so.
- Only what a move captures by its sowing makes a `majority`. If it's the leftovers or a share of the board
  that take a player to 25, the match ends by `starvation`, `endgame_table` and so on, as under `played_out`.
- An odd seed that can't be shared stays in the first pit that had any, counting from pit 1 of the player
  who would move next.
- Matches and accounts are never deleted, and names and passwords can't be changed.
- A token ends 30 days after its login, however often it's used. A password needs 8 characters, and can't
  be a common one.
- A name belongs to whoever joins with it first. That goes for an email address too, which nothing checks.
- A member can send 10,000 challenges in all, and one address can try to join 60 times an hour.
- An empty `?status=` gets 400, as any other that isn't a status does.
- A page of a list without `status` may end early if its matches are very long. Its `next` still leads on.
- A review or a record that has to wait for its table is judged again when the table is ready. So the review
  can still get `ending_in_play` then, and the record `Best play: none`.
- A review or a record whose caller hangs up before its turn begins no table. A move or an agreement keeps its
  place, and is made when its table is ready.
- The 16 tables that were built last are kept, until the service stops. Any other is built again when needed.
