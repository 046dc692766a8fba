# Reviews

## 2027-01-09, at aaa3d23

**No bug found.**

### What I tried
All of it was against the built server. The model and the solver were written for this review, and share
no code with the program.
- 720 matches (140,134 moves) under all 72 sets of capturing and feeding rules, with both finishes, large
  and small tables, and all seven endings. Every reply to a move, every review and every record was the
  model's, and the matches read the same after a kill.
- The wait and the rule on copies, with 260 overlapping matches among three members, against the model.
- The limits: 100 and 1,000 moves without a capture, a match of 14,964 moves, and 10,000 challenges listed
  in order. With all 72 tables asked for at once, 23 were built, the rest got 503 `busy`, and memory peaked
  at 147 MB.
- An outsider on every route for a match, repeats with and without an idempotency key, 150 races among
  agreeing, declining, moving and resigning, and ten kills in the middle of play. No move that was
  answered was lost.
- Yoruba and other odd names, line breaks in names, misspelled or repeated fields, and numbers out of range.
- Data from the build before `finish` was added, a data folder reached through a link, a second server on
  the same folder (refused), and data files cut short (refused, or trimmed with a line in the log).

### For the owner to decide
I saw each of these, and none breaks a rule in README.md or NOTES.md. A is the moves
3 6 2 5 6 4 4 3 5 2 1 1, which leave 18 to 18 and a value of 4.

1. **A player can learn a live ending's value with a helper or a second account.** README.md leaves this to
   honor, though SPEC.md says that values stay hidden. In each case Ade plays Bisi, and copies it with Dayo.
   - Both matches are at A, and Dayo resigns. Ade's review waits, but Dayo's gives the value.
   - The real match is ten moves into A, so not yet halfway. The copy plays all of A, and Dayo resigns. Ade
     reads the value, two moves before he needs it.
   - Ade proposes to settle the copy at A, and then brings the real match to A. Dayo agrees. Ade's record has
     `Best play: none`, but `Score: 26 to 22`. A copy that's played until it circles shows its score too.
2. **A small table can reverse a result.** Under `table_seeds: 2`, one match of 98 moves ended 23 to 24 by
   `even_share`. The same moves under the defaults ended 25 to 23. NOTES.md already accepts this.
3. **One member can bury another's matches.** Dayo sent Ade 10,000 challenges in a few seconds, and Ade's
   real matches moved to page 51 of his list, at 200 a page. A canceled challenge stays in the list, and
   there's no filter and no way to remove a member.
4. **An empty `CLUB_CODE` lets anyone join.** With `CLUB_CODE=""`, as from a shell variable that was never
   set, the server starts, and joining works with any code or none.
5. **A caller who won't wait for a table never gets one.** After a restart, twelve tries in a row of
   `curl -m 1` on a record all timed out, and a patient thirteenth still waited the full 2.8 s. This would
   matter to a chat bot with a short time limit.
6. **Two copies block each other's settlement.** If Ade and Bisi have two matches at A, neither can propose
   to settle either. And with no clocks, an opponent who goes quiet in a copy holds back a review until
   someone resigns.
