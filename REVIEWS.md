# Reviews

## 2027-01-09, at aaa3d23

**No bug found.**

### What I tried
All of it was against the built server. The model and the solver were written for this review, and share
no code with the program.
- 720 matches (140,134 moves) under all 72 sets of capturing and feeding rules, with both finishes, large
  and small tables, and all seven endings. Every reply to a move, every review and every record was the
  model's, and the matches read the same after a kill.
- The wait and the rule on copies, with 260 overlapping matches among three members, against the model.
- The limits: 100 and 1,000 moves without a capture, a match of 14,964 moves, and 10,000 challenges listed
  in order. With all 72 tables asked for at once, 23 were built, the rest got 503 `busy`, and memory peaked
  at 147 MB.
- An outsider on every route for a match, repeats with and without an idempotency key, 150 races among
  agreeing, declining, moving and resigning, and ten kills in the middle of play. No move that was
  answered was lost.
- Yoruba and other odd names, line breaks in names, misspelled or repeated fields, and numbers out of range.
- Data from the build before `finish` was added, a data folder reached through a link, a second server on
  the same folder (refused), and data files cut short (refused, or trimmed with a line in the log).

### For the owner to decide
I saw each of these, and none breaks a rule in README.md or NOTES.md. A is the moves
3 6 2 5 6 4 4 3 5 2 1 1, which leave 18 to 18 and a value of 4.

1. **A player can learn a live ending's value with a helper or a second account.** README.md leaves this to
   honor, though SPEC.md says that values stay hidden. In each case Ade plays Bisi, and copies it with Dayo.
   - Both matches are at A, and Dayo resigns. Ade's review waits, but Dayo's gives the value.
   - The real match is ten moves into A, so not yet halfway. The copy plays all of A, and Dayo resigns. Ade
     reads the value, two moves before he needs it.
   - Ade proposes to settle the copy at A, and then brings the real match to A. Dayo agrees. Ade's record has
     `Best play: none`, but `Score: 26 to 22`. A copy that's played until it circles shows its score too.
2. **A small table can reverse a result.** Under `table_seeds: 2`, one match of 98 moves ended 23 to 24 by
   `even_share`. The same moves under the defaults ended 25 to 23. NOTES.md already accepts this.
3. **One member can bury another's matches.** Dayo sent Ade 10,000 challenges in a few seconds, and Ade's
   real matches moved to page 51 of his list, at 200 a page. A canceled challenge stays in the list, and
   there's no filter and no way to remove a member.
4. **An empty `CLUB_CODE` lets anyone join.** With `CLUB_CODE=""`, as from a shell variable that was never
   set, the server starts, and joining works with any code or none.
5. **A caller who won't wait for a table never gets one.** After a restart, twelve tries in a row of
   `curl -m 1` on a record all timed out, and a patient thirteenth still waited the full 2.8 s. This would
   matter to a chat bot with a short time limit.
6. **Two copies block each other's settlement.** If Ade and Bisi have two matches at A, neither can propose
   to settle either. And with no clocks, an opponent who goes quiet in a copy holds back a review until
   someone resigns.

## 2027-01-09, at 55b7153

**No bug found.** This review looked where the one above didn't, and its six points still stand.

### What I tried
All of it was against the built server, but for the clock, which was a scenario test that I didn't commit.
- All 72 tables of 12 seeds in turn, each for an agreed settlement, with `STET_MEMORY=256M` and others logging
  in and challenging meanwhile. All were built, nobody else waited, and memory peaked at 156 MB.
- One member with 9,000 matches in play, and 40 more of 5,000 moves each. Once the table was built, a review,
  a record, a proposal and an agreement each took under 50 ms. Every match read the same after a kill.
- What can happen while a table is being built, on one core and on four: the mover hangs up, logs out or
  repeats the move, the match is resigned, a reader hangs up while others wait on its build, 300 ask at once,
  and SIGTERM comes with eight moves queued. Each answered move was kept, and no refused one was made.
- Data files that can't grow (507, and then play goes on), that have a bit flipped or one missing (it won't
  start), and that are replaced while in use (503, and no answered move lost).
- Data from two older builds, a185769 and 0c800fb, with matches in play. The wait held for them. Those builds
  refuse today's data, and don't drop `finish` or a proposal.
- The clock set back across a restart, a token at 29 and 31 days, and a challenge accepted after 800 days.
- Yoruba names and a password with their marks typed in different ways, the edges of a name's and a
  password's length, 230 members in pages, made-up cursors and ids, rules of the wrong type, and README.md's
  own commands.

### For the owner to decide
I saw each of these, and none breaks a rule in NOTES.md.

1. **A review can give a live value away through a forced move,** with no copy and no helper. The wait looks
   at the live position, and not at the one that its only legal move leads to. It takes a rare coincidence,
   which I found by searching 4,000 random games. Ade is south in both matches, under the defaults.
   - Against Bisi, in play: 6 6 3 5 3 6 6 3 4 2 3 1 5 1 3 2 1 2 6 6 1 3 3 2 2 6 3 1 4 1 1 2 6 6 5 3 3 6 4 4 6 5 5.
     Bisi can only sow pit 6, which captures 6.
   - Against Dayo, who then resigns: 6 5 4 4 3 5 4 3 3 6 1 2 2 1 1 4 4 4 2 2 3 6 1 1 6 4 2 3 2 5 1 2 6 5 2 6 3 3
     4 4 6 5 5 6. Ade can read this review. Its `last_position` is the one that Bisi has to leave, with a value
     of -3. So he knows that the live value is 9, which it is.
2. **A small table's risk depends on the other rules.** README.md says that `table_seeds: 2` ends about a third
   of random games by an even share. In 300 games of a model for each rule set, that was about right under the
   defaults, but it was 62% to 70% under `capture: four` with feeding required, and 3% to 11% with feeding
   optional. At 12, none of 21,600 games ended that way.
3. **Two members' names can look the same.** `bіsi`, with a Cyrillic і, joined beside `bisi`. `Adé̩`, with the
   line that some write below a Yoruba letter, joined beside `Adẹ́`, with the dot. A challenge goes to whichever
   was typed, and a record shows only the name.
4. **An accented `CLUB_CODE` has to be typed in just one way.** With `obì àbàtà`, the same words with their
   accents as separate characters got 403. Names and passwords are accepted either way.
5. **A token can end before its 30 days.** After 20 more logins by the same member, the first token got 401.
   That's the library's limit on sessions, which neither README.md nor NOTES.md gives. A script that logs in on
   every run would sign its owner out elsewhere.
