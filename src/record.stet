// A match as seven lines of text, to paste into a chat.
part proofs/record

import ./board { all_seeds, Pit }
import ./endgame { Table }
import ./game { Game }
import ./history
import ./house_rules { Rules }
import ./replay
import ./views { MatchView }

pub data Record { match: MatchView, best_play: Score? }

pub data Score { south: Int, north: Int }

// The final score that settling would give where play stopped. The game has to have values.
pub fn best_play(finished: Game, table: Table) -> Score {
  proved require finished.is_over()
  require table.rules == finished.rules
  claim result.is_best_play(finished.rules, finished.moves) by {
    history.no_seed_is_lost(finished.rules, finished.moves)
  }

  stopped = replay.last(finished)
  movers_lead = stopped.lead + table.value(stopped.board)
  souths_lead = if stopped.mover is :south { movers_lead } else { -movers_lead }

  // Both halves round down, so an odd seed counts for nobody.
  Score { south: (all_seeds + souths_lead) / 2, north: (all_seeds - souths_lead) / 2 }
}

// A name can't add a line, since nobody can join under one that has a line break.
pub fn Record.text(self) -> Text {
  MatchView { south, north, rules, moves, result: ended, .. } = @match
  """
    South: {south.name}
    North: {north.name}
    Rules: {spaced(changed_rules(rules), if_empty: "default")}
    Moves: {spaced(moves.map(pit => "{pit}"), if_empty: "none")}
    Score: {score_text(Score { south: south.captured, north: north.captured })}
    Result: {result_text(ended)}
    Best play: {@best_play.map(score_text) else "none"}

    """
}

fn spaced(words: [Text], if_empty: Str) -> Text {
  if words.is_empty() { if_empty } else { words.join(" ") }
}

fn changed_rules(rules: Rules) -> List<Text> {
  defaults = spell_out(Rules {})
  spell_out(rules).filter(rule => not defaults.has(rule))
}

// These are in the order of README.md's table. A new rule won't compile until it's listed here.
fn spell_out(rules: Rules) -> List<Text> {
  Rules { capture, chain, grand_slam, feeding, leftovers, table_seeds, finish } = rules
  [
    "capture={capture}",
    "chain={chain}",
    "grand_slam={grand_slam}",
    "feeding={feeding}",
    "leftovers={leftovers}",
    "table_seeds={table_seeds}",
    "finish={finish}",
  ]
}

fn score_text(score: Score) -> Text { "{score.south} to {score.north}" }

fn result_text(ended: views.ResultView?) -> Text {
  views.ResultView { winner, ended_by } = ended else return "in play"
  if winner is some(side) { "{side} wins by {ended_by}" } else { "drawn by {ended_by}" }
}
