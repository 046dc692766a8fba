// A match as seven lines of text, to paste into a chat.
import ./house_rules { Rules }
import ./review { Score }
import ./views { MatchView }

pub data Record { match: MatchView, best_play: Score? }

// A name can't add a line, since nobody can join under one that has a line break.
pub fn Record.text(self) -> Text {
  MatchView { south, north, rules, moves, result: ended, .. } = @match
  """
    South: {south.name}
    North: {north.name}
    Rules: {spaced(changed_rules(rules), if_empty: "default")}
    Moves: {spaced(moves.map(pit => "{pit}"), if_empty: "none")}
    Score: {score_text(Score { south: south.captured, north: north.captured })}
    Result: {result_text(ended)}
    Best play: {@best_play.map(score_text) else "none"}

    """
}

fn spaced(words: [Text], if_empty: Str) -> Text {
  if words.is_empty() { if_empty } else { words.join(" ") }
}

fn changed_rules(rules: Rules) -> List<Text> {
  defaults = spell_out(Rules {})
  spell_out(rules).filter(rule => not defaults.has(rule))
}

// These are in the order of README.md's table. A new rule won't compile until it's listed here.
fn spell_out(rules: Rules) -> List<Text> {
  Rules { capture, chain, grand_slam, feeding, leftovers, table_seeds, finish } = rules
  [
    "capture={capture}",
    "chain={chain}",
    "grand_slam={grand_slam}",
    "feeding={feeding}",
    "leftovers={leftovers}",
    "table_seeds={table_seeds}",
    "finish={finish}",
  ]
}

fn score_text(score: Score) -> Text { "{score.south} to {score.north}" }

fn result_text(ended: views.ResultView?) -> Text {
  views.ResultView { winner, ended_by } = ended else return "in play"
  if winner is some(side) { "{side} wins by {ended_by}" } else { "drawn by {ended_by}" }
}
