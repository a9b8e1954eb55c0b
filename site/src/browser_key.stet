// The name under which this browser keeps things for a round. Round 1's is the game's code, as it
// was before games had rounds.
pub fn browser_key(code: Str, round: Int) -> Text {
  if round == 1 { code } else { "{code}/{round}" }
}
