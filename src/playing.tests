// Helps the tests that play a script.
import ./player { Player }

// All that `play` would print.
pub fn transcript(script: Str) -> Text {
  var player = Player.new(), lines = List<Text>()
  for line in script.lines() { lines.append(player.play(line)) }
  lines.join("\n")
}
