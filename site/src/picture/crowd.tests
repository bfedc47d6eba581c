import ../rules/examples { win_on }
import ./layout { Profile }

test "there's a figure for each visitor, all through a game" {
  var game = Game(:fossil_cliffs)
  outline = Outline.of(List.filled(stretch_count, Profile { edge: 0.0, sand: 0.0 }))
  for move in win_on(:fossil_cliffs) {
    expect visitors_of(game, outline).size == game.trade().visitors()
    game.play(move)
  }
}
