// Measures ten seasons of several leagues, and checks the sizes that README.md gives against them.

import floor { League }
import io
import random
import ../bench/shapes { Shape }

data Unsaid { words: Text }

Unsaid is Shown {
  fn text(self) -> Text { "README.md should say: {@words}" }
}

fn ten_seasons(shape: Shape) -> League {
  var league = League.new(), rng = random.new(1)
  for year in 1977..1987 {
    for game in shape.season(year, edit rng) { _ = league.add_game(game) }
  }

  league
}

fn bytes_a_shift(league: League) -> F64 { F64(league.size_in_bytes()) / F64(league.shift_count()) }

fn confirm_says(text: Str, words: Str) {
  if not text.contains(words) { fail Unsaid { words } }
}

fn main() {
  readme = io.read("README.md").utf8_lossy()

  // An ordinary league has penalties, and rosters that change.
  least = bytes_a_shift(ten_seasons(:two_goalies))
  most = bytes_a_shift(ten_seasons(:uneven))
  confirm_says(readme.cut_text("\n\n").0, "{least.ceil()} to {most.ceil()} bytes")

  for shape in Shape.all {
    if shape is :tiny | :shuffled { continue }  // These are only for timing.
    league = ten_seasons(shape)
    shifts = (league.shift_count() / league.game_count()).with_commas()
    confirm_says(readme, "| `{shape.name}` | {shifts} | {bytes_a_shift(league).to_fixed(1)} |")
  }
}
