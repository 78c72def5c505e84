import floor { Game, PlayerId, Second, Shift }
import ./samples { game, league_of, penalty, shift }

fn players(first: PlayerId, last: PlayerId) -> List<PlayerId> {
  List.filled_by(last - first + 1, i => first + PlayerId(i))
}

fn line(first: PlayerId, last: PlayerId, exit: Second) -> List<Shift> {
  players(first, last).map(player => shift(player, 0, exit))
}

// Player 6 serves a penalty from 60 to 150, and the away team scores as it starts and as it ends.
fn game_a(back_on: Second = 150) -> Game {
  home = line(1, 5, 300) + [shift(6, 0, 60), shift(6, back_on, 300)]
  var played = game(home, line(21, 26, 300), scored: [151, 200], allowed: [60, 150])
  played.home.penalties = [penalty(6, 60, 150)]
  played
}

test "a backward penalty or one for an opponent is refused, and changes nothing" {
  var league = league_of([game_a()]), backward = game_a(), stray = game_a()
  size = league.size_in_bytes()
  backward.home.penalties = [penalty(6, 150, 60)]
  stray.home.penalties.push(penalty(21, 10, 20))
  expect league.add_game(backward) fails :end_before_start(floor.Penalty {
    player: 6,
    start: 150,
    end: 60,
  })

  expect league.add_game(stray) fails :on_both_teams(21)
  expect league.game_count() == 1 and league.size_in_bytes() == size
}

test "a player is on both teams by any shift or penalty, even one of no seconds" {
  var league = league_of([]), both = game([])
  if each(true, false) {
    both.home.shifts.push(shift(7, 5, 5))
  } else {
    both.home.penalties.push(penalty(7, 5, 5))
  }

  expect league.add_game(both) == 0
  if each(true, false) {
    both.away.shifts.push(shift(7, 9, 9))
  } else {
    both.away.penalties.push(penalty(7, 9, 9))
  }

  expect league.add_game(both) fails :on_both_teams(7)
}
