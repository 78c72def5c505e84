// A game as its statisticians wrote it down, and what makes that acceptable.

pub type PlayerId = u32
pub type TeamId = u32

// Whole seconds of play since the game began. The count goes up, and on through every period.
pub type Second = u32

pub data Shift { player: PlayerId, enter: Second, exit: Second }

// One team's record of a game. Its shifts and the goals that it scored may be in any order.
pub data Sheet { team: TeamId, shifts: List<Shift>, goals: List<Second> = [] }

pub data Game { season: Int, home: Sheet, away: Sheet }

pub type Refusal = exit_before_entrance(Shift) | goal_before_play(TeamId) | on_both_teams(PlayerId)

pub Refusal is Shown {
  fn text(self) -> Text {
    match self {
      :exit_before_entrance(shift) =>
        "player {shift.player} leaves at second {shift.exit}, before entering at {shift.enter}"
      :goal_before_play(team) => "team {team} has a goal at second 0, before anyone has played"
      :on_both_teams(player) => "player {player} has shifts for both teams"
    }
  }
}

pub spec fn is_acceptable(game: Game) -> Bool {
  (every shift in game.home.shifts { shift.enter <= shift.exit })
    and (every shift in game.away.shifts { shift.enter <= shift.exit })
    and (every goal in game.home.goals { goal > 0 })
    and (every goal in game.away.goals { goal > 0 })
    and (every home in game.home.shifts {
      every away in game.away.shifts { home.player != away.player }
    })
}

pub fn validate(game: Game) fails Refusal {
  claim succeeds == is_acceptable(game)

  validate_sheet(game.home)
  validate_sheet(game.away)

  // One goal would count both for and against such a player.
  home_players = Set.of(game.home.shifts.map(shift => shift.player))
  for shift in game.away.shifts {
    if home_players.has(shift.player) { fail :on_both_teams(shift.player) }
  }
}

fn validate_sheet(sheet: Sheet) fails Refusal {
  for shift in sheet.shifts {
    if shift.exit < shift.enter { fail :exit_before_entrance(shift) }
  }

  // No shift could be credited with this goal, so it would vanish from every answer.
  if sheet.goals.has(0) { fail :goal_before_play(sheet.team) }
}

// Sorts shifts by player and then by time, drops the empty ones, and joins those of one player that
// overlap. Otherwise a shift that was written down twice would count as two players.
pub fn tidy(shifts: [Shift]) -> List<Shift> {
  var sorted = shifts.filter(shift => shift.enter < shift.exit)
  sorted.sort_by_int(shift => shift.enter)
  sorted.sort_by_int(shift => shift.player)

  var joined = List<Shift>()
  for shift in sorted {
    if edit joined.last() is some(last)
        and last.player == shift.player
        and shift.enter < last.exit {
      last.exit = max(last.exit, shift.exit)
    } else {
      joined.push(shift)
    }
  }

  joined
}
