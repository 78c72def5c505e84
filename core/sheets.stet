// A game as its statisticians wrote it down, and what makes that acceptable.

import ./tidy { Tidied, tidy }

pub type PlayerId = u32
pub type TeamId = u32

// Whole seconds of play since the game began. The count goes up, and on through every period.
pub type Second = u32

pub data Shift { player: PlayerId, enter: Second, exit: Second }

// A penalty that made its team short, as it was served. Like a shift, it has its last second and
// not its first.
pub data Penalty { player: PlayerId, start: Second, end: Second }

// One team's record of a game. Its shifts, the goals that it scored and the penalties that it
// served may be in any order.
pub data Sheet {
  team: TeamId,
  shifts: List<Shift>,
  goals: List<Second> = [],
  penalties: List<Penalty> = [],
}

pub data Game { season: Int, home: Sheet, away: Sheet }

// Side 0 is the home team's.
pub spec fn sheet_of(game: Game, side: Int) -> Sheet {
  if side == 0 { game.home } else { game.away }
}

pub type Refusal =
  | exit_before_entrance(Shift)
  | goal_before_play(TeamId)
  | on_both_teams(PlayerId)
  | end_before_start(Penalty)
  | repeated_goal(TeamId, Second)

pub Refusal is Shown {
  fn text(self) -> Text {
    match self {
      :exit_before_entrance(shift) =>
        "player {shift.player} leaves at second {shift.exit}, before entering at {shift.enter}"
      :goal_before_play(team) => "team {team} has a goal at second 0, before anyone has played"
      :on_both_teams(player) => "player {player} is on both teams"
      :end_before_start(penalty) =>
        "player {penalty.player}'s penalty ends at second {penalty.end}, "
          + "before starting at {penalty.start}"
      :repeated_goal(team, second) => "team {team} has more than one goal at second {second}"
    }
  }
}

pub spec fn has_sound_times(sheet: Sheet) -> Bool {
  (every shift in sheet.shifts { shift.enter <= shift.exit })
    and (every goal in sheet.goals { goal > 0 })
    and (every penalty in sheet.penalties { penalty.start <= penalty.end })
}

pub spec fn goals_at(goals: [Second], second: Second) -> Int { goals.count(goal => goal == second) }

pub spec fn lists_goals_once(sheet: Sheet) -> Bool {
  every goal in sheet.goals { goals_at(sheet.goals, goal) <= 1 }
}

pub spec fn is_named(sheet: Sheet, player: PlayerId) -> Bool {
  (any shift in sheet.shifts { shift.player == player })
    or any penalty in sheet.penalties { penalty.player == player }
}

pub spec fn is_acceptable(game: Game) -> Bool {
  has_sound_times(game.home)
    and has_sound_times(game.away)
    and (every shift in game.away.shifts { not is_named(game.home, shift.player) })
    and (every penalty in game.away.penalties { not is_named(game.home, penalty.player) })
    and lists_goals_once(game.home)
    and lists_goals_once(game.away)
}

// The mistake that it names is really on the game's sheets.
pub spec fn Refusal.is_true_of(self, game: Game) -> Bool {
  match self {
    :exit_before_entrance(shift) =>
      shift.exit < shift.enter and (game.home.shifts.has(shift) or game.away.shifts.has(shift))
    :goal_before_play(team) => (team == game.home.team and game.home.goals.has(0))
      or (team == game.away.team and game.away.goals.has(0))
    :on_both_teams(player) => is_named(game.home, player) and is_named(game.away, player)
    :end_before_start(penalty) => penalty.end < penalty.start
      and (game.home.penalties.has(penalty) or game.away.penalties.has(penalty))
    :repeated_goal(team, second) => (team == game.home.team
        and goals_at(game.home.goals, second) > 1)
      or (team == game.away.team and goals_at(game.away.goals, second) > 1)
  }
}

// Refuses a game that isn't acceptable, or else returns its home and away shifts, tidied.
pub fn accept(game: Game) -> [Tidied; 2] fails Refusal {
  claim succeeds == is_acceptable(game)
  claim if fails Refusal(refusal) { refusal.is_true_of(game) }
  claim if succeeds {
    result[0].is_of(game.home.shifts) and result[1].is_of(game.away.shifts)
  }

  validate_sheet(game.home)
  validate_sheet(game.away)
  home = tidy(game.home.shifts)
  away = tidy(game.away.shifts)

  // One goal would count both for and against such a player. The rosters show whether there is one,
  // and the sheet shows who comes first.
  if away.roster.any(player => home.has(player)) {
    for shift in game.away.shifts {
      if home.has(shift.player) { fail :on_both_teams(shift.player) }
    }
  }

  var served_at_home = Set<PlayerId>()
  for at, penalty in game.home.penalties {
    invariant every player: PlayerId {
      served_at_home.has(player) == any done in game.home.penalties[..at] { done.player == player }
    }

    if away.has(penalty.player) { fail :on_both_teams(penalty.player) }
    served_at_home.add(penalty.player)
  }

  for penalty in game.away.penalties {
    if home.has(penalty.player) or served_at_home.has(penalty.player) {
      fail :on_both_teams(penalty.player)
    }
  }

  refuse_repeated_goal(game.home)
  refuse_repeated_goal(game.away)
  [home, away]
}

fn validate_sheet(sheet: Sheet) fails Refusal {
  claim succeeds == has_sound_times(sheet)

  for shift in sheet.shifts {
    if shift.exit < shift.enter { fail :exit_before_entrance(shift) }
  }

  // No shift could be credited with this goal, so it would vanish from every answer.
  if sheet.goals.has(0) { fail :goal_before_play(sheet.team) }
  for penalty in sheet.penalties {
    if penalty.end < penalty.start { fail :end_before_start(penalty) }
  }
}

// A team can't score twice in one second, and a repeat can't be told from a mistyped time.
fn refuse_repeated_goal(sheet: Sheet) fails Refusal {
  claim succeeds == lists_goals_once(sheet)
  claim if fails Refusal(refusal) {
    refusal is :repeated_goal(team, second)
      and team == sheet.team
      and goals_at(sheet.goals, second) > 1
  }

  goals = sheet.goals.sorted()
  prove every second: Second { goals_at(goals, second) == goals_at(sheet.goals, second) }
  for at, goal in goals {
    invariant every second: Second { goals_at(goals[..at], second) <= 1 }

    if at > 0 and goal == goals[at - 1] {
      prove goals == goals[..at - 1] + [goal, goal] + goals[at + 1..]
      fail :repeated_goal(sheet.team, goal)
    }
  }
}
