// The plain version. It goes through the sheets a second at a time, and calls nothing of the
// package's.

import floor { Game, OnFloor, PlayerId, Sheet }

// Who played the second that ends as the clock reaches `second`.
fn players(sheet: Sheet, second: Int) -> List<PlayerId> {
  playing = sheet.shifts.filter(shift => shift.enter < second and second <= shift.exit)
  Set.of(playing.map(shift => shift.player)).keys().sorted()
}

pub fn on_floor(game: Game, second: Int) -> OnFloor {
  OnFloor { home: players(game.home, second), away: players(game.away, second) }
}
