// A plain version that's quick enough for fifty seasons. It goes through each sheet a second at a
// time, keeps a total for each lineup, and calls nothing of the package's.

import floor { Game, Lineup, Partner, PlayerId, Shared, Sheet, Strength, Tally, TeamId }

pub data Group { team: TeamId, players: List<PlayerId> }

pub type Totals = Map<Group, Shared>

const max_players = 6

// For each second, a bit for each of the roster's players who was on, and how short they were.
data Presence { roster: List<PlayerId>, by_second: List<u64>, short: List<Int> }

fn Presence.of(sheet: Sheet, length: Size) -> Presence {
  roster = Set.of(sheet.shifts.map(shift => shift.player)).keys().sorted()
  var by_second = List.filled(length + 1, u64(0))
  for shift in sheet.shifts {
    bit = roster.find(shift.player) else panic("the roster has everyone")
    for second in shift.enter + 1..=shift.exit { by_second[second] |= u64(1) << bit }
  }

  // No player of an invented game serves two penalties at once.
  var short = List.filled(length + 1, 0)
  for penalty in sheet.penalties {
    for second in penalty.start + 1..=penalty.end { short[second] = min(short[second] + 1, 2) }
  }

  Presence { roster, by_second, short }
}

fn chosen(players: [PlayerId], bits: u64) -> List<PlayerId> {
  var found = List<PlayerId>()
  for bit, player in players {
    if ((bits >> bit) & 1) == 1 { found.push(player) }
  }

  found
}

fn sum(a: Tally, b: Tally, sign: Int = 1) -> Tally {
  Tally {
    seconds: a.seconds + sign * b.seconds,
    goals_for: a.goals_for + sign * b.goals_for,
    goals_against: a.goals_against + sign * b.goals_against,
  }
}

fn add(edit shared: Shared, more: Shared) {
  shared = Shared {
    total: sum(shared.total, more.total),
    flagged: sum(shared.flagged, more.flagged),
  }
}

fn strength(ours: Int, theirs: Int) -> Strength {
  if ours < theirs { :power_play } else if ours > theirs { :short_handed } else { :even }
}

pub fn add_game(edit lineups: Totals, game: Game, length: Size, only: Strength? = none) {
  sheets = [game.home, game.away]
  present = [Presence.of(game.home, length), Presence.of(game.away, length)]
  flags = List.filled_by(
    length + 1,
    second => present.any(
      team => team.by_second[second].count_ones() > max_players - team.short[second]
    ),
  )
  for side, sheet in sheets {
    var ticks = List.filled(length + 1, Tally { seconds: 1 })
    for goal in sheet.goals { ticks[goal].goals_for += 1 }
    for goal in sheets[1 - side].goals { ticks[goal].goals_against += 1 }

    on = present[side].by_second
    var stint = Shared {}
    for second in 1..=length {
      if only is none
          or only == strength(present[side].short[second], present[1 - side].short[second]) {
        add(edit stint, Shared {
          total: ticks[second],
          flagged: if flags[second] { ticks[second] } else { Tally {} },
        })
      }

      if on.get(second + 1) == on[second] { continue }

      lineup = Group { team: sheet.team, players: chosen(present[side].roster, on[second]) }
      if on[second] != 0 and stint != Shared {} {
        add(edit lineups.get_or_insert(lineup, Shared {}), stint)
      }

      stint = Shared {}
    }
  }
}

pub fn without(lineups: Totals, named: [PlayerId]) -> Totals {
  var totals = Totals()
  for lineup, shared in lineups {
    others = Group { ..lineup, players: lineup.players.filter(player => not named.has(player)) }
    if not others.players.is_empty() { add(edit totals.get_or_insert(others, Shared {}), shared) }
  }

  totals
}

pub fn groups(lineups: Totals, size: Size) -> Totals {
  var totals = Totals()
  for lineup, shared in lineups {
    for bits in 0..1 << lineup.players.size {
      if u64(bits).count_ones() != size { continue }
      group = Group { team: lineup.team, players: chosen(lineup.players, u64(bits)) }
      add(edit totals.get_or_insert(group, Shared {}), shared)
    }
  }

  totals
}

pub fn ranked(totals: Totals, min_seconds: Int) -> List<Lineup> {
  var rows = totals.map((group, shared) => {
    Lineup {
      team: group.team,
      players: group.players,
      tally: sum(shared.total, shared.flagged, sign: -1),
    }
  })

  rows.retain(row => row.tally.seconds > 0 and row.tally.seconds >= min_seconds)
  rows.sorted_by(row => {
    // These numbers are small enough that equal fractions, and only those, give equal floats.
    rate = F64(row.tally.goals_against - row.tally.goals_for) / F64(row.tally.seconds)
    (rate, -row.tally.seconds, row.team, copy row.players)
  })
}

pub fn partners(pairs: Totals, player: PlayerId) -> List<Partner> {
  var by_player = Map<PlayerId, Shared>()
  for pair, shared in pairs {
    own = pair.players.find(player) else continue
    add(edit by_player.get_or_insert(pair.players[1 - own], Shared {}), shared)
  }

  found = by_player.map((teammate, shared) => Partner { player: teammate, shared })
  found.sorted_by(partner => (-partner.shared.total.seconds, partner.player))
}
