// What a chosen group of teammates did together. It follows just those players' links, finds their
// overlaps by position, and only then looks up any times.

part of floor

import ./core/graph { Span }
import ./core/spans

// `flagged` is the part of `total` that's in flagged stretches.
pub data Shared { total: Tally = Tally {}, flagged: Tally = Tally {} }

pub data Partner { player: PlayerId, shared: Shared }
pub data EmptyGroup {}

EmptyGroup is Shown {
  fn text(self) -> Text { "a group needs at least one player" }
}

// Adds up the time in which all of these players were on the floor for one team, whoever else was.
pub fn League.together(self, group: [PlayerId], scope: Scope = Scope {}) -> Shared
    fails EmptyGroup {
  rarest = group.min_by(player => @games_of(player).size) else fail EmptyGroup {}
  others = group.filter(player => player != rarest)
  var shared = Shared {}, common = List<Span>(), own = List<Span>(), narrowed = List<Span>()
  for appearance in @games_of(rarest) {
    game = @games[appearance.game]
    side = order.side_of(appearance.slot, game.home_size)
    if not scope.includes(appearance.game, game, side) { continue }

    @load_shifts(game, appearance.slot, edit common)
    for player in others {
      if common.is_empty() { break }
      own.clear()
      if @find_slot(game, side, player) is some(slot) { @load_shifts(game, slot, edit own) }
      spans.intersect(common, own, edit narrowed)
      swap(edit common, edit narrowed)
    }

    @add_shared(game, side, common, edit shared)
  }

  shared
}

// Returns every teammate who shared a second with this player, with the most seconds first and ties
// in order of their ids.
pub fn League.partners(self, player: PlayerId, scope: Scope = Scope {}) -> List<Partner> {
  var by_player = Map<PlayerId, Shared>()
  var own = List<Span>(), theirs = List<Span>(), common = List<Span>()
  for appearance in @games_of(player) {
    game = @games[appearance.game]
    side = order.side_of(appearance.slot, game.home_size)
    if not scope.includes(appearance.game, game, side) { continue }

    @load_shifts(game, appearance.slot, edit own)
    for slot in game.slots(side).start..game.slots(side).end {
      if slot == appearance.slot { continue }
      @load_shifts(game, Slot(slot), edit theirs)
      spans.intersect(own, theirs, edit common)
      if common.is_empty() { continue }
      @add_shared(
        game,
        side,
        common,
        edit by_player.get_or_insert(@player(game, Slot(slot)), Shared {}),
      )
    }
  }

  var partners = by_player.map((teammate, shared) => Partner { player: teammate, shared })
  partners.sort_by(partner => (-partner.shared.total.seconds, partner.player))
  partners
}

fn League.games_of(self, player: PlayerId) -> [Appearance] {
  if @appearances.get(player) is some(games) { games } else { [] }
}

fn StoredGame.slots(self, side: Side) -> Range {
  match side {
    :home => Range { start: 0, end: @home_size }
    :away => Range { start: @home_size, end: @roster.end - @roster.start }
  }
}

fn League.find_slot(self, game: StoredGame, side: Side, player: PlayerId) -> Slot? {
  var low = game.slots(side).start, high = game.slots(side).end
  while low < high {
    decreases high - low

    middle = (low + high) / 2
    found = @player(game, Slot(middle))
    if found == player { return Slot(middle) }
    if found < player { low = middle + 1 } else { high = middle }
  }

  none
}

// Replaces `shifts` with one player's shifts in a game.
fn League.load_shifts(self, game: StoredGame, slot: Slot, edit shifts: List<Span>) {
  shifts.clear()
  first = game.positions.start + @first_entrances.get(game.roster.start + slot)
  if first < game.positions.end { @graph.follow(first, edit shifts) }
}

fn League.add_shared(self, game: StoredGame, side: Side, common: [Span], edit shared: Shared) {
  if common.is_empty() { return }
  shared.total.add(@tally(game, side, common))

  crowded = @crowds_in(game).map(crowd => crowd.span.moved_by(game.positions.start))
  if crowded.is_empty() { return }
  var flagged = List<Span>()
  spans.intersect(common, crowded, edit flagged)
  shared.flagged.add(@tally(game, side, flagged))
}

fn League.tally(self, game: StoredGame, side: Side, covered: [Span]) -> Tally {
  var tally = Tally {}
  if covered.is_empty() { return tally }
  for span in covered { tally.seconds += @times.get(span.to) - @times.get(span.from) }
  for index in game.goals.start..game.goals.end {
    goal = @goal(game, index)
    if spans.cover(covered, goal.place) { tally.add_goal(is_ours: goal.scorer == side) }
  }

  tally
}
