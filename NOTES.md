# Notes

## Open questions about the spec
- Should rule 11 cover a program that says `must not panic`? Today it doesn't. Such a program can't be released if it calls `add_game`, which keeps some guards. Covering it would take a proof of each, or a new refusal where one is a real limit on size. `must only panic explicitly` works.

## Rules that must always hold
1. A player who leaves at the second another enters never counts as playing with them.
2. A goal at the second of a change belongs to the outgoing player, and never to the incoming one.
3. A second is flagged exactly when a team is over its limit at that second, and no flagged second or goal reaches a ranking at any strength.
4. Packing loses nothing: every answer is the one that I'd get by going through the shift sheets second by second.
5. No second or goal is counted twice, even if a sheet lists a shift or a goal twice.
6. A game that's refused changes nothing.
7. A group's seconds and goals at the three strengths add up exactly to its answer with no strength named. So do their flagged parts, and its ranking rows when there's no minimum.
8. A goal at the second a penalty starts or ends has the strength that held just before.
9. No row of a ranking has a player who was left out, and no two rows have the same team and players.
10. Each row has all the seconds and goals that count for its players, and none twice.
11. Using the package never stops a program from being proved and released, whichever calls it makes, and its claims can build on the package's.

## Other rules
The owner has settled these nine:
- The league's limit is six for one team, unless it chooses another: five runners and a goalie, or six runners with the goalie pulled. At each second a team's limit is that less the number that it's short, and never below zero.
- A flagged stretch and its goals are left out of both teams' rankings.
- A flagged stretch counts in a group's shared seconds, and the answer says how much was flagged.
- At the second of a change, the outgoing player is on the floor. Nobody is at second 0.
- The better lineup has more goals for less goals against, for each second played.
- A team may play itself. Each goal then counts for one of its lineups and against another, and each side has its own strength.
- A goal that nobody was on for is accepted, and counts for nobody.
- A shift counts as it's written, even during its player's own penalty or long after everyone else has left. Neither is flagged, and a game that's added twice is two games.
- A League keeps no running totals for lineups. Every answer is worked out from the bit string, links and gaps.

Penalties:
- A penalty is recorded as it was served, and is never ended or delayed by the package. It covers the second at which it ends, and not the one at which it starts.
- One player's overlapping penalties count as one, and a penalty of no seconds is dropped.
- A penalty changes no shift, and its player needn't have any.
- A team is short by the number of its players who are serving one, but never by more than two. It's at even strength if both teams are equally short, on the power play if it's less short, and short-handed if it's more so. A game with no penalties is all at even strength.
- A scope's strength is seen from the counted players' own side. It narrows shared time, partners, both rankings, their flagged parts and a ranking's minimum, but not the list of flagged stretches.
- Flagged stretches that touch are one, even if the strength or the team that's over its limit changes. It names each team that was over at any of its seconds.

Leaving players out of a ranking:
- Either ranking may be given any players to leave out, for that question alone and in any scope. They're left out for every team, in every game. The order of the names makes no difference, nor does naming someone twice, or someone who never played.
- Lineups that differ only in those players are one row, with their seconds and goals added up. The minimum and the order go by that row. A lineup with nobody else in it has no row.
- A group's size counts only the other players. A group with none of those named has the same row as if nobody were.
- A player who's left out still counts toward their team's limit, and their penalties still make it short. So no flag or strength changes.

The rest:
- A group is made of teammates. Players share nothing in a game in which they're opponents.
- Shifts of one player that overlap are joined into one, and a shift of no seconds is dropped.
- A game is refused if a shift or a penalty ends before it starts, a goal is at second 0, one sheet has two goals at the same second, or a player is on both sheets, whether for shifts or penalties, even those of no seconds.
- A refusal only names a repeated goal if the game has no other mistake that's refused. It names the home sheet's earliest, or else the away sheet's.
- A goal scored while none of a team's players is recorded counts for none of them.
- A player with no shifts has shared nothing, and `together` refuses a group of no players.
- A lineup is whoever one team had recorded, goalie included, less any who are left out, so a short-handed one has its own row. The same players on another team are another row. An empty floor isn't a lineup.
- Players with no unflagged second in the scope have no row in a ranking, even if `min_seconds` is 0. With no strength named, a lineup has one row for all three.
- `Tally.outranks` puts a group that never played below any that did, even one that was outscored.
- Rows with the same rate go by most seconds, then by team id, and then by their players' ids.
