# Notes

## Open questions about the spec
- **How many players are too many?** More than six for one team: five runners and a goalie, or six runners with the goalie pulled. A league can choose another number. Penalties aren't in the input, so six players on a penalty kill aren't flagged.
- **Whose lineups does a flagged stretch leave out?** Both teams', since the spec leaves out the stretch and not the lineup. Its goals are left out with its seconds.
- **Does a flagged stretch count in a group's shared seconds?** Yes, since the spec only leaves it out of rankings. The answer also says how much of it was flagged.
- **Who is on the floor at the second of a change?** The outgoing player, so that the answer names the players that a goal at that second belongs to. Nobody is on the floor at second 0.
- **What makes a lineup better?** Goals for less goals against, for each second played.
- **May a team play itself?** Yes, as in a scrimmage, so each goal counts for one of its lineups and against another. If that only ever means a mistyped team id, the game should be refused, since the visitors are ranked as the home team's.
- **Should a goal that nobody was on for be refused?** It isn't, since sheets may be incomplete. So a mistyped time, such as 600 in a game of 60 seconds, silently counts for nobody. It could be refused, as a goal at second 0 is.
- **May a League keep running totals for each lineup?** I took "overlaps never need listing" to mean no, so every answer is worked out from the bit string, links and gaps. Totals for each team's season would make groups, partners and rankings faster, but they'd be a list of overlaps.

## Rules that must always hold
1. A player who leaves at the second another enters never counts as playing with them.
2. A goal at the second of a change belongs to the outgoing player, and never to the incoming one.
3. Every stretch with too many players is flagged, no other is, and none of its seconds or goals reach a ranking.
4. Packing loses nothing: every answer is the one that I'd get by going through the shift sheets second by second.
5. No second or goal is counted twice, even if a shift was written down twice.
6. A game that's refused changes nothing.

## Other rules
- A group is made of teammates. Players share nothing in a game in which they're opponents.
- Shifts of one player that overlap are joined into one, and a shift of no seconds is dropped.
- A game is refused if a shift ends before it starts, a goal is at second 0, or a player has shifts for both teams, even shifts of no seconds.
- A goal scored while none of a team's players is recorded counts for none of them.
- A player with no shifts has shared nothing, and `together` refuses a group of no players.
- A lineup is whoever one team had recorded, goalie included, so a short-handed one has its own row. The same players on another team are another row. An empty floor isn't a lineup.
- Players with no unflagged second have no row in a ranking, even if `min_seconds` is 0.
- `Tally.outranks` puts a group that never played below any that did, even one that was outscored.
- Rows with the same rate go by most seconds, then by team id, and then by their players' ids.
