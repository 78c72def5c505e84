# Notes

## Rules that must always hold
1. A player who leaves at the second another enters never counts as playing with them.
2. A goal goes by what held just before its second. So one at a change belongs to the outgoing player and never to the incoming one, and one at the start or end of a penalty has the earlier strength.
3. A second is flagged exactly when a team is over its limit at that second, and no flagged second or goal reaches a ranking at any strength.
4. Every answer, and every row of a ranking, is what going through the sheets second by second would give. No second or goal is lost, and none is counted twice, even if a sheet lists a shift or a goal twice.
5. A game that's refused changes nothing.
6. A group's seconds and goals at the three strengths add up exactly to its answer with no strength named. So do their flagged parts, and its ranking rows when there's no minimum.
7. No row of a ranking has a player who was left out, and no two rows have the same team and players.
8. Using the package never stops a program from being proved and released, whichever calls it makes, and its claims can build on the package's. The one exception is a program that says `must not panic`.

## Other rules
Games:
- A team may play itself. Each goal then counts for one of its lineups and against another, and each side has its own strength.
- A player who serves a penalty needn't have any shifts.
- A player is on both sheets even if their shift or penalty there is of no seconds.
- A refusal only names a repeated goal if the game has no other mistake that's refused. It names the home sheet's earliest, or else the away sheet's.

Answers:
- Nobody is on the floor at second 0.
- A group is made of teammates. Players share nothing in a game in which they're opponents, and a player with no shifts has shared nothing.
- Flagged stretches that touch are one, even if the strength or the team that's over its limit changes. It names each team that was over at any of its seconds.
- A short-handed lineup has its own row, and so do the same players on another team. With no strength named, a lineup has one row for all three.
- `Tally.outranks` puts a group that never played below any that did, even one that was outscored.
- A League keeps no running totals for lineups. Every answer is worked out from the bit string, links and gaps.
