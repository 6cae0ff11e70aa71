# Notes

## Rules that must always hold
1. **Friends stay together.** Friends who queued together are on one team.
2. **I play a role that I chose.** Each player gets exactly one role, which they accepted.
3. **No match breaks a limit.** A match meets every limit as it stands at that time, in a region that everyone can reach. A hard limit never loosens, however long anyone has waited.
4. **Waiting never costs us a match.** A group that's acceptable now stays acceptable, if nothing else changes.
5. **The time we're told is the real one.** The group qualifies at that time and no sooner, and it's called impossible only if no wait would do.
6. **The teams are fair.** Of the lineups that need the least loosening, we get the best balanced: by team sizes, then roles, then party gap, and then mean skills.
7. **Our team's roles are spread as evenly as they can be** without a longer wait, or missing the starting role rules by more.
8. **The reason that we're given is real.** No lineup can ever meet the rules up to and including that measure, and no earlier measure already rules us out. The order of the limits' lines never changes it.
9. **A party's bonus counts once.** It counts exactly once for each of its players in their team's mean skill, and nowhere else.
10. **A preferred region changes only where we play, and costs no more than its margin.** It never changes our teams, roles, time or reason, never adds more than its margin to our worst ping, and never sends us to any region but the preferred one.
11. **A limit that runs into a line of names is refused,** however its operator is spaced.
12. **The ping that I give is the ping that's judged.**

## Other rules
- A group's wait is that of the last player to queue, unless the rules say `wait longest`.
- A group keeps the lineup that qualified first, even if the rules would now allow a better balanced one, or the preferred region.
- A party's size is the number of players in the group who have that party, so friends who aren't in the group don't count. Someone who queued alone is a party of one.
- The party gap is the highest minus the lowest of the sizes of each team's largest party.
- A party takes the `party_bonus` line with the largest size that it reaches, or none. A bonus never changes with waiting.
- A team's skill is the mean of its players' skills, each with their party's bonus. A team with an extra player gets no handicap.
- Every player in the group plays. Choosing the group is the caller's job.
- No team is empty. A group with fewer parties than teams is impossible, and the reason is `team_size` unless ping or skill spread comes first.
- Teams are numbered in the order of their first players, and the same input always gives the same lineup.
- "Closest to the starting rules" counts the players by which all the teams miss the starting role minimums and maximums. For the party gap, it's the amount over the strictest starting `party_gap` limit, hard or not.
- Mean skills are compared exactly, so a gap of 50.5 breaks a limit of 50.
- A group's nearest region is the one with the lowest worst ping, of those that everyone can reach. In a tie, the lower total wins, and then the one listed first.
- A match is in the preferred region if everyone can reach it, its worst ping is at most the margin above the nearest region's, and the `ping` limits allow it by the time that the group first qualifies. Otherwise it's in the nearest, even if the group is proposed after those limits have loosened further.
- A group with no region in common is impossible, and the reason is `ping`, even if there's no ping rule.
- An impossible group gets one reason, which is the first measure at which no lineup is left: `ping`, `skill_spread`, `team_size`, `team_size_gap`, each role in the order of the `roles` line, `party_gap`, and `team_skill_gap`.
- If `now` is before the time that the group's wait counts from, the group is told to wait.
- Times are microseconds within about 18,000 years of zero. Others are refused, and a step that falls past that range never comes.
- A group is malformed if it has no players or more than ten, or a player accepts no role, accepts an unknown one, or doesn't have one ping for each region.
- Rules are refused if a role's minimum starts above its maximum, or if no group could ever meet them. A maximum above ten counts as no maximum.
