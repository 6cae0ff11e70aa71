# Notes

## Rules that must always hold
1. **Friends stay together.** Friends who queued together are on one team.
2. **I play a role that I chose.** Each player gets exactly one role, which they accepted.
3. **No match breaks a limit.** A match meets every limit as it stands at that time, in a region that everyone can reach. A hard limit never loosens, however long anyone has waited.
4. **Waiting never costs us a match.** A group that's acceptable now stays acceptable, if nothing else changes.
5. **The time we're told is the real one.** The group qualifies at that time and no sooner, and it's called impossible only if no wait would do.
6. **The teams are fair.** Of the lineups that need the least loosening, we get the best balanced: by team sizes, then roles, then party gap, and then mean skills.
7. **Our team's roles are spread as evenly as they can be** without a longer wait, or missing the starting role rules by more.
8. **The reason that we're given is real.** No lineup can ever meet the rules up to and including that measure, and no earlier measure already rules us out. The order of the limits' lines never changes it.
9. **A party's bonus counts once.** It counts exactly once for each of its players in their team's mean skill, and nowhere else.
10. **A preferred region changes only where we play, and costs no more than its margin.** It never changes our teams, roles, time or reason, never adds more than its margin to our worst ping, and never sends us to any region but the preferred one.
11. **A limit that runs into a line of names is refused,** however its operator is spaced.
12. **The ping that I give is the ping that's judged.**

## Other rules
- Mean skills are compared exactly, so a gap of 50.5 breaks a limit of 50. A team with an extra player gets no handicap.
- Teams are numbered in the order of their first players, and the same input always gives the same lineup.
- If `now` is before the time that the group's wait counts from, a group that could play is told to wait.
- Rules are refused if a role's minimum starts above its maximum. A maximum above ten counts as no maximum.
- A step's wait is refused if it's as long as the whole clock, which is about 36,500 years.
