# Reviews

## 2027-01-08, at 2a8b066
One minor bug, in the choice of roles. I found no wrong team, time, reason or region.

### Bug: a team goes without its tank, and gains nothing by it
```text
teams 2
roles tank healer damage
regions eu
role tank >= 1, 0 after 30s
role damage >= 3, 0 after 1m
```
The group is two parties of five. In each, two players accept tank or damage, and three accept only healer. Everyone has skill 1000 and a ping of 10, and queued at 0. It's now 1m, which is the time that they're rightly told to wait for.

- **The right answer:** each team has one tank, one damage and three healers. NOTES.md says that a team's roles "need as little loosening as they can", and that "where that leaves a choice, they're spread evenly, starting with those listed first". With or without a tank, the team needs 1m and misses the starting minimums by two players. But with one, the tank rule needn't loosen at all, the roles are more even, and tank is listed first.
- **What the program did:** each team has no tank, two damage and three healers. With `1m` in place of `30s`, it gives the right answer.

No claim is broken, since "better balanced" counts these two lineups as equal.

### For the owner to decide
README.md or NOTES.md names each of these gaps, and I saw each one.
1. **A late group stays out of the preferred region, though every limit now allows it.** Take `prefer_region frankfurt = 20` and `ping <= 40, 60 after 30s`, with pings of 45 there and 30 in london. Proposed after an hour, the group gets london, where the ticket's words give frankfurt. So you rent a server that you needn't. This is the open question in NOTES.md.
2. **Two slips on one line lose a hard limit, with no error.** `roles damage hard ping <=150` lacks a line break and a space. It compiles as four roles, and players with a ping of 900 are ready at once. Should a name that holds `<`, `>` or `=` be refused?
3. **A preference can cost one player far more than its margin.** With a margin of 0, and pings of (150, 5) and (150, 150), preferring the first region takes one player from 5 to 150. The ticket asks for this.
4. **Without a size rule, a match can be one against three,** even after an hour, when two against two is allowed. README.md has the example and the line that prevents it.
5. **Too little stack gives an obscure error, or a crash.** A thread with 64 or 128 KB threw `Depth at src/split.stet:571`, and one with 32 KB killed the process. README.md asks for 1.1 MB, but a lobby that runs on fibers may have far less.

### What I tried
All of it was from C++, through hosts/cpp/fair_match.hpp.
- 200,000 random rule texts and groups, against a new brute-force model. They had up to ten players, ten teams and four roles, with parties, bonuses, preferences, shuffled lines, many ties and extreme skills. It agreed on every refusal, reason, time to the microsecond, balance, team number and region. It judged the even spread of roles only for teams that can meet the starting role rules.
- Odd text: 35 spellings of a wait, keywords as names, rules in comments, a file given twice, NUL, stray byte order marks, bad UTF-8 and numbers past their ranges. Also times at and past both ends of the clock.
- Hosts: a global `Rules`, `fork`, fibers, 1,000 threads, rules made on one thread and freed on another, rules replaced under eight busy threads, and 300,000 rounds of reloads and errors. No answer changed, and memory didn't grow with the rounds.
- Size: 100,000 regions, steps or limits compile in under 0.4 s. A group then takes under 10 ms, except for 0.85 s under 100,000 `team_skill_gap` lines. A search for slow groups under 64 roles reached 19 ms, against README.md's 12 ms, on a machine that takes about twice README.md's averages.
- README.md's first example, linked with the library from `stet build`, and test/hosts.sh.
