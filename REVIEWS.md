# Reviews

## 2027-01-08, at 2a8b066
One minor bug, in the choice of roles. I found no wrong team, time, reason or region.

### Bug: a team goes without its tank, and gains nothing by it
```text
teams 2
roles tank healer damage
regions eu
role tank >= 1, 0 after 30s
role damage >= 3, 0 after 1m
```
The group is two parties of five. In each, two players accept tank or damage, and three accept only healer. Everyone has skill 1000 and a ping of 10, and queued at 0. It's now 1m, which is the time that they're rightly told to wait for.

- **The right answer:** each team has one tank, one damage and three healers. NOTES.md says that a team's roles "need as little loosening as they can", and that "where that leaves a choice, they're spread evenly, starting with those listed first". With or without a tank, the team needs 1m and misses the starting minimums by two players. But with one, the tank rule needn't loosen at all, the roles are more even, and tank is listed first.
- **What the program did:** each team has no tank, two damage and three healers. With `1m` in place of `30s`, it gives the right answer.

No claim is broken, since "better balanced" counts these two lineups as equal.

### For the owner to decide
README.md or NOTES.md names each of these gaps, and I saw each one.
1. **A late group stays out of the preferred region, though every limit now allows it.** Take `prefer_region frankfurt = 20` and `ping <= 40, 60 after 30s`, with pings of 45 there and 30 in london. Proposed after an hour, the group gets london, where the ticket's words give frankfurt. So you rent a server that you needn't. This is the open question in NOTES.md.
2. **Two slips on one line lose a hard limit, with no error.** `roles damage hard ping <=150` lacks a line break and a space. It compiles as four roles, and players with a ping of 900 are ready at once. Should a name that holds `<`, `>` or `=` be refused?
3. **A preference can cost one player far more than its margin.** With a margin of 0, and pings of (150, 5) and (150, 150), preferring the first region takes one player from 5 to 150. The ticket asks for this.
4. **Without a size rule, a match can be one against three,** even after an hour, when two against two is allowed. README.md has the example and the line that prevents it.
5. **Too little stack gives an obscure error, or a crash.** A thread with 64 or 128 KB threw `Depth at src/split.stet:571`, and one with 32 KB killed the process. README.md asks for 1.1 MB, but a lobby that runs on fibers may have far less.

### What I tried
All of it was from C++, through hosts/cpp/fair_match.hpp.
- 200,000 random rule texts and groups, against a new brute-force model. They had up to ten players, ten teams and four roles, with parties, bonuses, preferences, shuffled lines, many ties and extreme skills. It agreed on every refusal, reason, time to the microsecond, balance, team number and region. It judged the even spread of roles only for teams that can meet the starting role rules.
- Odd text: 35 spellings of a wait, keywords as names, rules in comments, a file given twice, NUL, stray byte order marks, bad UTF-8 and numbers past their ranges. Also times at and past both ends of the clock.
- Hosts: a global `Rules`, `fork`, fibers, 1,000 threads, rules made on one thread and freed on another, rules replaced under eight busy threads, and 300,000 rounds of reloads and errors. No answer changed, and memory didn't grow with the rounds.
- Size: 100,000 regions, steps or limits compile in under 0.4 s. A group then takes under 10 ms, except for 0.85 s under 100,000 `team_skill_gap` lines. A search for slow groups under 64 roles reached 19 ms, against README.md's 12 ms, on a machine that takes about twice README.md's averages.
- README.md's first example, linked with the library from `stet build`, and test/hosts.sh.

## 2027-01-08, a second review, at 87cf6cd
No new bug, but the one above is wider than its example. I found no wrong team, time, reason or region.

### The bug above also happens with maximums
```text
teams 1
roles tank healer
regions eu
role tank <= 1, any after 30s
role healer <= 1, any after 1m
```
Six lone players have skill 1000 and a ping of 10, and queued at 0. Two accept only healer, and four accept both roles. It's now 1m, which is the time that they're rightly told to wait for.

- **The right answer:** three tanks and three healers. Each rule has to loosen by the same step either way, and both lineups miss the starting maximums by four players. NOTES.md says that the roles are then spread evenly.
- **What the program did:** four tanks and two healers. With four more players who accept both, it gives eight tanks and two healers. With `1m` in place of `30s`, both groups are split evenly.

Of 147,000 random teams that needed a role rule to loosen, 1,446 got less even roles than they could have had with the same wait and the same total missed.

### For the owner to decide
I saw each of these, and SPEC.md, README.md and NOTES.md rule out none of them. The five above are still open.
1. **In C++20, `player.pings.emplace_back(900)` is a ping of 0.** Two such players are ready at once under `hard ping <= 150`, where `ping(900)` makes them impossible. It's the caller's slip, and C++17 refuses it, but C++20 gives no warning under `-Wall -Wextra -Wconversion`. Should it fail to compile, or mean 900?
2. **Running out of memory can kill the process.** If an allocation fails while a malformed group's message is made, it prints `fair_match: Memory` and aborts. The library's other failed allocations threw `std::bad_alloc`. README.md leaves memory out of the proofs.
3. **A `#` inside a name starts a comment.** `regions eu#1 eu#2` compiles with no error, as the one region `eu`.
4. **The header says that a group is "any range of Players",** but `rules.evaluate(queue | std::views::filter(…), now)` doesn't compile. Arrays, spans and the `take`, `reverse` and `values` views work.
5. **Calling `evaluate` on a `Rules` that was moved from crashes,** and doesn't throw.

### What I tried
All of it was through hosts/cpp/fair_match.hpp, with the library from `stet release`, which the first review didn't try.
- README.md's commands and first example, as written. The release passed, and the example prints what README.md says.
- 167,000 damaged copies of README.md's sample rules: cut at every character, with a character added, lost, changed or swapped, or with any two lines joined. A reader written for this review agreed on every refusal and its line, except that the library also refuses a tab inside a wait. The 55,000 that compile gave the same answers, on six groups each, as a plain rewriting of them did under `stet build`'s library.
- The roles of 359,000 random teams of two to six, against every possible choice. None needed a longer wait, or missed the starting rules by more, than it had to.
- hosts/cpp/tests.cpp as C++17, 20 and 23, static, with link-time optimization, hardened, and under valgrind and the address, undefined-behavior and thread sanitizers. All passed.
- Hosts: a plugin loaded and unloaded 2,000 times, no free file descriptors, a signal every 50 µs, changed floating-point modes, and calls while a thread or the process exits. No answer changed.
- Failing each allocation in turn. Besides the abort above, one crashed inside glibc's own `pthread_getattr_np`, on a new thread's first call.
- Speed under README.md's sample rules: a search for slow groups reached 0.36 ms, and four threads judged four times as many groups as one.
