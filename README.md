# Fair Match Rules
This is a library for a game's lobby server in C++. It compiles matchmaking rules that loosen as people wait. For a group of up to ten players, it returns balanced teams, roles and a server region, or the earliest time that the group will qualify, or a reason if it never will. Queues, clocks and servers stay with you.

## A first program
```cpp
#include <iostream>
#include "fair_match.hpp"

using namespace fair_match;
using namespace std::chrono_literals;

int main() {
  const Rules rules(R"(
    teams 2
    roles duelist
    regions frankfurt virginia
    hard team_size = 1
    team_skill_gap <= 100, 300 after 30s
    hard ping <= 150
  )");

  const auto duelist = rules.role_bit("duelist");
  const std::vector<Player> group = {
      // party, skill, queued_at, roles, pings
      {std::nullopt, 1500, 0s, duelist, {ping(20), ping(95)}},
      {std::nullopt, 1700, 5s, duelist, {no_route, ping(40)}},
  };

  for (Time now : {10s, 35s}) {
    Verdict verdict = rules.evaluate(group, now);
    if (auto* match = std::get_if<Ready>(&verdict)) {
      // match->seats has each player's team and role.
      std::cout << "play in " << rules.regions()[match->region] << "\n";
    } else if (auto* wait = std::get_if<WaitUntil>(&verdict)) {
      std::cout << "wait until " << wait->time / 1s << "s\n";
    } else {
      std::cout << "try another group\n";
    }
  }
}
```
Save that as duel.cpp in this folder. It prints `wait until 35s`, and then `play in virginia`.
```sh
stet release --lib c fair_match.stet -o dist
(cd dist && cc -O2 -c fair_match_rt.c fair_match_try.c)
c++ -std=c++17 -O2 -Idist -Ihosts/cpp duel.cpp dist/*.o dist/libfair_match.a -pthread -o dist/duel
dist/duel
```
The C++ header is hosts/cpp/fair_match.hpp, and lobby.cpp beside it is a longer example.

## Calling it from C++
- A group is any range of one to ten players, such as a vector or `queue | std::views::filter(…)`. All of them play, and the call leaves them unchanged.
- Each player has to accept at least one role and no unknown one, and to have one ping for each region.
- Write a ping as `ping(20)`, which takes a `uint32_t` of milliseconds, or as `no_route`. A bare number doesn't build, and a ping that's left unset is no route.
- Times are microseconds on any one clock, within about 18,000 years of its zero. A limit that would loosen after that never does.
- Bad rules, a malformed group or a time that's out of range throw `fair_match::Error`.
- Running out of memory throws `std::bad_alloc`, and you can carry on with the same rules. Judging a group then leaks nothing, though compiling rules may. If one of glibc's own allocations fails during a thread's first call, the process can crash.
- Threads can share one `Rules`. Leave each call 1.1 MB of stack, as the default thread size on Linux does. With less, a call may throw or crash.
- Calling a `Rules` that was moved from crashes. You can use it again once you've assigned it new rules.

## Writing rules
```text
teams 2                       # 1 to 10
roles tank healer damage      # 1 to 64, before any rule about a role
regions frankfurt virginia
prefer_region frankfurt = 20  # Optional, and after the regions.
party_bonus 2 = 20            # Optional.
wait shortest                 # Optional.

team_size >= 5, 4 after 3m                      # Players on each team.
hard team_size <= 5
hard team_size_gap <= 0                         # The largest team minus the smallest.
role healer >= 1, 0 after 1m30s                 # Healers on each team.
hard role tank = 1
skill_spread <= 400, 800 after 30s              # The best player minus the worst.
party_gap <= 1, 2 after 1m, any after 3m        # How far apart the teams' largest parties are.
team_skill_gap <= 50, 150 after 45s             # The highest team mean minus the lowest.
ping <= 60, 100 after 20s, any after 2m         # Each player's delay, in milliseconds.
hard ping <= 150
```

### Limits
- Every limit has to hold, and a measure that has none is free. `any` lifts that one limit.
- Only `team_size` and `role` take `>=` and `=` as well as `<=`.
- Each step of a schedule has to be later than the one before, and no stricter.
- A limit with no schedule never loosens. `hard` also makes it an error to give it one.
- A group's wait counts from the last of its players to queue, or with `wait longest`, from the first.

### Parties
Friends who queue together tend to beat strangers of equal skill. You can answer that with a limit, a bonus or both. A party's size is the number of players in the group who have that party, and someone who queued alone is a party of one.

For the **party gap**, take the size of each team's largest party, and subtract the lowest of these from the highest. These groups play five a side, under `party_gap <= 1, 2 after 1m, any after 3m`:

| The group | Its gap | It plays after | With `hard party_gap <= 3` too |
|-|-|-|-|
| A party of three, a pair and five lone players | 1 | No wait | No wait |
| Parties of five, three and two | 2 | 1m | 1m |
| A party of five and five lone players | 4 | 3m | Never |

A **bonus** is added to the skill of each player in a party. It counts in their team's mean skill, but not in `skill_spread`. A party takes the line with the largest size that it reaches, whatever the lines' order, and gets no bonus if it reaches none.
```text
hard team_size = 4
party_bonus 2 = 20
party_bonus 4 = 60
team_skill_gap <= 50, 100 after 30s
```
If everyone's skill is 1000, a party of four against four lone players has means of 1060 and 1000, and waits 30s. Against two pairs the means are 1060 and 1020, and it plays at once.

Each size from 2 to 10 can have one line. A bonus is from 0 to 1,000,000, and a larger party may have a smaller one.

### A preferred region
If your servers are cheapest in one region, name it in a `prefer_region` line, with a margin of 0 to 1000 whole milliseconds. There can be only one such line. Neither a margin nor a bonus is a limit, so they take only `=`, and no `hard`, `any` or schedule.

### Lines and names
- The text must be UTF-8, even in comments. A `#` starts a comment wherever it stands.
- Each rule has its own line, which ends with LF or CR LF. Any other line break inside a line is an error.
- Put spaces around an operator, and between names. A name can't hold `<`, `>`, `=` or a comma.
- If another line runs into a `roles` or `regions` line, it's caught only by one of those four characters, or by `wait` followed by `shortest` or `longest`. Any other words are read as names.

## How a group is judged
A lineup is a choice of teams, roles and region, in which friends are together, no team is empty, everyone has a role that they accepted, and everyone can reach the region. A group gets a lineup that qualifies as early as any can, and keeps it however long it then waits.

### Its teams
Of the lineups that qualify first, the group gets the best balanced. That's decided by these, in order:
1. The smallest gap between the teams' sizes.
2. The fewest players, in total, by which the teams miss the starting role minimums and maximums.
3. The least by which the party gap exceeds the strictest starting `party_gap` limit, hard or not. All gaps within that limit are equally good, and with no limit so is every gap.
4. The closest mean skills.

**Without a size rule, a match can be one against three.** Under only `team_skill_gap <= 50, 500 after 10s`, that's how players of 1000, 1200, 1200 and 600 qualify first, so it's how they play even after an hour. To prevent it, add `hard team_size_gap <= 0`, or `<= 1` to allow odd groups.

### Its roles
Once the teams are settled, each one's roles are chosen by these, in order:
1. The shortest wait at which that team meets all the role rules, even if the group waits longer for something else.
2. The fewest players, in total, by which it misses the starting minimums and maximums.
3. The most even spread: the fewest players in its fullest role, then in its next fullest, and so on.
4. The most players in the role listed first, then in the second, and so on.

```text
roles tank healer
role tank <= 1, any after 30s
role healer <= 1, any after 1m
```
| The team | It plays after | Tanks | Healers |
|-|-|-|-|
| Six who accept both | 30s | 5 | 1 |
| Eight who accept both, and two healers | 1m | 5 | 5 |
| Five who accept both, and two healers | 1m | 4 | 3 |

### Its region
A group's nearest region is the one with the lowest worst ping, of those that everyone can reach. A tie goes to the lower total ping, and then to the region listed first. The group plays there, unless you prefer a region and all of these hold:
- Everyone can reach the preferred region.
- Its worst ping is no more than the margin above the nearest region's. So a margin of 20 allows 50 against 30, and a margin of 0 wins a tie. Only the two worst pings are compared, so one player's own ping may rise by more than the margin.
- The `ping` limits allow it by the time that the group first qualifies. Under `ping <= 40, 60 after 30s`, that group with worst pings of 50 and 30 plays in its nearest region, even if you propose it after an hour. If another rule makes it wait 30s anyway, it plays in the preferred one.

### Why it's impossible
The measures are taken in this order: `ping`, `skill_spread`, `team_size`, `team_size_gap`, each role in the order of the `roles` line, `party_gap`, and `team_skill_gap`. The reason is the first at which no lineup is left: none can ever meet all the limits on that measure and on those before it, together. So a group with no healer is told about the role, and not to look for closer skills.

A group with no region in common fails at `ping`, and one with fewer parties than teams fails at `team_size`, even with no such limit. Any other measure is only a reason if you've limited it.

## What's proved
These hold for every group and all rules that compile. The proofs don't cover the C++ header, or running out of stack or memory.

**Reading your text**
- Each `hard` line becomes a limit with the measure, operator and number that it gives. A match meets it, however long the wait.
- Each `party_bonus` line is kept with its size and its bonus, and a `prefer_region` line with its region and its margin.
- No limit is lost in a `roles` or `regions` line: rules that compile have no `<`, `>` or `=` there, outside a comment.

Reading any other line is only tested. So from here on, "the rules" are what `compile` made of your text.

**A match**
- It meets every limit as it stands at that time.
- Friends who queued together are on one team, and no team is empty.
- Each player gets one team, and exactly one role, which they accepted.
- No lineup that qualifies as soon is better balanced. One that qualifies later may be, even if the group has already waited that long.
- No other roles that a team's players accept do better by the four tests under "Its roles".
- Everyone can reach its region, which is exactly the one described under "Its region". So a preference never adds more than its margin to the worst ping.

**Waiting**
- A group is ready exactly when some lineup meets the rules. So the time that it's told is the earliest there is, and it's only called impossible if no lineup would do after any wait.
- A group that's ready stays ready, with the same lineup, if you pass the same players in the same order.
- An impossible group's reason is the first measure at which no lineup is left, whatever order the limits are in.

**Bonuses and preferences**
- In a team's mean skill, each player gets their party's bonus once. It's the bonus of the largest size that the party reaches.
- If a group is impossible for any reason but `team_skill_gap`, no bonus changes that.
- With no `team_skill_gap` limit, a bonus never changes when a group is ready.
- Rules that differ only in having a preferred region give the same teams, roles, times and reasons.

**Calls**
- `evaluate` refuses every malformed group, and no other, as long as the times are in range.
- No index, sum or other run-time check fails in `compile` or `evaluate`.
- `evaluate` always ends. It allocates nothing, though the C++ header around it does.

The claims are in fair_match.stet and laws.stet, and `stet prove` checks them. To judge what they say, start from their terms in src/terms.stet. Then src/judge.stet says what it is to meet a limit, src/balance.stet defines better teams and roles, src/region.stet the right region, and src/written.stet what a line of text means. A party's size is in src/group.stet, and its bonus in src/bonus.stet. The lemmas are in src/proofs/, and `stet doc FILE --code` prints a file without its proofs.

## What's only tested
These are tested, and not proved:
- The `teams`, `roles`, `regions` and `wait` lines are read correctly, and so are limits without `hard`, whether or not they have a schedule. No limit, bonus or preference is added that the text doesn't have.
- Good rules are accepted, and bad ones are refused, including rules that no group could meet and the other ways for lines to run together.
- Reordering the limits' lines in the text gives the same reason. The proof starts from the compiled limits.
- The teams are numbered in a fixed order, and errors have the right words.
- The header does what "Calling it from C++" promises, including on threads, stack and memory. It builds as C++17 and as C++20.

That the text is UTF-8, and that times are in range, is checked on every call.

`stet test --scripts` runs all the tests, including those in C++. Among them, tests/comparison.tests compares over 9,000 random cases with a slow model that writes its own rule text and tries every lineup. The cases have every kind of rule, up to 64 roles, numbers up to the ends of their types, and steps past the end of the clock.

## Speed
These are the times to judge a group of ten, on one core, called from C++. hosts/cpp/bench.cpp measures averages on your own machine, and `sh test/hosts.sh` runs it. An impossible group is slower, since it takes up to seven more searches to find its reason.

| Rules | The group | Average | Slowest found |
|-|-|-|-|
| Five a side | Is ready or waits | 20 µs | 0.15 ms |
| Five a side, with three to five roles | Is impossible | 40 to 160 µs | 0.4 ms |
| Five a side, with a party gap and bonuses | Is ready or waits | 10 to 30 µs | Up to 0.25 ms |
| Five a side, with a party gap and bonuses | Is impossible | 20 to 60 µs | Up to 0.25 ms |
| Five a side, with limits on 64 roles | Is impossible | 0.2 ms | 3 ms |
| Four to six teams of any size, with 64 roles | Is ready or waits | 0.5 ms | 2 ms |
| Teams of any size, with limits on 64 roles | Is impossible | 0.2 to 0.8 ms | 12 ms |
| Four such teams, with a party gap and bonuses | Is impossible | 1 ms | Not measured |

Compiled rules keep a table for each different wait at which a role rule loosens. That's about 1 KB each with three roles. At the very most, with 64 roles that each loosen at eleven times of their own, the tables take 16 MB, and the rules take about 10 ms to compile.
