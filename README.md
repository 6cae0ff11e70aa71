# Fair Match Rules
A library for a game's lobby server in C++. It compiles matchmaking rules that loosen as people wait. For a group of up to ten players, it returns balanced teams, roles and a server region, or the earliest time that the group will qualify, or a reason if it never will. Queues, clocks and servers stay with you.

```cpp
#include <iostream>
#include "fair_match.hpp"

using namespace fair_match;
using namespace std::chrono_literals;

int main() {
  const Rules rules(R"(
    teams 2
    roles duelist
    regions frankfurt virginia
    hard team_size = 1
    team_skill_gap <= 100, 300 after 30s
    hard ping <= 150
  )");

  const auto duelist = rules.role_bit("duelist");
  const std::vector<Player> group = {
      // party, skill, queued_at, roles, pings
      {std::nullopt, 1500, 0s, duelist, {ping(20), ping(95)}},
      {std::nullopt, 1700, 5s, duelist, {no_route, ping(40)}},
  };

  for (Time now : {10s, 35s}) {
    Verdict verdict = rules.evaluate(group, now);
    if (auto* match = std::get_if<Ready>(&verdict)) {
      // match->seats has each player's team and role.
      std::cout << "play in " << rules.regions()[match->region] << "\n";
    } else if (auto* wait = std::get_if<WaitUntil>(&verdict)) {
      std::cout << "wait until " << wait->time / 1s << "s\n";
    } else {
      std::cout << "try another group\n";
    }
  }
}
```
Save that as duel.cpp in this folder. It prints `wait until 35s`, and then `play in virginia`.
```sh
stet release --lib c fair_match.stet -o dist
(cd dist && cc -O2 -c fair_match_rt.c fair_match_try.c)
c++ -std=c++17 -O2 -Idist -Ihosts/cpp duel.cpp dist/*.o dist/libfair_match.a -pthread -o dist/duel
dist/duel
```
Bad rules or a malformed group throw `fair_match::Error`. Threads can share one `Rules`. Leave each call 1.1 MB of stack, as the default thread size on Linux does. hosts/cpp/ has the C++ header, a longer demo (lobby.cpp), tests and a benchmark, and test/hosts.sh builds and runs them.

## Writing rules
```text
teams 2                       # 1 to 10
roles tank healer damage      # 1 to 64, before any rule about a role
regions frankfurt virginia
wait shortest                 # Optional. `longest` counts from the first player to queue.

team_size >= 5, 4 after 3m                      # Players on each team.
hard team_size <= 5
hard team_size_gap <= 0                         # The largest team minus the smallest.
role healer >= 1, 0 after 1m30s                 # Healers on each team.
hard role tank = 1
skill_spread <= 400, 800 after 30s              # The best player minus the worst.
team_skill_gap <= 50, 150 after 45s             # The highest team mean minus the lowest.
ping <= 60, 100 after 20s, any after 2m         # Each player's delay, in milliseconds.
hard ping <= 150
```
- The text must be UTF-8, even in comments.
- Every rule has to hold, and what has no rule has no limit. `any` lifts that one rule.
- Each step of a schedule has to be later than the one before, and no stricter.
- A limit with no schedule never loosens. `hard` also makes it an error to give it one.
- Only `team_size` and `role` take `>=` and `=`. Put spaces around an operator.
- Each rule has its own line, which ends with LF or CR LF. Any other line break inside a line is an error.
- If a line runs into a `roles` or `regions` line, only two things are caught there: an operator, and `wait` followed by `shortest` or `longest`. Any other words are read as names.

Of the lineups that qualify earliest, you get the one with the most even team sizes, then the roles closest to the starting rules, and then the closest mean skills. The region is the one whose worst ping is lowest.

**Without a size rule, a match can be one against three.** A group keeps the lineup that qualified first, however long it has waited. Under only `team_skill_gap <= 50, 500 after 10s`, players of 1000, 1200, 1200 and 600 play one against three even after an hour. This line prevents it, as does a limit of 1 if you want to allow odd groups:
```text
hard team_size_gap <= 0
```

## Why a group is impossible
The measures are taken in this order: `ping`, `skill_spread`, `team_size`, `team_size_gap`, each role in the order of the `roles` line, and `team_skill_gap`. The reason is the first at which no lineup is left: none can ever meet all the rules on that measure and on those before it, together. So a group with no healer is told about the role, and not to look for closer skills.
- "Ever" means before the clock ends, about 18,000 years after zero.
- A group with no region in common fails at `ping`, and one with fewer parties than teams fails at `team_size`, even with no such rule.
- The order of the limits' lines makes no difference.

## What's proved
These hold for every group and all compiled rules. The claims are on `compile` and `evaluate` in fair_match.stet, and in laws.stet.
- Friends who queued together are on one team, and no team is empty.
- Each player gets one team, and exactly one role, which they accepted.
- Everyone can reach the region, and no other such region has a lower worst ping. Ties go to the lower total, and then to the first.
- A match meets every rule as it stands at that time.
- Each `hard` line of the text becomes a limit with the measure, operator and number that it gives. A match meets it, however long the wait.
- A group is ready exactly when some lineup meets the rules, whatever its teams, roles and region. So the time that it's told is the earliest there is, and it's only called impossible if no lineup would do after any wait.
- A group that's ready stays ready, with the same lineup.
- No lineup that qualifies as soon is better balanced, by team sizes, then roles, and then exact mean skills.
- An impossible group's reason is real. No lineup can ever meet the rules up to and including that measure, and no earlier measure already rules the group out.
- Putting the compiled limits in another order never changes the reason.
- Only a malformed group is refused.
- No index, sum or other run-time check fails in `compile` or `evaluate`. `evaluate` also always ends, and allocates nothing, though the C++ header around it does.

The proofs stop at the compiled rules, apart from `hard` lines, and at the library's edge. They don't cover running out of stack or memory.

To judge what they say, read src/judge.stet for what it means to meet a rule, src/balance.stet for "better balanced", and src/written.stet for what a `hard` line means. The lemmas are in src/proofs/, and `stet doc FILE --code` prints a file without its proofs.

## What's only tested
tests/model.tests compares over 7,000 random cases with a model that writes its own rule text and tries every lineup. It draws numbers up to the ends of their types, steps past the end of the clock, and up to 64 roles.
- Reading the rest of the text: the `teams`, `roles`, `regions` and `wait` lines, and rules without `hard`. Also that no rule is added which the text doesn't have, and that a limit or a `wait` line which runs into another line is refused.
- That `compile` accepts good rules, and refuses those that no group could meet.
- That reordering the limits' lines in the text gives the same reason, since the proof starts from the compiled limits.
- The order of the teams' numbers, how roles are spread where the rules leave a choice, and the wording of errors.
- The C++ header, sharing rules between threads, and that calls fit in 1.1 MB of stack.

Text that isn't UTF-8, and a time that's out of range, are checked on every call from C++, and throw an `Error` that says so.

## Speed
On one core, called from C++, a random group of ten that's ready or told to wait takes about 20 µs under five-a-side rules, and about 0.5 ms with four to six teams of any size and 64 roles. Those are averages. The slowest single groups that we found take about 0.15 ms under five-a-side rules, and 2 ms with 64 roles.

An impossible group needs up to seven more searches, to find its reason:

| Rules | A random impossible group | The slowest that we found |
|-|-|-|
| Five-a-side, with three to five roles | 0.04 to 0.16 ms | 0.4 ms |
| Five-a-side, with limits on 64 roles | 0.2 ms | 3 ms |
| Teams of any size, with limits on 64 roles | 0.2 to 0.8 ms | 12 ms |
