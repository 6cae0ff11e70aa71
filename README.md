# Fair Match Rules
A library for a game's lobby server in C++. It compiles matchmaking rules that loosen as people wait. For a group of up to ten players, it returns balanced teams, roles and a server region, or the earliest time that the group will qualify, or a reason if it never will. Queues, clocks and servers stay with you.

```cpp
#include <iostream>
#include "fair_match.hpp"

using namespace fair_match;
using namespace std::chrono_literals;

int main() {
  const Rules rules(R"(
    teams 2
    roles duelist
    regions frankfurt virginia
    hard team_size = 1
    team_skill_gap <= 100, 300 after 30s
    hard ping <= 150
  )");

  const auto duelist = rules.role_bit("duelist");
  const std::vector<Player> group = {
      // party, skill, queued_at, roles, pings
      {std::nullopt, 1500, 0s, duelist, {ping(20), ping(95)}},
      {std::nullopt, 1700, 5s, duelist, {no_route, ping(40)}},
  };

  for (Time now : {10s, 35s}) {
    Verdict verdict = rules.evaluate(group, now);
    if (auto* match = std::get_if<Ready>(&verdict)) {
      // match->seats has each player's team and role.
      std::cout << "play in " << rules.regions()[match->region] << "\n";
    } else if (auto* wait = std::get_if<WaitUntil>(&verdict)) {
      std::cout << "wait until " << wait->time / 1s << "s\n";
    } else {
      std::cout << "try another group\n";
    }
  }
}
```
Save that as duel.cpp in this folder. It prints `wait until 35s`, and then `play in virginia`.
```sh
stet release --lib c fair_match.stet -o dist
(cd dist && cc -O2 -c fair_match_rt.c fair_match_try.c)
c++ -std=c++17 -O2 -Idist -Ihosts/cpp duel.cpp dist/*.o dist/libfair_match.a -pthread -o dist/duel
dist/duel
```
A group is any range of players, such as a vector or `queue | std::views::filter(…)`, and your players are left unchanged. Write a ping as `ping(20)`, which takes a `uint32_t` of milliseconds, or as `no_route`. A bare number doesn't build, and a ping that's left unset is no route.

Bad rules or a malformed group throw `fair_match::Error`. Running out of memory throws `std::bad_alloc`, and you can carry on with the same rules. Threads can share one `Rules`. Leave each call 1.1 MB of stack, as the default thread size on Linux does. hosts/cpp/ has the C++ header, a longer demo (lobby.cpp), tests and a benchmark, and test/hosts.sh builds and runs them.

## Writing rules
```text
teams 2                       # 1 to 10
roles tank healer damage      # 1 to 64, before any rule about a role
regions frankfurt virginia
prefer_region frankfurt = 20  # Optional. See "Preferring a region".
wait shortest                 # Optional. `longest` counts from the first player to queue.

team_size >= 5, 4 after 3m                      # Players on each team.
hard team_size <= 5
hard team_size_gap <= 0                         # The largest team minus the smallest.
role healer >= 1, 0 after 1m30s                 # Healers on each team.
hard role tank = 1
skill_spread <= 400, 800 after 30s              # The best player minus the worst.
party_gap <= 1, 2 after 1m, any after 3m        # See "Friends against strangers".
party_bonus 2 = 20
team_skill_gap <= 50, 150 after 45s             # The highest team mean minus the lowest.
ping <= 60, 100 after 20s, any after 2m         # Each player's delay, in milliseconds.
hard ping <= 150
```
- The text must be UTF-8, even in comments.
- Every rule has to hold, and what has no rule has no limit. `any` lifts that one rule.
- Each step of a schedule has to be later than the one before, and no stricter.
- A limit with no schedule never loosens. `hard` also makes it an error to give it one.
- Of the limits, only `team_size` and `role` take `>=` and `=`. Put spaces around an operator.
- Each rule has its own line, which ends with LF or CR LF. Any other line break inside a line is an error.
- A role's or a region's name can't hold `<`, `>`, `=` or a comma. A space ends it, and so does `#`, which starts a comment wherever it stands.
- If a line runs into a `roles` or `regions` line, only two things are caught there: those four characters, however they're spaced, and `wait` followed by `shortest` or `longest`. Any other words are read as names.

Of the lineups that qualify earliest, you get the one with the most even team sizes, then the roles closest to the starting rules, then the party gap closest to them, and then the closest mean skills. The region is the one whose worst ping is lowest, unless you prefer another.

**Without a size rule, a match can be one against three.** A group keeps the lineup that qualified first, however long it has waited. Under only `team_skill_gap <= 50, 500 after 10s`, players of 1000, 1200, 1200 and 600 play one against three even after an hour. This line prevents it, as does a limit of 1 if you want to allow odd groups:
```text
hard team_size_gap <= 0
```

## A team's roles
Once the teams are settled, each one's roles are chosen by these, in order:
1. The shortest wait at which that team meets all the role rules, even if the group waits longer for something else.
2. The fewest players, in total, by which it misses the starting minimums and maximums.
3. The most even spread: the fewest players in its fullest role, then in its next fullest, and so on.
4. The most players in the role listed first, then in the second, and so on.

Nothing else counts, such as which rule loosened sooner within that wait.
```text
roles tank healer
role tank <= 1, any after 30s
role healer <= 1, any after 1m
```
| The team | It plays after | Tanks | Healers |
|-|-|-|-|
| Six who accept both | 30s | 5 | 1 |
| Eight who accept both, and two healers | 1m | 5 | 5 |
| Five who accept both, and two healers | 1m | 4 | 3 |

## Friends against strangers
Friends who queue together tend to beat strangers of equal skill. There's a limit and a handicap for that, which work alone or together. A party's size is the number of players in the group who have that party, and someone who queued alone is a party of one.

**The limit.** Take the size of each team's largest party. The party gap is the highest of these minus the lowest, so it's 0 with one team.
```text
hard team_size = 5
party_gap <= 1, 2 after 1m, any after 3m
```
| The group | Its gap | It plays after | With `hard party_gap <= 3` too |
|-|-|-|-|
| A party of three, a pair and five lone players | 1 | No wait | No wait |
| Parties of five, three and two | 2 | 1m | 1m |
| A party of five and five lone players | 4 | 3m | Never, for `party_gap` |

When several lineups qualify together, "closest" is the amount by which the gap exceeds the strictest starting `party_gap` limit. All gaps within that limit are equally good, and with no limit so is every gap.

**The handicap.** With these lines, each player in a party of two or three counts 20 higher, and each in a party of four or more counts 60 higher:
```text
hard team_size = 4
party_bonus 2 = 20
party_bonus 4 = 60
team_skill_gap <= 50, 100 after 30s
```
If everyone's skill is 1000, a party of four against four lone players has means of 1060 and 1000, and waits 30s. Against two pairs the means are 1060 and 1020, and it plays at once.
- A party takes the line with the largest size that it reaches, whatever the lines' order. Bonuses don't add up, and a party that reaches no line gets none.
- The bonus counts wherever a team's mean skill does: in `team_skill_gap` and in choosing the closest means. It doesn't count in `skill_spread`.
- The size is from 2 to 10, and each size can have one line. The bonus is from 0 to 1,000,000, and a larger party may have a smaller one.
- A bonus isn't a limit, so it takes only `=`, and no `hard`, `any` or schedule.

## Preferring a region
If your servers are cheapest in one region, name it, with a margin in milliseconds:
```text
regions frankfurt london virginia
prefer_region frankfurt = 20
```
Take the region that a group would get without that line. It plays in the preferred region instead if everyone can reach it, and its worst ping there is no more than the margin higher.

| The worst ping in frankfurt | In london | The group plays in |
|-|-|-|
| 50 | 30 | frankfurt |
| 51 | 30 | london |
| Someone has no route | 30 | london |

- Only the two worst pings are compared. So one player's own ping may rise by more than the margin, and with a margin of 0 the preferred region wins a tie.
- A preference never changes a group's teams, roles, time or reason.
- There can be one such line, anywhere after the `regions` line. The margin is a whole number from 0 to 1000. It takes only `=`, and no `hard`, `any` or schedule.

**The `ping` limits come first.** They have to allow the preferred region by the time that the group first qualifies. Under `ping <= 40, 60 after 30s`, the first group above plays at once in london. It still gets london if you propose it after an hour, since a group keeps the lineup that qualified first. If another rule makes it wait 30s anyway, it plays in frankfurt.

## Why a group is impossible
The measures are taken in this order: `ping`, `skill_spread`, `team_size`, `team_size_gap`, each role in the order of the `roles` line, `party_gap`, and `team_skill_gap`. The reason is the first at which no lineup is left: none can ever meet all the rules on that measure and on those before it, together. So a group with no healer is told about the role, and not to look for closer skills.
- "Ever" means before the clock ends, about 18,000 years after zero.
- A group with no region in common fails at `ping`, and one with fewer parties than teams fails at `team_size`, even with no such rule.
- The order of the limits' lines makes no difference.
- Only rules with a `party_gap` line give that reason. A C++ `switch` that lists every `Measure` needs a case for it to stay quiet under `-Wswitch`.

## What's proved
These hold for every group and all compiled rules. A lineup is a choice of teams, roles and region.

**Reading your text.** Only these three kinds of line are proved to be read correctly:
- Each `hard` line becomes a limit with the measure, operator and number that it gives. A match meets it, however long the wait.
- Each `party_bonus` line is kept, with its size and its bonus.
- A `prefer_region` line is kept, with its region and its margin.

No limit is lost in a `roles` or `regions` line: rules that compile have no `<`, `>` or `=` there, outside a comment.

Reading any other line is only tested, even if it's a limit with no schedule. So from here on, "the rules" are what `compile` made of your text.

**A match**
- It meets every rule as it stands at that time.
- Friends who queued together are on one team, and no team is empty.
- Each player gets one team, and exactly one role, which they accepted.
- The teams' largest parties differ in size by no more than the `party_gap` limits allow at that time, and never by more than a `hard` line says.
- No lineup that qualifies as soon is better balanced, by team sizes, then roles, then party gap, and then exact mean skills. One that qualifies later may be, even if the group has already waited that long.
- That balance judges roles only by the total number of players by which the teams miss the starting role limits.

**A team's roles**
- No other roles that its players accept would meet the role rules sooner, or miss the starting role limits by fewer players.
- Of those that do as well on both counts, none is spread more evenly. If one is just as even, it has no more players in the role listed first, or in the first two together, and so on.

**Waiting**
- A group is ready exactly when some lineup meets the rules. So the time that it's told is the earliest there is, and it's only called impossible if no lineup would do after any wait.
- A group that's ready stays ready, with the same lineup, if you pass the same players in the same order.
- An impossible group's reason is real. No lineup can ever meet the rules up to and including that measure, and no earlier measure already rules the group out.
- Putting the rules' limits in another order never changes the reason.

**Bonuses**
- In a team's mean skill, each player gets their party's bonus once. It's the bonus of the largest size that the party reaches.
- If a group is impossible for any reason but `team_skill_gap`, no bonus changes that.
- With no `team_skill_gap` limit, a bonus never changes when a group is ready.

**The region**
- Everyone can reach it. With no preference, no other region that they can all reach has a lower worst ping. Ties go to the lower total ping, and then to the first listed.
- The preferred region replaces that one exactly when everyone can reach it, it's within the margin, and the `ping` limits allow it when the group first qualifies. So a preference never adds more than its margin to a match's worst ping, and never sends a match anywhere else.
- Rules that differ only in having a preference give the same teams, roles, times and reasons.

**Calls**
- `evaluate` refuses every malformed group, and no other, as long as the times are in range.
- No index, sum or other run-time check fails in `compile` or `evaluate`.
- `evaluate` always ends. It allocates nothing, though the C++ header around it does.

The proofs don't cover the C++ header, or running out of stack or memory.

The claims are on `compile` and `evaluate` in fair_match.stet, and in laws.stet. To judge what they say, read src/judge.stet for what it means to meet a rule, src/balance.stet for "better balanced" and "more evenly", and src/written.stet for what the three proved kinds of line mean. The choice of region is in src/region.stet. A party's size is in src/group.stet, and its bonus in src/bonus.stet. The lemmas are in src/proofs/, and `stet doc FILE --code` prints a file without its proofs.

## What's only tested
tests/model.tests compares over 9,000 random cases with a model that writes its own rule text and tries every lineup. It draws numbers up to the ends of their types, steps past the end of the clock, up to 64 roles, party gap limits, bonuses and preferred regions.
- Reading the rest of the text: the `teams`, `roles`, `regions` and `wait` lines, and limits without `hard`. Also that no rule, bonus or preference is added which the text doesn't have, and that a limit which runs into any other kind of line is refused, as is a `wait` line that runs into another.
- That `compile` accepts good rules, and refuses a size's second `party_bonus` line, a `prefer_region` line that's repeated or comes too early, and rules that no group could meet.
- That reordering the limits' lines in the text gives the same reason, since the proof starts from the compiled limits.
- The order of the teams' numbers, and the wording of errors.
- The C++ header, as C++17 and C++20, including that a bare number doesn't build as a ping.
- Sharing rules between threads, and that calls fit in 1.1 MB of stack.
- That each failed allocation throws. Judging a group then leaks nothing, though compiling rules may. This leaves out glibc's own allocations on a thread's first call, where a review saw one crash inside `pthread_getattr_np`.

Text that isn't UTF-8, and a time that's out of range, are checked on every call from C++, and throw an `Error` that says so.

## Speed
On one core, called from C++, a random group of ten that's ready or told to wait takes about 20 µs under five-a-side rules, and about 0.5 ms with four to six teams of any size and 64 roles. Those are averages. The slowest single groups that we found take about 0.15 ms under five-a-side rules, and 2 ms with 64 roles.

An impossible group needs up to seven more searches, to find its reason:

| Rules | A random impossible group | The slowest that we found |
|-|-|-|
| Five-a-side, with three to five roles | 0.04 to 0.16 ms | 0.4 ms |
| Five-a-side, with limits on 64 roles | 0.2 ms | 3 ms |
| Teams of any size, with limits on 64 roles | 0.2 to 0.8 ms | 12 ms |

With a `party_gap` limit and bonuses, a random five-a-side group takes 10 to 30 µs if it's ready or told to wait, and 20 to 60 µs if it's impossible. The slowest that we found take 0.25 ms. With limits on 64 roles as well, a random impossible group takes about 0.2 ms five-a-side, and 1 ms with four teams of any size. Rules that have neither line spend no time on parties' sizes.

Compiled rules keep a table for each different wait at which a role rule loosens. That's about 1 KB each with three roles. At the very most, with 64 roles that each loosen at eleven times of their own, the rules take 16 MB more, and about 10 ms to compile.
