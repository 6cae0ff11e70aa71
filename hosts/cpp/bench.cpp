// Times random groups of ten, under ordinary rules and under those that make the search longest.
#include <algorithm>
#include <cstdio>
#include <random>

#include "fair_match.hpp"

using namespace fair_match;
using namespace std::chrono_literals;

constexpr std::string_view five_a_side = R"(
  teams 2
  roles tank healer damage
  regions a b c d e f g h
  hard team_size = 5
  role tank >= 1, 0 after 2m
  role healer >= 1, 0 after 90s
  role tank <= 1, 2 after 30s
  hard role healer <= 2
  skill_spread <= 800, 1000 after 30s
  team_skill_gap <= 10, 25 after 20s, 100 after 1m
  ping <= 80, 120 after 20s
)";

// A limit that widens smoothly has a step for each second.
std::string with_ramps() {
  std::string steps;
  for (int second = 1; second <= 1000; ++second) {
    steps += ", " + std::to_string(second) + " after " + std::to_string(second) + "s";
  }
  return std::string(five_a_side) + "skill_spread <= 0" + steps + "\nteam_skill_gap <= 0" + steps;
}

// With no limit on team sizes, every split has to be considered.
std::string any_sizes(int teams, int roles) {
  std::string text = "teams " + std::to_string(teams) + "\nregions a\nroles";
  for (int role = 0; role < roles; ++role) text += " r" + std::to_string(role);
  for (int role = 0; role < roles; ++role) {
    text += "\nrole r" + std::to_string(role) + " <= 1, any after 10s";
  }
  return text + "\nrole r0 >= 1, 0 after 20s\nteam_skill_gap <= 0, any after 15s";
}

// Every role has a hard limit, so that most groups are impossible and any role may be the reason.
std::string with_hard_roles(std::string text) {
  const Rules rules(text);
  for (const std::string& role : rules.roles()) text += "\nhard role " + role + " <= 2";
  return text + "\nhard role " + rules.roles().back() + " >= 1\nhard team_skill_gap <= 0";
}

std::string with_parties(std::string_view text) {
  return std::string(text) +
         "\nparty_gap <= 0, 1 after 10s, 2 after 1m\nparty_bonus 2 = 20\nparty_bonus 4 = 60";
}

// Only the first `friend_count` players have a party, since each party makes the search shorter.
std::vector<Player> random_group(const Rules& rules, int friend_count, std::mt19937& random) {
  std::vector<Player> group(fair_match_max_players);
  for (Player& player : group) {
    player.skill = 1000 + random() % 1000;
    for (int pick = 0; pick < 2; ++pick) player.roles |= 1ull << random() % rules.roles().size();
    player.pings.resize(rules.regions().size());
    for (Ping& delay : player.pings) delay = ping(10 + random() % 80);
  }
  for (int at = 0; at < friend_count; ++at) group[at].party = random() % (friend_count / 2);
  return group;
}

void measure(const std::string& name, const Rules& rules, int group_count, int friend_count = 0) {
  std::mt19937 random(1);
  std::vector<std::vector<Player>> groups(group_count);
  std::generate(groups.begin(), groups.end(),
                [&] { return random_group(rules, friend_count, random); });

  int ready = 0, impossible = 0;
  auto start = std::chrono::steady_clock::now();
  for (const auto& group : groups) {
    const Verdict verdict = rules.evaluate(group, 15s);
    ready += std::holds_alternative<Ready>(verdict);
    impossible += std::holds_alternative<Impossible>(verdict);
  }
  std::chrono::duration<double, std::micro> elapsed = std::chrono::steady_clock::now() - start;

  double each = elapsed.count() / group_count;
  std::printf("%-42s %7.1f us each %8.0f a second %4d%% ready %4d%% impossible\n", name.c_str(),
              each, 1e6 / each, 100 * ready / group_count, 100 * impossible / group_count);
}

int main() {
  measure("five a side", Rules(five_a_side), 20000);
  measure("five a side, a preferred region",
          Rules(std::string(five_a_side) + "prefer_region c = 10"), 20000);
  measure("five a side, 1,000 steps", Rules(with_ramps()), 5000);
  for (int roles : {3, int(fair_match_max_roles)}) {
    for (int teams : {1, 2, 3, 4, 5, 6, 10}) {
      measure(std::to_string(teams) + " teams of any size, " + std::to_string(roles) + " roles",
              Rules(any_sizes(teams, roles)), 200);
    }
  }

  measure("five a side, hard limits", Rules(with_hard_roles(std::string(five_a_side))), 5000);
  for (int teams : {2, 3, 4, 5, 6}) {
    measure(std::to_string(teams) + " teams of any size, 64 roles, hard limits",
            Rules(with_hard_roles(any_sizes(teams, fair_match_max_roles))), 200);
  }

  for (int friends : {0, 2, 6}) {
    const std::string name = "party rules, " + std::to_string(friends) + " friends";
    const std::string text = with_parties(five_a_side);
    measure(name + ", five a side", Rules(text), 5000, friends);
    measure(name + ", hard limits", Rules(with_hard_roles(text)), 2000, friends);
    measure(name + ", 4 teams, 64 roles",
            Rules(with_hard_roles(with_parties(any_sizes(4, fair_match_max_roles)))), 200, friends);
  }
}
