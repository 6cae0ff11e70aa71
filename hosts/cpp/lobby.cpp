// A small lobby that proposes three groups, and asks again when it's told to wait.
#include <iostream>

#include "fair_match.hpp"

using namespace fair_match;
using namespace std::chrono_literals;

constexpr std::string_view three_a_side = R"(
  teams 2
  roles tank healer damage
  regions frankfurt virginia

  hard team_size = 3
  role tank >= 1, 0 after 1m
  role healer >= 1, 0 after 90s
  hard role healer <= 1
  skill_spread <= 400, 800 after 30s
  team_skill_gap <= 50, 150 after 45s
  ping <= 60, 100 after 20s, any after 2m
  hard ping <= 150
)";

const char* const names[] = {"Ada", "Ben", "Cleo", "Dev", "Eli", "Fay"};

const char* describe(Measure measure) {
  switch (measure) {
    case Measure::team_size: return "team size";
    case Measure::team_size_gap: return "uneven teams";
    case Measure::role: return "roles";
    case Measure::skill_spread: return "the spread of skills";
    case Measure::team_skill_gap: return "the skill gap between teams";
    case Measure::ping: return "ping";
    case Measure::party_gap: return "friends against strangers";
  }
  throw std::logic_error("unknown measure");
}

void print(const Rules& rules, const Ready& match) {
  std::cout << "play in " << rules.regions()[match.region] << "\n";
  for (std::size_t team = 0; team < rules.team_count(); ++team) {
    std::cout << "    team " << team << ":";
    for (std::size_t player = 0; player < match.seats.size(); ++player) {
      Seat seat = match.seats[player];
      if (seat.team != team) continue;
      std::cout << " " << names[player] << " (" << rules.roles()[seat.role] << ")";
    }
    std::cout << "\n";
  }
}

void propose(const Rules& rules, const std::vector<Player>& group, Time now) {
  std::cout << "  at " << now / 1s << "s: ";
  Verdict verdict = rules.evaluate(group, now);
  if (auto* match = std::get_if<Ready>(&verdict)) {
    print(rules, *match);
  } else if (auto* wait = std::get_if<WaitUntil>(&verdict)) {
    std::cout << "wait until " << wait->time / 1s << "s\n";
    propose(rules, group, wait->time);  // A real lobby would set a timer.
  } else {
    std::cout << "never, because of " << describe(std::get<Impossible>(verdict).measure) << "\n";
  }
}

int main() {
  const Rules rules(three_a_side);
  const std::uint64_t tank = rules.role_bit("tank");
  const std::uint64_t healer = rules.role_bit("healer");
  const std::uint64_t damage = rules.role_bit("damage");

  std::vector<Player> group = {
      // party, skill, queued_at, roles, pings
      {{}, 1700, 0s, tank | damage, {ping(20), ping(95)}},
      {{}, 1650, 0s, damage, {ping(25), ping(110)}},
      {{}, 1500, 2s, healer, {ping(40), ping(80)}},
      {{}, 1450, 4s, tank | healer, {ping(35), no_route}},
      {{}, 1400, 7s, tank | damage, {ping(55), ping(60)}},
      {{}, 1380, 10s, damage, {ping(30), ping(120)}},
  };

  std::cout << "Six strangers\n";
  propose(rules, group, 10s);

  std::cout << "The two best players are friends\n";
  group[0].party = group[1].party = 1;
  propose(rules, group, 10s);

  std::cout << "Fay is far from both regions\n";
  group[5].pings = {ping(210), ping(180)};
  propose(rules, group, 10s);
}
