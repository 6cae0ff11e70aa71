// Tests what crosses between C++ and the library. The matchmaking itself is tested in Stet.
#undef NDEBUG
#include <cassert>
#include <functional>
#include <iostream>
#include <thread>

#include "fair_match.hpp"

using namespace fair_match;
using namespace std::chrono_literals;

namespace {

constexpr std::string_view doubles = R"(
  teams 2
  roles healer damage
  regions eu us
  hard team_size = 2
  hard role damage = 1
  team_skill_gap <= 50, 100 after 40s
  hard ping <= 150
)";

constexpr std::uint64_t healer = 1, damage = 2;

// Keeping the friends together leaves a skill gap of 100, which takes 40 seconds.
std::vector<Player> four_players() {
  return {
      {7, 900, 1s, healer | damage, {ping(10), ping(90)}},
      {std::nullopt, 1000, 2s, healer, {no_route, ping(30)}},
      {7, 1100, 1s, healer, {ping(10), ping(90)}},
      {std::nullopt, 1200, 5s, damage, {ping(20), ping(20)}},
  };
}

bool is_expected_match(const Verdict& verdict) {
  const Ready& ready = std::get<Ready>(verdict);
  std::vector<std::pair<int, int>> seats, expected{{0, 1}, {1, 0}, {0, 0}, {1, 1}};
  for (Seat seat : ready.seats) seats.emplace_back(seat.team, seat.role);
  return seats == expected && ready.region == 1;
}

std::optional<std::string> error_from(const std::function<void()>& call) {
  try {
    call();
    return std::nullopt;
  } catch (const Error& error) {
    return error.what();
  }
}

void names_come_from_the_rules(const Rules& rules) {
  assert(rules.team_count() == 2);
  assert((rules.roles() == std::vector<std::string>{"healer", "damage"}));
  assert((rules.regions() == std::vector<std::string>{"eu", "us"}));
  assert(rules.role_bit("damage") == damage);
  assert(error_from([&] { rules.role_bit("bard"); }) == "the rules have no role named bard");
}

void a_group_waits_and_then_plays(const Rules& rules) {
  assert(std::get<WaitUntil>(rules.evaluate(four_players(), 45s - 1us)).time == 45s);
  assert(is_expected_match(rules.evaluate(four_players(), 45s)));
  assert(is_expected_match(rules.evaluate(four_players(), 1000h)));
}

void a_group_can_refer_to_players_in_a_queue(const Rules& rules) {
  const std::vector<Player> queue = four_players();
  std::vector<std::reference_wrapper<const Player>> group(queue.begin(), queue.end());
  assert(is_expected_match(rules.evaluate(group, 45s)));
}

void an_impossible_group_gets_a_reason(const Rules& rules) {
  std::vector<Player> players = four_players();
  players[3].roles = healer;
  Impossible reason = std::get<Impossible>(rules.evaluate(players, 1000h));
  assert(reason.measure == Measure::role && reason.role == 1u);

  players = four_players();
  players[1].pings[1] = ping(151);
  reason = std::get<Impossible>(rules.evaluate(players, 1000h));
  assert(reason.measure == Measure::ping && !reason.role);
}

void bad_rules_throw() {
  assert(error_from([] { Rules("\nhard ping <= 5, 6 after 1s"); }) ==
         "line 2: a hard limit can't loosen");
  assert(error_from([] { Rules{std::string_view()}; }) == "there's no `teams` line");
  assert(error_from([] { Rules(std::string(doubles) + "# Not UTF-8: \xff"); }));
}

void a_malformed_group_throws_and_leaves_the_rules_usable(const Rules& rules) {
  std::vector<Player> players;
  auto evaluate = [&] { rules.evaluate(players, 0s); };
  assert(error_from(evaluate) == "the group has no players");

  players.assign(11, four_players()[0]);
  assert(error_from(evaluate) == "the group has more than 10 players");

  players = four_players();
  players[2].pings.clear();
  assert(error_from(evaluate) == "player 2 doesn't have one ping for each region");

  players = four_players();
  players[0].queued_at = Time::min();
  assert(error_from(evaluate));
  assert(error_from([&] { rules.evaluate(four_players(), Time::max()); }));

  assert(is_expected_match(rules.evaluate(four_players(), 45s)));
}

void a_copy_outlives_the_original() {
  std::optional<Rules> original(doubles);
  Rules copy = *original;
  original.reset();
  assert(is_expected_match(copy.evaluate(four_players(), 45s)));
}

void threads_share_the_rules(const Rules& rules) {
  std::vector<std::thread> threads;
  for (int thread = 0; thread < 8; ++thread) {
    threads.emplace_back([&] {
      for (int round = 0; round < 500; ++round) {
        a_group_waits_and_then_plays(rules);
        an_impossible_group_gets_a_reason(rules);
        a_malformed_group_throws_and_leaves_the_rules_usable(rules);
        a_copy_outlives_the_original();
      }
    });
  }
  for (std::thread& thread : threads) thread.join();
}

}  // namespace

int main() {
  const Rules rules(doubles);
  names_come_from_the_rules(rules);
  a_group_waits_and_then_plays(rules);
  a_group_can_refer_to_players_in_a_queue(rules);
  an_impossible_group_gets_a_reason(rules);
  bad_rules_throw();
  a_malformed_group_throws_and_leaves_the_rules_usable(rules);
  a_copy_outlives_the_original();
  threads_share_the_rules(rules);
  std::cout << "The C++ tests passed.\n";
}
