// Tests what crosses between C++ and the library. The matchmaking itself is tested in Stet.
#undef NDEBUG
#include <pthread.h>

#include <cassert>
#include <functional>
#include <iostream>
#include <list>
#include <random>
#include <thread>
#include <type_traits>
#if __cplusplus >= 202002L
#include <ranges>
#endif

#include "fair_match.hpp"

using namespace fair_match;
using namespace std::chrono_literals;

namespace {

constexpr std::string_view doubles = R"(
  teams 2
  roles healer damage
  regions eu us
  hard team_size = 2
  hard role damage = 1
  team_skill_gap <= 50, 100 after 40s
  hard ping <= 150
)";

constexpr std::uint64_t healer = 1, damage = 2;

// Keeping the friends together leaves a skill gap of 100, which takes 40 seconds.
std::vector<Player> four_players() {
  return {
      {7, 900, 1s, healer | damage, {ping(10), ping(90)}},
      {std::nullopt, 1000, 2s, healer, {no_route, ping(30)}},
      {7, 1100, 1s, healer, {ping(10), ping(90)}},
      {std::nullopt, 1200, 5s, damage, {ping(20), ping(20)}},
  };
}

bool is_expected_match(const Verdict& verdict) {
  const Ready& ready = std::get<Ready>(verdict);
  std::vector<std::pair<int, int>> seats, expected{{0, 1}, {1, 0}, {0, 0}, {1, 1}};
  for (Seat seat : ready.seats) seats.emplace_back(seat.team, seat.role);
  return seats == expected && ready.region == 1;
}

std::optional<std::string> error_from(const std::function<void()>& call) {
  try {
    call();
    return std::nullopt;
  } catch (const Error& error) {
    return error.what();
  }
}

void names_come_from_the_rules(const Rules& rules) {
  assert(rules.team_count() == 2);
  assert((rules.roles() == std::vector<std::string>{"healer", "damage"}));
  assert((rules.regions() == std::vector<std::string>{"eu", "us"}));
  assert(rules.role_bit("damage") == damage);
  assert(error_from([&] { rules.role_bit("bard"); }) == "the rules have no role named bard");
}

void a_group_waits_and_then_plays(const Rules& rules) {
  assert(std::get<WaitUntil>(rules.evaluate(four_players(), 45s - 1us)).time == 45s);
  assert(is_expected_match(rules.evaluate(four_players(), 45s)));
  assert(is_expected_match(rules.evaluate(four_players(), 1000h)));
}

void a_group_can_refer_to_players_in_a_queue(const Rules& rules) {
  const std::vector<Player> queue = four_players();
  std::vector<std::reference_wrapper<const Player>> group(queue.begin(), queue.end());
  assert(is_expected_match(rules.evaluate(group, 45s)));
}

// A lobby's own record of a player. Each conversion makes a Player that's soon destroyed.
struct Ticket {
  Player player;
  operator Player() const { return player; }
};

std::vector<Ticket> tickets_for(const std::vector<Player>& players) {
  std::vector<Ticket> tickets;
  for (const Player& player : players) tickets.push_back({player});
  return tickets;
}

// Shows each player in turn through one buffer, as a generator or a database's cursor does.
struct Cursor {
  const std::vector<Player>& rows;
  Player& buffer;
  std::size_t at = 0;

  Cursor begin() const { return *this; }
  std::size_t end() const { return rows.size(); }
  bool operator!=(std::size_t end) const { return at != end; }
  void operator++() { ++at; }
  const Player& operator*() { return buffer = rows[at]; }
};

// A range that can't be copied, or read while it's const.
struct Batch {
  std::unique_ptr<std::vector<Player>> players;

  auto begin() { return players->begin(); }
  auto end() { return players->end(); }
};

// A range that offers its players to be moved from.
struct Handover {
  std::vector<Player>& players;

  auto begin() const { return std::make_move_iterator(players.begin()); }
  auto end() const { return std::make_move_iterator(players.end()); }
};

std::string text_of(const Verdict& verdict) {
  if (auto* wait = std::get_if<WaitUntil>(&verdict)) {
    return "wait until " + std::to_string(wait->time.count());
  }
  if (auto* reason = std::get_if<Impossible>(&verdict)) {
    return "impossible " + std::to_string(int(reason->measure));
  }

  const Ready& ready = std::get<Ready>(verdict);
  std::string text = "region " + std::to_string(ready.region);
  for (Seat seat : ready.seats) {
    text += ", " + std::to_string(seat.team) + " as " + std::to_string(seat.role);
  }
  return text;
}

void a_verdict_is_the_same_however_the_group_is_held(const Rules& rules) {
  std::mt19937 random(1);
  Player buffer;
  int counts[std::variant_size_v<Verdict>] = {};
  for (int round = 0; round < 1000; ++round) {
    std::vector<Player> players = four_players();
    for (Player& player : players) {
      for (Ping& delay : player.pings) delay = random() % 10 ? ping(random() % 180) : no_route;
    }

    const Time now = random() % 2 ? 10s : 45s;
    const Verdict expected = rules.evaluate(players, now);
    ++counts[expected.index()];

    // A player who had been moved from would have lost their pings.
    auto is_same = [&](auto&& group) {
      const Verdict verdict = rules.evaluate(std::forward<decltype(group)>(group), now);
      for (const Player& player : players) assert(player.pings.size() == 2);
      return text_of(verdict) == text_of(expected);
    };
    assert(is_same(std::list<Player>(players.begin(), players.end())));
    assert(is_same(Cursor{players, buffer}));
    assert(is_same(tickets_for(players)));
    assert(is_same(Batch{std::make_unique<std::vector<Player>>(players)}));
    assert(is_same(Handover{players}));
    assert(is_same(std::move(players)));
    Player array[] = {players[0], players[1], players[2], players[3]};
    assert(is_same(array));
    assert(text_of(rules.evaluate<std::vector<Player>>(players, now)) == text_of(expected));

#if __cplusplus >= 202002L
    const auto filter = std::views::filter([](const Player& player) { return player.roles != 0; });
    std::vector<Player> queue = players;
    queue.insert(queue.begin() + round % 5, Player{});
    auto named = queue | filter;
    assert(is_same(queue | filter) && is_same(named) && is_same(std::as_const(named)));
    assert(is_same(std::as_const(queue) | filter | std::views::take(4)));
    assert(is_same(named | std::views::transform([](Player player) { return Ticket{player}; })));
    assert(is_same(tickets_for(queue) | filter));
    auto give_up = [](Player& player) -> Player&& { return std::move(player); };
    assert(is_same(players | filter | std::views::transform(give_up)));
#endif
  }

  for (int count : counts) assert(count >= 100);
}

void an_impossible_group_gets_a_reason(const Rules& rules) {
  std::vector<Player> players = four_players();
  players[3].roles = healer;
  Impossible reason = std::get<Impossible>(rules.evaluate(players, 1000h));
  assert(reason.measure == Measure::role && reason.role == 1u);

  players = four_players();
  players[1].pings[1] = ping(151);
  reason = std::get<Impossible>(rules.evaluate(players, 1000h));
  assert(reason.measure == Measure::ping && !reason.role);
}

constexpr std::string_view duel = "teams 2\nroles damage\nregions eu\nhard ping <= 150";

Player duelist(std::int32_t skill = 1000, Ping delay = ping(10)) {
  return {std::nullopt, skill, 0s, 1, {delay}};
}

void a_high_or_unset_ping_rules_a_group_out() {
  Player high = duelist();
  high.pings.clear();
  Player unreachable = high, unset = high;
  high.pings.emplace_back(ping(900));
  unreachable.pings.push_back(no_route);
  unset.pings.resize(1);

  const Rules rules(duel);
  for (const Player& player : {high, unreachable, unset}) {
    assert(std::get<Impossible>(rules.evaluate({player, player}, 0s)).measure == Measure::ping);
  }
}

// Whether `T{args...}` compiles. The first parameter has to be void.
template <class Void, class T, class... Args>
constexpr bool takes_braces = false;
template <class T, class... Args>
constexpr bool takes_braces<std::void_t<decltype(T{std::declval<Args>()...})>, T, Args...> = true;

// A list could also take a number for its size, so that `{2, ping(95)}` would be two pings of 95.
template <class... Numbers>
constexpr bool are_never_pings =
    (... && !(std::is_constructible_v<Ping, Numbers> || std::is_assignable_v<Ping&, Numbers> ||
              takes_braces<void, Ping, Numbers> || takes_braces<void, std::vector<Ping>, Numbers> ||
              takes_braces<void, std::vector<Ping>, Numbers, Ping>));

enum Delay { slow = 900 };
static_assert(are_never_pings<bool, char, short, std::uint16_t, int, const int&, std::uint32_t,
                              std::int64_t, std::size_t, float, double, Delay>);
static_assert(!std::is_constructible_v<Ping, int, int>);

void the_ping_that_is_given_is_judged() {
  for (std::uint32_t given : {1u, 2u, 150u, 256u, 900u, 65536u, UINT32_MAX}) {
    const Player player = duelist(1000, ping(given));
    const auto [is_some, value] = player.pings[0];
    assert(is_some && value == given);

    auto under = [&](std::uint32_t limit) {
      const Rules rules("teams 1\nroles damage\nregions eu\nhard ping <= " + std::to_string(limit));
      return rules.evaluate({player}, 0s);
    };
    assert(std::holds_alternative<Ready>(under(given)));
    assert(std::holds_alternative<Impossible>(under(given - 1)));
  }

  static_assert(ping(0).is_some && ping(0).value == 0 && !no_route.is_some && !Ping{}.is_some);
}

#if __cplusplus >= 202002L
void a_group_can_be_filtered_from_a_queue() {
  const Rules rules(duel);
  std::vector<Player> queue = {duelist(), duelist(), duelist(5, ping(900))};
  auto is_strong = [](const Player& player) { return player.skill == 1000; };
  auto seats = [](const Verdict& verdict) { return std::get<Ready>(verdict).seats.size(); };

  assert(seats(rules.evaluate(queue | std::views::filter(is_strong), 0s)) == 2);
  auto named = queue | std::views::filter(is_strong);
  assert(seats(rules.evaluate(named, 0s)) == 2);

  for (const Player& player : queue) assert(player.pings.size() == 1);
  assert(std::get<Impossible>(rules.evaluate(queue, 0s)).measure == Measure::ping);
}
#endif

void a_party_has_its_bonus() {
  // The friends' mean was 100 below the others', and is now 50 below.
  const Rules rules(std::string(doubles) + "party_bonus 2 = 50");
  assert(is_expected_match(rules.evaluate(four_players(), 5s)));
}

void the_preferred_region_has_its_margin() {
  // The worst pings are 30 in eu, and 90 in us.
  std::vector<Player> players = four_players();
  players[1].pings[0] = ping(30);
  const Rules enough(std::string(doubles) + "prefer_region us = 60");
  assert(is_expected_match(enough.evaluate(players, 45s)));
  const Rules too_little(std::string(doubles) + "prefer_region us = 59");
  assert(std::get<Ready>(too_little.evaluate(players, 45s)).region == 0);
}

void each_reason_keeps_its_name() {
  const std::vector<Player> players = {
      {std::nullopt, 0, 0s, healer, {ping(10)}},
      {std::nullopt, 0, 0s, healer, {ping(10)}},
      {std::nullopt, 9, 0s, healer, {ping(10)}},
  };
  const std::pair<std::string, Measure> cases[] = {
      {"team_size >= 2", Measure::team_size},
      {"team_size_gap <= 0", Measure::team_size_gap},
      {"role damage >= 1", Measure::role},
      {"skill_spread <= 8", Measure::skill_spread},
      {"team_skill_gap <= 4", Measure::team_skill_gap},
      {"ping <= 9", Measure::ping},
  };
  for (const auto& [rule, measure] : cases) {
    const Rules rules("teams 2\nroles healer damage\nregions eu\n" + rule);
    assert(std::get<Impossible>(rules.evaluate(players, 0s)).measure == measure);
  }

  const Rules rules(std::string(doubles) + "party_gap <= 0");
  assert(std::get<Impossible>(rules.evaluate(four_players(), 0s)).measure == Measure::party_gap);
}

// The verdict changes if any of these numbers loses its high bits on the way.
void the_largest_numbers_arrive_whole() {
  std::string text = "teams 2\nregions eu us\nroles";
  for (int role = 0; role < 64; ++role) text += " r" + std::to_string(role);
  const Rules rules(text + "\nteam_skill_gap <= 4294967294, 4294967295 after 1us");

  const Time queued_at(std::int64_t{1} << 58);
  const std::vector<Ping> pings = {ping(1u << 31), ping((1u << 31) - 1)};
  const std::vector<Player> players = {
      {0, INT32_MIN, queued_at, rules.role_bit("r63"), pings},
      {std::uint64_t{1} << 63, INT32_MAX, queued_at, rules.role_bit("r32"), pings},
  };
  assert(std::get<WaitUntil>(rules.evaluate(players, queued_at)).time == queued_at + 1us);

  const Ready ready = std::get<Ready>(rules.evaluate(players, queued_at + 1us));
  assert(ready.seats[0].role == 63 && ready.seats[1].role == 32 && ready.region == 1);
}

// Ten teams make the search recurse the deepest, and a chain of ten roles does so for casting.
void the_deepest_calls_fit_the_promised_stack() {
  auto run = [](void*) -> void* {
    const std::string heading = "roles a b c d e f g h i j\nregions eu\nteams ";
    std::vector<Player> players;
    for (int at = 0; at < 10; ++at) {
      players.push_back({std::nullopt, 0, 0s, at < 9 ? std::uint64_t{3} << at : 1, {ping(1)}});
    }
    assert(std::get<Ready>(Rules(heading + "10").evaluate(players, 0s)).seats[9].team == 9);
    assert(std::get<Ready>(Rules(heading + "1").evaluate(players, 0s)).seats[0].role == 1);

    const Rules strict(heading + "10\nrole a <= 1\nrole j >= 1");
    assert(std::get<Impossible>(strict.evaluate(players, 0s)).role == 9u);
    return nullptr;
  };

  pthread_attr_t attributes;
  pthread_t thread;
  assert(pthread_attr_init(&attributes) == 0);
  assert(pthread_attr_setstacksize(&attributes, 1'100'000) == 0);
  assert(pthread_create(&thread, &attributes, run, nullptr) == 0);
  assert(pthread_join(thread, nullptr) == 0);
  pthread_attr_destroy(&attributes);
}

void bad_rules_throw() {
  assert(error_from([] { Rules("\nhard ping <= 5, 6 after 1s"); }) ==
         "line 2: a hard limit can't loosen");
  assert(error_from([] { Rules{std::string_view()}; }) == "there's no `teams` line");
}

void rules_in_latin_1_are_told_to_be_utf8() {
  assert(error_from([] { Rules(std::string(doubles) + "# S\xe3o Paulo"); }) ==
         "line 9: the rules must be UTF-8");
  assert(Rules(std::string(doubles) + "# S\xc3\xa3o Paulo").team_count() == 2);
}

// C++ can pass two kinds of value that the library's types don't have: text that isn't UTF-8, and a
// time beyond its clock. The error for each has to say what to mend.
void any_bytes_that_are_not_utf8_are_reported_with_their_line() {
  // These are every lone byte, and sequences that are cut off, overlong, a surrogate or too high.
  std::vector<std::string> faults = {"\xe2\x82", "\xc0\xaf", "\xed\xa0\x80", "\xf4\x90\x80\x80"};
  for (int byte = 0x80; byte <= 0xff; ++byte) faults.emplace_back(1, char(byte));

  int line = 1;
  for (std::size_t at = 0; at <= doubles.size(); ++at) {
    if (at > 0 && doubles[at - 1] == '\n') ++line;
    for (const std::string& fault : faults) {
      assert(error_from([&] { Rules(std::string(doubles).insert(at, fault)); }) ==
             "line " + std::to_string(line) + ": the rules must be UTF-8");
    }
  }
}

void any_time_beyond_the_clock_throws_and_leaves_the_rules_usable(const Rules& rules) {
  const Time last(std::int64_t{1} << 59);
  for (Time time : {Time::min(), -last - 1us, -last, last, last + 1us, Time::max()}) {
    std::optional<std::string> expected;
    if (time < -last || time > last) expected = "times must be within about 18,000 years of zero";

    assert(error_from([&] { rules.evaluate(four_players(), time); }) == expected);
    for (std::size_t at = 0; at < 4; ++at) {
      std::vector<Player> players = four_players();
      players[at].queued_at = time;
      assert(error_from([&] { rules.evaluate(players, 0s); }) == expected);
    }
    assert(is_expected_match(rules.evaluate(four_players(), 45s)));
  }
}

void a_malformed_group_throws_and_leaves_the_rules_usable(const Rules& rules) {
  std::vector<Player> players;
  auto evaluate = [&] { rules.evaluate(players, 0s); };
  assert(error_from(evaluate) == "the group has no players");

  players.assign(11, four_players()[0]);
  assert(error_from(evaluate) == "the group has more than 10 players");

  players = four_players();
  players[2].pings.clear();
  assert(error_from(evaluate) == "player 2 doesn't have one ping for each region");

  assert(is_expected_match(rules.evaluate(four_players(), 45s)));
}

void a_copy_outlives_the_original() {
  std::optional<Rules> original(doubles);
  Rules copy = *original;
  original.reset();
  assert(is_expected_match(copy.evaluate(four_players(), 45s)));
}

void rules_that_were_moved_from_can_be_assigned_new_ones() {
  const std::string heading = "teams 2\nroles tank healer\nregions eu us\n";
  Rules first(heading);
  const Rules second(std::move(first));
  first = Rules(heading + "hard ping <= 5");

  const std::vector<Player> players(2, {std::nullopt, 1000, 0s, 3, {ping(10), ping(10)}});
  assert(std::holds_alternative<Ready>(second.evaluate(players, 0s)));
  assert(std::get<Impossible>(first.evaluate(players, 0s)).measure == Measure::ping);
}

void threads_share_the_rules(const Rules& rules) {
  std::vector<std::thread> threads;
  for (int thread = 0; thread < 8; ++thread) {
    threads.emplace_back([&] {
      for (int round = 0; round < 500; ++round) {
        a_group_waits_and_then_plays(rules);
        an_impossible_group_gets_a_reason(rules);
        any_time_beyond_the_clock_throws_and_leaves_the_rules_usable(rules);
        a_malformed_group_throws_and_leaves_the_rules_usable(rules);
        a_copy_outlives_the_original();
      }
    });
  }
  for (std::thread& thread : threads) thread.join();
}

}  // namespace

int main() {
  const Rules rules(doubles);
  names_come_from_the_rules(rules);
  a_group_waits_and_then_plays(rules);
  a_group_can_refer_to_players_in_a_queue(rules);
  a_verdict_is_the_same_however_the_group_is_held(rules);
  an_impossible_group_gets_a_reason(rules);
  a_high_or_unset_ping_rules_a_group_out();
  the_ping_that_is_given_is_judged();
#if __cplusplus >= 202002L
  a_group_can_be_filtered_from_a_queue();
#endif
  a_party_has_its_bonus();
  the_preferred_region_has_its_margin();
  each_reason_keeps_its_name();
  the_largest_numbers_arrive_whole();
  the_deepest_calls_fit_the_promised_stack();
  bad_rules_throw();
  rules_in_latin_1_are_told_to_be_utf8();
  any_bytes_that_are_not_utf8_are_reported_with_their_line();
  any_time_beyond_the_clock_throws_and_leaves_the_rules_usable(rules);
  a_malformed_group_throws_and_leaves_the_rules_usable(rules);
  a_copy_outlives_the_original();
  rules_that_were_moved_from_can_be_assigned_new_ones();
  threads_share_the_rules(rules);
  std::cout << "The C++ tests passed.\n";
}
