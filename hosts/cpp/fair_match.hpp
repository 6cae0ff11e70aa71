// A C++17 interface to the library. It only converts values, frees memory and throws exceptions.
#pragma once

#include <chrono>
#include <cstdint>
#include <iterator>
#include <memory>
#include <new>
#include <optional>
#include <stdexcept>
#include <string>
#include <string_view>
#include <type_traits>
#include <utility>
#include <variant>
#include <vector>

// Otherwise the C types are hidden, and gcc warns about every class that holds one.
#ifndef STET_HIDES_NOTHING
#define STET_HIDES_NOTHING
#endif
#include "fair_match.h"

namespace fair_match {

// The time since any starting point that the caller likes, such as steady_clock's.
using Time = std::chrono::microseconds;

// Write one as `ping(20)` or `no_route`, and read it by `is_some` and `value`. One that's left
// unset is no route.
struct Ping : fair_match_U32OrNone {
  constexpr Ping() noexcept : Ping(false, 0) {}

  // This takes only a real bool, so that a number can't end up in `is_some`.
  template <class Bool, class = std::enable_if_t<std::is_same_v<Bool, bool>>>
  constexpr Ping(Bool has_route, std::uint32_t milliseconds) noexcept
      : fair_match_U32OrNone{has_route, milliseconds} {}

  // Without this, a list such as `{20, ping(95)}` would take the bare number for its size.
  Ping(std::uint32_t) = delete;  // Write `ping(20)`.
};

// The library reads a player's pings in place.
static_assert(sizeof(Ping) == sizeof(fair_match_U32OrNone) && std::is_standard_layout_v<Ping>);

constexpr Ping ping(std::uint32_t milliseconds) { return {true, milliseconds}; }
constexpr Ping no_route{false, 0};

struct Player {
  std::optional<std::uint64_t> party;  // The same for friends who queued together.
  std::int32_t skill = 0;
  Time queued_at{};
  std::uint64_t roles = 0;  // The bits from Rules::role_bit of the roles that they accept.
  std::vector<Ping> pings;  // One for each of Rules::regions, in that order.
};

struct Seat {
  std::size_t team;
  std::size_t role;  // A position in Rules::roles.
};

// The group can play now.
struct Ready {
  std::vector<Seat> seats;  // One for each player, in the group's order.
  std::size_t region;       // A position in Rules::regions.
};

// The group will be ready at this time, and no sooner.
struct WaitUntil {
  Time time;
};

enum class Measure {
  team_size = fair_match_Measure_team_size,
  team_size_gap = fair_match_Measure_team_size_gap,
  role = fair_match_Measure_role,
  skill_spread = fair_match_Measure_skill_spread,
  team_skill_gap = fair_match_Measure_team_skill_gap,
  ping = fair_match_Measure_ping,
  party_gap = fair_match_Measure_party_gap,
};

// No wait is long enough. This is the first measure at which no lineup is left, of ping, skill
// spread, team size, team size gap, each role in turn, party gap, and team skill gap.
struct Impossible {
  Measure measure;
  std::optional<std::size_t> role;  // Which one, if the measure is a role.
};

using Verdict = std::variant<Ready, WaitUntil, Impossible>;

// Bad rules, a malformed group, or a call that the library stopped.
struct Error : std::runtime_error {
  using std::runtime_error::runtime_error;
};

namespace detail {

using std::begin;

template <class T, class = void>
inline constexpr bool is_range = false;
template <class T>
inline constexpr bool is_range<T, std::void_t<decltype(begin(std::declval<T&>()))>> = true;

}  // namespace detail

// Compiled rules. They never change, so any number of threads can use them at once.
class Rules {
 public:
  explicit Rules(std::string_view text) : compiled_(std::make_shared<const Compiled>(text)) {
    roles_ = strings(fair_match_Rules_roles(&compiled_->handle));
    regions_ = strings(fair_match_Rules_regions(&compiled_->handle));
  }

  std::size_t team_count() const { return fair_match_Rules_team_count(&compiled_->handle); }
  const std::vector<std::string>& roles() const { return roles_; }
  const std::vector<std::string>& regions() const { return regions_; }

  std::uint64_t role_bit(std::string_view name) const {
    for (std::size_t role = 0; role < roles_.size(); ++role) {
      if (roles_[role] == name) return std::uint64_t{1} << role;
    }
    throw Error("the rules have no role named " + std::string(name));
  }

  // The group is any range of Players, or of what converts to them, such as reference_wrappers. Its
  // players are left unchanged.
  template <class Group = std::vector<Player>>
  Verdict evaluate(const Group& group, Time now) const {
    if constexpr (detail::is_range<const Group>) {
      return call_evaluate(copy_players(group), now);
    } else {
      // Reading a filtered view makes it remember where it begins, so this reads a copy.
      return call_evaluate(copy_players(Group(group)), now);
    }
  }

  // The same, for a range that can't be copied or read while it's const, such as a generator.
  template <class Group, class Range = std::remove_reference_t<Group>,
            class = std::enable_if_t<!detail::is_range<const Range> &&
                                     !std::is_copy_constructible_v<Range>>>
  Verdict evaluate(Group&& group, Time now) const {
    return call_evaluate(copy_players(group), now);
  }

 private:
  // Frees what the library made, even if copying it throws.
  template <class Value>
  using Owner = std::unique_ptr<Value, void (*)(Value*)>;

  struct Compiled {
    fair_match_Rules handle;

    explicit Compiled(std::string_view text) {
      fair_match_RulesOrBadRules result;
      const auto* bytes = reinterpret_cast<const std::uint8_t*>(text.data());
      check(fair_match_try_compile_bytes(nullptr, {bytes, text.size()}, &result));
      if (result.kind == fair_match_RulesOrBadRules_failed) {
        const Owner<fair_match_BadRules> owner(&result.failed, fair_match_drop_BadRules);
        throw Error(describe(result.failed));
      }
      handle = result.ok;
    }

    Compiled(const Compiled&) = delete;
    Compiled& operator=(const Compiled&) = delete;
    ~Compiled() { fair_match_drop_Rules(&handle); }
  };

  // The players have to be copied, since a range's item may only last until the next one is read.
  template <class Group>
  static std::vector<Player> copy_players(Group&& group) {
    std::vector<Player> copies;
    copies.reserve(fair_match_max_players);
    for (auto&& item : group) copies.push_back(copy_of(std::forward<decltype(item)>(item)));
    return copies;
  }

  // An rvalue may still be the caller's own player, so an item is read as const if it can be.
  template <class Item>
  static Player copy_of(Item&& item) {
    if constexpr (std::is_convertible_v<decltype(std::as_const(item)), Player>) {
      return std::as_const(item);
    } else {
      return std::forward<Item>(item);
    }
  }

  Verdict call_evaluate(const std::vector<Player>& group, Time now) const {
    std::vector<fair_match_Player> players;
    players.reserve(group.size());
    for (const Player& player : group) players.push_back(borrow(player));

    fair_match_VerdictOrBadGroup result;
    const fair_match_TryStatus status = fair_match_try_Rules_evaluate(
        nullptr, &compiled_->handle, {players.data(), players.size()}, now.count(), &result);

    // `evaluate` is proved not to panic, so this comes from the test of the times that it's given.
    if (status == fair_match_PANICKED) {
      throw Error("times must be within about 18,000 years of zero");
    }
    check(status);
    if (result.kind == fair_match_VerdictOrBadGroup_failed) throw Error(describe(result.failed));
    return convert(result.ok, players.size());
  }

  // A plain call would abort the process on a time that's out of range, or if it ran out of memory
  // or stack. The `try` forms give a status instead.
  static void check(fair_match_TryStatus status) {
    if (status == fair_match_OUT_OF_MEMORY) throw std::bad_alloc();
    if (status != fair_match_RETURNED) throw Error(fair_match_stopped());
  }

  static std::vector<std::string> strings(fair_match_TextSlice texts) {
    std::vector<std::string> result;
    for (std::size_t at = 0; at < texts.size; ++at) {
      result.emplace_back(texts.data[at].data, texts.data[at].size);
    }
    return result;
  }

  static fair_match_Player borrow(const Player& player) {
    fair_match_Player result{};
    result.party = {player.party.has_value(), player.party.value_or(0)};
    result.skill = player.skill;
    result.queued_at = player.queued_at.count();
    result.roles = player.roles;
    result.pings = {player.pings.data(), player.pings.size()};
    return result;
  }

  static Verdict convert(const fair_match_Verdict& verdict, std::size_t player_count) {
    if (verdict.kind == fair_match_Verdict_wait_until) return WaitUntil{Time(verdict.wait_until)};

    if (verdict.kind == fair_match_Verdict_impossible) {
      Impossible impossible{Measure(verdict.impossible.kind), std::nullopt};
      if (impossible.measure == Measure::role) impossible.role = verdict.impossible.role;
      return impossible;
    }

    Ready ready{std::vector<Seat>(player_count), std::size_t(verdict.ready.region)};
    for (std::size_t at = 0; at < player_count; ++at) {
      const fair_match_Seat& seat = verdict.ready.seats.data[at];
      ready.seats[at] = {std::size_t(seat.team), std::size_t(seat.role)};
    }
    return ready;
  }

  static std::string describe(const fair_match_BadRules& problem) {
    std::string reason(problem.reason.data, problem.reason.size);
    if (!problem.line.is_some) return reason;
    return "line " + std::to_string(problem.line.value) + ": " + reason;
  }

  static std::string describe(const fair_match_BadGroup& problem) {
    // Without a heap, a message that ran out of memory halfway would leak.
    fair_match_Heap heap{};
    const Owner<fair_match_Heap> owner(&heap, fair_match_free_heap);
    fair_match_Text text;
    check(fair_match_try_describe(&heap, &problem, &text));
    return std::string(text.data, text.size);
  }

  std::shared_ptr<const Compiled> compiled_;
  std::vector<std::string> roles_;
  std::vector<std::string> regions_;
};

}  // namespace fair_match
