// Fails each of a call's allocations in turn. It's apart from tests.cpp because it replaces the
// allocators, both C++'s and the library's.
#undef NDEBUG
#include <cassert>
#include <cstdlib>
#include <functional>
#include <iostream>

#include "fair_match.hpp"

using namespace fair_match;
using namespace std::chrono_literals;

namespace {

// Allocations count from 1, so none fails while `failing` is 0.
long allocations = 0, failing = 0;
long blocks_in_use = 0;

bool has_memory() { return ++allocations != failing; }

void* allocate(std::size_t size) {
  if (!has_memory()) return nullptr;
  ++blocks_in_use;
  return std::calloc(1, size);
}

void* resize(void* block, std::size_t size) {
  return has_memory() ? std::realloc(block, size) : nullptr;
}

// If this is inlined, gcc takes it for a `free` of something that came from the standard `new`.
[[gnu::noinline]] void release(void* block) {
  if (block) --blocks_in_use;
  std::free(block);
}

const fair_match_Allocator allocator = {allocate, allocate, resize, release};

constexpr std::string_view duel = "teams 2\nroles damage\nregions eu\nhard ping <= 150";

std::vector<Player> good_players(std::size_t count = 2) {
  return std::vector<Player>(count, {std::nullopt, 1000, 0s, 1, {ping(10)}});
}

// With enough memory, the call has to throw `expected`, or return if that's empty.
void fail_each_allocation(const Rules& rules, std::string_view expected,
                          const std::function<void()>& call) {
  auto runs_out = [&](long allocation) {
    bool ran_out = false;
    allocations = 0;
    failing = allocation;
    try {
      call();
      assert(expected.empty());
    } catch (const Error& error) {
      assert(error.what() == expected);
    } catch (const std::bad_alloc&) {
      ran_out = true;
    }
    failing = 0;
    return ran_out;
  };

  assert(!runs_out(0));
  const long count = allocations;
  assert(count > 0);
  for (long allocation = 1; allocation <= count; ++allocation) {
    assert(runs_out(allocation));
    assert(std::holds_alternative<Ready>(rules.evaluate(good_players(), 0s)));
  }
}

void judging_any_group_never_aborts_or_leaks() {
  const Rules rules(std::string(duel) + "\nrole damage <= 1, any after 1s");
  auto judge = [&](const std::vector<Player>& players, std::string_view expected, Time now = 1s) {
    const long before = blocks_in_use;
    fail_each_allocation(rules, expected, [&] { rules.evaluate(players, now); });
    assert(blocks_in_use == before);
  };

  // These are ready, told to wait, and impossible.
  judge(good_players(10), "");
  judge(good_players(10), "", 0s);
  judge(good_players(1), "");

  judge(good_players(), "times must be within about 18,000 years of zero", Time::max());
  judge({}, "the group has no players");
  judge(good_players(11), "the group has more than 10 players");
  judge({{{}, 0, 0s, 0, {ping(10)}}}, "player 0 accepts no role");
  judge({good_players()[0], {{}, 0, 0s, 0, {ping(10)}}}, "player 1 accepts no role");
  judge({{{}, 0, 0s, 2, {ping(10)}}}, "player 0 accepts a role that the rules don't have");
  judge({{{}, 0, 0s, 1, {}}}, "player 0 doesn't have one ping for each region");
}

void loading_any_rules_never_aborts(const Rules& rules) {
  const std::string text = std::string(duel) + "\nrole damage <= 1, any after 1s";
  fail_each_allocation(rules, "", [&] { Rules{text}; });
  fail_each_allocation(rules, "", [&] { Rules{rules}; });
  fail_each_allocation(rules, "line 1: expected a name, not `a=b`", [] { Rules("roles a=b"); });
  fail_each_allocation(rules, "line 1: the rules must be UTF-8", [] { Rules("\xff"); });
  fail_each_allocation(rules, "the rules have no role named bard", [&] { rules.role_bit("bard"); });
}

}  // namespace

void* operator new(std::size_t size) {
  if (void* block = allocate(size)) return block;
  throw std::bad_alloc();
}
void operator delete(void* block) noexcept { release(block); }
void operator delete(void* block, std::size_t) noexcept { release(block); }

int main() {
  fair_match_use_allocator(&allocator);
  const Rules rules(duel);
  judging_any_group_never_aborts_or_leaks();
  loading_any_rules_never_aborts(rules);
  std::cout << "The out-of-memory tests passed.\n";
}
