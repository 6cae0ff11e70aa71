// Fails each of a call's allocations in turn. It's apart from tests.cpp because it replaces the
// allocators, both C++'s and the library's.
#undef NDEBUG
#include <cassert>
#include <cstdlib>
#include <functional>
#include <iostream>

#include "fair_match.hpp"

using namespace fair_match;
using namespace std::chrono_literals;

namespace {

// Allocations count from 1, so none fails while `failing` is 0.
long allocations = 0, failing = 0;

bool has_memory() { return ++allocations != failing; }

void* allocate(std::size_t size) { return has_memory() ? std::calloc(1, size) : nullptr; }

void* resize(void* block, std::size_t size) {
  return has_memory() ? std::realloc(block, size) : nullptr;
}

// If this is inlined, gcc takes it for a `free` of something that came from the standard `new`.
[[gnu::noinline]] void release(void* block) { std::free(block); }

const fair_match_Allocator allocator = {allocate, allocate, resize, release};

constexpr std::string_view duel = "teams 2\nroles damage\nregions eu\nhard ping <= 150";

std::vector<Player> good_players(std::size_t count = 2) {
  return std::vector<Player>(count, {std::nullopt, 1000, 0s, 1, {ping(10)}});
}

// With enough memory, the call has to throw `expected`, or return if that's empty.
void fail_each_allocation(const Rules& rules, std::string_view expected,
                          const std::function<void()>& call) {
  auto runs_out = [&](long allocation) {
    bool ran_out = false;
    allocations = 0;
    failing = allocation;
    try {
      call();
      assert(expected.empty());
    } catch (const Error& error) {
      assert(error.what() == expected);
    } catch (const std::bad_alloc&) {
      ran_out = true;
    }
    failing = 0;
    return ran_out;
  };

  assert(!runs_out(0));
  const long count = allocations;
  assert(count > 0);
  for (long allocation = 1; allocation <= count; ++allocation) {
    assert(runs_out(allocation));
    assert(std::holds_alternative<Ready>(rules.evaluate(good_players(), 0s)));
  }
}

void a_player_with_no_role_never_aborts(const Rules& rules) {
  std::vector<Player> players = good_players();
  players[1].roles = 0;
  fail_each_allocation(rules, "player 1 accepts no role", [&] { rules.evaluate(players, 0s); });
}

}  // namespace

void* operator new(std::size_t size) {
  if (void* block = allocate(size)) return block;
  throw std::bad_alloc();
}
void operator delete(void* block) noexcept { release(block); }
void operator delete(void* block, std::size_t) noexcept { release(block); }

int main() {
  fair_match_use_allocator(&allocator);
  const Rules rules(duel);
  a_player_with_no_role_never_aborts(rules);
  std::cout << "The out-of-memory tests passed.\n";
}
