// Shows that sorting the slots puts them in the order that casting relies on.

part of casting

// Whether these are the first of the rulebook's slots, a role at a time.
spec fn are_listed(book: Rulebook, slots: [Slot]) -> Bool {
  every at, slot in slots {
    slot.is_from(book)
      and min(slot.required_until, slot.open_from) == 0s
      and at == slot.role * (max_players + 1) + slot.nth - 1
  }
}

proof fn count_listed(book: Rulebook, slots: [Slot], role: Role, below: Int) {
  require are_listed(book, slots), 1 <= below <= max_players + 2
  decreases slots.size
  claim count_below(slots, role, below)
    == max(0, min(below - 1, slots.size - role * (max_players + 1)))

  if slots.size > 0 { count_listed(book, slots[..slots.size - 1], role, below) }
}

spec fn count_below(slots: [Slot], role: Role, below: Int) -> Int {
  slots.count(slot => slot.role == role and slot.nth < below)
}

// Whether these are all of the rulebook's slots, in any order.
spec fn are_complete(book: Rulebook, slots: [Slot]) -> Bool {
  (every slot in slots {
    slot.is_from(book) and min(slot.required_until, slot.open_from) == 0s
  })
    and every role in 0..book.roles.size {
      every below in 1..=max_players + 2 { count_below(slots, role, below) == below - 1 }
    }
}

proof fn listed_are_complete(book: Rulebook, slots: [Slot]) {
  require are_listed(book, slots), slots.size == book.roles.size * (max_players + 1)
  claim are_complete(book, slots)

  prove every role in 0..book.roles.size {
    every below in 1..=max_players + 2 { count_below(slots, role, below) == below - 1 }
  } by {
    count_listed(book, slots, role, below)
  }
}

proof fn count_lifted(slots: [Slot], last: Measure, role: Role, below: Int) {
  require are_numbered(slots), below >= 1
  decreases slots.size
  claim count_below(slots.map(slot => slot.up_to(last)), role, below)
    == min(below - 1, slot_count(slots, role))

  if slots.size > 0 { count_lifted(slots[..slots.size - 1], last, role, below) }
}

spec fn are_sorted(slots: [Slot]) -> Bool {
  every at, slot in slots {
    every before in 0..at {
      other = slots[before]
      (-other.required_until, other.open_from, other.nth, other.role)
        <= (-slot.required_until, slot.open_from, slot.nth, slot.role)
    }
  }
}

// Whether a role's later slots are required for no longer than its earlier ones, and open no
// sooner.
spec fn are_graded(slots: [Slot]) -> Bool {
  opaque
  every a in slots {
    every b in slots {
      if a.role == b.role and a.nth < b.nth {
        a.required_until >= b.required_until and a.open_from <= b.open_from
      }
    }
  }
}

proof fn rules_grade_slots(book: Rulebook, slots: [Slot]) {
  require every slot in slots { slot.is_from(book) }
  claim are_graded(slots)
}

proof fn roles_are_in_order(slots: [Slot], first: Size, second: Size) {
  require are_sorted(slots), are_graded(slots), first <= second < slots.size
  claim if slots[first].role == slots[second].role { slots[first].nth <= slots[second].nth }
}

proof fn is_numbered(listed: [Slot], slots: [Slot], at: Size) {
  require is_permutation(slots, listed), are_sorted(slots), are_graded(slots), at < slots.size

  spec role = slots[at].role
  spec nth = slots[at].nth

  require count_below(listed, role, nth) == nth - 1, count_below(listed, role, nth + 1) == nth

  claim slots[at].nth == slot_count(slots[..at], slots[at].role) + 1

  prove every before in 0..at {
    if slots[before].role == role { slots[before].nth <= nth }
  } by {
    roles_are_in_order(slots, before, at)
  }

  prove every after in at..slots.size {
    if slots[after].role == role { slots[after].nth >= nth }
  } by {
    roles_are_in_order(slots, at, after)
  }

  prove slots[at..].count(slot => slot.role == role and slot.nth < nth) == 0
  prove slots[..at].count(slot => slot.role == role and slot.nth < nth + 1) <= nth - 1
}

proof fn sorting_makes_slots(book: Rulebook, listed: [Slot], slots: [Slot]) {
  require are_complete(book, listed)
  require is_permutation(slots, listed), are_sorted(slots)
  claim are_slots_of(book, slots)

  rules_grade_slots(book, slots)
  prove every at in 0..slots.size {
    slots[at].nth == slot_count(slots[..at], slots[at].role) + 1
  } by {
    is_numbered(listed, slots, at)
  }

  prove every role in 0..book.roles.size { slot_count(slots, role) == max_players + 1 } by {
    prove count_below(listed, role, max_players + 2) == max_players + 1
  }
}

proof fn lifting_makes_slots(book: Rulebook, last: Measure, slots: [Slot], sorted: [Slot]) {
  spec lifted = slots.map(slot => slot.up_to(last))

  require last is :team_size | :team_size_gap | :role(_) | :party_gap, are_slots_of(book, slots)
  require is_permutation(sorted, lifted), are_sorted(sorted)

  claim are_slots_of(book.up_to(last), sorted)

  prove every slot in slots { slot.up_to(last).is_from(book.up_to(last)) } by {
    rulebook.later_measures_need_no_wait(book, last, :role(slot.role), :at_least, slot.nth - 1)
    rulebook.later_measures_need_no_wait(book, last, :role(slot.role), :at_most, slot.nth)
  }

  prove every role in 0..book.roles.size {
    every below in 1..=max_players + 2 { count_below(lifted, role, below) == below - 1 }
  } by {
    count_lifted(slots, last, role, below)
  }

  sorting_makes_slots(book.up_to(last), lifted, sorted)
}
