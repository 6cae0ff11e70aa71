// Says what `hard`, `party_bonus` and `prefer_region` lines mean, and what a line of names mustn't
// hold, from their words alone, so that claims can tie a rulebook to the text that its author
// wrote. The parser shares no code with it.

import ./bonus { Bonuses }
import ./rulebook { Measure, Preference, Rule, max_players }
import ./schedule { Bound }

pub type Word = List<u8>

// Whether these words, such as `ping` or `role tank`, name the measure.
pub spec fn names_measure(words: [Word], roles: [Text], measure: Measure) -> Bool {
  match measure {
    :team_size => words.size == 1 and words[0] == "team_size"
    :team_size_gap => words.size == 1 and words[0] == "team_size_gap"
    :skill_spread => words.size == 1 and words[0] == "skill_spread"
    :team_skill_gap => words.size == 1 and words[0] == "team_skill_gap"
    :party_gap => words.size == 1 and words[0] == "party_gap"
    :ping => words.size == 1 and words[0] == "ping"
    :role(role) =>
      words.size == 2 and words[0] == "role" and role < roles.size and words[1] == roles[role]
  }
}

// `any` is a limit that no headcount is under, or that no number is over.
pub spec fn names_limit(word: [u8], bound: Bound, limit: Int) -> Bool {
  if word != "any" { return parsed_int(word) == limit }
  limit == if bound is :at_least { 0 } else { Int.max_value() }
}

// Whether the rule has this bound, the measure that the words begin with, and only the limit that
// they end with.
pub spec fn is_fixed_limit(rule: Rule, bound: Bound, words: [Word], roles: [Text]) -> Bool {
  words.size >= 3
    and names_measure(words[..words.size - 2], roles, rule.measure)
    and rule.schedule.bound == bound
    and rule.schedule.steps.size == 1
    and names_limit(words[words.size - 1], bound, rule.schedule.steps[0].limit)
}

// Whether words such as `role tank = 1` are among the rules, as limits that never loosen.
pub spec fn has_fixed_limits(rules: [Rule], words: [Word], roles: [Text]) -> Bool {
  if words.size < 3 { return false }

  operator = words[words.size - 2]
  (operator == "<=" or any rule in rules { is_fixed_limit(rule, :at_least, words, roles) })
    and (operator == ">=" or any rule in rules { is_fixed_limit(rule, :at_most, words, roles) })
}

// Whether the rules have the hard limit that this line states, if it states one.
pub spec fn keeps_hard_line(rules: [Rule], roles: [Text], line: [u8]) -> Bool {
  words = line.cut('#').0.word_list()
  if words.size > 0 and words[0] == "hard" {
    has_fixed_limits(rules, words[1..], roles)
  } else {
    true
  }
}

// Whether words such as `2 = 20` give a size, and the bonus that's kept for it.
pub spec fn has_bonus(bonuses: Bonuses, words: [Word]) -> Bool {
  words.size == 3
    and parsed_int(words[0]) is some(size)
    and 2 <= size <= max_players
    and words[1] == "="
    and bonuses.lines[size] is some(bonus)
    and parsed_int(words[2]) == bonus
}

// Whether the rules have the bonus that this line gives, if it gives one.
pub spec fn keeps_bonus_line(bonuses: Bonuses, line: [u8]) -> Bool {
  words = line.cut('#').0.word_list()
  if words.size > 0 and words[0] == "party_bonus" { has_bonus(bonuses, words[1..]) } else { true }
}

// Whether words such as `frankfurt = 20` give the preference's region and its margin.
pub spec fn names_preference(words: [Word], regions: [Text], preference: Preference?) -> Bool {
  Preference { region, margin } = preference else return false
  words.size == 3
    and region < regions.size
    and words[0] == regions[region]
    and words[1] == "="
    and parsed_int(words[2]) == margin
}

// Whether the rules have the preference that this line states, if it states one.
pub spec fn keeps_preference_line(preference: Preference?, regions: [Text], line: [u8]) -> Bool {
  words = line.cut('#').0.word_list()
  if words.size > 0 and words[0] == "prefer_region" {
    names_preference(words[1..], regions, preference)
  } else {
    true
  }
}

// Every limit has one of these characters, however it's spaced.
pub spec fn has_operator(words: [Word]) -> Bool {
  any word in words { word.has('<') or word.has('>') or word.has('=') }
}

// Whether this is a line of names that a limit may have run into.
pub spec fn hides_limit(line: [u8]) -> Bool {
  words = line.cut('#').0.word_list()
  words.size > 0 and (words[0] == "roles" or words[0] == "regions") and has_operator(words[1..])
}
