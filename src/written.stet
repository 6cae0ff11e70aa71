// Says what `hard`, `party_bonus` and `prefer_region` lines mean, and what a line of names mustn't
// hold, from their words alone, so that claims can tie a rulebook to the text that its author
// wrote. The parser shares no code with it.

import ./bonus { Bonuses }
import ./rulebook { Measure, Preference, Rule, Rulebook, max_players }
import ./schedule { Bound }

pub type Word = List<u8>

// A byte order mark isn't part of the first line.
pub spec fn lines_of(text: Str) -> [Str] { text.trim_prefix("\u{feff}").lines() }

// A line's words, without its comment.
pub spec fn words_of(line: [u8]) -> [Word] { line.cut('#').0.word_list() }

// Whether the rulebook has the hard limit, the bonus or the preference that a line states, and the
// line hides no limit among its names.
pub spec fn keeps_line(book: Rulebook, line: [u8]) -> Bool {
  words = words_of(line)
  keyword = words.first() else return true
  rest = words[1..]
  if keyword == "hard" { return has_fixed_limits(book.rules, rest, book.roles) }
  if keyword == "party_bonus" { return has_bonus(book.bonuses, rest) }
  if keyword == "prefer_region" { return names_preference(rest, book.regions, book.preference) }
  if keyword == "roles" or keyword == "regions" { return not has_operator(rest) }
  true
}

// Whether these words, such as `ping` or `role tank`, name the measure.
pub spec fn names_measure(words: [Word], roles: [Text], measure: Measure) -> Bool {
  match measure {
    :team_size => words.size == 1 and words[0] == "team_size"
    :team_size_gap => words.size == 1 and words[0] == "team_size_gap"
    :skill_spread => words.size == 1 and words[0] == "skill_spread"
    :team_skill_gap => words.size == 1 and words[0] == "team_skill_gap"
    :party_gap => words.size == 1 and words[0] == "party_gap"
    :ping => words.size == 1 and words[0] == "ping"
    :role(role) =>
      words.size == 2 and words[0] == "role" and role < roles.size and words[1] == roles[role]
  }
}

// `any` is a limit that no headcount is under, or that no number is over.
pub spec fn names_limit(word: [u8], bound: Bound, limit: Int) -> Bool {
  if word != "any" { return parsed_int(word) == limit }
  limit == if bound is :at_least { 0 } else { Int.max_value() }
}

// Whether the rule has this bound, the measure that the words begin with, and only the limit that
// they end with.
pub spec fn is_fixed_limit(rule: Rule, bound: Bound, words: [Word], roles: [Text]) -> Bool {
  words.size >= 3
    and names_measure(words[..words.size - 2], roles, rule.measure)
    and rule.schedule.bound == bound
    and rule.schedule.steps.size == 1
    and names_limit(words[words.size - 1], bound, rule.schedule.steps[0].limit)
}

// Whether words such as `role tank = 1` are among the rules, as limits that never loosen.
pub spec fn has_fixed_limits(rules: [Rule], words: [Word], roles: [Text]) -> Bool {
  if words.size < 3 { return false }

  operator = words[words.size - 2]
  (operator == "<=" or any rule in rules { is_fixed_limit(rule, :at_least, words, roles) })
    and (operator == ">=" or any rule in rules { is_fixed_limit(rule, :at_most, words, roles) })
}

// Whether words such as `2 = 20` give a size, and the bonus that's kept for it.
pub spec fn has_bonus(bonuses: Bonuses, words: [Word]) -> Bool {
  words.size == 3
    and parsed_int(words[0]) is some(size)
    and 2 <= size <= max_players
    and words[1] == "="
    and bonuses.lines[size] is some(bonus)
    and parsed_int(words[2]) == bonus
}

// Whether words such as `frankfurt = 20` give the preference's region and its margin.
pub spec fn names_preference(words: [Word], regions: [Text], preference: Preference?) -> Bool {
  Preference { region, margin } = preference else return false
  words.size == 3
    and region < regions.size
    and words[0] == regions[region]
    and words[1] == "="
    and parsed_int(words[2]) == margin
}

// Every limit has one of these characters, however it's spaced.
pub spec fn has_operator(words: [Word]) -> Bool {
  any word in words { word.has('<') or word.has('>') or word.has('=') }
}
