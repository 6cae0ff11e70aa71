// Reads a rulebook from text. README.md describes the format.

part proofs/words

import time
import ./bonus { Bonus, Bonuses, PartySize, max_bonus }
import ./rulebook {
  GroupWait, Margin, Measure, Preference, Role, Rule, Rulebook, TeamCount, max_margin, max_players,
  max_roles,
}
import ./schedule { Bound, Schedule, Step, endless }
import ./written

// Why some rules were refused. Lines count from 1, and there's none if no one line is at fault.
pub data BadRules { line: Int?, reason: Text }

pub BadRules is Shown {
  fn text(self) -> Text {
    if @line is some(line) { "line {line}: {@reason}" } else { @reason }
  }
}

// A mistake in the line that's being read.
type BadLine { reason: Text }

// What the lines so far have said.
type Draft {
  team_count: TeamCount? = none,
  roles: List<Text> = [],
  regions: List<Text> = [],
  preference: Preference? = none,
  group_wait: GroupWait? = none,
  rules: List<Rule> = [],
  bonuses: Bonuses = Bonuses(),
} where roles.size <= max_roles
  claim every rule in @rules { rule.is_well_formed(@roles.size) }

pub fn parse(text: Str) -> Rulebook fails BadRules {
  claim if succeeds { result.is_well_formed() }
  claim if succeeds {
    every line in written.lines_of(text) { written.keeps_line(result, line) }
  }

  var draft = Draft {}

  // Some editors begin a file with a byte order mark.
  for index, line in text.trim_prefix("\u{feff}").lines() {
    if has_line_break(line.trim()) {
      fail BadRules { line: index + 1, reason: "a line has to end with LF or CR LF" }
    }

    (content, _) = line.cut('#')
    draft.read_line(content) catch e { fail BadRules { line: index + 1, reason: e.reason } }
  }

  team_count = draft.team_count else fail missing("teams")
  if draft.roles.is_empty() { fail missing("roles") }
  if draft.regions.is_empty() { fail missing("regions") }

  Rulebook {
    team_count,
    roles: draft.roles,
    regions: draft.regions,
    preference: draft.preference,
    group_wait: draft.group_wait else :shortest,
    rules: draft.rules,
    bonuses: draft.bonuses,
  }
}

// An editor may show what follows one of these as a new line. So a limit there would seem to be in
// force, even if it was really part of a comment.
fn has_line_break(text: Str) -> Bool {
  text.chars.any(c => c is '\r' | '\u{b}' | '\u{c}' | '\u{85}' | '\u{2028}' | '\u{2029}')
}

fn missing(keyword: Str) -> BadRules {
  BadRules { line: none, reason: "there's no `{keyword}` line" }
}

fn repeated(word: Str) -> BadLine { BadLine { reason: "`{word}` appears twice" } }

fn expected(what: Str, found: Str) -> BadLine {
  BadLine {
    reason: if found.is_empty() { "expected {what}" } else { "expected {what}, not `{found}`" },
  }
}

// Returns the first word and the rest, without the spaces around them.
fn first_word(text: Str) -> (Str, Str) {
  claim text.word_list()
    == if result.0.is_empty() { [] } else { [result.0.bytes] + result.1.word_list() }
  claim text.has(',') or not result.1.has(',')

  proof trimming_keeps_words(text)
  trimmed = text.trim()
  word = trimmed.words().first() else ""
  (word, trimmed.trim_prefix(word).trim())
}

fn Draft.read_line(edit self, line: Str) {
  spec words = line.word_list()
  claim (old @rules).is_prefix_of(@rules) and (old @roles).is_prefix_of(@roles)
  claim if succeeds and words.size > 0 and words[0] == "hard" {
    written.has_fixed_limits(@rules, words[1..], @roles)
  }

  claim keeps_bonuses(old @bonuses, @bonuses)
  claim if succeeds and words.size > 0 and words[0] == "party_bonus" {
    written.has_bonus(@bonuses, words[1..])
  }

  claim (old @regions).is_prefix_of(@regions)
  claim old @preference is none or @preference == old @preference
  claim if succeeds and words.size > 0 and words[0] == "prefer_region" {
    written.names_preference(words[1..], @regions, @preference)
  }

  claim if succeeds and words.size > 0 and (words[0] == "roles" or words[0] == "regions") {
    not written.has_operator(words[1..])
  }

  (keyword, rest) = first_word(line)
  match keyword {
    "" => {}
    "teams" => {
      if @team_count is not none { fail repeated(keyword) }
      count = parse_team_count(rest) else fail expected("1 to {max_players} teams", rest)
      @team_count = count
    }
    "roles" => {
      if not @roles.is_empty() { fail repeated(keyword) }
      roles = parse_names(rest)
      if roles.size > max_roles {
        fail BadLine { reason: "there can be at most {max_roles} roles" }
      }

      @roles = roles
    }
    "regions" => {
      if not @regions.is_empty() { fail repeated(keyword) }
      @regions = parse_names(rest)
    }
    "prefer_region" => {
      if @preference is not none { fail repeated(keyword) }
      @preference = parse_preference(rest, @regions)
    }
    "wait" => {
      if @group_wait is not none { fail repeated(keyword) }
      group_wait = GroupWait.from_name(rest) else fail expected("`shortest` or `longest`", rest)
      @group_wait = group_wait
    }
    "party_bonus" => read_bonus(rest, edit @bonuses)
    "hard" => {
      check_can_be_hard(rest)
      @read_rule(rest)
    }
    else => @read_rule(line)
  }
}

// Refuses what can't follow `hard`, though it could be a line by itself.
fn check_can_be_hard(text: Str) {
  claim if succeeds { not text.has(',') }

  if text.has(',') { fail BadLine { reason: "a hard limit can't loosen" } }
  match text.words().first() else "" {
    "party_bonus" => fail BadLine { reason: "a bonus isn't a limit, so it can't be `hard`" }
    "prefer_region" => fail BadLine { reason: "a preference isn't a limit, so it can't be `hard`" }
    else => {}
  }
}

// Reads a rule such as "ping <= 50, 80 after 20s".
fn Draft.read_rule(edit self, text: Str) {
  claim (old @rules).is_prefix_of(@rules) and @roles == old @roles and @bonuses == old @bonuses
  claim if succeeds and not text.has(',') {
    written.has_fixed_limits(@rules, text.word_list(), @roles)
  }

  (measure, comparison) = parse_measure(text, @roles)
  (operator, limits) = first_word(comparison)
  is_headcount = measure is :team_size | :role(_)
  bounds: List<Bound> = match operator {
    "<=" => [:at_most]
    ">=" if is_headcount => [:at_least]
    "=" if is_headcount => [:at_least, :at_most]
    else => fail expected(if is_headcount { "`<=`, `>=` or `=`" } else { "`<=`" }, operator)
  }

  for bound in bounds {
    @rules.push(Rule { measure, schedule: parse_schedule(limits, bound) })
  }
}

spec fn keeps_bonuses(before: Bonuses, after: Bonuses) -> Bool {
  every size in 0..=max_players {
    before.lines[size] is none or after.lines[size] == before.lines[size]
  }
}

// Reads what follows `party_bonus`, such as "2 = 20".
fn read_bonus(text: Str, edit bonuses: Bonuses) {
  claim keeps_bonuses(old bonuses, bonuses)
  claim if succeeds { written.has_bonus(bonuses, text.word_list()) }

  (size_text, rest) = first_word(text)
  size = parse_party_size(size_text)
    else fail expected("a party size from 2 to {max_players}", size_text)
  bonus = parse_amount(rest, "a bonus", max_bonus)
  if bonuses.lines[size] is not none { fail repeated("party_bonus {size}") }
  bonuses.put(size, bonus)
}

// Reads what follows `prefer_region`, such as "frankfurt = 20".
fn parse_preference(text: Str, regions: [Text]) -> Preference {
  claim if succeeds { written.names_preference(text.word_list(), regions, result) }

  (name, rest) = first_word(text)
  region = regions.find_where(each => each == name)
    else fail expected("a region from an earlier `regions` line", name)
  Preference { region, margin: parse_amount(rest, "a margin", max_margin) }
}

// Reads a number that never changes, such as "= 20". Errors call it `what`.
fn parse_amount(text: Str, what: Str, most: Int) -> Int {
  spec words = text.word_list()
  claim if succeeds { 0 <= result <= most }
  claim if succeeds {
    words.size == 2 and words[0] == "=" and parsed_int(words[1]) == result
  }

  (operator, number) = first_word(text)
  if operator != "=" { fail expected("`=`", operator) }
  if number.has(',') { fail BadLine { reason: "{what} can't change with waiting" } }
  if number.to_int() is some(amount) and 0 <= amount <= most {
    proof is_one_word(number)
    return amount
  }

  fail expected("{what} from 0 to {most}", number)
}

fn parse_party_size(text: Str) -> PartySize? { PartySize.of(try text.to_int()) }

fn parse_team_count(text: Str) -> TeamCount? { TeamCount.of(try text.to_int()) }

fn parse_names(text: Str) -> List<Text> {
  claim if succeeds { not written.has_operator(text.word_list()) }

  if text.is_empty() or text.has(',') { fail expected("names with spaces between them", text) }

  // Otherwise a limit that ran into this line would be read as more names. This has a pass of
  // its own so that `roles tank role tank = 1` is refused for its `=`, and not its second `tank`.
  for name in text.words() {
    if name.has('<') or name.has('>') or name.has('=') { fail expected("a name", name) }
  }

  var names = Set<Text>()
  var previous: Str = ""
  for name in text.words() {
    // A `wait` line has no operator, so it's caught by its words.
    if previous == "wait" and GroupWait.from_name(name) is not none {
      fail BadLine { reason: "`wait {name}` needs a line of its own" }
    }

    if names.has(name) { fail repeated(name) }
    names.add(name)
    previous = name
  }

  names.keys()
}

// Returns the measure that the text begins with, and the rest of the text.
fn parse_measure(text: Str, roles: [Text]) -> (Measure, Str) {
  require roles.size <= max_roles
  claim if succeeds and not result.1.is_empty() {
    words = text.word_list()
    count = if result.0 is :role(_) { 2 } else { 1 }
    words.size >= count
      and written.names_measure(words[..count], roles, result.0)
      and result.1.word_list() == words[count..]
  }

  claim if succeeds { text.has(',') or not result.1.has(',') }

  (keyword, rest) = first_word(text)
  match keyword {
    "team_size" => (:team_size, rest)
    "team_size_gap" => (:team_size_gap, rest)
    "skill_spread" => (:skill_spread, rest)
    "team_skill_gap" => (:team_skill_gap, rest)
    "party_gap" => (:party_gap, rest)
    "ping" => (:ping, rest)
    "role" => {
      (name, comparison) = first_word(rest)
      role = roles.find_where(each => each == name)
        else fail expected("a role from an earlier `roles` line", name)
      (:role(role), comparison)
    }
    else => fail expected("a rule", keyword)
  }
}

// Reads limits such as "50, 80 after 20s, any after 2m".
fn parse_schedule(text: Str, bound: Bound) -> Schedule {
  claim if succeeds { result.bound == bound and result.steps[0].limit >= 0 }
  claim if succeeds and not text.has(',') {
    text.word_list().size == 1
      and result.steps.size == 1
      and written.names_limit(text.word_list()[0], bound, result.steps[0].limit)
  }

  (first, rest) = text.cut(',')
  var parsed = Schedule(bound, parse_limit(first.trim(), bound))
  proof trimming_keeps_words(first)
  proof is_one_word(first.trim())
  steps = rest else return parsed

  for step in steps.split(',') {
    next = parse_step(step, bound)
    parsed.loosen(next) catch e {
      problem = match e {
        :not_later => "isn't later"
        :stricter => "is stricter"
      }

      fail BadLine { reason: "`{step.trim()}` {problem} than the limit before it" }
    }
  }

  parsed
}

fn parse_step(text: Str, bound: Bound) -> Step {
  (number, rest) = first_word(text)
  limit = parse_limit(number, bound)
  (keyword, wait) = first_word(rest)
  if keyword != "after" { fail expected("`after`", keyword) }

  after = time.parse_duration(wait) else fail expected("a wait such as 30s or 1m30s", wait)
  if after >= endless { fail BadLine { reason: "`{wait}` is too long a wait" } }
  Step { after, limit }
}

fn parse_limit(text: Str, bound: Bound) -> Int {
  claim if succeeds { written.names_limit(text, bound, result) }

  if text == "any" {
    return if bound is :at_least { 0 } else { Int.max_value() }
  }

  if text.to_int() is some(limit) and limit >= 0 { return limit }
  fail expected("a whole number or `any`", text)
}
