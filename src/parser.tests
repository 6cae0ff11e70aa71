const heading = "teams 2\nroles tank healer\nregions eu us\n"

fn refusal(text: Str) -> Text {
  _ = parse(text) catch e { return "{e}" }
  "accepted"
}

fn line_refusal(line: Str) -> Text {
  message = refusal(heading + line)
  message.strip_prefix("line 4: ") else "not on line 4: {message}"
}

test "the heading names the teams, roles and regions" {
  expect parse(heading) == Rulebook {
    team_count: 2,
    roles: ["tank", "healer"],
    regions: ["eu", "us"],
    preference: none,
    group_wait: :shortest,
    rules: [],
    bonuses: Bonuses(),
  }

  expect parse(heading + "wait longest").group_wait == :longest
}

test "comments, spacing, CR LF and a byte order mark are ignored" {
  text = "\u{feff}# Ranked\r\n  teams\t2  # a duel\r\n\r\nroles  tank healer\r\nregions eu us"
  expect parse(text) == parse(heading)
  expect parse(text.replace("\r", "\r\r")) == parse(heading)
}

test "a rule has a step for each limit" {
  [rule] =
    parse(heading + "role healer >= 2, 1 after 30s, any after 1m30s").rules else panic("one rule")
  expect rule.measure == :role(1) and rule.schedule.bound == :at_least
  expect rule.schedule.steps.map(step => (step.after, step.limit)) == [(0s, 2), (30s, 1), (90s, 0)]
}

test "`=` is a minimum and a maximum, and a hard limit has no later steps" {
  expect parse(heading + "hard team_size = 5").rules == [
    Rule { measure: :team_size, schedule: Schedule(:at_least, 5) },
    Rule { measure: :team_size, schedule: Schedule(:at_most, 5) },
  ]
}

test line_refusal {
  "hard ping <= 50, 80 after 9s" => "a hard limit can't loosen"
  "ping <= 50, 49 after 9s"      => "`49 after 9s` is stricter than the limit before it"
  "team_size = 5, 4 after 9s"    => "`4 after 9s` is stricter than the limit before it"
  "ping <= 50, 80 after 0s"      => "`80 after 0s` isn't later than the limit before it"
  "ping <= 50, 80 after 9"       => "expected a wait such as 30s or 1m30s, not `9`"
  "ping <= 50, 80 at 9s"         => "expected `after`, not `at`"
  "ping <= 50,"                  => "expected a whole number or `any`"
  "ping <= 50 after 9s"          => "expected a whole number or `any`, not `50 after 9s`"
  "ping <= -1"                   => "expected a whole number or `any`, not `-1`"
  "ping >= 50"                   => "expected `<=`, not `>=`"
  "party_gap >= 1"               => "expected `<=`, not `>=`"
  "party_gap = 0"                => "expected `<=`, not `=`"
  "party_gap <= 2, 1 after 10s"  => "`1 after 10s` is stricter than the limit before it"
  "team_size < 5"                => "expected `<=`, `>=` or `=`, not `<`"
  "role bard <= 1"               => "expected a role from an earlier `roles` line, not `bard`"
  "lag <= 50"                    => "expected a rule, not `lag`"
  "hard"                         => "expected a rule"
  "wait mean"                    => "expected `shortest` or `longest`, not `mean`"
  "teams 2"                      => "`teams` appears twice"
  "roles bard"                   => "`roles` appears twice"
  "regions asia"                 => "`regions` appears twice"
}

test line_refusal {
  "party_bonus 1 = 20"             => "expected a party size from 2 to 10, not `1`"
  "party_bonus 11 = 20"            => "expected a party size from 2 to 10, not `11`"
  "party_bonus = 20"               => "expected a party size from 2 to 10, not `=`"
  "party_bonus 2 = -1"             => "expected a bonus from 0 to 1000000, not `-1`"
  "party_bonus 2 = 1000001"        => "expected a bonus from 0 to 1000000, not `1000001`"
  "party_bonus 2 = any"            => "expected a bonus from 0 to 1000000, not `any`"
  "party_bonus 2 = 20 after 1m"    => "expected a bonus from 0 to 1000000, not `20 after 1m`"
  "party_bonus 2 ="                => "expected a bonus from 0 to 1000000"
  "party_bonus 2 <= 20"            => "expected `=`, not `<=`"
  "party_bonus 2 = 20, 0 after 1m" => "a bonus can't change with waiting"
  "hard party_bonus 2 = 20"        => "a bonus isn't a limit, so it can't be `hard`"
}

test "a size has one bonus, even if the first was zero or the second is the same" {
  lines = "party_bonus 2 = {each(0, 20)}\nparty_bonus {each("2", "02")} = 20"
  expect refusal(heading + lines) == "line 5: `party_bonus 2` appears twice"
}

test "a party takes the line with the largest size that it reaches, whatever their order" {
  lines: List<Text> = ["party_bonus 3 = 1000000", "party_bonus 5 = 60", "party_bonus 10 = 0"]
  bonuses = parse(heading + each(copy lines, lines.reversed()).join("\n")).bonuses
  expect List.filled_by(10, at => Int(bonuses.for_party(at + 1)))
    == [0, 0, 1_000_000, 1_000_000, 60, 60, 60, 60, 60, 0]
}

test "a preference comes anywhere after the `regions` line" {
  margin: Margin = each(0, 20, 1000)
  line = "prefer_region us = {margin}  # Ours.\n"
  text =
    each(heading + line, "regions eu us\n{line}teams 2\nroles tank", "{heading}ping <= 9\n{line}")
  expect parse(text).preference == Preference { region: 1, margin }
  expect refusal("teams 2\nroles tank\n{line}regions eu us")
    == "line 3: expected a region from an earlier `regions` line, not `us`"
}

test line_refusal {
  "prefer_region tokyo = 20" => "expected a region from an earlier `regions` line, not `tokyo`"
  "prefer_region = 20"       => "expected a region from an earlier `regions` line, not `=`"
  "prefer_region"            => "expected a region from an earlier `regions` line"
}

test line_refusal {
  "prefer_region eu"                   => "expected `=`"
  "prefer_region eu <= 20"             => "expected `=`, not `<=`"
  "prefer_region eu us = 20"           => "expected `=`, not `us`"
  "prefer_region eu ="                 => "expected a margin from 0 to 1000"
  "prefer_region eu = -1"              => "expected a margin from 0 to 1000, not `-1`"
  "prefer_region eu = 1001"            => "expected a margin from 0 to 1000, not `1001`"
  "prefer_region eu = 2.5"             => "expected a margin from 0 to 1000, not `2.5`"
  "prefer_region eu = any"             => "expected a margin from 0 to 1000, not `any`"
  "prefer_region eu = 20 after 1m"     => "expected a margin from 0 to 1000, not `20 after 1m`"
  "prefer_region eu = 20, 40 after 1m" => "a margin can't change with waiting"
  "hard prefer_region eu = 20"         => "a preference isn't a limit, so it can't be `hard`"
}

test "there's one preference, even if the second is the same" {
  lines = "prefer_region eu = 20\nprefer_region {each("us = 10", "eu = 20")}"
  expect refusal(heading + lines) == "line 5: `prefer_region` appears twice"
}

test refusal {
  ""                           => "there's no `teams` line"
  "teams 1"                    => "there's no `roles` line"
  "teams 10\nroles a"          => "there's no `regions` line"
  "teams 0"                    => "line 1: expected 1 to 10 teams, not `0`"
  "\nteams 11"                 => "line 2: expected 1 to 10 teams, not `11`"
  "roles a b a"                => "line 1: `a` appears twice"
  "roles a, b"                 => "line 1: expected names with spaces between them, not `a, b`"
  "regions"                    => "line 1: expected names with spaces between them"
  "wait longest\nwait longest" => "line 2: `wait` appears twice"
}

test "a line with two mistakes always gets the same one of their errors" {
  expect refusal(heading + "party_bonus 2 = 5\nparty_bonus 2 = x")
    == "line 5: expected a bonus from 0 to 1000000, not `x`"
  expect refusal(heading + "prefer_region eu = 5\nprefer_region eu = x")
    == "line 5: `prefer_region` appears twice"

  loosening = each("party_bonus 2 = 20, 0 after 1m", "prefer_region eu = 20, 40 after 1m")
  expect line_refusal("hard {loosening}") == "a hard limit can't loosen"
}

test "among names, a comma is reported first, and then an operator" {
  expect refusal("teams 2\nroles b=c, d")
    == "line 2: expected names with spaces between them, not `b=c, d`"
  expect refusal("teams 2\nroles {each("a a", "wait longest")} b=c")
    == "line 2: expected a name, not `b=c`"
}

test "a wait that's as long as the whole clock is refused" {
  expect line_refusal("ping <= 5, any after 1152921504606846976us")
    == "`1152921504606846976us` is too long a wait"
  expect line_refusal("ping <= 5, any after 40000y")
    == "expected a wait such as 30s or 1m30s, not `40000y`"
}

// Two lines that run together.
test refusal {
  "\n# Limits\rhard ping <= 150"   => "line 2: a line has to end with LF or CR LF"
  "roles tank; hard ping <= 150"   => "line 1: expected a name, not `<=`"
  "roles damage hard ping <=150"   => "line 1: expected a name, not `<=150`"
  "roles damage team_size>= 5"     => "line 1: expected a name, not `team_size>=`"
  "regions eu hard ping<=150"      => "line 1: expected a name, not `ping<=150`"
  "regions eu ping < 150"          => "line 1: expected a name, not `<`"
  "regions eu prefer_region eu=20" => "line 1: expected a name, not `eu=20`"
  "roles tank healer wait longest" => "line 1: `wait longest` needs a line of its own"
  "regions eu wait shortest"       => "line 1: `wait shortest` needs a line of its own"
}

const first_lines: List<Text> = [
  "teams 2",
  "roles tank",
  "regions eu",
  "wait longest",
  "ping <= 5",
  "ping <= 5, 6 after 1s",
  "party_bonus 2 = 20",
  "prefer_region eu = 20",
  "",
]

const limit_lines: List<Text> = [
  "hard ping <= 150",
  "team_size >= 2, 1 after 5s",
  "role tank = 1",
  "team_size_gap <= any",
  "party_gap <= 1",
]

// Reads two lines that have `glue` between them, and expects the limit or else a refusal.
fn expect_no_lost_limit(first: Str, glue: Str, limit: Str) {
  keyword = first.words().first() else ""
  others = ["teams 2", "roles tank", "regions eu"].filter(line => line.words().first() != keyword)
  start = others.join("\n") + "\n" + first
  meant = parse("{start}\n{limit}")
  found = parse("{start}{glue}{limit}") catch _ { return }
  expect last_limit(found) == last_limit(meant)
}

// This gives a role by its name, since glue that adds names can change its number.
fn last_limit(book: Rulebook) -> (Text, Schedule)? {
  Rule { measure, schedule } = try book.rules.last()
  (if measure is :role(role) { "role {book.roles[role]}" } else { "{measure}" }, schedule)
}

test "a limit stays with its role if the glue adds another" {
  expect_no_lost_limit("roles tank", "a tank\n", "role tank = 1")
}

test "no kind of Unicode line break hides a limit, even after a comment" {
  glue = each("\r", "\r\r\n", "\n\r", "\u{b}", "\u{c}", "\u{85}", "\u{2028}", "\u{2029}")
  expect_no_lost_limit(each(first_lines) + each("", " # Why"), glue, each(limit_lines))
}

test "no text between two lines hides a limit, unless it starts a comment" (glue: Text) {
  // A comment is meant to hide the rest of its line.
  if glue.has('#') { return }
  expect_no_lost_limit(each(first_lines), each(glue, "", " ", "; ", "\\n"), each(limit_lines))
}

test "any two kinds of rule are refused if they share a line" {
  lines: List<Text> = [
    "teams 2",
    "roles tank",
    "regions eu",
    "wait {each(GroupWait.all).name}",
    "party_bonus 2 = 20",
    "prefer_region eu = 20",
  ]
  all = lines + limit_lines
  (first, second) = (each(all), each(all))
  if first == second { return }

  glue = each(" ", "\t", "   ", "; ")
  joined = all
    .filter(line => line != second)
    .map(line => if line == first { first + glue + second } else { line })
  expect parse(all.join("\n")) succeeds
  expect parse(joined.join("\n")) fails BadRules { .. }
}

test "an operator among the names is refused, however it's spaced" {
  subject = each("hard ping", "team_size", "role tank", "party_bonus 2", "prefer_region eu")
  operator = each("<=", ">=", "=", "<", ">", "< =", "==")
  spaces: List<Text> = ["", " ", "\t", "\u{a0}"]
  (names, other) = each(("roles tank", "regions eu"), ("regions eu", "roles tank"))
  line = "{names}{each(spaces)}{subject}{each(spaces)}{operator}{each(spaces)}5"
  name = line.words().first_where(word => operator.bytes.any(byte => word.has(byte)))
    else panic("the line has an operator")
  expect refusal("teams 2\n{line}\n{other}") == "line 2: expected a name, not `{name}`"
}

test "a name can hold any printable character but an operator's, a comma or a comment's" {
  character = Char(u8(each(33..127)))
  if character is '<' | '>' | '=' | ',' | '#' { return }

  name = "a{character}b"
  book = parse("teams 2\nroles {name}# <=>\nregions {name}")
  expect book.roles == [name] and book.regions == [name]
}

test "names needn't be ASCII, and a comment after them can hold a limit" {
  expect parse("teams 2\nroles damage\nregions eu-1 são_paulo #ping <=150").regions
    == ["eu-1", "são_paulo"]
}

const near_misses: List<Text> = ["wait", "shortest", "longest", "waiter", "Wait", "long", "tank"]

test "names are only refused for a `wait` line if they spell one" {
  names: List<Text> = [each(near_misses), each(near_misses), each(near_misses)]
  if Set.of(names).size < names.size { return }

  line = names.join(" ")
  (keyword, other) = each(("roles", "regions"), ("regions", "roles"))
  text = "teams 1\n{keyword} {line}\n{other} x"
  if line.contains("wait shortest") or line.contains("wait longest") {
    expect parse(text) fails BadRules { line: 2, .. }
  } else {
    expect names == if keyword == "roles" { parse(text).roles } else { parse(text).regions }
  }
}

test "there can be 64 roles, and no more" {
  text = "teams 1\nregions eu\nroles " + List.filled_by(64, role => "r{role}").join(" ")
  expect parse(text + "\nrole r63 <= 1").rules[0].measure == :role(63)
  expect refusal(text + " r64") == "line 3: there can be at most 64 roles"
}

test "any text is read or refused" (text: Text) {
  _ = refusal(
    heading
      + each(
        "",
        "hard ",
        "role ",
        "ping <= ",
        "ping <= 1, 2 after ",
        "party_bonus ",
        "party_bonus 2 = ",
        "prefer_region ",
        "prefer_region eu = ",
      )
      + text
  )
}
