import ./parser
import ./samples { any_role, book_with, damage, healer, player, tank }
import ./schedule { endless }

// Casts one team whose players accept these roles, and returns their roles' names and their fit.
fn cast(rules: Str, accepted: [u64]) -> (Text, Fit) {
  book = book_with(rules)
  players = accepted.map(roles => player(roles: roles))
  var roles = first_accepted(players)
  everyone = PlayerSet { bits: (1 << players.size) - 1 }
  fit = cast_team(compile_slots(book), players, everyone, edit roles)
  (roles[..players.size].map(role => book.roles[role]).join(" "), fit)
}

const one_of_each = "role tank = 1\nrole healer = 1\nrole damage = 1"

test "flexible players move over to make room" {
  expect cast(one_of_each, [tank | damage, tank | healer, healer]) == ("damage tank healer", Fit {})
}

test "one player can't fill two required roles" {
  expect cast("role tank >= 1\nrole healer >= 1", [tank | healer, damage]).1.wait == endless
  expect cast(one_of_each, [any_role, any_role]).1.wait == endless
}

test "a scarce player takes the role that stays required for longest" {
  rules = "role tank >= 1, 0 after 10s\nrole healer >= 1, 0 after 1m"
  expect cast(rules, [tank | healer, damage])
    == ("healer damage", Fit { wait: 10s, compromises: 1 })
}

test "a spare player takes the role that opens first" {
  rules = "role tank <= 0, 1 after 1m\nrole healer <= 0, 1 after 10s"
  expect cast(rules, [tank | healer]) == ("healer", Fit { wait: 10s, compromises: 1 })
}

test "each missing or surplus player is a compromise" {
  rules = "role tank >= 2, 0 after 10s\nrole damage <= 1, 2 after 20s"
  expect cast(rules, [damage, damage]).1 == Fit { wait: 20s, compromises: 3 }
}

test "without rules, the roles are spread evenly" {
  expect cast("", [any_role; 5]) == ("tank healer damage tank healer", Fit {})
}

test "a minimum above ten holds up even a team of ten" {
  expect cast("role tank >= 11, 10 after 5s", [tank; 10]).1.wait == 5s
}

test "a minimum can't start above its maximum" {
  expect compile_slots(book_with("role tank >= 2, 1 after 5s\nrole tank <= 1")) fails BadRules {
    reason: "the minimum for `tank` starts above its maximum",
    ..,
  }
}

test "each of 64 roles can be required, and filled" {
  (role, other) = (each(0..64), each(1, 32))
  names = List.filled_by(64, at => "r{at}").join(" ")
  book = parser.parse("teams 1\nregions eu\nroles {names}\nrole r{role} >= 1")
  players = [player(roles: u64(1) << (role ^ other)), player(roles: u64(1) << role)]
  var roles = first_accepted(players)
  expect cast_team(compile_slots(book), players, PlayerSet { bits: 3 }, edit roles) == Fit {}
  expect cast_team(compile_slots(book), players, PlayerSet { bits: 1 }, edit roles).wait == endless
}
