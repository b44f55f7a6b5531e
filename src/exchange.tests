import tasks
import ./samples

const two_households = """
  \{"households": [
    \{"id": "ada", "people": 2, "waiting_since": "2025-03-01", "income": 30000,
     "home": \{"id": "elm", "max_people": 3, "no_pets": true}, "wishes": ["oak"],
     "can_move": [\{"first": "2027-03-01", "last": "2027-03-31"}]},
    \{"id": "ben", "people": 1, "waiting_since": "2026-01-15",
     "home": \{"id": "oak", "max_people": 2}, "wishes": [], "can_move": []}
  ]}
  """

// Returns the message for the input that results from one replacement.
fn refusal(part: Str, replacement: Str) -> Text {
  _ = parse(two_households.replace(part, replacement)) catch e { return e.message() }
  "accepted"
}

test "households are read with their homes and wishes" {
  exchange = parse(two_households)
  ada = exchange.households[0]
  expect ada.people == 2 and ada.income == 30_000 and ada.has_pets is none
  expect ada.home == Home { id: "elm", max_people: 3, no_pets: true }
  expect exchange.tenant_of(ada.wishes[0]) == 1
}

test "an exchange may be empty" { expect parse(`{"households": []}`).households.is_empty() }

test "ids and wishes have to fit together" {
  expect refusal(`"ben"`, `"ada"`) == "household ada is listed twice"
  expect refusal(`"id": "oak"`, `"id": "elm"`) == "home elm is listed by two households"
  expect refusal(`["oak"]`, `["ash"]`) == "household ada wishes for ash, which isn't listed"
  expect refusal(`["oak"]`, `["oak", "oak"]`) == "household ada wishes for oak twice"
  expect refusal(`["oak"]`, `["elm"]`) == "household ada wishes for its own home"
}

// The same, where ada has these wishes and these homes are gone.
fn gone_refusal(wishes: Str, gone: Str) -> Text {
  input = two_households
    .replace(`["oak"]`, wishes)
    .replace(`"households"`, "\"homes_gone\": {gone}, \"households\"")
  _ = parse(input) catch e { return e.message() }
  "accepted"
}

test "a wish may name a home that's gone, and a listed home can't be gone" {
  expect gone_refusal(`["ash", "oak"]`, each(`["ash"]`, `["ash", "yew", "ash"]`)) == "accepted"
  expect gone_refusal(`["oak"]`, `["ash", "elm"]`)
    == "home elm is in homes_gone, but is still listed"
  expect gone_refusal(`["ash"]`, `["yew"]`) == "household ada wishes for ash, which isn't listed"
  expect gone_refusal(`["ash", "ash"]`, `["ash"]`) == "household ada wishes for ash twice"
  expect gone_refusal(`["oak"]`, `[" "]`)
    == `"homes_gone[0]": can't be blank or hold control characters`
}

test "ids that differ in case or spaces are different" {
  expect refusal(`"ben"`, each(`"Ada"`, `"ada "`)) == "accepted"
  expect refusal(`["oak"]`, `["Oak"]`) == "household ada wishes for Oak, which isn't listed"
}

test "a bad value is refused with its place" {
  expect refusal("no_pets", "no_pet").ends_with("no_pet isn't allowed here. Did you mean no_pets?")
  expect refusal(`"people": 1`, `"people": 0`) == `"households[1].people": must be at least 1`
  expect refusal("30000", "-1") == `"households[0].income": can't be negative`
  expect refusal("2027-03-31", "2027-02-30")
    == `"households[0].can_move[0].last": must be a date, such as 2026-01-02`
  expect refusal("2027-03-31", "2027-02-28") == `"households[0].can_move[0]": ends before it starts`
  expect refusal(`"ben"`, `"b\u001bn"`)
    == `"households[1].id": can't be blank or hold control characters`
  expect refusal(`"no_pets": true`, `"min_people": 4`)
    == `"households[0].home": has a min_people above its max_people`
  expect refusal(`"no_pets": true`, `"min_income": 2, "max_income": 1`)
    == `"households[0].home": has a min_income above its max_income`
}

test "damaged input is read or refused, and never hangs" (position: u16, new_byte: u8?) {
  var input = copy two_households.bytes
  index = Int(position) % input.size
  if new_byte is some(byte) { input[index] = byte } else { input.truncate(index) }
  tasks.isolated(limits: tasks.Limits { cpu: :total(1s), memory: 1 << 28 }, () => {
    _ = parse(input) catch e { expect not e.message().is_empty() }
  })
}

// Returns the message for households that have waited since these days, if nobody moves before
// day 0.
fn wait_refusal(dates: [Date]) -> Text {
  households = List.filled_by(dates.size, at => {
    Household { ..samples.household(at, []), waiting_since: dates[at] }
  })

  Exchange(households).check_waits(samples.day(0)) catch e { return e.message() }
  "accepted"
}

test "the first impossible waiting date is named, whichever limit it passes" {
  early = try Date.of(1, 1, 1)
  late = samples.day(1)
  expect wait_refusal([samples.day(0), early, late])
    == "household h1 has waiting_since 0001-01-01, which is before 1950-01-01"
  expect wait_refusal([samples.day(0), late, early])
    == "household h1 has waiting_since 2027-03-02, which is after the earliest moving day, 2027-03-01"
}
