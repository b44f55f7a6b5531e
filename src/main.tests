// These tests run the real main on a simulated machine.
import json
import server/scenarios { CommandResult, run_command, start_command, write_file }

const riverside: [u8] = embed "../examples/riverside.json"
const cases = embed "../test/cases/"

fn with_tool(scene: fn()) {
  scenarios.run(main, autostart: false, files: [("in", riverside)], scene)
}

fn case_file(name: Str) -> [u8] {
  (cases.first_where(each => each.0 == name) else panic("it's in test/cases")).1
}

// Runs the tool on NAME.json, in test/cases.
fn run_case(name: Str, options: Str = "", earliest: Str = "2027-03-01") -> CommandResult {
  run_command("--earliest {earliest} {options}", input: case_file("{name}.json"))
}

// The same, carrying NAME.plan.json.
fn run_carrying(name: Str, options: Str = "", earliest: Str = "2027-03-01") -> CommandResult {
  write_file("plan", case_file("{name}.plan.json"))
  run_case(name, "{options} --carry plan", earliest)
}

// A run that prints exactly NAME.txt.
fn printing(name: Str) -> CommandResult {
  CommandResult { stdout: case_file("{name}.txt").utf8_lossy() }
}

fn refused(message: Str) -> CommandResult {
  CommandResult { exit_code: 1, stderr: "swap-circles: {message}\n" }
}

fn expect_case(name: Str, options: Str = "", earliest: Str = "2027-03-01") {
  expect run_case(name, options, earliest) == printing(name)
}

fn expect_carrying(name: Str, options: Str = "", earliest: Str = "2027-03-01") {
  expect run_carrying(name, options, earliest) == printing(name)
}

// Chen and Dunn can't swap, since Chen's landlord bans pets and Dunn hasn't said that they have
// none.
const riverside_text = """
  4 of 5 households can move, in 1 circle.
  This is the best possible plan.

  Circle 1, moving on 2027-04-01
    Abbott  2 Alder Row    -> 9 Birch Lane   (choice 1)
    Bello   9 Birch Lane   -> 5 Cedar Court  (choice 1)
    Chen    5 Cedar Court  -> 1 Dock Street  (choice 1)
    Dunn    1 Dock Street  -> 2 Alder Row    (choice 2)
    If Dunn withdraws:
      Abbott  2 Alder Row    -> 9 Birch Lane   (choice 1)
      Bello   9 Birch Lane   -> 5 Cedar Court  (choice 1)
      Chen    5 Cedar Court  -> 2 Alder Row    (choice 2)
    No fallback if anyone else withdraws.

  Still waiting
    Evans  since 2026-08-14  has no wish that it qualifies for and shares a moving day with

  """

test "it prints the proposals for a file or standard input" with scenarios {
  with_tool(() => {
    expected = CommandResult { stdout: riverside_text }
    expect run_command("in --earliest 2027-03-01") == expected
    expect run_command("--earliest 2027-03-01", input: riverside) == expected
  })
}

const riverside_json = """
  \{"households": 5, "moving": 4, "is_best": true,
   "circles": [\{
     "date": "2027-04-01",
     "moves": [
       \{"household": "Abbott", "from": "2 Alder Row", "to": "9 Birch Lane", "choice": 1},
       \{"household": "Bello", "from": "9 Birch Lane", "to": "5 Cedar Court", "choice": 1},
       \{"household": "Chen", "from": "5 Cedar Court", "to": "1 Dock Street", "choice": 1},
       \{"household": "Dunn", "from": "1 Dock Street", "to": "2 Alder Row", "choice": 2}],
     "fallbacks": [\{"without": "Dunn", "moves": [
       \{"household": "Abbott", "from": "2 Alder Row", "to": "9 Birch Lane", "choice": 1},
       \{"household": "Bello", "from": "9 Birch Lane", "to": "5 Cedar Court", "choice": 1},
       \{"household": "Chen", "from": "5 Cedar Court", "to": "2 Alder Row", "choice": 2}]}]}],
   "waiting": [\{"household": "Evans", "since": "2026-08-14", "reason": "no_usable_wish"}]}
  """

test "--json prints the same proposals as JSON" with scenarios {
  with_tool(() => {
    printed = run_command("in --earliest 2027-03-01 --json").stdout
    expect json.decode<json.Tree>(printed) == json.decode<json.Tree>(riverside_json)
  })
}

// Households in a ring, each of which wishes for the homes that are `steps` further round.
fn ring(count: Size, steps: [Int]) -> Text {
  households = List.filled_by(count, at => """
    \{"id": "h{at}", "people": 1, "waiting_since": "2026-01-01",
     "home": \{"id": "home{at}", "max_people": 1},
     "wishes": {json.encode(steps.map(step => "home{(at + step) % count}"))},
     "can_move": [\{"first": "2027-03-01", "last": "2027-03-31"}]}
    """)
  "\{\"households\": [{households.join(",")}]}"
}

test "a plan that's only the best found says so, as text and as JSON" with scenarios {
  input = ring(70, [1, 69])  // This group is too large to solve exactly.
  with_tool(() => {
    text = run_command("--earliest 2027-03-01", input).stdout
    expect text.lines()[1] == "This is the best plan found. There were too many to try them all."
    expect not text.contains("best possible")
    expect run_command("--earliest 2027-03-01 --json", input).stdout.contains(`"is_best": false`)
  })
}

test "an empty exchange has an empty plan" with scenarios {
  with_tool(() => {
    expect run_command("", input: `{"households": []}`).stdout
      == "0 of 0 households can move, in 0 circles.\nThis is the best possible plan.\n"
  })
}

test "the options limit the circles and the dates" with scenarios {
  with_tool(() => {
    expect run_command("in --earliest 2027-03-01 --max-circle 3").stdout.starts_with("3 of 5 ")
    expect run_command("in --earliest 2027-04-10").stdout.contains("moving on 2027-04-10")
    expect run_command("in --earliest 2027-04-11").stdout.starts_with("0 of 5 ")
  })
}

test "circles have at most 4 households by default, and 6 on request" with scenarios {
  with_tool(() => {
    expect run_command("--earliest 2027-03-01", input: ring(5, [1])).stdout.starts_with("0 of 5 ")
    expect run_command("--earliest 2027-03-01 --max-circle 6", input: ring(6, [1])).stdout
      .starts_with("6 of 6 ")
  })
}

test "by default, the first moving day is tomorrow in the local time zone" with scenarios {
  always_free =
    riverside.replace(`"first": "2027`, `"first": "1970`).replace(`"last": "2027`, `"last": "9999`)
  with_tool(() => {
    for (setting, offset) in [("UTC", 0h), ("EAST-14", 14h), ("WEST+12", -12h)] {
      expected = time.date(Clock.now() + offset + 24h)
      expect run_command("TZ={setting}", input: always_free).stdout.contains("moving on {expected}")
    }
  })
}

test "each kind of mistake has its exit code" with scenarios {
  with_tool(() => {
    expect run_command("", input: riverside.replace("Evans", "Chen"))
      == refused("household Chen is listed twice")
    expect run_command("", input: "").exit_code == 1
    expect run_command("x")
      == CommandResult { exit_code: 2, stderr: "swap-circles: \"x\": no such file or folder\n" }
    expect run_command("in --max-circle 1").exit_code == 2
    expect run_command("in --max-circle 7").exit_code == 2
    expect run_command("in --earliest soon").exit_code == 2
    expect run_command("TZ=Nowhere/Land in").exit_code == 2
    expect run_command("--help").stdout.contains("usage")
  })
}

test "a reader that goes away ends the tool with 141" with scenarios {
  with_tool(() => {
    process = start_command("in")
    process.close_output()
    expect process.wait_for_exit(1m) == 141
  })
}

test "a landlord's limits include their ends, and a fact that isn't stated meets none"
    with scenarios {
  with_tool(() => expect_case("conditions_at_limits"))
}

test "a misspelled condition is refused, and named" with scenarios {
  with_tool(() => {
    refusal = run_case("misspelled_condition")
    expect refusal.exit_code == 1 and refusal.stdout == ""
    expect refusal.stderr.contains("no_pet isn't allowed")
  })
}

test "the JSON names each reason for waiting, the longest wait first" with scenarios {
  with_tool(() => expect_case("every_reason", "--json"))
}

test "a better choice never costs anybody a move" with scenarios {
  with_tool(() => expect_case("moves_before_ranks"))
}

test "a fallback is a single circle, even where the rest could form two" with scenarios {
  with_tool(() => expect_case("split_fallback", "--max-circle 5"))
}

test "days may be split, repeated and out of order, and the gaps between them still count"
    with scenarios {
  with_tool(() => expect_case("split_days"))
}

test "a waiting date after the earliest moving day, or before 1950, is refused" with scenarios {
  too_late = "which is after the earliest moving day, 2027-03-01"
  with_tool(() => {
    expect run_case("mistyped_year")
      == refused("household Bello has waiting_since 2062-06-01, {too_late}")
    expect run_case("future_date_no_move")
      == refused("household Chen has waiting_since 2027-03-02, {too_late}")
    expect run_case("before_1950", "--json")
      == refused("household Bello has waiting_since 1949-12-31, which is before 1950-01-01")
  })
}

test "waiting dates at both limits are accepted" with scenarios {
  with_tool(() => expect_case("dates_at_limits"))
}

test "by default, the latest waiting date is tomorrow in the local time zone" with scenarios {
  with_tool(() => {
    for (setting, offset) in [("UTC", 0h), ("EAST-14", 14h), ("WEST+12", -12h)] {
      for (ahead, exit_code) in [(24h, 0), (48h, 1)] {
        input = riverside.replace("2026-08-14", "{time.date(Clock.now() + offset + ahead)}")
        expect run_command("TZ={setting}", input).exit_code == exit_code
      }
    }
  })
}

test "where all of 24 or 30 households could have their first choice, they do" with scenarios {
  with_tool(() => expect_case(each("first_choices_24", "first_choices_30")))
}

test "a home that's both gone and listed is refused" with scenarios {
  with_tool(() => {
    expect run_case("gone_but_listed")
      == refused("home Bello home is in homes_gone, but is still listed")
  })
}

test "a circle is kept, falls back, is broken up or moves to a new day" with scenarios {
  name = each("carry_kept", "carry_fallback", "carry_broken", "carry_new_day")
  with_tool(() => expect_carrying(name))
}

test "a member who withdraws, leaves or postpones leaves the others its own fallback"
    with scenarios {
  with_tool(() => {
    expect_carrying("dropout_withdraws")
    expect_carrying("dropout_postpones")
    expect_carrying("dropout_leaves", "--json")
  })
}

test "a member's fallback doesn't count if it has none, only declines, or the circle still stands"
    with scenarios {
  name = each("dropout_no_fallback", "dropout_only_declines", "dropout_still_stands")
  with_tool(() => expect_carrying(name))
}

test "where two drop out, the best of their fallbacks is carried, and has fallbacks of its own"
    with scenarios {
  with_tool(() => expect_carrying("dropout_two"))
}

test "--max-circle limits new circles, but not a carried one or its fallbacks" with scenarios {
  with_tool(() => expect_carrying("carry_over_limit", "--max-circle 2"))
}

test "a past circle is ignored, unless a member is still in its old home" with scenarios {
  with_tool(() => {
    expect_carrying("carry_done", "--json", earliest: "2027-03-10")
    expect run_carrying("carry_maybe_done", earliest: "2027-03-02") == refused(
      "the plan moves household Bello on 2027-03-01, before the earliest moving day, "
        + "but it's still listed in Bello home, so there's no telling whether it moved"
    )
  })
}

test "a circle that's to come before the earliest day is left alone once its members are removed"
    with scenarios {
  with_tool(() => expect_carrying("carry_before_earliest", earliest: "2027-03-15"))
}

test "a faulty plan exits with 1 and an unreadable one with 2, after the households' mistakes"
    with scenarios {
  with_tool(() => {
    expect run_carrying("carry_in_two")
      == refused("the plan is at fault: household Bello is in two circles")
    expect run_command("in --earliest 2027-03-01 --carry in")
      == refused(`the plan is at fault: "circles": is needed`)
    expect run_command("in --earliest 2027-03-01 --carry x")
      == CommandResult { exit_code: 2, stderr: "swap-circles: \"x\": no such file or folder\n" }
    for plan in ["plan", "x"] {
      expect run_case("mistyped_year", "--carry {plan}") == run_case("mistyped_year")
    }
  })
}

test "a second --carry is a bad option, even for the same file" with scenarios {
  options = each("--carry march --carry april", "--carry=march --json --carry=march")
  with_tool(() => {
    write_file("march", case_file("carry_twice.march.json"))
    write_file("april", case_file("carry_twice.april.json"))
    refusal = run_case("carry_twice", options)
    expect refusal.exit_code == 2 and refusal.stdout == "" and refusal.stderr.contains("--carry")
  })
}

test "a file that's called --carry isn't a second use of the option" with scenarios {
  with_tool(() => {
    write_file("--carry", case_file("carry_kept.json"))
    write_file("plan", case_file("carry_kept.plan.json"))
    expect run_command("--earliest 2027-03-01 --carry plan -- --carry") == printing("carry_kept")
  })
}

test "of any other option that's repeated, the last counts" with scenarios {
  with_tool(() => {
    expect run_command(
      "in --earliest 2027-04-11 --max-circle 2 --earliest 2027-03-01 --max-circle 4"
    ) == CommandResult { stdout: riverside_text }
    expect_case("last_limit_counts", "--max-circle 2 --max-circle 3")
    expect_case("weekend_new_year", "--json --avoid-weekends --json --avoid-weekends")
  })
}

test "a plan that's printed with --carry can be carried in its turn, and nothing changes"
    with scenarios {
  with_tool(() => {
    write_file("next", run_carrying("carry_fallback", "--json").stdout)
    (before_changes, _) = case_file("carry_fallback.txt").utf8_lossy().cut_text("\nChanges")
    expect run_case("carry_fallback", "--carry next")
      == CommandResult { stdout: before_changes.replace("(fallback)", "(kept)") }
  })
}

const riverside_later: [u8] = embed "../examples/riverside_later.json"

const riverside_later_text = """
  5 of 5 households can move, in 2 circles.
  This is the best possible plan around the carried circles.

  Circle 1, moving on 2027-04-01 (fallback)
    Abbott  2 Alder Row    -> 9 Birch Lane   (choice 1)
    Bello   9 Birch Lane   -> 5 Cedar Court  (choice 1)
    Chen    5 Cedar Court  -> 2 Alder Row    (choice 2)
    No fallback if anyone withdraws.

  Circle 2, moving on 2027-05-01 (new)
    Evans  7 Elm Yard   -> 3 Fern Walk  (choice 2)
    Farah  3 Fern Walk  -> 7 Elm Yard   (choice 2)
    No fallback if anyone withdraws.

  Changes
    Chen  1 Dock Street on 2027-04-01  -> 2 Alder Row on 2027-04-01
    Dunn  2 Alder Row on 2027-04-01    -> no move

  """

test "the two rounds in the README go as it says" with scenarios {
  with_tool(() => {
    write_file("plan", run_command("in --earliest 2027-03-01 --json").stdout)
    expect run_command("--earliest 2027-03-15 --carry plan", input: riverside_later)
      == CommandResult { stdout: riverside_later_text }
  })
}

test "--avoid-weekends moves a circle and its fallbacks to Monday, as text and as JSON"
    with scenarios {
  with_tool(() => {
    expect_case("weekend_fallback", "--avoid-weekends")
    expect_case("weekend_new_year", "--avoid-weekends --json")
    expect run_command("--help").stdout.contains("--avoid-weekends")
  })
}

test "a circle that's put off takes its usual place among Monday's" with scenarios {
  with_tool(() => {
    expect_case("weekend_order", "--avoid-weekends")
    expect run_case("weekend_order") == printing("weekend_order_usual")
  })
}

test "an earliest day at a weekend is still the limit for waiting dates" with scenarios {
  saturday = "2027-03-06"
  with_tool(() => {
    expect_case("weekend_earliest", "--avoid-weekends", earliest: saturday)
    expect run_case("weekend_late_wait", "--avoid-weekends", earliest: saturday) == refused(
      "household Bello has waiting_since 2027-03-07, "
        + "which is after the earliest moving day, 2027-03-06"
    )
  })
}

test "a circle stays on Saturday if that was agreed, or if Monday doesn't suit" with scenarios {
  with_tool(() => expect_carrying("weekend_three_fates", "--avoid-weekends"))
}

test "Changes has the Monday that's printed" with scenarios {
  with_tool(() => expect_carrying("weekend_carry", "--avoid-weekends"))
}

test "a circle that's agreed for the earliest day, a Saturday, is neither done nor put off"
    with scenarios {
  saturday = "2027-03-06"
  with_tool(() => {
    write_file("plan", run_case("weekend_earliest", "--json", earliest: saturday).stdout)
    avoiding = run_case("weekend_earliest", "--carry plan --avoid-weekends", earliest: saturday)
    expect avoiding == run_case("weekend_earliest", "--carry plan", earliest: saturday)
    expect avoiding.stdout.contains("Circle 1, moving on 2027-03-06 (kept)")
  })
}
