import ./exchange { Exchange }
import ./planner
import ./samples { day, window }

// h0 and h1 swap, and each of the others stays for a different reason.
fn report_with_every_reason() -> Report {
  var households = samples.wishing([[1, 2], [0], [0], [0], [], [0]])
  households[5].can_move = [window(-9, -1)]
  Report(planner.propose(Exchange(households), day(0), 4))
}

const text_with_every_reason = """
  2 of 6 households can move, in 1 circle.
  This is the best possible plan.

  Circle 1, moving on 2027-03-01
    h0  home0  -> home1  (choice 1)
    h1  home1  -> home0  (choice 1)
    No fallback if anyone withdraws.

  Still waiting
    h2  since 2027-03-01  could move only in circles whose other members are needed elsewhere
    h3  since 2027-03-01  is in no possible circle
    h4  since 2027-03-01  has no wish that it qualifies for and shares a moving day with
    h5  since 2027-03-01  has no moving day left

  """

test "each reason for waiting has its own words" {
  expect report_with_every_reason().to_text() == text_with_every_reason
}

test "each reason for waiting has its own name in JSON" {
  lines = report_with_every_reason().to_json().lines().map(line => "{line.trim()}")
  expect lines.filter(line => line.starts_with(`"reason"`)) == [
    `"reason": "not_chosen"`,
    `"reason": "no_circle"`,
    `"reason": "no_usable_wish"`,
    `"reason": "no_moving_day"`,
  ]
}

test "a choice is the wish's place in the list, counting wishes that were skipped" {
  var households = samples.wishing([[1, 2, 3], [0], [], [0]])
  households[1].home.no_pets = true
  listed = Exchange(households)
  report = Report(planner.propose(listed, day(0), 4))
  expect report.circles[0].moves[0]
    == MoveEntry { household: "h0", from: "home0", to: "home3", choice: 3 }
}

test "a wish for a home that's gone is skipped, and later wishes keep their ranks" {
  listed = Exchange(samples.wishing([[9, 1], [0], [9]]), ["home9"])
  report = Report(planner.propose(listed, day(0), 4))
  expect report.circles[0].moves.map(move => move.choice) == [2, 1]
  expect report.waiting.map(each => each.reason) == [:no_usable_wish]
}

test "where every member has a fallback, each is printed and none is denied" {
  listed = Exchange(samples.wishing([[1, 2], [2, 0], [0, 1]]))
  expect Report(planner.propose(listed, day(0), 4)).to_text() == """
    3 of 3 households can move, in 1 circle.
    This is the best possible plan.

    Circle 1, moving on 2027-03-01
      h0  home0  -> home1  (choice 1)
      h1  home1  -> home2  (choice 1)
      h2  home2  -> home0  (choice 1)
      If h0 withdraws:
        h1  home1  -> home2  (choice 1)
        h2  home2  -> home1  (choice 2)
      If h1 withdraws:
        h0  home0  -> home2  (choice 2)
        h2  home2  -> home0  (choice 1)
      If h2 withdraws:
        h0  home0  -> home1  (choice 1)
        h1  home1  -> home0  (choice 2)

    """
}

fn second_round(agreements: List<Agreement>) -> Report {
  listed = Exchange(samples.wishing([[1], [0]]))
  Report(planner.propose(listed, day(0), 4, agreements: agreements), agreements)
}

test "a second round has statuses, its own verdict, and the changes" {
  expect second_round([samples.agreement([0, 1, 10], 4, [(10, [0, 1])])]).to_text() == """
    2 of 2 households can move, in 1 circle.
    This is the best possible plan around the carried circles.

    Circle 1, moving on 2027-03-05 (fallback)
      h0  home0  -> home1  (choice 1)
      h1  home1  -> home0  (choice 1)
      No fallback if anyone withdraws.

    Changes
      h1   home10 on 2027-03-05  -> home0 on 2027-03-05
      h10  home0 on 2027-03-05   -> no move

    """
}

test "with nothing to carry, the text leaves out the changes, and the JSON has them empty" {
  report = second_round([])
  expect report.to_text().contains("(new)") and not report.to_text().contains("Changes")
  expect json.parse(report.to_json()).at("changes").json() == "[]"
  expect Report { ..report, is_best: false }.to_text().lines()[1]
    == "This is the best plan found. There were too many to try them all."
}
