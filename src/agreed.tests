import tasks
import ./samples { day }

// Each of `moves` is three digits, so that "012" moves h0 from home1 to home2.
fn moves_json(moves: Str) -> Text {
  entries = moves.words().map(move => """
    \{"household": "h{move[..1]}", "from": "home{move[1..2]}", "to": "home{move[2..]}", "choice": 1}
    """)
  "[{entries.join(", ")}]"
}

fn circle_json(moves: Str, fallbacks: [(Str, Str)] = [], offset: Int = 0) -> Text {
  entries = fallbacks.map(((without, rest)) => """
    \{"without": "{without}", "moves": {moves_json(rest)}}
    """)
  """
    \{"date": "{day(offset)}", "moves": {moves_json(moves)}, "fallbacks": [{entries.join(", ")}]}
    """
}

fn plan_json(entries: [Text]) -> Text {
  """
    \{"households": 9, "moving": 9, "is_best": true,
     "circles": [{entries.join(", ")}], "waiting": []}
    """
}

fn fault(plan: Str) -> Text {
  _ = parse(plan) catch e { return without_blame(e) }
  "accepted"
}

fn without_blame(error: PlanError) -> Text {
  error.message().strip_prefix("the plan is at fault: ") else panic("the message blames the plan")
}

test "a circle is read with its date and fallbacks, and its moves may come in any order" {
  [agreement] =
    parse(plan_json([circle_json("001 220 112", [("h2", "001 110")], 5)])) else panic("it has one")
  expect agreement.date == day(5)
  expect agreement.ring.promises.map(each => each.household) == ["h0", "h2", "h1"]
  expect agreement.ring.in_order.map(each => each.household) == ["h0", "h1", "h2"]
  expect agreement.fallbacks.map(each => each.without) == [agreement.ring.promises[1]]
  expect agreement.fallbacks.map(each => each.ring.in_order) == [
    [
      Promise { household: "h0", from: "home0", to: "home1" },
      Promise { household: "h1", from: "home1", to: "home0" },
    ],
  ]
}

test "totals, choices, statuses, the waiting list and changes are ignored" {
  plan = plan_json([circle_json("001 110")])
  (part, replacement) = each(
    (`"households": 9, "moving": 9, "is_best": true,`, ""),
    (`"choice": 1`, `"choice": -7`),
    (`"fallbacks"`, `"status": "agreed", "fallbacks"`),
    (`"waiting": []`, `"waiting": [{"household": "h0"}], "changes": null`),
  )

  expect plan.contains(part) and parse(plan.replace(part, replacement)) == parse(plan)
}

test "a plan in another form is refused with the place" {
  plan = plan_json([circle_json("001 110")])
  expect fault(`{"households": []}`) == `"circles": is needed`
  expect fault(plan.replace(`, "fallbacks": []`, "")) == `"circles[0].fallbacks": is needed`
  expect fault(plan.replace("choice", "choise"))
    .ends_with("isn't allowed here. Did you mean choice?")
  expect fault(plan.replace("03-01", "02-30"))
    == `"circles[0].date": must be a date, such as 2026-01-02`
  expect fault(plan.replace("h1", `h\u001b`))
    == `"circles[0].moves[1].household": can't be blank or hold control characters`
}

test "no household or home may be in two circles" {
  first = circle_json("001 110", offset: each(-1, 0))
  expect fault(plan_json([first, circle_json("223 132")])) == "household h1 is in two circles"
  expect fault(plan_json([first, circle_json("221 312")])) == "home home1 is in two circles"
}

test "the moves have to make one circle of 2 to 6" {
  expect fault(plan_json([circle_json("001 112 223 334 445 550")])) == "accepted"
  expect fault(plan_json([circle_json("")]))
    == "the moves of nobody don't make one circle of 2 to 6"

  moves = each(
    "000",
    "001 112 223 334 445 556 660",
    "001 112",          // The last home isn't given up.
    "001 112 221",      // The first home isn't taken.
    "001 110 223 332",  // These are two circles.
    "000 111",
    "001 010",  // A household moves twice.
    "001 110 001 110",
    "001 110 201 310",  // A home is given up twice.
  )

  households = moves.words().map(move => "h{move[..1]}").join(", ")
  expect fault(plan_json([circle_json(moves)]))
    == "the moves of {households} don't make one circle of 2 to 6"
}

test "a fallback has to be a circle of the remaining members in their same homes" {
  (without, moves) = each(
    ("h0", "001 110"),
    ("h9", "001 110"),
    ("h3", "004 440"),
    ("h3", "010 101"),
    ("h3", "003 130"),
    ("h3", "001 112"),
    ("h3", "000"),
  )

  households = moves.words().map(move => "h{move[..1]}").join(", ")
  expect fault(plan_json([circle_json("001 112 223 330", [(without, moves)])]))
    == "the fallback without {without}, which moves {households}, "
      + "isn't a circle of the remaining members in their same homes"
}

test "a damaged plan is read or refused, and never hangs" (position: u16, new_byte: u8?) {
  var input = plan_json([circle_json("001 112 220", [("h2", "001 110")]), circle_json("334 443")])
    .into_bytes()
  index = Int(position) % input.size
  if new_byte is some(byte) { input[index] = byte } else { input.truncate(index) }
  tasks.isolated(limits: tasks.Limits { cpu: :total(1s), memory: 1 << 28 }, () => {
    _ = parse(input) catch e { expect not without_blame(e).is_empty() }
  })
}

test "a circle before the earliest day is done, unless a member is still in its old home" {
  listed = Exchange(samples.wishing([[], [], []]))

  // h0 is in another home now, and h7 has left one that h2 has taken.
  plan = parse(plan_json([circle_json("092 729", offset: -1), circle_json("556 665")]))
  expect outstanding(plan, listed, day(0)) == [plan[1]]

  unsure = parse(plan_json([circle_json("991 229 112", offset: -1)]))
  expect outstanding(unsure, listed, day(-1)) == unsure
  expect outstanding(unsure, listed, day(0)) fails :maybe_not_moved(_, _)
  _ = outstanding(unsure, listed, day(0)) catch e {
    expect e.message().starts_with("the plan moves household h2 on 2027-02-28, before ")
  }
}
