import ./samples

const home = Home { id: "elm", max_people: 4 }

test "a household's size has to be within the home's limits" {
  people = each(1..=5)
  applicant = Household { ..samples.household(0, []), people }
  expect qualifies(applicant, Home { ..home, min_people: 2 }) == [2, 3, 4].has(people)
}

test "limits on income and age include their ends" {
  amount = each(54, 55, 60, 61)
  applicant = Household { ..samples.household(0, []), income: amount, oldest_age: amount }
  expect qualifies(applicant, Home { ..home, min_income: 55 }) == (amount != 54)
  expect qualifies(applicant, Home { ..home, max_income: 60 }) == (amount != 61)
  expect qualifies(applicant, Home { ..home, min_age: 55 }) == (amount != 54)
}

test "what a household hasn't stated meets no condition" {
  applicant = samples.household(0, [])
  expect qualifies(applicant, home)
  expect not qualifies(applicant, Home { ..home, min_income: 0 })
  expect not qualifies(applicant, Home { ..home, max_income: 1_000_000 })
  expect not qualifies(applicant, Home { ..home, min_age: 0 })
  expect not qualifies(applicant, Home { ..home, no_pets: true })
}

test "a home without pets takes only a household without them" {
  has_pets = each(false, true)
  applicant = Household { ..samples.household(0, []), has_pets }
  expect qualifies(applicant, Home { ..home, no_pets: true }) == not has_pets
}

test "every paper that the landlord asks for is needed" {
  applicant = Household { ..samples.household(0, []), papers: ["permit", "reference"] }
  expect qualifies(applicant, Home { ..home, needs_papers: ["reference", "permit"] })
  expect not qualifies(applicant, Home { ..home, needs_papers: ["permit", "no-arrears"] })
}
