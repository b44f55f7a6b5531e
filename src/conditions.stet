// Whether a household meets a landlord's conditions.
import ./exchange { Home, Household }

// A condition on something that the household hasn't stated isn't met.
pub spec fn meets_conditions(household: Household, home: Home) -> Bool {
  home.min_people <= household.people <= home.max_people
    and (if home.min_income is some(least) { household.income is some(income) and income >= least })
    and (if home.max_income is some(most) { household.income is some(income) and income <= most })
    and (if home.min_age is some(least) { household.oldest_age is some(age) and age >= least })
    and (if home.no_pets { household.has_pets is some(false) })
    and every paper in home.needs_papers { household.papers.has(paper) }
}

pub fn qualifies(household: Household, home: Home) -> Bool {
  claim result == meets_conditions(household, home)

  if household.people < home.min_people or household.people > home.max_people { return false }
  if home.no_pets and household.has_pets != false { return false }

  is_within(household.income, home.min_income, home.max_income)
    and is_within(household.oldest_age, home.min_age, none)
    and home.needs_papers.all(paper => household.papers.has(paper))
}

fn is_within(stated: Int?, low: Int?, high: Int?) -> Bool {
  value = stated else return low is none and high is none
  (low else value) <= value <= (high else value)
}
