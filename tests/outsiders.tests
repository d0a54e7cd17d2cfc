// How old an outsider may be.
import families { Ages, Band, Customs, PartnerCustoms, Population, Rates, Sex }
import ./support/helpers { add, eager, run, still }
import ./support/model

const any_adult = Ages { youngest: 18, oldest: 200 }

// Everyone seeks a partner, and looks outside.
const roving = Customs {
  partners: PartnerCustoms {
    ..eager,
    outsiders: :welcome(1.0),
    women: any_adult,
    men: any_adult,
    largest_age_gap: 200,
  },
}

// Returns the ages of the outsiders who come for 1,000 women.
fn arrivals(deaths: [Band], male_deaths: List<Band>?) -> List<Int> {
  var world = Population(1200, Rates { ..still, deaths, male_deaths }, roving)
  for _ in 0..1000 { _ = add(edit world, "Ida", :female, 1180) }
  _ = run(edit world, 1)
  world.people()[1000..].map(outsider => 1201 - outsider.born)
}

test "no outsider is older than the age from which death is certain" {
  ages = arrivals([(100, 1.0)], none)
  expect ages.size == 1000 and ages.min() == 18 and ages.max() == 100
}

test "men's own rates limit a man's age, and none comes if they leave no age" {
  ages = arrivals([(100, 1.0)], [(70, 1.0)])
  expect ages.size == 1000 and ages.min() == 18 and ages.max() == 70
  expect arrivals([(100, 1.0)], [(17, 1.0)]) == []
}

test "only the customs limit an outsider's age, unless death stays certain" {
  ages = arrivals([(100, 0.5)], none)
  expect ages.size == 1000 and ages.min() == 18 and ages.max() == 200
  expect arrivals([(100, 1.0), (101, 0.5)], none) == ages and arrivals([], none) == ages
}

test "founders may be older than the age from which death is certain" {
  var world = Population(1200, Rates { ..still, deaths: [(100, 1.0)] }, roving)
  elder = add(edit world, "Hugh", :male, 1050)
  expect world.add_partnership(elder, add(edit world, "Ida", :female, 1180)) succeeds
}

type Risk = zero | even | certain

// Each risk is that of a band which begins at an age from 0 to 9, if there's one at that age.
fn bands(risks: [Risk?]) -> List<Band> {
  var found = List<Band>()
  for age, risk in risks {
    match risk else continue {
      :zero => found.push((age, 0.0))
      :even => found.push((age, 0.5))
      :certain => found.push((age, 1.0))
    }
  }

  found
}

test "under any rates, outsiders come at just the allowed ages that someone can live to" (
  risks: [Risk?; 10],
  male_risks: [Risk?; 10]?,
  sex: Sex,
) {
  allowed = Ages { youngest: 2, oldest: 7 }
  partners = PartnerCustoms { ..roving.partners, women: allowed, men: allowed }
  rates = Rates { ..still, deaths: bands(risks), male_deaths: male_risks.map(own => bands(own)) }

  // It's the rates in force that count, and not those that the population began with.
  var world = Population(0, Rates { ..still, deaths: [(4, 1.0)] }, Customs { partners })
  world.set_rates(rates)
  for _ in 0..150 { _ = add(edit world, "Kit", sex.opposite(), -4) }
  _ = run(edit world, 1)
  ages = world.people()[150..].map(outsider => 1 - outsider.born)
  possible = [2, 3, 4, 5, 6, 7].filter(age => model.can_live_to(rates, sex, age))
  expect Set.of(ages) == Set.of(possible) and ages.size == if possible.is_empty() { 0 } else { 150 }
}
