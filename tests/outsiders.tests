// How old an outsider may be.
import families { Ages, Band, Customs, PartnerCustoms, Population, Rates }
import ./helpers { add, eager, run, still }

const any_adult = Ages { youngest: 18, oldest: 200 }

// Everyone seeks a partner, and looks outside.
const roving = Customs {
  partners: PartnerCustoms {
    ..eager,
    outsiders: :welcome(1.0),
    women: any_adult,
    men: any_adult,
    largest_age_gap: 200,
  },
}

// Returns the ages of the outsiders who come for 1,000 women.
fn arrivals(deaths: [Band], male_deaths: List<Band>?) -> List<Int> {
  var world = Population(1200, Rates { ..still, deaths, male_deaths }, roving)
  for _ in 0..1000 { _ = add(edit world, "Ida", :female, 1180) }
  _ = run(edit world, 1)
  world.people()[1000..].map(outsider => 1201 - outsider.born)
}

test "no outsider is older than the age from which death is certain" {
  ages = arrivals([(100, 1.0)], none)
  expect ages.size == 1000 and ages.min() == 18 and ages.max() == 100
}

test "men's own rates limit a man's age, and none comes if they leave no age" {
  ages = arrivals([(100, 1.0)], [(70, 1.0)])
  expect ages.size == 1000 and ages.min() == 18 and ages.max() == 70
  expect arrivals([(100, 1.0)], [(17, 1.0)]) == []
}

test "only the customs limit an outsider's age, unless death stays certain" {
  ages = arrivals([(100, 0.5)], none)
  expect ages.size == 1000 and ages.min() == 18 and ages.max() == 200
  expect arrivals([(100, 1.0), (101, 0.5)], none) == ages and arrivals([], none) == ages
}

test "founders may be older than the age from which death is certain" {
  var world = Population(1200, Rates { ..still, deaths: [(100, 1.0)] }, roving)
  elder = add(edit world, "Hugh", :male, 1050)
  expect world.add_partnership(elder, add(edit world, "Ida", :female, 1180)) succeeds
}
