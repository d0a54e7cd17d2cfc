// Which of several ways between two people is given, and in what words.
import families { Customs, Parents, PartnerCustoms, PersonId, Population }
import ./support/helpers { Realm, add, add_couple, run, start_realm, still }

// Nobody seeks a partner, and every couple separates in the next year.
const fickle = Customs { partners: PartnerCustoms { seeking_chance: 0.0, separation_chance: 1.0 } }

test "a man who leaves one sister for another is an in-law again" (seed: u32) {
  var world = Population(1200, still, fickle)
  parents = add_couple(edit world, 1155)
  ann = add(edit world, "Ann", :female, 1178, parents)
  bess = add(edit world, "Bess", :female, 1179, parents)
  cora = add(edit world, "Cora", :female, 1180, parents)
  tom = add(edit world, "Tom", :male, 1176)
  (first, second) = each((bess, cora), (cora, bess))
  _ = world.add_partnership(tom, first)
  _ = run(edit world, 2, seed)
  expect world.describe(ann, tom) == "sister's former husband"

  _ = world.add_partnership(tom, second)
  expect world.describe(ann, tom) == "brother-in-law"
  expect world.describe(parents.mother, tom) == "son-in-law"
  expect world.describe(tom, ann) == "sister-in-law"
  expect world.describe(first, tom) == "former husband"
}

test "a couple who reunited are judged by their latest partnership" {
  var world = Population(1200, still, fickle)
  parents = add_couple(edit world, 1155)
  ann = add(edit world, "Ann", :female, 1178, parents)
  bess = add(edit world, "Bess", :female, 1179, parents)
  cora = add(edit world, "Cora", :female, 1180, parents)
  tom = add(edit world, "Tom", :male, 1176)
  for wife in [cora, bess] {
    _ = world.add_partnership(tom, wife)
    _ = run(edit world, 2)
  }

  latest = world.add_partnership(tom, cora)
  expect world.describe(ann, tom) == "brother-in-law" and world.describe(tom, cora) == "wife"
  expect world.relation(ann, tom) is :related(way) and way.links[1].tie == :partner(latest)
}

test "a grandchild is called adopted only if their own adoption is on a shortest way down" {
  var (world, realm) = start_realm()
  Realm { hugh, nell, tom, piers, una, .. } = realm
  al = add(edit world, "Al Yew", :male, 1160)
  yews = world.add_partnership(al, add(edit world, "Bo Yew", :female, 1161))
  ashes = world.add_partnership(nell, add(edit world, "Will Ash", :male, 1176))
  world.adopt(realm.royals, tom)
  world.adopt(yews, piers)
  world.adopt(ashes, una)
  expect world.describe(al, piers) == "adopted son"
  expect world.describe(hugh, piers) == "adoptive grandson"
  expect world.describe(hugh, una) == "adopted granddaughter"
}

test "a direct line is found beyond the generations that are searched first" {
  var (world, _) = start_realm()
  var line: List<PersonId> = [add(edit world, "Eve", :female, 1090)]
  for born in [1110, 1130, 1150, 1170, 1190] {
    father = add(edit world, "Hal", :male, i32(born - 20))
    parents = Parents { mother: line[line.size - 1], father }
    line.push(add(edit world, "Ida", :female, i32(born), parents))
  }

  (eve, eldest, youngest) = (line[0], line[1], line[5])
  expect world.describe(youngest, eve) == "third great-grandmother"
  expect world.describe(eve, youngest) == "third great-granddaughter"
  expect world.describe(youngest, eldest) == "great-great-grandmother"
}
