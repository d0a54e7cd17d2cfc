// Titles that the user gives away.
import families { Succession }
import ./support/helpers { Court, holders, run, start_court }

test "a granted title ranks the descendants of its latest grantee, and keeps its bars" {
  var (world, court) = start_court()
  Court { hugh, ivo, nell, wat, joan, piers, crown, .. } = court
  _ = world.bar(crown, nell)
  world.grant(crown, joan)
  expect world.line_of_succession(crown) == [piers]
  expect world.grant(crown, joan) fails :already_holder

  expect world.kill([joan]) == [:died(joan), :inherited(crown, piers)]
  expect world.line_of_succession(crown) == []
  expect world.grant(crown, joan) fails :dead

  world.grant(crown, hugh)
  expect world.line_of_succession(crown) == [ivo, piers, wat]
  title = world.title(crown)
  expect holders(title.tenures) == [(hugh, 1200), (joan, 1200), (piers, 1200), (hugh, 1200)]
  expect title.tenures.map(tenure => tenure.is_granted) == [false, true, false, true]
  expect title.name == "The Crown" and title.barred.keys() == [nell]
}

test "a granted title ends with the grantee's line, though the first holder's lives on" {
  var (world, court) = start_court()
  _ = world.bar(court.crown, court.nell)
  world.grant(court.crown, court.joan)
  expect world.kill([court.joan, court.piers]).last() == :extinct(court.crown)
  expect world.title(court.crown).extinct_in == 1200
}

test "a title that only men inherit may be granted to a woman, and passes to her sons" {
  var (world, court) = start_court()
  earldom = world.add_title("The Earldom", court.ivo, Succession { sex: :only(:male) })
  world.grant(earldom, court.ada)
  expect run(edit world, 1) == [] and world.title(earldom).holder() == court.ada
  expect world.title(earldom).first_holder() == court.ivo
    and world.title(earldom).root() == court.ada

  // Ivo lost it, and has his place as her son.
  expect world.line_of_succession(earldom) == [court.ivo, court.piers, court.wat]
}
