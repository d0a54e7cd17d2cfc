// Checks `relation` and `describe` against the model.
import families { Link, PersonId, Population }
import ./model

const female_words = ["mother", "daughter", "sister", "aunt", "niece", "wife", "widow"]
const male_words = ["father", "son", "brother", "uncle", "nephew", "husband", "widower"]

// Whatever a phrase such as "late wife" says about someone agrees with their record.
fn check_phrase(world: Population, phrase: Str, id: PersonId) {
  person = world.person(id)
  words = if person.sex is :female { female_words } else { male_words }
  expect phrase.contains("cousin")
    or words.any(word => phrase.trim_suffix("-in-law").ends_with(word))
  if phrase.contains("adopted") { expect person.adoption is not none }
  if phrase.contains("late") { expect person.died is not none }
  if phrase.contains("widow") { expect person.died is none }
}

fn check_description(world: Population, description: Str, a: PersonId, links: [Link], b: PersonId) {
  (nearest, by_birth) = description.cut_text(", and ")
  if by_birth is some(phrase) { check_phrase(world, phrase, b) }

  // There's a phrase for each link, or one for them all.
  phrases = nearest.split_text("'s ").list()
  expect phrases.size == links.size or phrases.size == 1
  for at, link in links.last_items(phrases.size) { check_phrase(world, phrases[at], link.to) }

  // A descendant is adopted just when their own adoption is on a shortest way down to them.
  for at, link in links {
    :kin(kinship) = link.tie else continue
    if not kinship.is_adoptive { continue }
    from = if at == 0 { a } else { links[at - 1].to }
    is_adopted = kinship.up == 0 and model.is_adopted_under(world, link.to, from, kinship.down)
    expect phrases[at].starts_with(if is_adopted { "adopted " } else { "adoptive " })
  }
}

fn check_relation(world: Population, a: PersonId, b: PersonId, best: (Int, Int)?) {
  distance = best.map(way => way.0)
  relation = world.relation(a, b)
  expect (relation is :same_person) == (a == b) and (relation is :unrelated) == (distance is none)
  expect not world.describe(a, b).is_empty()
  :related(connection) = relation else return
  check_description(world, world.describe(a, b), a, connection.links, b)
  var from = a, length = 0, separations = 0
  for link in connection.links {
    match link.tie {
      :kin(kinship) => {
        expect model.lines_up(world, from, kinship.is_adoptive)
          .has((kinship.common_ancestor, kinship.up))
        expect model.lines_up(world, link.to, kinship.is_adoptive)
          .has((kinship.common_ancestor, kinship.down))
        expect kinship.is_adoptive
          == (model.degree(world, from, link.to, false) != kinship.up + kinship.down)
        share_a_couple = model.couples_above(world, from, kinship.up - 1, kinship.is_adoptive)
          .has_any(model.couples_above(world, link.to, kinship.down - 1, kinship.is_adoptive))
        expect kinship.is_half == (min(kinship.up, kinship.down) > 0 and not share_a_couple)
        length += kinship.up + kinship.down
      }
      :partner(id) => {
        expect Set.of([world.partnership(id).woman, world.partnership(id).man])
          == Set.of([from, link.to])
        is_separation = world.partnership(id).ended?.cause == :separation
        expect is_separation == model.have_separated(world, world.partnership(id))
        if is_separation { separations += 1 }
        length += 1
      }
    }

    from = link.to
  }

  expect from == b and (length, separations) == best
  if model.degree(world, a, b, true) == distance {
    expect connection.links is [Link { tie: :kin(_), .. }]
  }

  by_birth = model.degree(world, a, b, false)
  expect connection.also_by_birth?.degree() == if by_birth == distance { none } else { by_birth }
}

pub fn check_relations(world: Population, someone: PersonId) {
  ways = model.best_ways(world, someone)
  for other in world.people() { check_relation(world, someone, other.id, ways.get(other.id)) }
}
