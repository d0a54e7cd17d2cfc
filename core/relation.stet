// Finds how two people are related, by birth, adoption and partnership. Whether they're too close
// to be partners is a separate question, which kinship.stet answers.
import ./kinship { Search, ancestors }
import ./register { Register }
import ./tree { Parents, PartnershipId, Person, PersonId, Ties }

// From one person it's `up` generations to the common ancestor, and `down` from there to the other.
// So a mother is 1 and 0, a sister 1 and 1, and a first cousin 2 and 2.
pub data Kinship {
  up: Size,
  down: Size,
  // If the two descend from a couple, this is the mother.
  common_ancestor: PersonId,
  // Whether the two lines come from siblings who share only one parent.
  is_half: Bool,
  is_adoptive: Bool,
}

pub fn Kinship.degree(self) -> Int { @up + @down }

pub type Tie = kin(Kinship) | partner(PartnershipId)

// One step from a person to a relative, such as the "wife" in "wife's uncle".
pub data Link { tie: Tie, to: PersonId }

pub data Connection {
  // A shortest way from the first person to the second. No other as short crosses fewer
  // separations.
  links: List<Link>,
  // Their nearest kinship by birth, if they have one and it isn't that shortest way.
  also_by_birth: Kinship?,
}

pub type Relation = same_person | related(Connection) | unrelated

// Says what `b` is to `a`. Of equally short ways, birth comes first, then adoption, and then the
// one that crosses the fewest separations.
pub fn relation(register: Register, a: PersonId, b: PersonId) -> Relation {
  if a == b { return :same_person }
  by_birth = nearest_by_birth(register, a, b)
  nearer_than_birth = if by_birth is some(blood) { blood.degree() - 1 } else { Size.largest() }
  kin = nearest_to_degree(register, a, b, :birth_and_adoption, nearer_than_birth) else by_birth
  if shortest_path(register, a, b, kin?.degree() else Int.max_value()) is some(path) {
    return :related(Connection { links: links_along(register, a, path), also_by_birth: by_birth })
  }

  nearest = kin else return :unrelated
  also_by_birth = if nearest.is_adoptive { by_birth } else { none }
  :related(Connection { links: [Link { tie: :kin(nearest), to: b }], also_by_birth })
}

// How many generations to go up, in turn, before searching the whole history. One finds a parent or
// a sibling, and two an aunt or a first cousin. Four finds a great-great-grandparent, who is of a
// first cousin's degree, and README.md promises that kin so close are quick. The steps double so
// that few are wasted on distant kin.
const nearby_generations = [1, 2, 4]

// Returns their nearest kinship by birth, however distant it is.
fn nearest_by_birth(register: Register, a: PersonId, b: PersonId) -> Kinship? {
  for generations in nearby_generations {
    found = compare_ancestors(register, a, b, :birth, generations) else continue
    if found.degree() <= generations { return found }

    // A kinship that's as near may go farther up on one side.
    return nearest_to_degree(register, a, b, :birth, found.degree())
  }

  nearest_to_degree(register, a, b, :birth, Size.largest())
}

// Returns their nearest kinship by these ties, if it's of this degree or closer.
//
// Follow adoptions only to a degree at which birth gives no kinship, since what they lead to is
// called adoptive.
fn nearest_to_degree(
  register: Register,
  a: PersonId,
  b: PersonId,
  ties: Ties,
  degree: Size,
) -> Kinship? {
  found = try compare_ancestors(register, a, b, ties, degree)
  if found.degree() <= degree { found } else { none }
}

// Returns the nearest kinship that goes up no more than this many generations on either side. Of
// two of one degree, it takes the one that's nearer to a direct line.
fn compare_ancestors(
  register: Register,
  a: PersonId,
  b: PersonId,
  ties: Ties,
  most_generations: Size,
) -> Kinship? {
  above_a = ancestors(register.tree, Search { start: a, ties, most_generations })
  above_b = ancestors(register.tree, Search { start: b, ties, most_generations })
  shared = above_a.filter_map((id, up) => (id, up, try above_b.get(id)))
  (nearest, up, down) =
    try shared.min_by(((id, from_a, from_b)) => (from_a + from_b, min(from_a, from_b), Int(id)))
  couples_of_a = parents_at(register, above_a, up - 1, ties)
  couple = parents_at(register, above_b, down - 1, ties)
    .keys()
    .first_where(parents => couples_of_a.has(parents))
  is_half = up > 0 and down > 0 and couple is none
  is_adoptive = ties is :birth_and_adoption
  Kinship { up, down, common_ancestor: couple?.mother else nearest, is_half, is_adoptive }
}

// Returns the couples whose children are the ancestors at this distance.
fn parents_at(
  register: Register,
  above: Map<PersonId, Size>,
  distance: Int,
  ties: Ties,
) -> Set<Parents> {
  var couples = Set<Parents>()
  for id, up in above {
    if up != distance { continue }
    if register.person(id).parents is some(parents) { couples.add(parents) }
    if ties is :birth_and_adoption and register.person(id).adoption is some(adoption) {
      couples.add(adoption.parents)
    }
  }

  couples
}

type Direction = to_parent | to_child | to_partner(PartnershipId)
type Step { from: PersonId, direction: Direction, to: PersonId }

// The best way that's known to someone. The rest of it is the way to `last.from`.
type Way { last: Step, length: Int, separations: Int }

// Returns the shortest path that crosses the fewest separations, if it has fewer steps than the
// limit.
fn shortest_path(register: Register, a: PersonId, b: PersonId, limit: Int) -> List<Step>? {
  var ways = Map<PersonId, Way>(), edge: List<PersonId> = [a], length = 1
  while length < limit and not edge.is_empty() and not ways.has(b) {
    var next = List<PersonId>()
    for from in edge {
      so_far = if from == a { 0 } else { ways[from].separations }
      for step in steps_from(register, register.person(from)) {
        if step.to == a { continue }
        separations = if crosses_separation(register, step) { so_far + 1 } else { so_far }
        if ways.get(step.to) is some(known) {
          if (known.length, known.separations) <= (length, separations) { continue }
        } else {
          next.push(step.to)
        }

        ways[step.to] = Way { last: step, length, separations }
      }
    }

    edge = next
    length += 1
  }

  var path: List<Step> = [(try ways.get(b)).last]
  while ways.get(path[path.size - 1].from) is some(way) { path.push(way.last) }
  path.reversed()
}

fn crosses_separation(register: Register, step: Step) -> Bool {
  step.direction is :to_partner(id) and register.tree.partnerships[id].ended?.cause == :separation
}

fn steps_from(register: Register, person: Person) -> List<Step> {
  from = person.id
  var steps =
    person.all_parents(:birth_and_adoption).map(to => Step { from, direction: :to_parent, to })
  for to in person.children { steps.push(Step { from, direction: :to_child, to }) }

  // The latest comes first, since it's the one that a couple who reunited are judged by.
  for id in reverse person.partnerships {
    steps.push(Step {
      from,
      direction: :to_partner(id),
      to: register.tree.partnerships[id].partner_of(from),
    })
  }

  steps
}

// Makes one link of each run of steps that goes up and then down.
fn links_along(register: Register, start: PersonId, path: [Step]) -> List<Link> {
  var links = List<Link>(), from = start, run: Size = 0
  for at, step in path {
    run += 1
    if path.get(at + 1) is some(next) and is_one_kinship(step.direction, next.direction) {
      continue
    }

    tie: Tie = if step.direction is :to_partner(id) {
      :partner(id)
    } else {
      // The path is a shortest one, so no kinship is nearer than this run is long.
      kinship = nearest_to_degree(register, from, step.to, :birth, run)
        else nearest_to_degree(register, from, step.to, :birth_and_adoption, run)
        else panic("a path joins them")
      :kin(kinship)
    }

    links.push(Link { tie, to: step.to })
    from = step.to
    run = 0
  }

  links
}

table is_one_kinship(step: Direction, next: Direction) -> Bool {
  :to_parent | :to_parent or :to_child => true
  :to_child  | :to_child               => true
  _          | _                       => false
}
