// Finds how two people are related, by birth, adoption and partnership.
import ./kinship { Search, ancestors }
import ./register { Register }
import ./tree { Parents, PartnershipId, Person, PersonId, Ties }

// From one person it's `up` generations to the common ancestor, and `down` from there to the other.
// So a mother is 1 and 0, a sister 1 and 1, and a first cousin 2 and 2.
pub data Kinship {
  up: Size,
  down: Size,
  // If the two descend from a couple, this is the mother.
  common_ancestor: PersonId,
  // Whether the two lines come from siblings who share only one parent.
  is_half: Bool,
  is_adoptive: Bool,
}

pub fn Kinship.degree(self) -> Int { @up + @down }

pub type Tie = kin(Kinship) | partner(PartnershipId)

// One step from a person to a relative, such as the "wife" in "wife's uncle".
pub data Link { tie: Tie, to: PersonId }

pub data Connection {
  // A shortest way from the first person to the second. No other as short crosses fewer
  // separations.
  links: List<Link>,
  // Their nearest kinship by birth, if they have one and it isn't that shortest way.
  also_by_birth: Kinship?,
}

pub type Relation = same_person | related(Connection) | unrelated

// Says what `b` is to `a`. Of equally short ways, birth comes first, then adoption, and then the
// one that crosses the fewest separations.
pub fn relation(register: Register, a: PersonId, b: PersonId) -> Relation {
  if a == b { return :same_person }
  by_birth = nearest_by_birth(register, a, b)
  reach = by_birth?.degree() else Size.largest()
  kin = nearer_by_adoption(register, a, b, by_birth, reach) else by_birth
  if shortest_path(register, a, b, kin?.degree() else Int.max_value()) is some(path) {
    return :related(Connection { links: links_along(register, a, path), also_by_birth: by_birth })
  }

  nearest = kin else return :unrelated
  also_by_birth = if nearest.is_adoptive { by_birth } else { none }
  :related(Connection { links: [Link { tie: :kin(nearest), to: b }], also_by_birth })
}

// This looks nearby first, so that close kin never cost a search of a long history.
fn nearest_by_birth(register: Register, a: PersonId, b: PersonId) -> Kinship? {
  for generations in [1, 2, 4] {
    found = nearest_by(register, a, b, :birth, generations) else continue

    // A kinship that's as near may go farther up on one side, but no farther than this degree.
    if found.degree() <= generations { return found }
    return nearest_by(register, a, b, :birth, found.degree())
  }

  nearest_by(register, a, b, :birth, Size.largest())
}

fn nearer_by_adoption(
  register: Register,
  a: PersonId,
  b: PersonId,
  by_birth: Kinship?,
  most_generations: Size,
) -> Kinship? {
  found = try nearest_by(register, a, b, :birth_and_adoption, most_generations)
  if by_birth is some(blood) and blood.degree() <= found.degree() { return none }
  Kinship { ..found, is_adoptive: true }
}

// Of two kinships of one degree, this takes the one that's nearer to a direct line.
fn nearest_by(
  register: Register,
  a: PersonId,
  b: PersonId,
  ties: Ties,
  most_generations: Size,
) -> Kinship? {
  above_a = ancestors(register.tree, Search { start: a, ties, most_generations })
  above_b = ancestors(register.tree, Search { start: b, ties, most_generations })
  shared = above_a.filter_map((id, up) => (id, up, try above_b.get(id)))
  (nearest, up, down) =
    try shared.min_by(((id, from_a, from_b)) => (from_a + from_b, min(from_a, from_b), Int(id)))
  couples_of_a = parents_at(register, above_a, up - 1, ties)
  couple = parents_at(register, above_b, down - 1, ties)
    .keys()
    .first_where(parents => couples_of_a.has(parents))
  is_half = up > 0 and down > 0 and couple is none
  Kinship { up, down, common_ancestor: couple?.mother else nearest, is_half, is_adoptive: false }
}

// Returns the couples whose children are the ancestors at this distance.
fn parents_at(
  register: Register,
  above: Map<PersonId, Size>,
  distance: Int,
  ties: Ties,
) -> Set<Parents> {
  var couples = Set<Parents>()
  for id, up in above {
    if up != distance { continue }
    if register.person(id).parents is some(parents) { couples.add(parents) }
    if ties is :birth_and_adoption and register.person(id).adoption is some(adoption) {
      couples.add(adoption.parents)
    }
  }

  couples
}

type Direction = to_parent | to_child | to_partner(PartnershipId)
type Step { from: PersonId, direction: Direction, to: PersonId }

// The best way that's known to someone. The rest of it is the way to `last.from`.
type Way { last: Step, length: Int, separations: Int }

// Returns the shortest path that crosses the fewest separations, if it has fewer steps than the
// limit.
fn shortest_path(register: Register, a: PersonId, b: PersonId, limit: Int) -> List<Step>? {
  var ways = Map<PersonId, Way>(), edge: List<PersonId> = [a], length = 1
  while length < limit and not edge.is_empty() and not ways.has(b) {
    var next = List<PersonId>()
    for from in edge {
      so_far = if from == a { 0 } else { ways[from].separations }
      for step in steps_from(register, register.person(from)) {
        if step.to == a { continue }
        separations = if crosses_separation(register, step) { so_far + 1 } else { so_far }
        if ways.get(step.to) is some(known) {
          if (known.length, known.separations) <= (length, separations) { continue }
        } else {
          next.push(step.to)
        }

        ways[step.to] = Way { last: step, length, separations }
      }
    }

    edge = next
    length += 1
  }

  var path: List<Step> = [(try ways.get(b)).last]
  while ways.get(path[path.size - 1].from) is some(way) { path.push(way.last) }
  path.reversed()
}

fn crosses_separation(register: Register, step: Step) -> Bool {
  step.direction is :to_partner(id) and register.tree.partnerships[id].ended?.cause == :separation
}

fn steps_from(register: Register, person: Person) -> List<Step> {
  from = person.id
  var steps =
    person.all_parents(:birth_and_adoption).map(to => Step { from, direction: :to_parent, to })
  for to in person.children { steps.push(Step { from, direction: :to_child, to }) }

  // The latest comes first, since it's the one that a couple who reunited are judged by.
  for id in reverse person.partnerships {
    steps.push(Step {
      from,
      direction: :to_partner(id),
      to: register.tree.partnerships[id].partner_of(from),
    })
  }

  steps
}

// Makes one link of each run of steps that goes up and then down.
fn links_along(register: Register, start: PersonId, path: [Step]) -> List<Link> {
  var links = List<Link>(), from = start, run: Size = 0
  for at, step in path {
    run += 1
    if path.get(at + 1) is some(next) and is_one_kinship(step.direction, next.direction) {
      continue
    }

    tie: Tie = if step.direction is :to_partner(id) {
      :partner(id)
    } else {
      :kin(kinship_within(register, from, step.to, run))
    }

    links.push(Link { tie, to: step.to })
    from = step.to
    run = 0
  }

  links
}

table is_one_kinship(step: Direction, next: Direction) -> Bool {
  :to_parent | :to_parent or :to_child => true
  :to_child  | :to_child               => true
  _          | _                       => false
}

fn kinship_within(register: Register, a: PersonId, b: PersonId, degree: Size) -> Kinship {
  by_birth = nearest_by(register, a, b, :birth, degree)
  nearer_by_adoption(register, a, b, by_birth, degree) else by_birth else panic("a path joins them")
}
