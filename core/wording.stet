// Puts a relation into English.
import ./kinship { Search, ancestors }
import ./register { Register }
import ./relation { Kinship, Link, relation }
import ./tree { Partnership, PartnershipId, Person, PersonId, Sex }

// Says what `b` is to `a`, as in "second cousin once removed" or "wife's uncle".
pub fn describe(register: Register, a: PersonId, b: PersonId) -> Text {
  match relation(register, a, b) {
    :same_person => "self"
    :unrelated => "no relation"
    :related(connection) => {
      nearest =
        family_word(register, a, connection.links) else spell_out(register, a, connection.links)
      by_birth = connection.also_by_birth else return nearest
      "{nearest}, and {kin_word(by_birth, register.person(b))}"
    }
  }
}

fn spell_out(register: Register, start: PersonId, links: [Link]) -> Text {
  var words = List<Text>(), from = start
  for link in links {
    relative = register.person(link.to)
    words.push(match link.tie {
      :kin(kinship) => adoption_prefix(register, kinship, relative) + kin_word(kinship, relative)
      :partner(id) => partner_word(register.tree.partnerships[id], register.person(from), relative)
    })

    from = link.to
  }

  words.join("'s ")
}

fn partner_word(couple: Partnership, person: Person, partner: Person) -> Text {
  word = by_sex(partner.sex, "wife", "husband")
  if couple.ended?.cause == :separation { return "former {word}" }
  if person.is_alive() == partner.is_alive() { return word }
  if person.is_alive() { "late {word}" } else { by_sex(partner.sex, "widow", "widower") }
}

// The links that English has in-law and step words for.
type Role = parent | child | sibling | spouse(PartnershipId) | other

fn role(register: Register, link: Link) -> Role {
  match link.tie {
    :partner(id) => if register.tree.partnerships[id].ended?.cause == :separation {
      :other
    } else {
      :spouse(id)
    }
    :kin(kinship) if kinship.is_half or kinship.is_adoptive => :other
    :kin(kinship) => match (kinship.up, kinship.down) {
      (1, 0) => :parent
      (0, 1) => :child
      (1, 1) => :sibling
      else => :other
    }
  }
}

// Returns the one word for these links, such as "stepmother", if there is one.
fn family_word(register: Register, start: PersonId, links: [Link]) -> Text? {
  end = (try links.last()).to
  sex = register.person(end).sex
  parent = by_sex(sex, "mother", "father")
  child = by_sex(sex, "daughter", "son")
  sibling = by_sex(sex, "sister", "brother")
  match links.map(link => role(register, link)) {
    [:spouse(_), :parent] => "{parent}-in-law"
    [:child, :spouse(_)] => "{child}-in-law"
    [:spouse(_), :sibling] | [:sibling, :spouse(_)] => "{sibling}-in-law"
    [:parent, :spouse(id)] if lived_during(register, start, id) => "step{parent}"
    [:spouse(id), :child] if lived_during(register, end, id) => "step{child}"
    [:parent, :spouse(id), :child]
      if lived_during(register, start, id) and lived_during(register, end, id) => "step{sibling}"
    else => none
  }
}

// A father's first wife, who died before his child was born, is no stepmother to that child.
fn lived_during(register: Register, id: PersonId, partnership: PartnershipId) -> Bool {
  person = register.person(id)
  couple = register.tree.partnerships[partnership]
  person.born <= (couple.ended?.year else register.year)
    and couple.began <= (person.died else register.year)
}

// A descendant is "adopted" just when their own adoption lies on a shortest way down to them.
fn adoption_prefix(register: Register, kinship: Kinship, relative: Person) -> Str {
  if not kinship.is_adoptive { return "" }
  if kinship.up == 0 and relative.adoption?.parents is some(adopters) {
    for start in [adopters.mother, adopters.father] {
      search = Search { start, ties: :birth_and_adoption, most_generations: kinship.down - 1 }
      if ancestors(register.tree, search).has(kinship.common_ancestor) { return "adopted " }
    }
  }

  "adoptive "
}

fn kin_word(kinship: Kinship, relative: Person) -> Text {
  sex = relative.sex
  word = match (kinship.up, kinship.down) {
    (up, 0) => lineal(up, by_sex(sex, "mother", "father"))
    (0, down) => lineal(down, by_sex(sex, "daughter", "son"))
    (1, 1) => by_sex(sex, "sister", "brother")
    (up, 1) => greats(up - 2) + by_sex(sex, "aunt", "uncle")
    (1, down) => greats(down - 2) + by_sex(sex, "niece", "nephew")
    (up, down) => "{ordinal(min(up, down) - 1)} cousin{removal((up - down).abs())}"
  }

  half = if not kinship.is_half { "" } else if word.has(' ') { "half " } else { "half-" }
  "{half}{word}"
}

fn lineal(generations: Int, word: Str) -> Text {
  if generations == 1 { word } else { "{greats(generations - 2)}grand{word}" }
}

fn greats(count: Int) -> Text {
  if count <= 2 { "great-".repeat(count) } else { "{ordinal(count)} great-" }
}

fn removal(generations: Int) -> Text {
  match generations {
    0 => ""
    1 => " once removed"
    2 => " twice removed"
    else => " {generations} times removed"
  }
}

const small_ordinals = [
  "first", "second", "third", "fourth", "fifth", "sixth", "seventh", "eighth", "ninth",
]

fn ordinal(number: Int) -> Text {
  if small_ordinals.get(number - 1) is some(word) { return word }
  if 11 <= number % 100 <= 13 { return "{number}th" }
  match number % 10 {
    1 => "{number}st"
    2 => "{number}nd"
    3 => "{number}rd"
    else => "{number}th"
  }
}

fn by_sex(sex: Sex, female: Str, male: Str) -> Text {
  if sex is :female { female } else { male }
}
