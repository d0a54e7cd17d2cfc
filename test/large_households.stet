// Checks that a household's size doesn't slow down deaths.
import families { Customs, HouseholdCustoms, Population, Rates }
import ./timing { add, add_couple, is_within, time }

const still = Rates { births: [], deaths: [] }

// A father dies together with every other one of his 200,000 sons, who all live at home.
fn time_battle_of_sons() -> Duration {
  var world = Population(1200, still, Customs { households: HouseholdCustoms { crowded_at: none } })
  parents = add_couple(edit world, 1150, 1155)
  sons = List.filled_by(200_000, _ => add(edit world, :male, 1180, parents))
  dead = [parents.father] + sons.chunks(2).map(pair => pair[0])
  taken = time(() => { _ = world.kill(dead) })
  home = world.household_of(parents.mother) else panic("the widow has a home")
  if home.head() != parents.mother { panic("the widow isn't the head") }
  if home.members != [parents.mother] + sons.chunks(2).map(pair => pair[1]) {
    panic("the members aren't the survivors, in the order they came")
  }

  taken
}

fn main() -> u8 {
  if is_within("a battle in one household", time_battle_of_sons(), 1s) { 0 } else { 1 }
}
