// Refuses rates and customs that have no clear meaning, before a history is grown from them.
import ./customs { Ages, Customs }
import ./rates { Band, Rates }

// Each case holds the name of the field that's wrong.
pub type SetupError = unordered_bands(Text) | impossible_ages(Text) | no_names(Text)

SetupError is Shown {
  fn text(self) -> Text {
    match self {
      :unordered_bands(field) => "the ages in {field} have to rise from each band to the next"
      :impossible_ages(field) => "the ages in {field} need 0 <= youngest <= oldest"
      :no_names(field) => "{field} needs at least one name"
    }
  }
}

pub fn check_rates(rates: Rates) fails SetupError {
  check_bands("births", rates.births)
  check_bands("deaths", rates.deaths)
  if rates.male_deaths is some(bands) { check_bands("male_deaths", bands) }
}

pub fn check_customs(customs: Customs) fails SetupError {
  check_ages("mothers", customs.mothers)
  check_ages("fathers", customs.fathers)
  check_ages("partners.women", customs.partners.women)
  check_ages("partners.men", customs.partners.men)
  check_names("naming.female_names", customs.naming.female_names)
  check_names("naming.male_names", customs.naming.male_names)
  check_names("naming.outsider_surnames", customs.naming.outsider_surnames)
}

fn check_bands(field: Str, bands: [Band]) fails SetupError {
  for at in 1..bands.size {
    if bands[at - 1].0 >= bands[at].0 { fail :unordered_bands(field) }
  }
}

fn check_ages(field: Str, ages: Ages) fails SetupError {
  if not 0 <= ages.youngest <= ages.oldest { fail :impossible_ages(field) }
}

fn check_names(field: Str, names: [Text]) fails SetupError {
  if names.is_empty() { fail :no_names(field) }
}
