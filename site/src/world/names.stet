// The islanders' names.
import ../rules/islanders { IslanderId, population }

const openings = [
  "Ka", "Le", "Ma", "No", "Pi", "Ta", "Va", "Hi", "Ru", "Si", "Mo", "Te", "Fa", "Ki", "La", "Ne",
  "Po", "Wai", "A", "U",
]

const middles = [
  "la", "ni", "ko", "ma", "ri", "ve", "lu", "ta", "no", "he", "pa", "mi", "ro", "se", "ku", "wa",
  "li", "na", "to", "ha",
]

const endings = [
  "", "ni", "lo", "ka", "mu", "ra", "ti", "na", "le", "vi", "ko", "mi", "la", "pe", "no", "si",
  "ru", "ma", "hi", "wa", "lei", "kai", "noa", "lua", "mai",
]

// Multiplying by a prime shuffles the ids, so that neighbors' names don't rhyme.
pub fn name_of(id: IslanderId) -> Text {
  code = id * 7_919 % population
  "{openings[code % 20]}{middles[code / 20 % 20]}{endings[code / 400]}"
}

test "no two islanders have the same name" {
  expect Set.of(List.filled_by(population, id => name_of(id))).size == population
}
