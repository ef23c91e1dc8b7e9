// Who in the family means what by each word.
import ./diary { dictionary }
import ./family { Pet }
import ./meaning { Meaning }

pub data Reading { meaning: Meaning, pets: List<Size> }
pub data SharedWord { word: Text, readings: List<Reading> }

// Words and their readings are both in the order of the eldest pet that has them.
pub fn compare(pets: [Pet]) -> List<SharedWord> {
  var holders = Map<Text, Map<Meaning, List<Size>>>()
  for number, pet in pets {
    for entry in dictionary(pet.diary) {
      holders.get_or_insert(entry.word, Map()).get_or_insert(entry.guess(), []).push(number)
    }
  }

  holders.map((word, meanings) => SharedWord {
    word,
    readings: meanings.map((meaning, agreed) => Reading { meaning, pets: agreed }),
  })
}
