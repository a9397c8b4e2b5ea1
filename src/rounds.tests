fn ask_all(take saved: Profile, letters: [Letter], rounds: RoundCount, seed: u32) -> List<Letter> {
  var rng = random.new(seed), asked = List<Letter>()
  while next_letter(saved, letters, rounds, asked.last(), edit rng) is some(letter) {
    saved.apply(:add(letter, none))
    asked.push(letter)
  }

  asked
}

const vowels: List<Letter> = ["a", "e", "i", "o", "u", "y"]

test "each round has every letter once, and none comes twice running" (seed: u32) {
  asked = ask_all(Profile(), vowels, 4, seed)
  expect asked.size == 24
  for round in asked.chunks(6) { expect round.sorted() == vowels }
  for at in 1..asked.size { expect asked[at] != asked[at - 1] }
}

test "the rounds are in different orders" {
  asked = ask_all(Profile(), vowels, 3, 1)
  expect asked[..6] != asked[6..12] and asked[6..12] != asked[12..]
}

test "an earlier sitting's picks aren't asked for again" {
  var saved = Profile()
  for _ in 0..3 { saved.apply(:add("a", none)) }
  saved.apply(:add("b", none))
  expect ask_all(saved, ["a", "b"], 3, 1) == ["b", "b"]
  expect ask_all(saved, [], 3, 1) == []
}
