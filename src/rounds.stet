// Decides which letters a volunteer is asked about, and in what order.
import random
import ./profile { Letter, Profile, min_rounds }

pub type RoundCount = Int where min_rounds <= it

// Returns a letter at random from those that the earliest unfinished round still needs, or none if
// every round is done. The letter that was just answered only comes again if it's the last one
// left, since its color could be copied from memory.
pub fn next_letter(
  saved: Profile,
  letters: [Letter],
  rounds: RoundCount,
  previous: Letter?,
  edit rng: random.Rng,
) -> Letter? {
  finished = try letters.map(letter => saved.picks_for(letter).size).min()
  if finished >= rounds { return none }

  waiting = letters.filter(letter => saved.picks_for(letter).size == finished)
  rng.choice(waiting.filter(letter => letter != previous)) else previous
}
