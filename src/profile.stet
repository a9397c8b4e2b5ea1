// What one volunteer has picked for each letter, and which of those picks agree.
import json { Json }
import unicode
import ./color { Distance, Rgb, distance }
import ./terms { thousandths_apart }

// A letter is judged once it has this many picks.
pub const min_rounds = 3

// Two picks agree if they're no further apart than this. Red and orange are just too far apart.
pub const tolerance: Distance = 150

pub fn is_letter_or_digit(char: Char) -> Bool { unicode.is_letter(char) or unicode.is_digit(char) }

// A digit, or a letter in lower case, which stands for its capital too.
pub type Letter = Text where is_one_letter(it), "must be one digit or lower-case letter"

fn is_one_letter(text: Str) -> Bool {
  text.char_list() is [char] and is_letter_or_digit(char) and unicode.lower_char(char) == char
}

pub fn letter_of(char: Char) -> Letter? { Letter.of("{unicode.lower_char(char)}") }

fn is_combining_mark(char: Char) -> Bool {
  unicode.category(char) is :nonspacing_mark | :spacing_mark | :enclosing_mark
}

// The letter under an accented letter's marks, or none for any other character.
pub fn base_of(char: Char) -> Char? {
  claim result == terms.base_of(char)

  parts = unicode.nfd("{char}").char_list()
  if parts.size < 2 or not unicode.is_letter(parts[0]) { return none }
  if parts[1..].all(is_combining_mark) { parts[0] } else { none }
}

// One round's answer for one letter. It's none if the letter had no color.
pub type Pick = Rgb?

pub type Verdict = kept(Rgb) | inconsistent | colorless | unfinished

spec fn all_agree(picks: [Pick]) -> Bool {
  every first in picks {
    every second in picks {
      first is some(a)
        and second is some(b)
        and thousandths_apart(a, b) is some(apart)
        and apart <= 150
    }
  }
}

fn agree(first: Pick, second: Pick) -> Bool {
  first is some(a) and second is some(b) and distance(a, b) <= tolerance
}

// Keeps a letter whose picks all agree, in the color of the pick that's closest to the others.
pub fn judge(picks: [Pick]) -> Verdict {
  claim (result is :kept(_)) == (picks.size >= 3 and all_agree(picks))

  // Nobody is shown a color that they didn't pick, or one for a letter that once had none.
  claim if result is :kept(shade) { picks.has(shade) and not picks.has(none) }

  if picks.size < min_rounds { return :unfinished }
  if picks.all(pick => pick is none) { return :colorless }
  if not picks.all(first => picks.all(second => agree(first, second))) { return :inconsistent }

  shades = picks.filter_map(pick => pick)
  central = shades.min_by(shade => shades.sum(other => Int(distance(shade, other))))
  :kept(central else panic("picks that agree have colors"))
}

pub type Profile { pub readonly picks: Map<Letter, List<Pick>> }

pub Profile is Json { is_saved = true }

pub fn Profile.new() -> Profile { Profile { picks: Map() } }

pub fn Profile.picks_for(self, letter: Letter) -> List<Pick> {
  claim if @picks.get(letter) is some(picks) { result == picks } else { result == [] }

  @picks.get(letter) else []
}

// An undo can leave a letter with no picks, and earlier versions saved forgotten ones that way.
pub fn Profile.picked_letters(self) -> List<Letter> {
  @picks.keys().filter(letter => not @picks_for(letter).is_empty())
}

// An undo names its pick, since another sitting may have added one after it.
pub type Change = add(Letter, Pick) | undo(Letter, Pick) | forget(Letter)

pub fn Change.letter(self) -> Letter {
  match self {
    :add(letter, _) | :undo(letter, _) | :forget(letter) => letter
  }
}

spec fn without_latest(picks: [Pick], pick: Pick) -> [Pick] {
  if picks.find_last(pick) is some(at) { picks.without(at) } else { picks }
}

pub fn Profile.apply(edit self, change: Change) {
  claim if change is :add(letter, pick) {
    @picks_for(letter) == (old self).picks_for(letter) + [pick]
  }

  // An undo takes back one pick, which is the last unless other picks have come since.
  claim if change is :undo(letter, pick) {
    @picks_for(letter) == without_latest((old self).picks_for(letter), pick)
  }

  claim if change is :undo(letter, pick) and (old self).picks_for(letter).last() == some(pick) {
    @picks_for(letter) + [pick] == (old self).picks_for(letter)
  }

  claim if change is :forget(letter) { @picks_for(letter) == [] }
  claim every other: Letter {
    if other != change.letter() { @picks.get(other) == (old @picks).get(other) }
  }

  match change {
    :add(letter, pick) => @picks.get_or_insert(letter, []).push(pick)
    :undo(letter, pick) => if edit @picks.get(letter) is some(picks) {
      if picks.find_last(pick) is some(at) { _ = picks.remove(at) }
    }
    :forget(letter) => @picks.retain((other, _) => other != letter)
  }
}

// The color of each letter that was picked consistently.
pub fn Profile.kept_colors(self) -> Map<Letter, Rgb> {
  claim every letter, shade in result {
    @picks.get(letter) is some(picks) and judge(picks) == :kept(shade)
  }

  claim every letter, picks in @picks {
    if judge(picks) is :kept(shade) { result.get(letter) == shade }
  }

  var kept = Map<Letter, Rgb>()
  for letter, picks in @picks {
    if judge(picks) is :kept(shade) { kept[letter] = shade }
  }

  kept
}

// The letters that have been through their rounds, and weren't kept.
pub fn Profile.rejected_letters(self) -> Set<Letter> {
  claim every letter: Letter {
    result.has(letter)
      == (@picks.get(letter) is some(picks) and picks.size >= 3 and not all_agree(picks))
  }

  var rejected = Set<Letter>()
  for letter, picks in @picks {
    if judge(picks) is :inconsistent | :colorless { rejected.add(letter) }
  }

  rejected
}
