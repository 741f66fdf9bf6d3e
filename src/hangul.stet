// Decomposes Hangul syllables, to find the sound that they end in.

// Unicode lists the syllables by initial consonant, then by vowel, and then by ending.
const first_syllable = 0xac00
const last_syllable = 0xd7a3
const ending_count = 28

// The final consonants, in Unicode's order.
const finals = "ㄱㄲㄳㄴㄵㄶㄷㄹㄺㄻㄼㄽㄾㄿㅀㅁㅂㅄㅅㅆㅇㅈㅊㅋㅌㅍㅎ".char_list()

// How a syllable ends: in its vowel, or in one of the final consonants, counted from 1.
pub type Ending = Int where 0 <= it < ending_count

pub const vowel: Ending = 0

pub fn is_syllable(char: Char) -> Bool { first_syllable <= Int(char) <= last_syllable }

// Returns none for anything but a Hangul syllable.
pub fn ending_of(char: Char) -> Ending? {
  // This undoes the Unicode standard's composition of a syllable, and accepts nothing else.
  claim every initial in 0..19 {
    every medial in 0..21 {
      every final in 0..28 {
        if Int(char) == 0xac00 + (initial * 21 + medial) * 28 + final { result == final }
      }
    }
  }

  claim (result is not none) == (char is '가'..='힣')

  if not is_syllable(char) { return none }
  (Int(char) - first_syllable) % ending_count
}

// The ending that a letter such as ㄹ stands for, or none if no syllable ends in that consonant.
pub fn ending_named(letter: Char) -> Ending? { Ending.of((try finals.find(letter)) + 1) }
