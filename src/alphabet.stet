// The order of names, in both documents and on the screen.
const small_letters: List<Char> = "aąbcćdeęfghijklłmnńoópqrsśtuvwxyzźż".char_list()
const capital_letters: List<Char> = "AĄBCĆDEĘFGHIJKLŁMNŃOÓPQRSŚTUVWXYZŹŻ".char_list()

// This is above every Unicode number, so that all other characters come before the letters.
const first_letter_rank = 0x11_0000

// Two names have the same key only if they differ just in case. No table has two such rows, so the
// order of the sheet's rows never decides a tie.
pub fn sort_key(name: Str) -> List<Int> { name.char_list().map(rank_of) }

fn rank_of(char: Char) -> Int {
  place = (small_letters.find(char) else capital_letters.find(char)) else return Int(char)
  first_letter_rank + place
}
