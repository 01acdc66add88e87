const gaps: List<Text> = [" ", "\t", "\n", "\u{a0}", "\u{2009}", "\u{202f}", "\u{3000}"]

type Gap = Int where 0 <= it < 7
type Letter = Char where it is 'a'..='z' | '0'..='9' | 'é'

// A word of one letter, and the one or more spaces that follow it.
data Word { letter: Letter, gap: Gap, more_gaps: List<Gap> }

test "a key keeps the words, whatever their case and the spaces between them" (words: List<Word>) {
  var typed = ""
  for word in words {
    typed.add(unicode.upper("{word.letter}"))
    for gap in [word.gap] + word.more_gaps { typed.add(gaps[gap]) }
  }

  letters = words.map(word => "{word.letter}")
  expect name_key(typed) == letters.join(" ")
  expect tag_key(typed) == letters.join("")
}
