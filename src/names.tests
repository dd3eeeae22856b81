// Spells random names in random ways, and checks which of them a contract takes to be the same.
import random
import unicode
import ./events { Payment, Refusal }
import ./samples { pay, sample_contract }

// Each row has the spellings of one character, which differs from that of every other row.
const characters: List<List<Text>> = [
  ["i", "ı", "I", "İ", "I\u{307}", "i\u{307}", "I\u{200b}\u{307}"],
  ["í", "Í", "ı\u{301}", "İ\u{301}"],
  ["ị", "Ị", "İ\u{323}", "i\u{323}\u{307}"],
  ["z", "Z"],
  ["ż", "Ż", "z\u{307}"],
  ["é", "É", "e\u{301}", "E\u{200d}\u{301}"],
  ["e", "E"],
  ["ß", "ss", "SS"],
  ["a", "A"],
  ["\u{430}", "\u{410}"],  // The Cyrillic a.
  ["7"],
  ["_"],
  ["-", "\u{2010}", "\u{2011}", "\u{2013}", "\u{2014}", "\u{2212}", "\u{5be}", "\u{ff0d}"],
]

const spaces = [" ", "\t", "\n", "\u{a0}", "\u{2003}", "\u{2009}", "\u{202f}", "\u{3000}"]

const invisibles = [
  "\u{0}",
  "\u{7f}",
  "\u{ad}",
  "\u{200b}",
  "\u{200e}",
  "\u{202a}",
  "\u{2060}",
  "\u{fe0f}",
  "\u{feff}",
  "\u{e0041}",
]

// A name is a list of words, and a word is a list of rows of `characters`.
type Words = List<List<Int>>

fn pick(edit rng: random.Rng, choices: [Str]) -> Text { choices[rng.below(choices.size)] }

// Returns up to two invisible characters, or spaces too if those are allowed.
fn padding(edit rng: random.Rng, has_spaces: Bool) -> Text {
  var text = ""
  for _ in 0..rng.below(3) {
    is_space = has_spaces and rng.below(2) == 0
    text.add(if is_space { pick(edit rng, spaces) } else { pick(edit rng, invisibles) })
  }

  text
}

fn spell(edit rng: random.Rng, words: Words) -> Text {
  var text = ""
  for at, word in words {
    if at > 0 { text.add(pick(edit rng, spaces)) }
    text.add(padding(edit rng, true))
    for row in word {
      text.add(characters[row][rng.below(characters[row].size)])
      text.add(padding(edit rng, false))
    }
  }

  text + padding(edit rng, true)
}

fn random_words(edit rng: random.Rng) -> Words {
  var words = Words()
  for _ in 0..=rng.below(3) {
    var word = List<Int>()
    for _ in 0..=rng.below(3) { word.push(rng.below(characters.size)) }
    words.push(word)
  }

  words
}

// Returns the name as it is, or with one character changed or added, or with no spaces.
fn nearby(edit rng: random.Rng, take words: Words) -> Words {
  row = rng.below(characters.size)
  edit word = words[rng.below(words.size)]
  match rng.below(6) {
    0 => word[rng.below(word.size)] = row
    1 => word.insert(rng.below(word.size + 1), row)
    2 => return [words.flat_map(each => each)]
    else => {}
  }

  words
}

test "a receipt, a return or a buyer matches just when it's the same name, however it's spelled" {
  for seed in 0..5000 {
    var rng = random.new(u64(seed))
    words = random_words(edit rng)
    other = nearby(edit rng, words)
    (first, second) = (spell(edit rng, words), spell(edit rng, other))

    var contract = sample_contract()
    contract.record(:payment(Payment { receipt: first, amount: 1 }))
    pay(edit contract, 0, 400)
    contract.record(:resale_to(first))
    expect contract.ledger.entries[0].receipt == first and contract.buyer == first

    again = Payment { receipt: second, amount: 1 }
    if other == words {
      expect contract.record(:payment(again)) fails Refusal.repeated_receipt
      expect contract.record(:resale_to(second)) fails Refusal.same_buyer
      contract.record(:returned_payment(second))
      expect contract.ledger.returns[0].receipt == first
    } else {
      expect contract.record(:returned_payment(second)) fails Refusal.unknown_receipt
      contract.record(:payment(again))
      contract.record(:resale_to(second))
    }
  }
}

expect Set.of(["R7", "R 7", "R-7", "R--7", "R - 7"].map(name => name_key(name))).size == 5

test "no character's case or encoding makes a new name" {
  for code in 0..0x20000 {
    char = Char.of(u32(code)) else continue
    name = "i{char}7"
    for other in [unicode.upper(name), unicode.lower(name), unicode.nfd(name), unicode.nfc(name)] {
      expect name_key(other) == name_key(name)
    }
  }
}
