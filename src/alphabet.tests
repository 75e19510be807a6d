import random

// Some characters, in the order that names are listed in, each with the ways to type it.
// An accented letter follows its plain one, and the others go by their code points.
const alphabet = [
  "-",
  "a A",
  "d D",
  "đ Đ",
  "e E",
  "é É e\u{301}",
  "h H",
  "ħ Ħ",
  "i I",
  "İ",
  "l L",
  "ł Ł",
  "m M",
  "o O",
  "ó Ó",
  "ø Ø",
  "ǿ Ǿ ø\u{301}",
  "t T",
  "ŧ Ŧ",
  "z Z",
  "æ Æ",
  "ð Ð",
  "þ Þ",
  "ж Ж",
  "и И",
  "й Й",
  "’",
  "山",
]

fn draw_places(edit rng: random.Rng) -> List<Int> {
  List.filled_by(rng.below(4), _ => rng.below(alphabet.size))
}

fn spell(edit rng: random.Rng, places: [Int]) -> Text {
  places
    .map(place => {
      ways = alphabet[place].words().list()
      Text(ways[rng.below(ways.size)])
    })
    .join("")
}

test "names go by the first letter that differs, whatever follows it" (seed: u32) {
  var rng = random.new(seed)
  for _ in 0..200 {
    start = draw_places(edit rng)
    (first, second) = (start + draw_places(edit rng), start + draw_places(edit rng))
    (a, b) = (spell(edit rng, first), spell(edit rng, second))
    expect (if sort_key(a) < sort_key(b) { a } else { b }) == if first < second { a } else { b }
  }
}
