// Returns the arguments that each translated placeholder could stand for.
fn candidates(original: Str, translation: Str) -> List<List<Int>>? {
  translated = formats.parse(translation).placeholders
  var found = List.filled(translated.size, List<Int>())
  for matched in try find_matches(formats.parse(original).placeholders, translated) {
    for position in matched.positions {
      found[position] = matched.candidates.map(binding => Int(binding.value))
    }
  }

  found
}

test "a type shows which is which" {
  expect candidates("%d %s", "%s %5i") == [[2], [1]]
  expect candidates("%s %.*s", "%.*s %s") == [[3], [1]]
}

test "order shows nothing" {
  expect candidates("%s %s", "%s %s") == [[1, 2], [1, 2]]
  expect candidates("%d %s %s", "%s %s %d") == [[2, 3], [2, 3], [1]]
}

test "a letter or a spelling that she kept shows which is which" {
  expect candidates("%u %x", "%08x %u") == [[2], [1]]
  expect candidates("%.2f %.1f %.1f", "%.1f %.1f %.2f") == [[2, 3], [2, 3], [1]]
}

test "a spelling shows nothing once she has changed one" {
  expect candidates("%-10s %-20s", "%-20s %-30s") == [[1, 2], [1, 2]]
  expect candidates("%u %x", "%x %x") == [[1, 2], [1, 2]]
}

test "her own numbers show which is which, unless one is wrong" {
  expect candidates("%s %s", "%2$s %s") == [[2], [1]]
  expect candidates("%s %s %s", "%s %2$s %s") == [[1, 3], [2], [1, 3]]
  expect candidates("%d %s %s", "%1$s %2$s %3$d") == [[2, 3], [2, 3], [1]]
}

test "an argument that the original repeats is one candidate" {
  expect candidates("%1$s %2$d %1$s", "%d %s %s") == [[2], [1], [1]]
  expect candidates("%1$s %1$s %2$s", "%1$s %s %s") == [[1], [1, 2], [1, 2]]
}

test "a placeholder with no counterpart has no match" {
  expect candidates("%d", each("%s", "%d %d", "%*d")) is none
}

// What the slow model below knows of each placeholder: its type, then its letter, then its
// spelling.
table Sort     | spelling: Str | clues: [Str; 3] {
  name         | "s"           | ["string", "string s", "string s bare"]
  column       | "-9s"         | ["string", "string s", "string s -9"]
  size         | "u"           | ["unsigned", "unsigned u", "unsigned u bare"]
  address      | "x"           | ["unsigned", "unsigned x", "unsigned x bare"]
  long_address | "08x"         | ["unsigned", "unsigned x", "unsigned x 08"]
}

data Written { sort: Sort, number: Int? }

fn model_candidates(original: [Sort], translation: [Written]) -> List<List<Int>>? {
  believes_numbers = translation.all(found => {
    number = found.number else return true
    original.get(number - 1)?.clues[0] == found.sort.clues[0]
  })

  numbers = translation.map(found => if believes_numbers { found.number } else { none })
  bare = translation.filter(found => not believes_numbers or found.number is none)
  free = List.filled_by(original.size, index => index + 1).filter(each => not numbers.has(each))

  // The placeholders for which a clue would mislead, since she has more of them than the original.
  surplus_at = [0, 1, 2].map(level => bare.filter(found => {
    clue = found.sort.clues[level]
    bare.count(other => other.sort.clues[level] == clue)
      > free.count(argument => original[argument - 1].clues[level] == clue)
  }))

  if not surplus_at[0].is_empty() { return none }

  List.filled_by(translation.size, position => {
    if numbers[position] is some(number) { return [number] }

    clues = translation[position].sort.clues
    var level = 0
    while level < 2
        and not surplus_at[level + 1].any(other => other.sort.clues[level] == clues[level]) {
      level += 1
    }

    free.filter(argument => original[argument - 1].clues[level] == clues[level])
  })
}

fn expect_as_modeled(original: [Sort], translation: [Written]) {
  source = original.map(sort => "%{sort.spelling}").join(" ")
  written = translation
    .map(found => {
      if found.number is some(number) {
        "%{number}${found.sort.spelling}"
      } else {
        "%{found.sort.spelling}"
      }
    })
    .join(" ")

  expect (source, written, candidates(source, written))
    == (source, written, model_candidates(original, translation))
}

// Returns every list of up to three of the choices.
fn short_lists<T: Copy>(choices: [T]) -> List<List<T>> {
  var lists: List<List<T>> = [[]]
  for a in choices {
    lists.push([a])
    for b in choices {
      lists.push([a, b])
      for c in choices { lists.push([a, b, c]) }
    }
  }

  lists
}

test "every short pair without numbers has the model's candidates" {
  for original in short_lists(Sort.all) {
    for translation in short_lists(Sort.all.map(sort => Written { sort, number: none })) {
      expect_as_modeled(original, translation)
    }
  }
}

// One of the original's placeholders, and what the translator did with it.
type Edit = kept | numbered | dropped | doubled | respelled(Sort) | misnumbered(Number)
type Number = Int where 1 <= it <= 7
data Piece { sort: Sort, rank: u8, change: Edit }
type Pieces = List<Piece> where it.size <= 6

test "a longer pair, with some numbers, has the model's candidates" (pieces: Pieces) {
  order = List.filled_by(pieces.size, index => index).sorted_by(index => pieces[index].rank)
  var translation = List<Written>()
  for index in order {
    bare = Written { sort: pieces[index].sort, number: none }
    numbered = Written { ..bare, number: index + 1 }
    match pieces[index].change {
      :kept => translation.push(bare)
      :numbered => translation.push(numbered)
      :dropped => {}
      :doubled => translation.extend([numbered, numbered])
      :respelled(sort) => translation.push(Written { ..bare, sort })
      :misnumbered(number) => translation.push(Written { ..bare, number })
    }
  }

  expect_as_modeled(pieces.map(piece => piece.sort), translation)
}

// One of the original's uses of an argument, and what the translator did with it.
data Mention { argument: Int, letter: Str, change: Edit }

test "if she keeps the spellings, what she meant is a candidate, whatever the original repeats" {
  var choices = List<Mention>()
  for argument in 1..=2 {
    for letter in ["u", "x"] {
      for change in [Edit.kept, :numbered, :dropped] {
        choices.push(Mention { argument, letter, change })
      }
    }
  }

  last = each(choices)
  for first_uses in short_lists(choices) {
    uses = first_uses + [last]
    written = uses.filter(use => use.change != :dropped)
    source = uses.map(use => "%{use.argument}${use.letter}").join(" ")
    translation = written
      .map(use => if use.change == :kept {
        "%{use.letter}"
      } else {
        "%{use.argument}${use.letter}"
      })
      .join(" ")

    found = candidates(source, translation) else panic("she added no placeholder")
    for position, use in written {
      expect (source, translation, found[position].has(use.argument)) == (source, translation, true)
    }
  }
}
