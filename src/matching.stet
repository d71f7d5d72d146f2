// Works out which of the original's placeholders each translated one stands for. Their order is
// never a clue, since the order is just what a translator may have changed.
part proofs/matching

import ./formats { Amount, Argument, Binding, Placeholder }
import ./kinds { Kind }

// Placeholders of the translation that nothing tells apart, and what each could stand for.
pub data Match { positions: List<Size>, candidates: List<Binding> }

pub fn Match.is_certain(self) -> Bool { @candidates.size == 1 }

// One placeholder can stand for another only if they have the same shape.
fn shape(placeholder: Placeholder) -> (Kind, Bool, Bool) {
  (placeholder.value.kind, placeholder.width is :star(_), placeholder.precision is :star(_))
}

// Whether `found` has the shape of `source`, and each number that she wrote in it is the source's.
spec fn names(found: Placeholder, source: Placeholder) -> Bool {
  shape(found) == shape(source)
    and found.value.argument == source.value.argument
    and (if found.width is :star(read) and read.is_numbered {
      source.binding().width == read.argument
    })
    and if found.precision is :star(read) and read.is_numbered {
      source.binding().precision == read.argument
    }
}

// Whether her numbers in `found` name an original placeholder with this binding, and with no other.
spec fn names_only(original: [Placeholder], found: Placeholder, binding: Binding) -> Bool {
  (any source in original { names(found, source) })
    and every source in original { not names(found, source) or source.binding() == binding }
}

// Whether each placeholder that she numbered names just one binding of the original.
pub spec fn has_fitting_numbers(original: [Placeholder], translation: [Placeholder]) -> Bool {
  every found in translation {
    not found.value.is_numbered
      or any source in original { names_only(original, found, source.binding()) }
  }
}

// Whether she has settled this placeholder with a number that can be believed.
pub spec fn is_chosen(
  original: [Placeholder],
  translation: [Placeholder],
  found: Placeholder,
) -> Bool {
  found.value.is_numbered and has_fitting_numbers(original, translation)
}

// Whether she has given this source's arguments to a placeholder, by such a number.
spec fn is_taken(original: [Placeholder], translation: [Placeholder], source: Placeholder) -> Bool {
  any found in translation {
    is_chosen(original, translation, found) and names_only(original, found, source.binding())
  }
}

// Whether the two have the same flags, width, precision and conversion.
spec fn is_spelled_alike(a: Placeholder, b: Placeholder) -> Bool { a.spelling() == b.spelling() }

// Whether `found` has a letter or a spelling in common with `other`, which `source` lacks.
spec fn shows_difference(other: Placeholder, found: Placeholder, source: Placeholder) -> Bool {
  letter = found.conversion.letter
  (other.conversion.letter == letter and source.conversion.letter != letter)
    or (is_spelled_alike(other, found) and not is_spelled_alike(source, found))
}

// Whether a type, a star, a letter or a spelling could show that `found` isn't `source`. A letter
// or a spelling has to be one that the original gives to another placeholder of that shape.
spec fn is_told_apart(original: [Placeholder], found: Placeholder, source: Placeholder) -> Bool {
  shape(source) != shape(found) or any other in original {
    shape(other) == shape(found) and shows_difference(other, found, source)
  }
}

// Whether nothing rules this source out for `found`. Their positions don't come into it.
pub spec fn may_stand_for(
  original: [Placeholder],
  translation: [Placeholder],
  found: Placeholder,
  source: Placeholder,
) -> Bool {
  not is_taken(original, translation, source) and not is_told_apart(original, found, source)
}

// Whether she chose the arguments that `found` gets, or else nothing rules them out.
pub spec fn may_be_in_place(
  original: [Placeholder],
  translation: [Placeholder],
  found: Placeholder,
) -> Bool {
  is_chosen(original, translation, found) or any source in original {
    source.binding() == found.binding() and may_stand_for(original, translation, found, source)
  }
}

// Whether the translation has a placeholder that she hasn't settled, and that may stand for either
// of two arguments.
pub spec fn has_open_choice(original: [Placeholder], translation: [Placeholder]) -> Bool {
  any found in translation {
    not is_chosen(original, translation, found) and any a in original {
      any b in original {
        a.binding() != b.binding()
          and may_stand_for(original, translation, found, a)
          and may_stand_for(original, translation, found, b)
      }
    }
  }
}

// Whether each of its placeholders has just the candidate that she chose. If she chose none, it has
// every candidate that nothing rules out, and none of another shape.
pub spec fn Match.is_fair(self, original: [Placeholder], translation: [Placeholder]) -> Bool {
  @positions.size > 0 and @candidates.size > 0 and every position in @positions {
    translation.get(position) is some(found)
      and if is_chosen(original, translation, found) {
        @candidates.size == 1 and names_only(original, found, @candidates[0])
      } else {
        (every source in original {
          @candidates.has(source.binding())
            or not may_stand_for(original, translation, found, source)
        })
          and every binding in @candidates {
            any source in original {
              source.binding() == binding and shape(source) == shape(found)
            }
          }
      }
  }
}

spec fn shaped_like(like: Placeholder, placeholders: [Placeholder]) -> [Placeholder] {
  placeholders.filter(each => shape(each) == shape(like))
}

// Whether she has settled every placeholder, or else has no numbers and no placeholder to spare.
pub spec fn has_room(original: [Placeholder], translation: [Placeholder]) -> Bool {
  (every found in translation { is_chosen(original, translation, found) })
    or every found in translation {
      not found.value.is_numbered
        and shaped_like(found, translation).size <= shaped_like(found, original).size
    }
}

data Slot { position: Size, placeholder: Placeholder }
data Group { slots: List<Slot>, sources: List<Placeholder> }

// Divides the group by a clue. Returns none if the translation has more of some sort than the
// original, because she has then respelled a placeholder, and the clue would mislead.
fn Group.split<K: Key + Copy>(self, clue: fn(Placeholder) -> K) -> List<Group>? {
  claim (result is none) == any slot in @slots {
    @slots.count(other => clue(other.placeholder) == clue(slot.placeholder))
      > @sources.count(source => clue(source) == clue(slot.placeholder))
  }

  claim if result is some(parts) {
    every slot in @slots {
      any part in parts { part.slots.has(slot) }
    }
  }

  claim if result is some(parts) {
    every part in parts {
      part.slots.size > 0 and part.sources.size > 0 and every slot in part.slots {
        @slots.has(slot)
          and part.sources == @sources.filter(source => clue(source) == clue(slot.placeholder))
      }
    }
  }

  sources_by_clue = @sources.group_by(source => clue(source))
  slots_by_clue = @slots.group_by(slot => clue(slot.placeholder))
  var parts = List<Group>()
  for key, slots in slots_by_clue {
    invariant every slot in @slots {
      _rest.has(clue(slot.placeholder)) or any part in parts { part.slots.has(slot) }
    }

    invariant every slot in @slots {
      _rest.has(clue(slot.placeholder))
        or @slots.count(other => clue(other.placeholder) == clue(slot.placeholder))
          <= @sources.count(source => clue(source) == clue(slot.placeholder))
    }

    prove slots == @slots.filter(slot => clue(slot.placeholder) == key)
    prove @slots.has(slots[0]) and clue(slots[0].placeholder) == key
    prove slots.size == @slots.count(other => clue(other.placeholder) == clue(slots[0].placeholder))
    prove (sources_by_clue.get(key)?.size else 0)
      == @sources.count(source => clue(source) == clue(slots[0].placeholder))
    sources = try sources_by_clue.get(key)
    if slots.size > sources.size { return none }
    parts.push(Group { slots, sources })
  }

  parts
}

fn refine<K: Key + Copy>(groups: [Group], clue: fn(Placeholder) -> K) -> List<Group> {
  claim every group in groups {
    every slot in group.slots {
      any part in result { part.slots.has(slot) }
    }
  }

  claim every part in result {
    groups.has(part) or any group in groups {
      part.slots.size > 0 and part.sources.size > 0 and every slot in part.slots {
        group.slots.has(slot)
          and part.sources == group.sources.filter(source => clue(source) == clue(slot.placeholder))
      }
    }
  }

  groups.flat_map(group => group.split(clue) else [group])
}

fn Group.to_match(self) -> Match {
  claim result.lists(self)

  Match {
    positions: @slots.map(slot => slot.position),
    candidates: Set.of(@sources.map(source => source.binding())).keys(),
  }
}

// Whether the star has no number, or else this one.
fn allows(amount: Amount, argument: Argument?) -> Bool {
  if amount is :star(read) and read.is_numbered { argument == read.argument } else { true }
}

// Returns the binding that her numbers name, if there's just one. `known` saves a search.
fn named_binding(
  original: [Placeholder],
  known: Set<(Binding, Kind)>,
  found: Placeholder,
) -> Binding? {
  proved require known.has((found.binding(), found.value.kind)) == any source in original {
    source.binding() == found.binding() and source.value.kind == found.value.kind
  }

  claim if result is some(binding) {
    names_only(original, found, binding)
  } else {
    every source in original { not names_only(original, found, source.binding()) }
  }

  if not found.has_bare_star() {
    return if known.has((found.binding(), found.value.kind)) { found.binding() } else { none }
  }

  named = original.filter(source => {
    source.value.argument == found.value.argument
      and shape(source) == shape(found)
      and allows(found.width, source.binding().width)
      and allows(found.precision, source.binding().precision)
  })

  binding = (try named.first()).binding()
  if named.all(source => source.binding() == binding) { binding } else { none }
}

// Returns the binding that she chose for each placeholder, where she chose one. If one of her
// numbers is wrong, the others may fit only by chance, so none is believed.
fn chosen_bindings(original: [Placeholder], translation: [Placeholder]) -> List<Binding?> {
  claim result.size == translation.size
  claim every position, found in translation {
    (result[position] is not none) == is_chosen(original, translation, found)
      and if result[position] is some(binding) { names_only(original, found, binding) }
  }

  known = Set.of(original.map(source => (source.binding(), source.value.kind)))
  var bindings = List<Binding?>()
  for position, found in translation {
    invariant bindings.size == position
    invariant every index in 0..position {
      (bindings[index] is not none) == translation[index].value.is_numbered
        and if bindings[index] is some(binding) {
          names_only(original, translation[index], binding)
        }
    }

    if found.value.is_numbered {
      binding = named_binding(original, known, found) else return translation.map(_ => none)
      bindings.push(binding)
    } else {
      bindings.push(none)
    }
  }

  bindings
}

// Divides the group by each clue in turn. Returns none if it's short of sources of some shape.
fn Group.divide(self) -> List<Group>? {
  claim (result is none) == @has_surplus()
  claim if result is some(parts) {
    every slot in @slots {
      any part in parts { part.slots.has(slot) }
    }
  }

  claim if result is some(parts) {
    every part in parts { part.is_part_of(self) }
  }

  by_shape = try @split(shape)
  prove every part in by_shape { part.is_part_of(self) }

  by_letter = refine(by_shape, placeholder => placeholder.conversion.letter)
  prove every part in by_letter { part.is_part_of(self) } by {
    prove every group in by_shape {
      if part.slots.size > 0 and part.sources.size > 0 and every slot in part.slots {
        group.slots.has(slot)
          and part.sources == group.sources.filter(
            source => source.conversion.letter == slot.placeholder.conversion.letter
          )
      } {
        part.is_part_of(self)
      }
    } by {
      narrows(self, group, part)
    }
  }

  by_spelling = refine(by_letter, placeholder => placeholder.spelling())
  prove every part in by_spelling { part.is_part_of(self) } by {
    prove every group in by_letter {
      if part.slots.size > 0 and part.sources.size > 0 and every slot in part.slots {
        group.slots.has(slot)
          and part.sources
            == group.sources.filter(source => source.spelling() == slot.placeholder.spelling())
      } {
        part.is_part_of(self)
      }
    } by {
      narrows(self, group, part)
    }
  }

  by_spelling
}

// A placeholder that she has numbered.
data Use { binding: Binding, spelling: Text }

// Returns the sources that her numbered placeholders may have left over. If she has numbered only
// some uses of an argument that the original repeats, only their spelling shows which.
fn unused_sources(original: [Placeholder], uses: [Use]) -> List<Placeholder> {
  claim every source in result { original.has(source) }
  claim if uses.is_empty() { result == original }

  // A source is only passed over for a number that she wrote.
  claim every source in original {
    result.has(source) or any use in uses { use.binding == source.binding() }
  }

  if uses.is_empty() { return original }

  sources_by_binding = original.group_by(source => source.binding())
  var times_numbered = Map<Binding, Int>(), unmatched = Map<Use, Int>()
  for use in uses {
    invariant every binding, _ in times_numbered {
      any done in uses { done.binding == binding }
    }

    invariant every key, _ in unmatched { uses.has(key) }

    times_numbered.increment(use.binding)
    unmatched.increment(use)
  }

  var unused = List<Placeholder>()
  for source in original {
    invariant every key, _ in unmatched { uses.has(key) }

    binding = source.binding()
    if times_numbered.get(binding) is some(times) and times >= sources_by_binding[binding].size {
      continue
    }

    if edit unmatched.get(Use { binding, spelling: source.spelling() }) is some(left) and left > 0 {
      left -= 1
    } else {
      unused.push(source)
    }
  }

  unused
}

// Returns a match for each placeholder that her own number settles, and a group of all that's left.
fn match_by_number(original: [Placeholder], translation: [Placeholder]) -> (List<Match>, Group) {
  claim every position, found in translation {
    if is_chosen(original, translation, found) {
      any matched in result.0 { matched.positions.has(position) }
    } else {
      any slot in result.1.slots { slot.position == position }
    }
  }

  claim every matched in result.0 {
    matched.positions.size == 1
      and matched.positions[0] < translation.size
      and is_chosen(original, translation, translation[matched.positions[0]])
      and matched.candidates.size == 1
      and names_only(original, translation[matched.positions[0]], matched.candidates[0])
  }

  claim result.1.is_left_over(original, translation)
  claim if every found in translation { not found.value.is_numbered } {
    result.1.sources == original and result.1.slots.map(slot => slot.placeholder) == translation
  }

  bindings = chosen_bindings(original, translation)
  var matches = List<Match>(), uses = List<Use>(), slots = List<Slot>()
  for position, placeholder in translation {
    invariant every use in uses {
      any found in translation {
        is_chosen(original, translation, found) and names_only(original, found, use.binding)
      }
    }

    invariant if every found in translation { not found.value.is_numbered } {
      uses.is_empty() and slots.map(slot => slot.placeholder) == translation[..position]
    }

    if bindings[position] is some(binding) {
      matches.push(Match { positions: [position], candidates: [binding] })
      uses.push(Use { binding, spelling: placeholder.spelling() })
    } else {
      slots.push(Slot { position, placeholder })
    }
  }

  (matches, Group { slots, sources: unused_sources(original, uses) })
}

// Returns matches that cover each translated placeholder once, or none if the original doesn't
// have enough placeholders of some shape.
pub fn find_matches(original: [Placeholder], translation: [Placeholder]) -> List<Match>? {
  claim if has_room(original, translation) { result is not none }

  // Every placeholder has a match.
  claim if result is some(matches) {
    every position in 0..translation.size {
      any matched in matches { matched.positions.has(position) }
    }
  }

  claim if result is some(matches) {
    every matched in matches { matched.is_fair(original, translation) }
  }

  // The harm, apart from what makes a match fair: it never makes a choice that's hers.
  claim if result is some(matches) and has_open_choice(original, translation) {
    any matched in matches { matched.candidates.size > 1 }
  }

  (chosen, rest) = match_by_number(original, translation)
  prove every matched in chosen { matched.is_fair(original, translation) }
  proof room_is_enough(original, translation, rest)

  parts = try rest.divide()
  others = parts.map(group => group.to_match())
  prove every index, matched in others { matched.is_fair(original, translation) } by {
    fair_part(original, translation, rest, parts[index], matched)
  }

  prove every index, part in parts {
    every slot in part.slots { others[index].positions.has(slot.position) }
  }

  prove every slot in rest.slots {
    any matched in others { matched.positions.has(slot.position) }
  }

  matches = chosen + others
  prove every matched in matches { matched.is_fair(original, translation) }

  proof stays_open(original, translation, matches)
  matches
}

// Whether the two have one type, and the same flags, width, precision and conversion.
spec fn are_twins(a: Placeholder, b: Placeholder) -> Bool {
  a.value.kind == b.value.kind
    and a.conversion == b.conversion
    and a.flags == b.flags
    and a.width == b.width
    and a.precision == b.precision
}

// The harm, without the rules for clues: if the original has twins, such as two bare %s, and she
// writes no numbers, then a placeholder that's written as they are is an open choice.
pub proof fn twins_are_a_choice(
  original: [Placeholder],
  translation: [Placeholder],
  a: Placeholder,
  b: Placeholder,
  found: Placeholder,
) {
  require original.has(a), original.has(b), a.value.argument != b.value.argument, are_twins(a, b)
  require every each in translation { not each.value.is_numbered }
  require translation.has(found), are_twins(a, found)

  claim has_open_choice(original, translation)
}
