// Works out which of the original's placeholders each translated one stands for. Their order is
// never a clue, since the order is just what a translator may have changed.
import ./formats { Binding, Placeholder }
import ./kinds { Kind }

// Placeholders of the translation that nothing tells apart, and what each could stand for.
pub data Match { positions: List<Size>, candidates: List<Binding> }

pub fn Match.is_certain(self) -> Bool { @candidates.size == 1 }

// One placeholder can stand for another only if they have the same shape.
fn shape(placeholder: Placeholder) -> (Kind, Bool, Bool) {
  (placeholder.value.kind, placeholder.width is :star(_), placeholder.precision is :star(_))
}

data Slot { position: Size, placeholder: Placeholder }
data Group { slots: List<Slot>, sources: List<Placeholder> }

// Divides the group by a clue. Returns none if the translation has more of some sort than the
// original, because she has then respelled a placeholder, and the clue would mislead.
fn Group.split<K: Key + Copy>(self, clue: fn(Placeholder) -> K) -> List<Group>? {
  sources_by_clue = @sources.group_by(source => clue(source))
  var parts = List<Group>()
  for key, slots in @slots.group_by(slot => clue(slot.placeholder)) {
    sources = try sources_by_clue.get(key)
    if slots.size > sources.size { return none }
    parts.push(Group { slots, sources })
  }

  parts
}

fn refine<K: Key + Copy>(groups: [Group], clue: fn(Placeholder) -> K) -> List<Group> {
  groups.flat_map(group => group.split(clue) else [group])
}

fn Group.to_match(self) -> Match {
  Match {
    positions: @slots.map(slot => slot.position),
    candidates: Set.of(@sources.map(source => source.binding())).keys(),
  }
}

// If one of her numbers is wrong, the others may fit only by chance, so none is believed.
fn numbers_fit(original: [Placeholder], translation: [Placeholder]) -> Bool {
  known = Set.of(original.map(source => (source.binding(), source.value.kind)))
  translation.all(found => {
    not found.value.is_numbered or known.has((found.binding(), found.value.kind))
  })
}

// Returns matches that cover each translated placeholder once, or none if the original doesn't
// have enough placeholders of some shape.
pub fn find_matches(original: [Placeholder], translation: [Placeholder]) -> List<Match>? {
  believes_numbers = numbers_fit(original, translation)
  var matches = List<Match>(), taken = Map<Binding, Int>()
  var rest = Group { slots: [], sources: [] }
  for position, placeholder in translation {
    if believes_numbers and placeholder.value.is_numbered {
      matches.push(Match { positions: [position], candidates: [placeholder.binding()] })
      taken.increment(placeholder.binding())
    } else {
      rest.slots.push(Slot { position, placeholder })
    }
  }

  for source in original {
    edit times_taken = taken.get_or_insert(source.binding(), 0)
    if times_taken > 0 { times_taken -= 1 } else { rest.sources.push(source) }
  }

  by_shape = try rest.split(shape)
  by_letter = refine(by_shape, placeholder => placeholder.conversion.letter)
  by_spelling = refine(by_letter, placeholder => placeholder.spelling())
  matches + by_spelling.map(group => group.to_match())
}
