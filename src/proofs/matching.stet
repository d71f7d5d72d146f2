// What each stage of matching keeps true, and the lemmas that carry it to the next.
part of matching

// Whether this has the positions of the group's slots, and the bindings of its sources.
spec fn Match.lists(self, group: Group) -> Bool {
  @positions == group.slots.map(slot => slot.position)
    and (every source in group.sources { @candidates.has(source.binding()) })
    and every binding in @candidates {
      any source in group.sources { source.binding() == binding }
    }
}

// Whether some shape has more slots than sources.
spec fn Group.has_surplus(self) -> Bool {
  any slot in @slots {
    @slots.count(other => shape(other.placeholder) == shape(slot.placeholder))
      > @sources.count(source => shape(source) == shape(slot.placeholder))
  }
}

// Whether this has some of the whole's slots, and only lost sources that are told apart from them.
spec fn Group.is_part_of(self, whole: Group) -> Bool {
  @slots.size > 0 and @sources.size > 0 and every slot in @slots {
    whole.slots.has(slot)
      and (every source in @sources {
        whole.sources.has(source) and shape(source) == shape(slot.placeholder)
      })
      and every source in whole.sources {
        @sources.has(source) or is_told_apart(whole.sources, slot.placeholder, source)
      }
  }
}

proof fn narrows(whole: Group, group: Group, part: Group) {
  require group.is_part_of(whole), part.slots.size > 0, part.sources.size > 0
  require every slot in part.slots { group.slots.has(slot) }
  require every source in part.sources { group.sources.has(source) }
  require every slot in part.slots {
    every source in group.sources {
      part.sources.has(source) or shows_difference(part.sources[0], slot.placeholder, source)
    }
  }

  claim part.is_part_of(whole)
}

// Whether this has only placeholders that she didn't settle, and every source that she didn't take.
spec fn Group.is_left_over(self, original: [Placeholder], translation: [Placeholder]) -> Bool {
  (every slot in @slots {
    translation.get(slot.position) == slot.placeholder
      and not is_chosen(original, translation, slot.placeholder)
  })
    and (every source in @sources { original.has(source) })
    and every source in original {
      @sources.has(source) or is_taken(original, translation, source)
    }
}

proof fn fair_part(
  original: [Placeholder],
  translation: [Placeholder],
  rest: Group,
  part: Group,
  matched: Match,
) {
  require rest.is_left_over(original, translation), part.is_part_of(rest), matched.lists(part)

  claim matched.is_fair(original, translation)
}

proof fn room_is_enough(original: [Placeholder], translation: [Placeholder], rest: Group) {
  require rest.is_left_over(original, translation)
  require if every found in translation { not found.value.is_numbered } {
    rest.sources == original and rest.slots.map(slot => slot.placeholder) == translation
  }

  claim if has_room(original, translation) { not rest.has_surplus() }

  if every found in translation { not found.value.is_numbered } {
    prove every slot in rest.slots {
      rest.slots.count(other => shape(other.placeholder) == shape(slot.placeholder))
        == shaped_like(slot.placeholder, translation).size
    }
  }
}

proof fn stays_open(original: [Placeholder], translation: [Placeholder], matches: [Match]) {
  require every matched in matches { matched.is_fair(original, translation) }
  require every position in 0..translation.size {
    any matched in matches { matched.positions.has(position) }
  }

  claim if has_open_choice(original, translation) {
    any matched in matches { matched.candidates.size > 1 }
  }
}

// Placeholders without numbers each take another argument. So if each has the arguments and the
// type of an original one, there are enough of those to go round.
pub proof fn enough_sources(original: [Placeholder], translation: [Placeholder]) {
  require formats.takes_in_turn(translation)
  require (every found in translation { found.value.is_numbered and not found.has_bare_star() })
    or every found in translation { not found.value.is_numbered }
  require every found in translation {
    any source in original {
      source.binding() == found.binding() and source.value.kind == found.value.kind
    }
  }

  claim has_room(original, translation)

  if every found in translation { not found.value.is_numbered } {
    prove every like in translation {
      shaped_like(like, translation).size <= shaped_like(like, original).size
    } by {
      pigeonhole(
        shaped_like(like, translation),
        found => found.value.argument,
        shaped_like(like, original).map(source => source.value.argument),
      )
    }
  }
}
