part of counting

// Twins can be counted as one option, with as many ways to take it as there are twins.

spec fn are_twins(term: Term, sections: [SectionId], twins: [SectionId]) -> Bool {
  twins.size > 0 and every twin in twins {
    sections.has(twin) and are_rivals(term, twins[0], twin) and every other in sections {
      can_join(term, twin, other) == can_join(term, twins[0], other)
    }
  }
}

spec fn is_slot(term: Term, sections: [SectionId], slot: [Twins]) -> Bool {
  slot.size > 0 and slot[0].size > 0 and every twins in slot {
    are_twins(term, sections, twins) and are_rivals(term, slot[0][0], twins[0])
  }
}

spec fn is_for(term: Term, slot: [Twins], section: SectionId) -> Bool {
  slot.size > 0 and slot[0].size > 0 and are_rivals(term, slot[0][0], section)
}

// Each slot that the sections could fill is there just once.
spec fn are_slots(term: Term, sections: [SectionId], slots: [SlotTwins]) -> Bool {
  (every slot in slots { is_slot(term, sections, slot) })
    and (every section in sections {
      any slot in slots { is_for(term, slot, section) }
    })
    and every i, a in slots {
      every j, b in slots { i == j or not is_for(term, a, b[0][0]) }
    }
}

spec fn firsts(slots: [SlotTwins]) -> [SectionId] {
  slots.filter_map(slot => slot.first()?.first())
}

proof fn has_samples(term: Term, sections: [SectionId], slots: [SlotTwins]) {
  require are_slots(term, sections, slots)
  claim firsts(slots).size == slots.size, are_samples(term, sections, firsts(slots))
}

spec fn option_of(options: [Twins], section: SectionId) -> Int {
  options.find_where(twins => twins.has(section)) else -1
}

spec fn are_sizes(options: [Twins], sections: [SectionId], sizes: [u32]) -> Bool {
  every option, size in sizes {
    size == sections.count(section => option_of(options, section) == option)
  }
}

// Each section has an option, and two sections fit just when their options do.
spec fn fit_alike(term: Term, offered: [SectionId], options: [Twins], fits: [BitSet]) -> Bool {
  every a in offered {
    0 <= option_of(options, a) < fits.size and every b in offered {
      fits[option_of(options, a)].has(option_of(options, b)) == can_join(term, a, b)
    }
  }
}

spec fn Counter.mirrors(self, term: Term, offered: [SectionId]) -> Bool {
  @options.size == @sizes.size
    and fit_alike(term, offered, @options, @fits)
    and are_sizes(@options, offered, @sizes)
    and are_within(@sizes, @slot_bits)
}

proof fn twins_fit_alike(
  term: Term,
  offered: [SectionId],
  these: [SectionId],
  those: [SectionId],
  a: SectionId,
  b: SectionId,
) {
  require are_twins(term, offered, these),
    are_twins(term, offered, those),
    these.has(a),
    those.has(b)
  claim can_join(term, these[0], those[0]) == can_join(term, a, b)

  rules.compatible_both_ways(term, these[0], b)
}

proof fn is_set_up(
  term: Term,
  offered: [SectionId],
  slots: [SlotTwins],
  options: [Twins],
  sizes: [u32],
  fits: [BitSet],
  slot_bits: [BitSet],
) {
  require are_slots(term, offered, slots),
    sizes.size == options.size,
    fits.size == options.size,
    slot_bits.size == slots.size
  require every twins in options {
    any slot in slots { slot.has(twins) }
  }

  require every section in offered { option_of(options, section) >= 0 }
  require every at, twins in options {
    twins.size > 0 and every other: Int {
      fits[at].has(other)
        == (0 <= other < options.size
          and options[other].size > 0
          and can_join(term, twins[0], options[other][0]))
    }
  }

  require every at, slot in slots {
    every option: Int {
      slot_bits[at].has(option)
        == (0 <= option < options.size and is_for(term, slot, options[option][0]))
    }
  }

  claim is_mutual(fits),
    are_exclusive(fits, slot_bits),
    are_within(sizes, slot_bits),
    fit_alike(term, offered, options, fits)

  prove every a in 0..options.size {
    every b in 0..options.size { fits[a].has(b) == fits[b].has(a) }
  } by {
    rules.compatible_both_ways(term, options[a][0], options[b][0])
  }

  prove every a in offered {
    every b in offered {
      fits[option_of(options, a)].has(option_of(options, b)) == can_join(term, a, b)
    }
  } by {
    twins_fit_alike(
      term,
      offered,
      options[option_of(options, a)],
      options[option_of(options, b)],
      a,
      b,
    )
  }
}

proof fn sizes_of_fitting(
  term: Term,
  offered: [SectionId],
  counter: Counter,
  section: SectionId,
  others: [SectionId],
  sizes: [u32],
) {
  spec fits = counter.fits[option_of(counter.options, section)]

  require fit_alike(term, offered, counter.options, counter.fits), offered.has(section)
  require every other in others { offered.has(other) }, are_sizes(counter.options, others, sizes)

  claim are_sizes(counter.options, fitting(term, section, others), only(sizes, fits))

  prove every option in 0..sizes.size {
    fitting(term, section, others).count(other => option_of(counter.options, other) == option)
      == if fits.has(option) {
        others.count(other => option_of(counter.options, other) == option)
      } else {
        0
      }
  }
}

proof fn sets_are_ways(
  term: Term,
  offered: [SectionId],
  counter: Counter,
  sections: [SectionId],
  sizes: [u32],
  needed: Int,
) {
  require is_mutual(counter.fits),
    fit_alike(term, offered, counter.options, counter.fits),
    sizes.size == counter.fits.size
  require every section in sections { offered.has(section) },
    are_sizes(counter.options, sections, sizes)
  claim sets_of(term, sections, needed) == ways(counter.fits, sizes, needed)
  decreases sections.size

  fits = counter.fits
  if sections.size == 0 {
    if needed > 0 { too_few_slots(fits, sizes, needed, []) }
    return
  }

  (last, rest) = (sections[sections.size - 1], sections[..sections.size - 1])
  option = option_of(counter.options, last)
  fewer = sizes.with_item_at(option, sizes[option] - 1)
  sizes_of_fitting(term, offered, counter, last, rest, fewer)
  sets_are_ways(term, offered, counter, rest, fewer, needed)
  sets_are_ways(
    term,
    offered,
    counter,
    fitting(term, last, rest),
    only(fewer, fits[option]),
    needed - 1,
  )
  split_on(fits, fewer, needed, option)
  same_ways(fits, only(sizes, fits[option]), only(fewer, fits[option]), needed - 1)
}

proof fn uses_are_sets(
  term: Term,
  offered: [SectionId],
  counter: Counter,
  section: SectionId,
  used: Int,
  needed: Int,
) {
  spec option = option_of(counter.options, section)

  require counter.is_sound(), counter.mirrors(term, offered), offered.has(section)
  require used * counter.sizes[option]
    == ways(counter.fits, counter.sizes, needed)
      - ways(counter.fits, counter.sizes.with_item_at(option, 0), needed)

  claim used == sets_of(term, fitting(term, section, offered), needed - 1)

  prove counter.sizes[option] > 0
  split_on(counter.fits, counter.sizes, needed, option)
  sets_are_ways(
    term,
    offered,
    counter,
    fitting(term, section, offered),
    only(counter.sizes, counter.fits[option]),
    needed - 1,
  )
}
