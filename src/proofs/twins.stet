part of counting

// Twins can be counted as one option, with as many ways to take it as there are twins.

spec fn are_twins(term: Term, sections: [SectionId], twins: [SectionId]) -> Bool {
  twins.size > 0 and every twin in twins {
    sections.has(twin) and are_rivals(term, twins[0], twin) and every other in sections {
      can_join(term, twin, other) == can_join(term, twins[0], other)
    }
  }
}

spec fn is_group(term: Term, sections: [SectionId], group: [Twins]) -> Bool {
  group.size > 0 and group[0].size > 0 and every twins in group {
    are_twins(term, sections, twins) and are_rivals(term, group[0][0], twins[0])
  }
}

spec fn is_for(term: Term, group: [Twins], section: SectionId) -> Bool {
  group.size > 0 and group[0].size > 0 and are_rivals(term, group[0][0], section)
}

// There's just one group for each course and kind among the sections.
spec fn are_groups(term: Term, sections: [SectionId], groups: [Group]) -> Bool {
  (every group in groups { is_group(term, sections, group) })
    and (every section in sections {
      any group in groups { is_for(term, group, section) }
    })
    and every i, a in groups {
      every j, b in groups { i == j or not is_for(term, a, b[0][0]) }
    }
}

spec fn firsts(groups: [Group]) -> [SectionId] {
  groups.filter_map(group => group.first()?.first())
}

proof fn has_places(term: Term, sections: [SectionId], groups: [Group]) {
  require are_groups(term, sections, groups)
  claim firsts(groups).size == groups.size, are_places(term, sections, firsts(groups))
}

spec fn option_of(options: [Twins], section: SectionId) -> Int {
  options.find_where(twins => twins.has(section)) else -1
}

spec fn are_sizes(options: [Twins], sections: [SectionId], sizes: [u32]) -> Bool {
  every option, size in sizes {
    size == sections.count(section => option_of(options, section) == option)
  }
}

// Each section has an option, and two sections fit just when their options do.
spec fn fit_alike(term: Term, offered: [SectionId], options: [Twins], fits: [BitSet]) -> Bool {
  every a in offered {
    0 <= option_of(options, a) < fits.size and every b in offered {
      fits[option_of(options, a)].has(option_of(options, b)) == can_join(term, a, b)
    }
  }
}

spec fn Counter.mirrors(self, term: Term, offered: [SectionId]) -> Bool {
  @options.size == @sizes.size
    and fit_alike(term, offered, @options, @fits)
    and are_sizes(@options, offered, @sizes)
    and are_within(@sizes, @groups)
}

proof fn twins_fit_alike(
  term: Term,
  offered: [SectionId],
  these: [SectionId],
  those: [SectionId],
  a: SectionId,
  b: SectionId,
) {
  require are_twins(term, offered, these),
    are_twins(term, offered, those),
    these.has(a),
    those.has(b)
  claim can_join(term, these[0], those[0]) == can_join(term, a, b)

  rules.compatible_both_ways(term, these[0], b)
}

proof fn is_set_up(
  term: Term,
  offered: [SectionId],
  groups: [Group],
  options: [Twins],
  sizes: [u32],
  fits: [BitSet],
  members: [BitSet],
) {
  require are_groups(term, offered, groups),
    sizes.size == options.size,
    fits.size == options.size,
    members.size == groups.size
  require every twins in options {
    any group in groups { group.has(twins) }
  }

  require every section in offered { option_of(options, section) >= 0 }
  require every at, twins in options {
    twins.size > 0 and every other: Int {
      fits[at].has(other)
        == (0 <= other < options.size
          and options[other].size > 0
          and can_join(term, twins[0], options[other][0]))
    }
  }

  require every at, group in groups {
    every option: Int {
      members[at].has(option)
        == (0 <= option < options.size and is_for(term, group, options[option][0]))
    }
  }

  claim is_mutual(fits),
    are_exclusive(fits, members),
    are_within(sizes, members),
    fit_alike(term, offered, options, fits)

  prove every a in 0..options.size {
    every b in 0..options.size { fits[a].has(b) == fits[b].has(a) }
  } by {
    rules.compatible_both_ways(term, options[a][0], options[b][0])
  }

  prove every a in offered {
    every b in offered {
      fits[option_of(options, a)].has(option_of(options, b)) == can_join(term, a, b)
    }
  } by {
    twins_fit_alike(
      term,
      offered,
      options[option_of(options, a)],
      options[option_of(options, b)],
      a,
      b,
    )
  }
}

proof fn sizes_of_fitting(
  term: Term,
  offered: [SectionId],
  counter: Counter,
  section: SectionId,
  others: [SectionId],
  sizes: [u32],
) {
  spec fits = counter.fits[option_of(counter.options, section)]

  require fit_alike(term, offered, counter.options, counter.fits), offered.has(section)
  require every other in others { offered.has(other) }, are_sizes(counter.options, others, sizes)

  claim are_sizes(counter.options, fitting(term, section, others), only(sizes, fits))

  prove every option in 0..sizes.size {
    fitting(term, section, others).count(other => option_of(counter.options, other) == option)
      == if fits.has(option) {
        others.count(other => option_of(counter.options, other) == option)
      } else {
        0
      }
  }
}

proof fn sets_are_ways(
  term: Term,
  offered: [SectionId],
  counter: Counter,
  sections: [SectionId],
  sizes: [u32],
  needed: Int,
) {
  require is_mutual(counter.fits),
    fit_alike(term, offered, counter.options, counter.fits),
    sizes.size == counter.fits.size
  require every section in sections { offered.has(section) },
    are_sizes(counter.options, sections, sizes)
  claim sets_of(term, sections, needed) == ways(counter.fits, sizes, needed)
  decreases sections.size

  fits = counter.fits
  if sections.size == 0 {
    if needed > 0 { too_few_groups(fits, sizes, needed, []) }
    return
  }

  (last, rest) = (sections[sections.size - 1], sections[..sections.size - 1])
  option = option_of(counter.options, last)
  prove sizes[option] > 0
  fewer = sizes.with_item_at(option, sizes[option] - 1)
  prove are_sizes(counter.options, rest, fewer)
  sizes_of_fitting(term, offered, counter, last, rest, fewer)
  sets_are_ways(term, offered, counter, rest, fewer, needed)
  sets_are_ways(
    term,
    offered,
    counter,
    fitting(term, last, rest),
    only(fewer, fits[option]),
    needed - 1,
  )
  split_on(fits, fewer, needed, option)
  same_ways(fits, only(sizes, fits[option]), only(fewer, fits[option]), needed - 1)
}

proof fn uses_are_sets(
  term: Term,
  offered: [SectionId],
  counter: Counter,
  section: SectionId,
  used: Int,
  needed: Int,
) {
  spec option = option_of(counter.options, section)

  require counter.is_sound(), counter.mirrors(term, offered), offered.has(section)
  require used * counter.sizes[option]
    == ways(counter.fits, counter.sizes, needed)
      - ways(counter.fits, counter.sizes.with_item_at(option, 0), needed)

  claim used == sets_of(term, fitting(term, section, offered), needed - 1)

  prove counter.sizes[option] > 0
  split_on(counter.fits, counter.sizes, needed, option)
  sets_are_ways(
    term,
    offered,
    counter,
    fitting(term, section, offered),
    only(counter.sizes, counter.fits[option]),
    needed - 1,
  )
}
