// Why two events' sorted traits are equal just if their traits are.
part of representatives

spec fn lists_traits(pairs: List<(Str, Str)>, event: Event) -> Bool {
  opaque
  pairs.strictly_sorted((a, b) => a.0 < b.0)
    and (every pair in pairs { event.traits.get(pair.0) == pair.1 })
    and every name, value in event.traits {
      any pair in pairs { pair.0 == name and pair.1 == value }
    }
}

proof fn equal_traits_list_alike(
  a_pairs: List<(Str, Str)>,
  a: Event,
  b_pairs: List<(Str, Str)>,
  b: Event,
) {
  require lists_traits(a_pairs, a), lists_traits(b_pairs, b)
  claim (a_pairs == b_pairs) == (a.traits == b.traits)

  if a.traits == b.traits {
    prove every pair in a_pairs { b_pairs.has(pair) }
    prove every pair in b_pairs { a_pairs.has(pair) }
    same_members_sorted(a_pairs, b_pairs, (x, y) => x.0 < y.0)
  }
}

spec fn lists_compared(pairs: List<(Str, Str)>, event: Event, counted: Str?) -> Bool {
  opaque
  name = counted else return lists_traits(pairs, event)
  pairs.size == 1 and pairs[0].0 == name and event.traits.get(name) == pairs[0].1
}

proof fn alike_events_list_alike(
  a_pairs: List<(Str, Str)>,
  a: Event,
  b_pairs: List<(Str, Str)>,
  b: Event,
  counted: Str?,
) {
  require lists_compared(a_pairs, a, counted), lists_compared(b_pairs, b, counted)
  claim (a_pairs == b_pairs) == are_alike(a, b, counted)

  if counted is none { equal_traits_list_alike(a_pairs, a, b_pairs, b) }
}
