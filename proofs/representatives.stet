// Why two events' sorted traits are equal just if their traits are.
part of representatives

spec fn lists_traits(pairs: List<(Str, Str)>, event: Event) -> Bool {
  opaque
  pairs.strictly_sorted((a, b) => a.0 < b.0)
    and (every pair in pairs { event.traits.get(pair.0) == pair.1 })
    and every name, value in event.traits {
      any pair in pairs { pair.0 == name and pair.1 == value }
    }
}

proof fn equal_traits_list_alike(
  a_pairs: List<(Str, Str)>,
  a: Event,
  b_pairs: List<(Str, Str)>,
  b: Event,
) {
  require lists_traits(a_pairs, a), lists_traits(b_pairs, b)
  claim (a_pairs == b_pairs) == (a.traits == b.traits)

  if a.traits == b.traits {
    prove every pair in a_pairs { b_pairs.has(pair) }
    prove every pair in b_pairs { a_pairs.has(pair) }
    same_members_sorted(a_pairs, b_pairs, (x, y) => x.0 < y.0)
  }
}
