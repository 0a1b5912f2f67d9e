// Chooses the members that an entry shows.
import ./digests { Event, RepresentativeLimit, are_newest_unlike, is_accounted_for, is_older }
import ./tallies { counted_value }

part proofs/representatives

// Returns copies of the first few members that differ in some trait. If Ann edited a file three
// times and Bo did once, the caller can then write "Ann and Bo", and not "Ann, Ann and Ann". If
// a trait is counted, they have to differ in that one.
internal fn choose(
  events: [read Event],
  members: [Size],
  counted: Str?,
  limit: RepresentativeLimit,
) -> List<Event> {
  proved require events.all_distinct(event => event.id),
    every position in members { position < events.size }
  proved require every later, position in members {
    every earlier in 0..later { is_older(events[position], events[members[earlier]]) }
  }

  claim result.size <= limit and result.all_distinct(event => event.id)
  claim result.size <= members.size
  claim if members.size > 0 { result.size > 0 and identical(result[0], events[members[0]]) }
  claim every event in result {
    any position in members { identical(event, events[position]) }
  }

  claim are_newest_unlike(result)
  claim every position in members { is_accounted_for(events[position], result, limit) }

  var chosen = List<Event>(), shown = Set<List<(Str, Str)>>()
  for at, position in members {
    invariant chosen.size <= limit and are_newest_unlike(chosen)
    invariant every event in chosen {
      (any earlier in 0..at { identical(event, events[members[earlier]]) })
        and any key in shown { lists_traits(key, event) }
    }

    invariant every key in shown {
      any event in chosen { lists_traits(key, event) }
    }

    invariant every earlier in 0..at {
      any event in chosen {
        event.traits == events[members[earlier]].traits
          and not is_older(event, events[members[earlier]])
      }
    }

    if chosen.size == limit { break }
    traits = compared_traits(events[position], counted)
    prove every event in chosen {
      every key in shown {
        if lists_traits(key, event) { (key == traits) == (event.traits == events[position].traits) }
      }
    } by {
      equal_traits_list_alike(key, event, traits, events[position])
    }

    if shown.has(traits) { continue }
    prove every event in chosen {
      event.traits != events[position].traits and is_older(events[position], event)
    }

    shown.add(traits)
    chosen.push(events[position])
  }

  chosen
}

fn compared_traits(event: Event, counted: Str?) -> List<(Str, Str)> {
  name = counted else return sorted_traits(event)
  [(name, counted_value(event, name))]
}

fn sorted_traits(event: Event) -> List<(Str, Str)> {
  claim lists_traits(result, event)

  var traits = List<(Str, Str)>()
  for name, value in event.traits { traits.push((name, value)) }
  prove traits.all_distinct(pair => pair.0)
  traits.sort()
  traits
}
