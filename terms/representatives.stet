// The terms that say which members an entry shows. The code that chooses them is in
// representatives.stet.
//
// `limit` is `fold`'s `max_representatives` here. It keeps that name, since callers' proofs may
// pass it by label.
part of digests

pub spec fn is_represented(entry: Entry, events: [Event], limit: Int) -> Bool {
  opaque
  entry.representatives.size <= limit
    and entry.representatives.all_distinct(event => event.id)
    and entry.representatives[0].id == entry.members[0]
    and every shown in entry.representatives {
      entry.members.has(shown.id) and any event in events { identical(event, shown) }
    }
}

pub spec fn shows_newest(entry: Entry, events: [Event], limit: Int) -> Bool {
  opaque
  counted: Str? = entry.tally?.name
  are_newest_unlike(entry.representatives, counted) and every event in events {
    if entry.members.has(event.id) {
      is_accounted_for(event, entry.representatives, counted, limit)
    }
  }
}

// Whether two events have one value of the counted trait, or if there's none, the same traits.
pub spec fn are_alike(a: Event, b: Event, counted: Str?) -> Bool {
  if counted is some(name) {
    a.traits.get(name) == b.traits.get(name)
  } else {
    a.traits == b.traits
  }
}

// Whether these events are newest first, and no two are alike.
pub spec fn are_newest_unlike(shown: [Event], counted: Str?) -> Bool {
  every later, older in shown {
    every earlier in 0..later {
      is_older(older, shown[earlier]) and not are_alike(older, shown[earlier], counted)
    }
  }
}

// Whether a member is shown, or a newer one like it is, or newer ones have used up the room.
pub spec fn is_accounted_for(member: Event, shown: [Event], counted: Str?, limit: Int) -> Bool {
  (any event in shown {
    are_alike(event, member, counted) and not is_older(event, member)
  }) or (shown.size == limit and every event in shown { is_older(member, event) })
}
