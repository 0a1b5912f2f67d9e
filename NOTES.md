# Notes

## Open questions
- **Should a seen single entry be raised again when its event is marked urgent?** It isn't. It comes back seen, with its old copy of the event, so nothing in the digest says that it's urgent and the reader can miss an alarm. The caller has to leave that entry out of `seen`. SPEC.md only fixes a seen entry's members, so it could instead come back unseen and urgent, or be refused as a group is.
- **What if an event in a seen group is later marked urgent?** It can't both stand alone and stay in its entry, and SPEC.md asks for both. The call is refused, and the refusal names the event, so that the caller chooses which rule gives way. Until then there's no digest at all, even of other urgent events. The alternative is to release the event from its group.
- **Should seen entries be compared with the events?** Only their members' ids are. So a new event that reuses such an id never shows, and nothing says so. Refusing an event that differs would catch some of those, but would also refuse one that was merely corrected.
- **Should seen entries that repeat or overlap be accepted?** The call is refused, as it would be for a reader who saw two versions of one group on two devices. An exact repeat could be dropped, but for an overlap one entry would have to lose a member.
- **Should "the others" count events, or different people and files?** It counts events, since SPEC.md speaks of members. So "Ann, Bo and 4 more" means four more edits, and not four more people.

## Rules that must always hold
1. No event is lost or told twice: each belongs to exactly one entry.
2. An urgent event is never swallowed: it stands alone.
3. An entry that I've seen never gains or loses members.
4. A group tells the truth: its members share its way's traits, fall within its span, and number at least its minimum.
5. The largest eligible group is taken first, and my order of preference settles a tie.
6. Every entry that I get back, seen or new, is represented only by its own members, each once. With the count of the others they add up to all of them.
7. No entry that the package made, in this version or an earlier one, is refused as damaged.

## Other rules
- Times that are equal are ordered by id, byte by byte, with the greater id counting as newer.
- A way whose minimum is 1 makes groups of one from the events that no larger group took.
- Two ways may have the same name, such as "3 in five minutes" and "10 in a day" for the same traits.
- A seen entry keeps its place in the order by its newest member, and keeps the representatives that it had, even if the events, the ways or the limit on representatives have changed since.
