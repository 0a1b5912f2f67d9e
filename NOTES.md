# Notes

## Open questions
None.

## Rules that must always hold
1. No event is lost or told twice: each belongs to exactly one entry.
2. An urgent event is never swallowed: it stands alone.
3. An entry that I've seen never gains or loses members.
4. A group tells the truth: its members share its way's traits, fall within its span, and number at least its minimum.
5. The largest eligible group is taken first, and my order of preference settles a tie.
6. Every entry that I get back, seen or new, is represented only by its own members, each once. With the count of the others they add up to all of them.
7. No entry that the package made, in this version or an earlier one, is refused as damaged.
8. An event that turns urgent after I saw it alone is shown to me again, until I've seen it urgent.
9. A new group's tally tells the truth: it lists each of its members' values once, with the right number, and nothing else.
10. No new group has fewer different values than its way asks for.
11. With a limit on new entries, rule 1 still holds, and every entry but the new rest is just as it would be without the limit.
12. Giving an event again, exactly as it is, never changes the answer.

## Other rules
- Times that are equal are ordered by id, byte by byte, with the greater id counting as newer.
- Of an event's exact copies, the first in the list is the one that counts. So its representative has its traits in that copy's order. And if a call has several problems, the one that's reported is the same as without the later copies.
- A way whose minimum is 1 makes groups of one from the events that no larger group took.
- Two ways may have the same name, such as "3 in five minutes" and "10 in a day" for the same traits.
- A way that shares its counted trait, and asks for more than one value of it, is accepted and makes no groups.
- A seen entry that isn't raised keeps its place in the order by its newest member, and keeps the representatives and the tally that it had, even if the events, the ways or the limit on representatives have changed since.
- Seen entries are checked before any is raised. So one that's damaged, or is given beside the entry that it was raised as, is refused even though its event is urgent.
- A seen entry of one member that has a tally and no group isn't refused for that, though the package never makes one.
- The rest is never made from just one entry. If urgent entries leave only one other, that stays as it is, since gathering it would save no line.
- A seen rest is held to the rules for a seen group, but for having no group. So the call is refused if one of its several members turns urgent.
- A seen entry of one member that's marked as the rest isn't refused for that, though the package never makes one. If it's raised, it loses the mark.
