# Notes

## Open questions
None.

## Rules that must always hold
1. No event is lost or told twice: each belongs to exactly one entry, with or without a limit on new entries. With one, every entry but the new rest is just as it would be without it.
2. An urgent event is never swallowed: it stands alone. If it turns urgent after I saw it alone, it's shown to me again, until I've seen it urgent.
3. An entry that I've seen never gains or loses members.
4. A new group tells the truth. Its members share its way's traits, fall within its span, and meet its minimums of events and of different values. Its tally lists each of their values once, with the right number, and nothing else.
5. The largest eligible group is taken first, and my order of preference settles a tie.
6. Every entry that I get back, seen or new, is represented only by its own members, each once. With the count of the others they add up to all of them.
7. No entry that the package made, in this version or an earlier one, is refused as damaged.
8. Giving an event again, exactly as it is, never changes the answer.

## Other rules
- Times that are equal are ordered by id, byte by byte, with the greater id counting as newer.
- Of an event's exact copies, the first in the list is the one that counts. So its representative has its traits in that copy's order.
- A way whose minimum is 1 makes groups of one from the events that no larger group took.
- Two ways may have the same name, such as "3 in five minutes" and "10 in a day" for the same traits.
- A way may count a trait that it also shares. Each of its groups then has one value, so if it asks for more, it makes no groups.
- Of several problems, a repeated event is reported first, then a damaged entry, a repeated seen member, and the first urgent event that's in a seen group. All that is checked before any entry is raised. So one that's damaged, or is given beside the entry that it was raised as, is refused even though its event is urgent.
- A seen entry of one member and no group may have a tally, or else be marked as the rest, though the package never makes either. It isn't refused for that, and if it's raised, it loses the tally or the mark.
