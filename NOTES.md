# Notes

## Open questions about the spec
- Should a quoted name escape Unicode's other line separators (U+0085, U+2028 and U+2029)? A name is
  escaped as a text value is, and a text value has those as they are. So rule 16 takes a line to end
  at an ASCII line break, and a viewer that breaks at those too could show a change on two lines.

## Rules that must always hold
1. If I get a plan, it converts every valid old value, and what comes out is valid under the new
   schema.
2. My data arrives intact: each field and case goes where its name or alias says, a default only
   fills a field that the old schema lacks, and only the lossless widenings that I permitted happen.
3. Between identical schemas I always get a plan, and it changes nothing.
4. If I get an example, it really is valid under the old schema and unreadable under the new, and
   its path leads to the trouble.
5. A type with no finite values never causes a false alarm.
6. Checking always ends, even on recursive types.
7. A malformed schema is refused, and an ambiguous alias is never settled by a guess.
8. Marks only turn breaks into plans. If I get a plan with the marks taken off, then with them I get
   the same changes and the same converted values. That holds beside a catch-all too.
9. Wrapping loses nothing: my old value is inside, exactly once, read by the usual rules.
10. Every promise about plans, examples and ending covers schemas with marks too.
11. A case that the new variant answers to is never caught. Trouble in its payload still breaks.
12. No case is caught without being listed.
13. Schemas with no catch-all get the same answers as before there were catch-alls, except that
    merges are listed and names that aren't plain are quoted.
14. A catch-all never catches all of a variant's cases that have finite values, and never changes a
    plan that works without it.
15. If a plan lists no drop, catch or merge, two different old values never become the same new one.
    All NaNs count as one value.
16. Two types written at different spots in a schema never have the same place, and a change prints
    as one line.

## Other rules
- Primitives are compared by type and not by value: `int32` to `int8` breaks even for data that
  happens to be small. The example holds a value that the new type would lose, where there is one.
- Widenings don't chain. Permitting `int8` to `int16` and `int16` to `int32` doesn't permit `int8` to
  `int32`.
- Only the new schema's aliases and defaults count. A default never stands in for an old field of
  the wrong type, or for one that's missing from a value.
- An alias can't be a sibling's name, so two fields can't swap names in one revision. An alias that
  is repeated, or is the member's own name, is ignored.
- A definition that the root doesn't use still has to be well formed, but isn't compared.
- If several things would break, the example shows one that's nearest the root. Wraps don't count
  toward that distance.
- If a field beside a marked one has no default, and the value couldn't be read inside the marked
  one either, the reason is the missing default.
- An old type with no finite values isn't wrapped, so no wrap is listed for it (rule 8).
- A wrap's new place is the wrapper's, and not that of the type inside it. It's listed before the
  defaults beside it.
- An old schema's marks wrap nothing and its catch-alls catch nothing, but they have to be well
  formed too.
- A catch-all may have aliases, and may be the marked case. An old case that it answers to is read
  as the empty record by the usual rules, so that's listed as a rename or as drops, and not a catch.
- An old case with no finite values is never listed as caught. If an alias answers to it, it's still
  listed as renamed, with or without a catch-all (rule 13).
- An old case is listed as caught once for each new variant that catches it. A variant's catches and
  renames come in the order of the old cases.
- A variant's merges follow its renames and catches, in the order of their first old cases. An old
  case with no finite values is no part of a merge, and doesn't count toward that order.
- A converted record has its fields in the new schema's order, unless the plan is an identity. So
  does one that wraps a value. A default keeps the order that it was written in.
