# Reviews

## 2027-01-06, at 8234715: no bug found

### What was tried
All of it ran in separate programs that added the package as a user would.
- 100,000 random revisions with recursion, aliases, marks, catch-alls, and empty and non-ASCII names,
  against a new model written in Python. The two agreed on the place and fault of each refusal, the
  whole list of changes with its places, converted values and their field order, the path to a flaw
  planted in a value, and the length of each example's path.
- Every pair of primitives, and widening NaN, infinity, -0, a subnormal and integers at their limits.
- Types, values and defaults nested a million deep, which were copied, converted, printed and
  refused. Each run took at most 8 s. So did 200,000 aliases, 200,000 fields made optional, and
  200,000 small conversions by one large plan.
- The README's three examples, and the demo.

### For the owner to decide
README.md or NOTES.md names each of these, so they aren't counted as bugs. Worst first:

1. **A catch-all beside a mark discards what the mark would keep.** With the old
   `card(text) | cheque(int32)` as P, the new `none | *some(P)` turns `cheque(12)` into
   `some(cheque(12))`. Add `?other`, and every old value becomes `other`, though the new schema has
   a place for each. The catches are listed, but `check` says compatible. This is NOTES.md's open
   question.
2. **The README's test for discarded data misses merged cases.** It says to look for `:drop_field`
   and `:catch_case`. From `debit(int32) | credit(int32)` to `entry(int32)` with both names as
   aliases, `debit(5)` and `credit(5)` both become `entry(5)`, and only two renames are listed. The
   same goes for cases that a catch-all has as aliases. Merging is allowed, but a policy that
   follows the README lets this loss through.
3. **`changes()` takes minutes on deep types that have no names.** From `int8` to 100,000
   `:wrapper_list`s written inside one another, it took 193 s and 9.6 GB (7 s and 400 MB at 20,000).
   A broker whose policy reads the changes of schemas that others send needs its own limit on depth.
4. **Validating an example can take exponential time.** With 27 records that each hold the next
   twice, `check` answers at once, and `validate(example.value)` takes 15 s. Each further record
   doubles that.
5. **A policy can't always tell two places apart.** Dropping `x` from the field `a.b`, and from `b`
   inside `a`, lists `$.a.b: drop field x` twice. Permitting one by its place permits both.

### What's called proved
README.md said too much of `plan.changes()`. In a scratch copy, `stet prove` still passed with
`Schema.place` returning the root's place for every type, and with `Plan.changes` leaving out every
drop: the claims use `place` themselves, and are on `changes_of` and not on the method that calls it.
No claim says that a plan has only the steps that the root leads to, either.

## 2027-01-06, at 982449c: no bug found

### What was tried
This looked where the review above didn't, again from separate programs that added the package.
- 100,000 random schemas, each revised up to four times in a row, with its values carried from one
  version to the next: 276,000 plans, 48,000 examples and 2.2 million conversions.
  - Each schema was also written another way, with its members and definitions shuffled, its names
    unrolled and its types given new names. That never changed the verdict, the set of actions, a
    converted value or the length of an example's path, and the two forms always got an identity.
  - A caller's own interpreter of `plan.steps` agreed with `convert`. A plan that listed no drop or
    catch lost no primitive, no change was listed twice, and `abbreviated` kept the start of the text.
- Other builds. On 2,000 of those schemas, development and JavaScript builds gave the same results
  as the native one, and all of test/large.stet passes in JavaScript. A user's `stet release` of the
  README's first example passes, and so do their `stet prove deps` and the package's own release.
- One plan shared by four cores, for a million small values and for one 200,000 deep. A value a
  million deep, returned from `tasks.isolated`. Memory stayed at 13 MB through 500,000 rounds of
  checking, converting and refusing.
- The limits that the README gives for wrapping: moving only some fields, an envelope that shares a
  field's name, a variant with its own `none`, lists of lists, and a catch-all inside a wrapper.
  Each broke, or listed what it did, as the README says.
- Every 16-bit integer widened to both floats, a NaN default, empty variants, and extreme arguments
  to `Value.at` and `abbreviated`.

### For the owner to decide
The five above still stand. These are new, and none is a wrong answer. Worst first:

1. **`==` on a deep value stops the program.** The README says that it recurses, but not how soon
   that matters. A linked list of 1,000 items converts in a JavaScript build, and then
   `converted == original` stops with "The recursion is too deep" (300 items pass). A native build
   passes at 200,000 and stops at 300,000. A game that compares a save with its upgrade could meet
   this, and the package offers no other way to compare values, short of printing them.
2. **A check costs pairs × width, and the README counts only pairs.** It gives about a second for a
   million. One old variant of 5,000 cases, read by 5,000 small new variants with catch-alls, is
   5,000 pairs, and took 3.6 s and 3.4 GB. One old record of 10,000 fields, read by 10,000 new
   records of one field each, took 4.4 s and 3.9 GB. Both grow with the square of the schemas' size,
   so a broker that checks other people's schemas needs a limit on size as well as on depth.
3. **A name can pass for something else in the list of changes.** This goes further than the dotted
   names above. A definition named `$` has the same place as the root. Dropping one field named
   `"x\n$: add field y = 1"` prints as two lines, the second of them a change that the plan doesn't
   make. That could mislead a person who reads the list, though each `action` is right.
4. **`abbreviated` limits its text, and not its work.** `abbreviated(20)` on a list of 10 million
   integers took 2 s, and the program peaked at 2.2 GB.
