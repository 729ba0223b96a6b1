# Reviews

## 2027-01-06, at 8234715: no bug found

### What was tried
All of it ran in separate programs that added the package as a user would.
- 100,000 random revisions with recursion, aliases, marks, catch-alls, and empty and non-ASCII names,
  against a new model written in Python. The two agreed on the place and fault of each refusal, the
  whole list of changes with its places, converted values and their field order, the path to a flaw
  planted in a value, and the length of each example's path.
- Every pair of primitives, and widening NaN, infinity, -0, a subnormal and integers at their limits.
- Types, values and defaults nested a million deep, which were copied, converted, printed and
  refused. Each run took at most 8 s. So did 200,000 aliases, 200,000 fields made optional, and
  200,000 small conversions by one large plan.
- The README's three examples, and the demo.

### For the owner to decide
README.md or NOTES.md names each of these, so they aren't counted as bugs. Worst first:

1. **A catch-all beside a mark discards what the mark would keep.** With the old
   `card(text) | cheque(int32)` as P, the new `none | *some(P)` turns `cheque(12)` into
   `some(cheque(12))`. Add `?other`, and every old value becomes `other`, though the new schema has
   a place for each. The catches are listed, but `check` says compatible. This is NOTES.md's open
   question.
2. **The README's test for discarded data misses merged cases.** It says to look for `:drop_field`
   and `:catch_case`. From `debit(int32) | credit(int32)` to `entry(int32)` with both names as
   aliases, `debit(5)` and `credit(5)` both become `entry(5)`, and only two renames are listed. The
   same goes for cases that a catch-all has as aliases. Merging is allowed, but a policy that
   follows the README lets this loss through.
3. **`changes()` takes minutes on deep types that have no names.** From `int8` to 100,000
   `:wrapper_list`s written inside one another, it took 193 s and 9.6 GB (7 s and 400 MB at 20,000).
   A broker whose policy reads the changes of schemas that others send needs its own limit on depth.
4. **Validating an example can take exponential time.** With 27 records that each hold the next
   twice, `check` answers at once, and `validate(example.value)` takes 15 s. Each further record
   doubles that.
5. **A policy can't always tell two places apart.** Dropping `x` from the field `a.b`, and from `b`
   inside `a`, lists `$.a.b: drop field x` twice. Permitting one by its place permits both.

### What's called proved
README.md said too much of `plan.changes()`. In a scratch copy, `stet prove` still passed with
`Schema.place` returning the root's place for every type, and with `Plan.changes` leaving out every
drop: the claims use `place` themselves, and are on `changes_of` and not on the method that calls it.
No claim says that a plan has only the steps that the root leads to, either.
