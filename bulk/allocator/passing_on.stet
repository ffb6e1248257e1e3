// The rule that a writer can't pass on a StalePlan, such as the refusal of a fill of its own. It
// would come out as the outer fill's refusal, though bytes had been written.
part of allocator

// Like `lending.lend`, but never fails with a StalePlan. One that can be caught stops the program.
// One can't be caught if a caller's generic function has hidden it in `E`, since no pattern can
// look inside that, so then the program isn't built.
fn lend_without_passing_on<E>(
  blocks: [Block],
  allocated: ProofOnly<Ledger>,
  edit region: [u8],
  write: pure fn(Block, edit [u8]) fails StalePlan | E,
) fails E {
  proved require allocated.holds_all(blocks)

  forbid_hiding<E>(write)
  lending.lend(blocks, allocated, edit region, write) catch StalePlan(_) {
    panic("a writer passed on another fill's StalePlan, and bytes may have been written")
  }
}

// The rest of this file asks whether `E` includes StalePlan, which takes two of Stet's experimental
// features:
// - A constant with type parameters, which can stop a build by failing with `Refused`. See
//   `stet doc LIBRARY-WORDS.Constants`.
// - A type parameter that's a `record`, and its `facts.full_name`, which has to list a set of
//   failures in sorted order. See `stet doc LIBRARY-WORDS.Parts`.
//
// If either changes, this file won't compile, or test/passing_on.sh or test/writers.sh will fail.
// Then ask the question in whatever way Stet has by then, keeping `forbid_hiding`'s signature and
// the message. Don't just remove the check, as the `catch` above isn't enough without it.

// `Own` is the failures that `fill` passes on, and `All` is those along with StalePlan. They're the
// same just when a StalePlan is hidden in `Own`.
fn forbid_hiding<Own, All>(_write: fn(Block, edit [u8]) fails All) { _ = verdict<Own, All> }

// A constant is worked out while the program is built, once for each pair of types.
const verdict<Own, All>: () = insist_on_difference<Own, All>()

fn insist_on_difference<Own, All>() {
  if name_of<Holder<Own>>() == name_of<Holder<All>>() {
    fail Refused {
      message: "A writer can fail with StalePlan, which would look like its own fill's refusal. "
        + "Catch it in the writer, and fail with a type of your own.",
    }
  }
}

// Types can only be compared by name, and only a record gives its name. That lists a set of
// failures in sorted order.
data Holder<T> { value: T }

fn name_of<R: record of Any>() -> Str { R.facts.full_name }
