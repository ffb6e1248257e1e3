// Keeps a program from building if a writer could pass on a StalePlan that `fill` can't catch.
//
// A writer may reach `fill` through a caller's own function that's generic in the writer's
// failures. No pattern can look inside those, so a StalePlan among them would come out as the
// fill's refusal.
import ./ledger { Block }

// `Own` is the failures that `fill` passes on, and `All` is those along with StalePlan. They're the
// same just when a StalePlan is hidden in `Own`.
internal fn forbid<Own, All>(_write: fn(Block, edit [u8]) fails All) { _ = verdict<Own, All> }

// A constant is worked out while the program is built, once for each pair of types.
const verdict<Own, All>: () = insist_on_difference<Own, All>()

fn insist_on_difference<Own, All>() {
  if name_of<Holder<Own>>() == name_of<Holder<All>>() {
    fail Refused {
      message: "A writer can fail with StalePlan, which would look like its own fill's refusal. "
        + "Catch it in the writer, and fail with a type of your own.",
    }
  }
}

// Types can only be compared by name, and only a record gives its name. That lists a set of
// failures in sorted order.
data Holder<T> { value: T }

fn name_of<R: record of Any>() -> Str { R.facts.full_name }
