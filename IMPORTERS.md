# Keeping an importer's release passing
This page is for whoever changes the package. README.md promises that a program can claim that the package's calls end and don't panic, and can make them under `must not panic` or `must terminate`.

Such a program's release proves our claims again, without our proofs/found. It can fail where `stet prove` passes here. **So after any change to the code, a claim or a proof step, run `stet test --scripts`,** which releases the programs in test/importers.

Some code looks as if it could be simpler, but has to keep to the rules below. Each such place has a comment that points here.

| Rule | What goes wrong otherwise | Where it shows |
|-|-|-|
| A `proved require` calls no ordinary code, even through a spec function. `Int.max_value()` and a Heap's `size` count as code. | It's only proved given that the call returns, so `must not panic` refuses each guard that depends on it. | limits.stet has an Int's limits as constants. `join_pair` requires `ends_in_pair` and not `has_pair`. `discard_lightest` requires `@items().size` and not `@details.size`. |
| A function that has a `proved require` is never `pub`. | Every importer has to prove it again, even one that claims nothing. | Those functions are private or `internal`, which test/readme_example.sh checks. |
| A synopsis shares no guard with a call that can panic. | A guard is proved for all of a program's calls at once. So a user's own `plus`, in any file, gets the synopsis refused under `must not panic`. | A synopsis uses `small_plus` and `small_minus`. |
| The fact that ends a loop is a short claim of its own, in the same words as the loop's `decreases`. | `must terminate` has to prove most of the package first. That takes about three times as long, and has been refused. | `discard_lightest` makes its claim of `@details.size` and not `@items().size`. `join_pair` has such a claim too. |
| A proof that a call relies on takes only a short search. | An importer's search may give up on it. | `is_too_heavy` and `product_is_bounded` have steps that our own proof can do without, and `read` leaves two steps to lemmas. |

## Long searches
If `stet prove` saves a new file in proofs/found, that proof took a long search, so add steps until it doesn't. `Shortlist.offer` and `middle_tells_its_level` are still long, and are the likeliest to break. Importers don't need the proofs in proved.stet.

## Pruning
**`stet prove --prune` can remove steps that importers need,** since it only judges our own proofs. It keeps any step that has a comment, so give one to each step that's there for importers. After pruning, run `stet test --scripts`, and put back what they need.
