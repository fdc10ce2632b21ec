# Reviews

## 2027-01-07, at 29104ac
No bug was found.

### For the owner to decide
1. **A budget can't be raised once any detail has been discarded, though the ticket asks for that.** With a budget of 2, add 9, 7, 3, 6, 20. `set_budget(3)` fails with `:already_discarded`. The ticket allows any budget "between any two adds", to "give more room to a series that's getting busier". A noisy series discards its first detail after about `budget` values, so a long one will nearly always be refused. Nor can a budget that was lowered too far be put back for later values. README.md says so, and NOTES.md has the open question and the rules that allowing it would break.
2. **A save with a false size can still stop the program that restores it.** NOTES.md's rule 13 and README.md's proved limits leave these cases out, but README.md also said that false contents "can't crash or hang your program". They matter only if saves can come from a faulty or dishonest writer.
   - A 94-byte save with a size of 2^63 - 1, every other number 0 and a good checksum is accepted. The next `add` panics.
   - The 32 bytes `5753594e01000000000000000f008080808080808080c00000000000ec3e0674` are accepted, with a size of 2^62. `overview(max(synopsis.size, 1))`, which README.md suggests, then asks for 2^62 spans. It had taken 1 GB when it was stopped after 4 seconds.

### What was tried
All of it went through programs that import the package. The first four were compared with a separate model in Python that uses exact fractions, and nothing differed.
- 2,500 random runs of adds, changes of budget, restores and copies, with every kind of answer and the save's bytes checked after each step. The series were empty, flat, full of ties, near 2^53 or at an Int's limits, and the budgets and indexes went to both of those limits.
- 8,000 made-up saves with good checksums, sizes up to 2^63 - 6, and numbers at and beyond what FORMAT.md allows. The 3,663 that were accepted were then added to, given new budgets, saved, restored and asked about.
- FORMAT.md's example cut at each length, with each change of one byte, twice over, and as the contents of another save.
- The text, rounding, float and mean of 20,000 Fractions, from 2^-20 to about 2^190 and of either sign.
- Time and memory on ten shapes of series, each of ten million values with up to two million details. That included 200,000 cuts of one, and changes of budget between adds. No step took over 1.2 s, and the saves kept to their limits. Thirty synopses that were each cut from about 300,000 details to 100 peaked at 57 MB in all.
- The other gaps that the documents name, which behave as they say: numbers that contradict each other, an estimate outside the values' range, a negative starting budget and `overview(0)`.

## 2027-01-07, at 73cae88
A second review, of what the first left out. It found one bug, which stops an importer's release. It saw no wrong answer, panic or slow case.

### Bugs
1. **A program that claims its call of `restore` never panics can't be released.** Make a program with `stet new app tool empty`, add the package as README.md says, and run `stet release` on this src/main.stet:

   ```stet
   import local/wavelet { Synopsis }

   fn opens(bytes: [u8]) -> Bool {
     claim never panics

     _ = Synopsis.restore(bytes) catch _ { return false }
     true
   }

   fn main() { Console.print("{opens(Synopsis.new(1).save())}") }
   ```

   - **The right answer:** it's released. README.md lists as proved that "`restore` ends and doesn't panic, whatever the bytes". The same claim is accepted around `add`, `add_all`, `set_budget`, `total`, `value_at`, `range_sum`, `overview`, `squared_error`, `details` and `save`, each called on a new synopsis.
   - **What it did:** `release: FAILED: the claim at deps/local.wavelet/wavelet.stet:62 isn't proved`, with "The search reached its limit at contents.stet:298". `stet prove --thorough --fresh` fails there too, though it passes in the package's own folder. `stet prove deps` passes in the program, and the release still fails afterward. A program that calls `restore` and claims nothing about it is released, and works.

### For the owner to decide
The first review's two questions are still open. There's one more:
1. **Should the package be usable from a file that says `must not panic`?** Such a file's release is refused if it calls `value_at`, `range_sum`, `overview` or `set_budget`, with messages such as "`value_at` may panic", though README.md calls it proved that they don't. `add` and `add_all`, which can panic on a full series, are refused too, and `restore` fails as above. README.md doesn't promise that this line works, nor warn that it doesn't.

### What was tried
- The ticket's seven cases, in an importer's development build and its release. Each gave the ticket's numbers.
- Rule 15's "on any machine": 600 random runs of `add_all`, `add`, restores and lower budgets, with ties and values near 2^53 and an Int's limits. A development build, a release, JavaScript and Wasm printed the same saves, sums, errors, roundings and floats, and those matched an exact model in Python.
- A real series of 2^32 + 5 values, all the highest Int but for three of the lowest, which was then saved and restored. Its total and last eight values were exact, and so was its error after a cut to a budget of 0. It took 43 s.
- The speed of questions, on ten million values with up to ten million details. A million estimates took at most 1.3 s, an overview of a million spans with their means and text 0.6 s, and `details()` 2.6 s.
- Six saves of about 300,000 details, with middles chosen to collide under common hashes, and 24 budgets at or near a power of two with constant evictions. None was slow.
- Synopses kept in a Map, shared through `Frozen` and filled by three tasks at once, and a million adds inside an importer's own test.
- Getting around the rules from an importer, by writing `size`, reaching private fields and functions or reading `values`. None of it compiles.
