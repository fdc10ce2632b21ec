# wavelet
This package keeps a small summary, called a *synopsis*, of a long and growing series of whole numbers. You give it each value once. It can then estimate any value, the sum of any range, or an overview of the whole series, and it tells you exactly how much error those estimates have. It suits a series that's mostly flat and changes sharply in a few places, such as a meter's readings.

## How it works
The synopsis pairs neighboring values into a sum and a difference. It then pairs neighboring sums in the same way, and so on. This is the Haar wavelet transform. A run of values whose sum is still waiting for a partner is a *block*, so 13 values are held as blocks of 8, 4 and 1, with no padding.

Each difference is a *detail*, and your *budget* is the most details that the synopsis may keep. A detail's *weight* is its square divided by the number of values that it spans. Losing a detail adds just that much to the *squared error*, which is the sum of (value - estimate)² over the series. So when there are too many details, the lightest is discarded. A difference of 0 uses none of the budget.

For example, the values 9, 7, 3, 6 have three details:

| Difference | Weight |
|-|-|
| (9 + 7) - (3 + 6) = 7 | 49 / 4 = 12.25 |
| 3 - 6 = -3 | 9 / 2 = 4.5 |
| 9 - 7 = 2 | 4 / 2 = 2 |

A budget of 2 discards the last of them. Then 9 and 7 both come back as 8, and the squared error is 2.

## Using it
Add the package to your program with `stet add PATH_TO_THIS_FOLDER local/wavelet`. To try this example, put it in src/main.stet, and run `stet run src/main.stet`.

```stet
import local/wavelet { Synopsis }

fn main() {
  var synopsis = Synopsis.new(budget: 2)
  synopsis.add_all([9, 7, 3, 6])
  synopsis.add(20)

  Console.print("total: {synopsis.total()}")
  Console.print("squared error: {synopsis.squared_error()}")
  if synopsis.value_at(0) is some(value) { Console.print("first value: {value}") }
  if synopsis.range_sum(1, 4) is some(sum) { Console.print("sum of 1..4: {sum}") }
  for span in synopsis.overview(2) {
    Console.print("mean of {span.start}..{span.end}: {span.mean().to_fixed(1)}")
  }

  saved = synopsis.save()  // These 28 bytes are for you to store or send.
  var restored = Synopsis.restore(saved) catch refusal {
    Log.line("can't carry on: {refusal}")
    return
  }

  restored.add_all([20, 1, 1])
  Console.print("squared error of all eight values: {restored.squared_error()}")

  restored.set_budget(1) catch refusal {
    Log.line("can't change the budget: {refusal}")
    return
  }

  Console.print("squared error with one detail: {restored.squared_error()}")
}
```

It prints:

```text
total: 45
squared error: 2
first value: 8
sum of 1..4: 17
mean of 0..2: 8.0
mean of 2..5: 9.7
squared error of all eight values: 18.75
squared error with one detail: 54.875
```

demo/main.stet is a longer example, which keeps 64 details of a day's 86,400 meter readings.

## The calls
| Call | What it does |
|-|-|
| `Synopsis.new(budget)` | Starts an empty series that keeps at most `budget` details. The budget can be 0. |
| `add(value)`, `add_all(values)` | Adds any Ints to the end. You can ask questions between adds. |
| `size` | How many values have been added. |
| `total()` | Their exact sum, as an i128. |
| `budget()` | The budget that's in force. |
| `set_budget(budget)` | Changes the budget at once. It fails with a `BudgetRefusal` if the new one is negative, or is higher when a detail has already been discarded. |
| `value_at(index)` | Estimates one value, counting from 0. It's none if there's no such index. |
| `range_sum(start, end)` | Estimates the sum of `start..end`, which leaves out `end`. It's none unless `0 <= start <= end <= size`. |
| `overview(count)` | Divides the series into `count` nearly equal spans, or one for each value if it's too short. Each has `start`, `end`, `sum` and `mean()`, which is the float nearest to the sum divided by the width. |
| `squared_error()` | The squared error of the whole series. No estimate of a value is off by more than its square root. |
| `details()` | The details that are kept, heaviest first. Each has `start`, `middle`, `end`, `difference` and `weight`. |
| `save()` | The synopsis as bytes, which you store yourself. |
| `Synopsis.restore(bytes)` | The synopsis that was saved, ready for more values. It fails with a `Refusal` if the bytes are bad. |

Estimates and errors are `Fraction`s, which are never rounded. A Fraction prints all of its decimal places, compares with `<` and `==`, and has `to_float()`, `round()`, `to_int()`, `plus`, `minus` and `Fraction.of(whole)`. To summarize fractional readings, scale them to whole numbers first.

## Changing the budget
You can change the budget of any synopsis, restored or not, between any two adds. It then answers and saves as if it had had the new budget from the start.
- **A lower budget** discards the lightest details until the rest fit, and the squared error grows by their weight.
- **A higher budget** keeps every detail, and gives the extra room to later ones.

**You can only raise a budget while the squared error is 0.** A discarded detail can't come back, so after that the new room could go to details that are lighter than those already lost. If a series may get busier, start with a generous budget, which takes no memory until it's used, and lower it later.

A `BudgetRefusal` prints as a sentence, and means that the synopsis is as it was:

| Refusal | Meaning |
|-|-|
| `:negative(budget)` | The new budget is below 0. |
| `:already_discarded` | The new budget is higher, and a detail has been discarded, by an add or by an earlier change. |

A change takes O(log details) time on average for each detail that it discards, whatever the budget and the series' length. Going from a million details to 1,000 took about half a second. Spare memory is freed once about half of the details have gone.

## Saving and restoring
A restored synopsis gives the answers that the original would, then and after more adds, and its squared error still covers the whole series. The same budget and values always give the same bytes. [FORMAT.md](FORMAT.md) describes them, and later releases will open them.

A save takes at most 1,300 bytes, plus 32 for each detail that's kept. For up to ten million values from 0 to 10,000, it takes at most 300, plus 10 for each. The time depends on the details and not on the series' length: with 1,000 details, saving took about 25 µs and restoring about 30 µs, for two thousand values or a hundred million.

A `Refusal` prints as a sentence, and is one of these:

| Refusal | Meaning |
|-|-|
| `:not_a_synopsis` | The bytes don't begin with the mark of a saved synopsis. |
| `:unknown_version(version)` | This release doesn't know their format's version. |
| `:damaged` | They were cut short, added to or changed, or they hold what no synopsis could. FORMAT.md lists the checks. |

**False contents may be accepted.** The checksum catches accidents, but a faulty or dishonest writer can put a good one on false numbers, and those can't always be told from true ones. Such a synopsis gives false answers, such as a wrong error, or a value of 2.5 with an error of 0. You can still ask it questions, add to it, save it and restore it. But **its size may be false too**, so check `size` if you don't trust the writer. At 2^63 - 1 the next add panics, and an overview with a span for each value can use up your memory.

## Limits and speed
A synopsis's methods panic in only three cases:
- You start with a negative budget, or ask for an overview of fewer than one span. Your program's build refuses either mistake where it can tell, and otherwise it's checked at run time. So for one span to each value, write `overview(max(synopsis.size, 1))`, in case the series is empty.
- You add to a series whose size is already 2^63 - 1.
- You run out of memory, which includes keeping more than 2^32 - 1 details.

A Fraction holds numbers from -2^191 to just under 2^191. Your own arithmetic is checked against that range at run time. Beyond it, `plus`, `minus` and `round` panic, and don't give a wrong answer.

Memory grows with the details that are kept, and by at most 63 sums. Adding a value takes O(log budget) time on average, and an estimate takes O(log size). On 100 million noisy values with a budget of 1,000, an add took about 17 ns and an estimate about 250 ns. An add took 65 ns when the swings kept growing, so that new details kept pushing out old ones.

## In a program that mustn't crash or hang
Your program can ask for the package's guarantees, and its release then proves them for any synopsis and bytes.

| Calls | Under `must not panic` | Under `must terminate` |
|-|-|-|
| `size`, `total`, `budget`, `set_budget`, `value_at`, `range_sum`, `squared_error`, `details`, `save`, `Synopsis.restore` | Allowed | Allowed |
| `Synopsis.new`, `overview` | Allowed, if your code shows that the budget isn't negative and the count is at least 1. The types `Budget` and `SpanCount` say so. | Allowed |
| `Fraction.of`, `to_int`, comparing Fractions, and a refusal's text | Allowed | Allowed |
| `add`, `add_all` | May be refused, since they panic on a full series | Allowed |
| `plus`, `minus`, `round` | May be refused, since they panic beyond a Fraction's range | Allowed |
| A Fraction's text, `to_float` and a span's `mean` | May be refused, since not every panic in them is ruled out by a proof | Allowed |

Put the calls that may be refused in another file, which the one that says `must not panic` doesn't import.

A function of yours can also say `claim never panics` and `claim terminates` when it calls any method of a Synopsis. To claim the first of `add` or `add_all`, test that there's room, as in `if synopsis.size < Int.max_value() { synopsis.add(value) }`.

None of these covers running out of memory. A first release that proves them took up to about 40 seconds.

## What's proved
These are the main guarantees. They're proved for every series, length and budget, however often the budget was changed.
1. **The total is exact,** and so is `range_sum` over the whole series.
2. **With enough budget, nothing is lost.** When the squared error is 0, every value and every range sum comes back exactly. A budget of `size - 1` is always enough.
3. **The squared error is the real one,** so no estimate of a value is off by more than its square root.
4. **The heaviest details are kept.** There are never more than the budget, none is discarded while there's room, and none that's discarded outweighs one that's kept. Of two that weigh the same, the one with the earlier middle is kept.
5. **The answers agree.** Each estimate is just what the inverse transform makes from the blocks' sums and the details that are kept. The sum of a range, a span or the whole series is the sum of the estimates in it.
6. **The values and the current budget decide every answer,** and the save too. An earlier budget leaves no trace.
7. **Saving loses nothing.** Every synopsis can be saved, its save is accepted, and the restored synopsis gives the same answers and the same save. A save that's cut short, has bytes after its end or has one byte changed is refused.
8. **Nothing crashes or hangs.** Every method of a Synopsis ends, and none panics, apart from the three cases under "Limits and speed". That includes `restore`, whatever the bytes.

### The finer points
**Questions.** `value_at` and `range_sum` answer every question that's in range, and no other. An overview has `count` spans, or one for each value if that's fewer. Span `i` of `n` starts at `size * i / n`, rounded down, so the spans have no gap or overlap, and their widths differ by at most 1.

**Details and blocks.** Each detail has the right difference and weight for the values that it spans, and `details()` lists the heaviest first. The blocks cover exactly the values that were added, and no two are the same size, so there are never more than 63. Every difference inside them is kept, discarded or 0, and the squared error is the total weight of those that were discarded.

**Changes of budget.** `set_budget` refuses a negative budget, and a higher one when the squared error is above 0, and no other. A refusal changes nothing. Otherwise the heaviest details that fit are kept, and the error grows by just the weight of the rest. The size and the total never change.

**Fractions.** `of`, `plus`, `minus`, `to_int` and comparisons are exact, and `round` gives the nearest whole number, with a half going to the even one. `plus`, `minus` and `round` answer whenever a Fraction can hold the answer. `of` and `to_int` never panic, and nor does writing a Fraction as text, short of running out of stack.

### After a restore
A restored synopsis goes on matching its original each time that `add` gives both the same value, or `set_budget` the same budget, which both take or both refuse. So all of the above carries over to a synopsis that was restored from a true save, however often that's done. Less is proved of `add_all` after a restore: it gives the right size and total, and guarantee 8 holds, but the details and the error that it leaves are only tested.

A synopsis that came from false contents has no true series to be compared with, but guarantees 5, 7 and 8 still hold. A false size can bring on a full series, or use up your memory. Each value that's added changes the total by just that much, and a change of budget follows the same rules. No detail that's discarded after the restore outweighs a kept one, and the error grows by just their weight.

Such a synopsis also has no more details than its budget. Its error isn't negative, and is 0 while there's room. No detail is repeated or 0, and each has a place in the series. Each sum and difference is within what that many Ints can reach.

The claims are in wavelet.stet, proved.stet and fraction.stet. rebuilt.stet defines the estimates that they refer to, and loss.stet defines the error. sound.stet says what holds of every synopsis, and recorded.stet what holds of one that has seen its whole series.

## What's only tested
- A Fraction's text is right, and its `to_float()` and a span's `mean()` give the nearest float without a panic. All three are tested over a Fraction's whole range, and the mean on spans up to the widest.
- A save has the bytes that FORMAT.md describes, and stays within the limits on its size.
- In a restored synopsis, `add_all` leaves the same details and error as adding the values one at a time.
- A refusal of bytes or of a budget gives the right reason.
- A save with a good checksum is refused if its numbers break the limits in FORMAT.md. What's proved is that every restored synopsis keeps to those limits.
- A program is released if it uses the claims and the `must` lines that are allowed above. Scripts release the programs in test/importers, with no saved proofs.

Tests also compare the answers with a slow model that holds the whole series. One script checks the error, the save and changes of budget on ten million values, and another runs the example above and compares what it prints. The times above, that restoring takes memory in proportion to its bytes, and that a lower budget frees memory, were measured by hand, and nothing checks them.

## Changing the package
[AGENTS.md](AGENTS.md) says where the code and the tests are, and [NOTES.md](NOTES.md) has the rules that must always hold. Read [IMPORTERS.md](IMPORTERS.md) before you touch a claim or a proof.
