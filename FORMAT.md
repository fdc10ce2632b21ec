# The format of a saved synopsis
This is version 1. Its meaning will never change: a different layout gets a new version number, and later releases go on opening this one.

| Offset | Bytes | Holds |
|-|-|-|
| 0 | 4 | The mark, `WSYN` in ASCII |
| 4 | 1 | The version, 1 |
| 5 | 8 | `n`, the length of the contents in bytes, unsigned and big-endian |
| 13 | `n` | The contents |
| 13 + `n` | 4 | The CRC-32 of all the bytes before it, big-endian. It's the CRC of gzip, PNG and zlib's `crc32`. |

Every version will begin with the mark and its version number. The rest may differ.

## The contents
The contents are a list of whole numbers, each in signed LEB128, as WebAssembly and DWARF write it. A byte holds seven bits of the number in two's complement, lowest first. Its top bit is set if another byte follows, and bit 6 of the last byte is the sign. So 63 is `3f`, 64 is `c0 00` and -3 is `7d`. Numbers that can't be negative are written in the same way. A number takes at most 18 bytes. A writer uses as few as it can, but a reader accepts one that's padded.

The numbers are, in order:
1. **The budget**, from 0 to 2^63 - 1.
2. **The size**, which is how many values were added, from 0 to 2^63 - 1.
3. **The squared error**, as three numbers `high`, `middle` and `low`. It's `high` × 2^64 + `middle` + `low` / 2^64. The last two are from 0 to 2^64 - 1.
4. **A sum for each bit that's set in the size**, from the highest bit to the lowest. Bit `k` stands for a block of 2^`k` values, and the blocks follow one another from index 0. So a size of 13 has the sums of 0..8, 8..12 and 12..13, where a range leaves out its end.
5. **Two numbers for each detail that's kept**, its `middle` and its `difference`, in rising order of `middle`, up to the end of the contents. Let `half` be the largest power of two that divides `middle`. The difference is the sum of the values in `middle - half..middle`, less the sum of those in `middle..middle + half`.

## What it means
To estimate a value, start from its block's sum divided by the block's width. For each detail that spans its index, add `difference / (2 × half)` if the index is before `middle`, and subtract that otherwise.

A detail's *weight* is `difference² / (2 × half)`. The details that are kept are the heaviest ones that aren't 0, with a tie going to the smaller `middle`. The squared error is the total weight of the rest.

## What a reader refuses
- Bytes that don't begin with the mark are *not a saved synopsis*.
- Any other version is *unknown*, whatever follows it.
- The save is *damaged* if its length or its CRC is wrong, or its contents aren't the numbers above. It's also damaged if:
  - there are more details than the budget
  - the error is negative, or is above 0 while there are fewer details than the budget
  - a sum is outside what its block could have, which is from -2^63 to 2^63 - 1 for each value
  - a `middle` isn't above 0 and above the one before it, or `middle + half` is above the size
  - a difference is 0, or is further from 0 than `half` × (2^64 - 1)
  - the error, the details' weights and each block's `sum² / width` add up to more than `size` × 2^126. In a true save they add up to the sum of the values' squares.

## An example
With a budget of 2, the values 9, 7, 3, 6, 20 are saved as these 28 bytes.

    57 53 59 4e                the mark
    01                         version 1
    00 00 00 00 00 00 00 0b    11 bytes of contents
    02                         a budget of 2
    05                         a size of 5
    00 02 00                   a squared error of 2
    19 14                      0..4 has a sum of 25, and 4..5 a sum of 20
    02 07                      at 2, (9 + 7) - (3 + 6) is 7
    03 7d                      at 3, 3 - 6 is -3
    a0 3c bc 74                the CRC-32
