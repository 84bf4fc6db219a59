# overlay

Decodes fixed-length EBCDIC records whose COBOL copybook gives the same bytes several meanings
(`REDEFINES`). Such bytes are an *overlay*, and each meaning is a *reading*. The command tests every
reading against a file, finds the code field that predicts the valid one, and proposes a selection
table. It then exports JSON lines, which it can encode back into the original bytes.

## Build and run

    stet build -o tmp/overlay
    cp examples/accounts.* tmp && cd tmp

    ./overlay layout accounts.cpy
    ./overlay analyze accounts.cpy accounts.dat -o accounts.table
    ./overlay export accounts.cpy accounts.dat -t accounts.table -o accounts.jsonl --doubts doubts.jsonl
    ./overlay encode accounts.cpy accounts.jsonl -o restored.dat
    cmp accounts.dat restored.dat

The exit code is 0 for success, 1 for an export that's complete but has doubtful cases (the example
has three), and 2 for a failure. Without `-o`, the output is printed.

### The table
Review it before you export. Its comments count the records that each reading is valid in.

    overlay MAIL-ADDRESS by FLAG-2
      '1'  MAIL-ADDRESS  # 53 records: 53 MAIL-ADDRESS
      '2'  MAIL-ADDRESS  # 27 records: 27 MAIL-ADDRESS
      '4'  MATURITY      # 62 records: 62 MAIL-ADDRESS, 61 MATURITY
      '7'  PAYMENT       # 57 records: 57 PAYMENT
      '9'  ?             # 1 record: 1 MAIL-ADDRESS, 1 MATURITY; a rule needs 5

A date is also valid as text, so code 4 fits both. The date is proposed because codes 1 and 2 show
that addresses don't pass as dates. Replace a `?` with a reading if you know it. A code may be in
hex, as in `X'001C'`, and `overlay NAME always READING` needs no code. `analyze -t FILE` keeps your
rules, and goes on to the overlays that are nested inside the readings you chose.

### The export
Each record is a line, with the chosen reading under its own name:

    {"ACCOUNT-NO":"59674554",…,"PAYMENT":{"AMOUNT":"+00000000000033280.17","FEE":"+007.94"}}

Numbers are strings with every digit. A sign of C is `+`, D is `-`, and F is shown as no sign. Where
no rule applies, a reading is chosen only if it's the only valid one. Anything doubtful is kept as
hex, an overlay under `"NAME?"`, and `--doubts` lists it with what each valid reading would say:

| Doubt | Meaning |
|-|-|
| `ambiguous` | Several readings are valid, and no rule decides. |
| `conflict` | The rule names a reading that's invalid. |
| `unreadable` | No reading is valid. |
| `invalid` | A field outside any overlay is invalid. |

### Copybooks
They may be in card or free format, with text, zoned, packed and binary fields, `SIGN`, `OCCURS`,
nested `REDEFINES` and several records at level 01. To have a field checked against the calendar,
add a clause such as `DATE FORMAT YYYYMMDD`. NOTES.md has the finer rules.

## What's proved
- A reading that has an invalid digit or sign in a packed or zoned field is never chosen.
- A rule is followed exactly when its reading is valid. With no rule, a reading is chosen exactly
  when it's the only valid one, and several valid ones are ambiguous.
- A packed or zoned number is accepted exactly when its digits, sign and padding are valid. Decoding
  it gives each digit and its sign, and encoding those restores its bytes.
- A code gets a rule only if it has enough records, and nine in ten are valid in that reading. If
  nine in ten are valid in another reading too, some other code tells the two apart. A code with
  enough records, all valid in just one reading, does get its rule.

These are about the functions that decide, for calls that return. The rest is only tested: working
out offsets from a copybook, checking text and dates, counting records, ranking fields, looking up
rules, and writing and reading JSON. So restoring a whole record is tested and not proved, on
generated layouts and on random bytes. An export of 100,000 records is compared with what a separate
generator meant, and saving is tested under kills, power cuts and disk failures.

Records are streamed. On 96 MB of the example's records, `analyze` and `export` each took about a
second, and `encode` two.
