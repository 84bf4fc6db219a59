# overlay

Decodes fixed-length EBCDIC records whose COBOL copybook gives the same bytes several meanings
(`REDEFINES`). Such bytes are an *overlay*, and each meaning is a *reading*. The command tests every
reading against a file, finds the code field or pair of fields that predicts the valid one, and
proposes a selection table. It then exports JSON lines, which it can encode back into the original
bytes.

## Build and run

    stet build -o tmp/overlay
    cp examples/accounts.* tmp && cd tmp

    ./overlay layout accounts.cpy
    ./overlay analyze accounts.cpy accounts.dat -o accounts.table
    ./overlay export accounts.cpy accounts.dat -t accounts.table -o accounts.jsonl --doubts doubts.jsonl
    ./overlay encode accounts.cpy accounts.jsonl -o restored.dat
    cmp accounts.dat restored.dat

The exit code is 0 for success, 1 for an export that's complete but has doubtful cases (the example
has three), and 2 for a failure. Without `-o`, the output is printed. If standard error is
redirected into one of the input files, the command exits with 2 and writes nothing, not even why.
There's one limit: if the run is also denied a look at one of its inputs, the denial is written
there. That takes an input in a folder that you may not enter, or an output that wrongly names a
folder, with an input that's a link out of it.

### The table
Review it before you export. Its comments count the records that each reading is valid in.

    overlay MAIL-ADDRESS by FLAG-2
      '1'  MAIL-ADDRESS  # 53 records: 53 MAIL-ADDRESS
      '2'  MAIL-ADDRESS  # 27 records: 27 MAIL-ADDRESS
      '4'  MATURITY      # 62 records: 62 MAIL-ADDRESS, 61 MATURITY
      '7'  PAYMENT       # 57 records: 57 PAYMENT
      '9'  ?             # 1 record: 1 MAIL-ADDRESS, 1 MATURITY; a rule needs 5

A date is also valid as text, so code 4 fits both. The date is proposed because codes 1 and 2 show
that addresses don't pass as dates. Replace a `?` with a reading if you know it. A code may be in
hex, as in `X'001C'`, and `overlay NAME always READING` needs no code. `analyze -t FILE` keeps your
rules, and goes on to the overlays that are nested inside the readings you chose.

A rule may end with `unless` and other readings, as in `'A' ADDR unless DUE PAY`. A record that's
valid as ADDR and also as one of those is then ambiguous. `unless` never picks another reading.
`analyze` lists there each *stricter* reading that's valid in any of the code's records. DUE is
stricter than ADDR if each code that has enough records and fits DUE (nine in ten valid) also fits
ADDR, or if no such code fits DUE. Here a record also counts as ADDR if any of its valid readings
holds a listed placeholder, such as `HIGH-VALUES`. That can add an `unless` or leave a `?`, but never
wins a tie or changes a printed count. `analyze -t` keeps your `unless`, and adds none to your rules.

A few damaged codes don't hide a code field. If it has more than 256 values, only the common ones
get rows, and a comment after the rows counts the other records, which may be up to one in 100.

### Two fields together
A heading may name two fields, and then each row has a code for each:

    overlay ADDR by KIND SUB
      'A' '1'  ADDR unless DUE
      'A' '2'  DUE
      'P' any  PAY

`any` matches every value, under one field too. A record gets the matching row with the fewest
`any`, whatever the rows' order. If that row says `?` the record has no rule, and a wider row is
never a fallback. `'A' any` and `any '1'` cross, so they're refused unless `'A' '1'` has a row too.

`analyze` doesn't try every pair. It ranks the fields that have two or more codes by wrong guesses
plus codes, and then by place in the record. **It pairs the best with every other, and the best
eight with one another.** A pair is proposed only if, for some reading, it leaves at most a quarter
of the wrong guesses that each of its fields leaves alone, and it has fewer wrong guesses plus codes
than any field that would be proposed. A first code gets one `any` row if its records as a whole
support a rule, and each of its combinations with enough records has a rule for that reading.

To try a pair or a field of your own, write just its heading, with no rows, and run `analyze -t`.
It fills in the rows even if they predict nothing, or says why there are no codes to list.

### The export
Each record is a line, with the chosen reading under its own name:

    {"ACCOUNT-NO":"59674554",…,"PAYMENT":{"AMOUNT":"+00000000000033280.17","FEE":"+007.94"}}

Numbers are strings with every digit. A sign of C is `+`, D is `-`, and F is shown as no sign. Where
no rule applies, a reading is chosen only if it's the only valid one. Anything doubtful is kept as
hex, an overlay under `"NAME?"`, and `--doubts` lists it with what each valid reading would say:

| Doubt | Meaning |
|-|-|
| `ambiguous` | Several readings are valid, and there's no rule, or its `unless` names one of them. |
| `conflict` | The rule's own reading is invalid. |
| `unreadable` | No reading is valid. |
| `invalid` | A field outside any overlay is invalid. |

If `encode`'s input has no records, and `-o` names a regular file that isn't empty, it leaves that
file as it is, says `no records` and exits with 2. Any other output gets an empty result. **`encode`
can't tell an export that was cut short after a whole line,** and writes just the records that it
got. So don't pipe an export into your only copy of the records.

### Copybooks
They may be in card or free format, with text, zoned, packed, binary and edited fields, `SIGN`,
`OCCURS`, nested `REDEFINES` and several records at level 01. To have a field checked against the
calendar, add a clause such as `DATE FORMAT YYYYMMDD`. NOTES.md has the finer rules.

A line ends with LF, CRLF or CR. A card that has anything but blanks or a comment after column 80 is
refused, as when cards have lost their line ends. `fold -w80` puts those back. In a copybook
that's wholly valid UTF-8, each character (code point) is a column. In any other, each byte is.

A date may list the placeholders that say there's no date, from `SPACES`, `LOW-VALUES`,
`HIGH-VALUES`, `ZEROS` and `NINES`:

    05 DUE PIC 9(8) DATE FORMAT YYYYMMDD NULL WHEN SPACES NINES.

A date that's wholly one of those is valid, and is exported as `null`. `encode` writes `null` as the
first one listed, with a plus for `ZEROS` or `NINES` in a signed field. Where that isn't what the
file held, the export adds a *note* with the bytes, so that they're still restored:

    {"DUE":null}
    {"DUE":null,"DUE~NULL":{"hex":"f9f9f9f9f9f9f9f9"}}

A loader can pass over any member that ends in `~NULL`. If you replace the `null` with a date,
`encode` writes that date. A blank address is valid as such a date too, so if over a tenth of a
code's addresses are blank, `analyze` may leave `?` for you to replace, in the date's row as well.

An address that only begins with a blank field can be valid as a shorter date. So where two readings
fit a row, `analyze` doesn't propose one if, in over half of the row's records, each of its named
fields holds a placeholder, and some byte after it or in its fillers is neither X'40' nor X'00'. The
row gets `?`. **A blank address can still pass as a date in other ways:** if it's wholly blank, if
half or fewer of the row's records are like that, or if the date's reading has another named field
that takes in the rest. Check each row for a date that may be blank.

Beware of three things, since none gets a message:
- **A numeric FILLER isn't checked.** A reading with letters in a `FILLER PIC 999` is still valid.
- **An indented copybook whose code ends within columns 73 to 80 is read as cards,** without those
  columns. A `COMP-3` there is lost, so keep code within column 72, and check what `layout` prints.
- **A comment runs to the end of its line.** If lines have lost their ends, or end in NEL, a comment
  can still swallow the entries after it.

## What's proved
Each proof is for every input, in calls that return. That the command never crashes is only tested.

The proofs start from fields and table rows that have already been read, and stop at each field's
value and each overlay's choice. So these jobs are **only tested**, for every item below:
- Reading a copybook: its columns, words, pictures and clauses, what a field inherits from its
  group, and which entries are FILLER, nest, repeat or share bytes.
- Reading and writing a table's text, and locating the code fields that it names.
- Putting values, notes and doubts together into lines, and lines back into whole records.
- That the table of characters is really code page 037.

1. **Bad digits.** A reading is never chosen if a named packed, zoned, date, edited or
   `BLANK WHEN ZERO` field in it has an invalid digit or sign. A date's listed placeholder doesn't
   count as one, and an overlay inside the reading needs just one clean reading of its own. A valid
   edited number has no letter but its CR or DB. Unless it's a zero that's shown as spaces or
   asterisks, it has at least one digit, and one under each 9. The rest of what an edited picture
   allows, and that whatever COBOL prints is accepted, is only tested.
2. **Doubts.** A reading is valid exactly when its text, digits, signs and dates are, in every
   occurrence. A rule is followed exactly when its reading is valid and none after its `unless` is.
   Otherwise the record is in doubt, and gets no other reading. With no rule, a reading is chosen
   exactly when it's the only valid one, and several are ambiguous. A record's rule is what its
   narrowest matching row says, whatever the rows' order. A table is refused if two rows cross and
   their combination has no row. Export counts each doubtful case once, as the right kind. Turning
   the counts into a summary and an exit code is only tested.
3. **Amounts.** A valid packed, zoned or binary amount is exported with its sign, and each digit in
   the right column. `encode` stores exactly the amount, text or date that it's given, or refuses
   it. It never refuses one that fits the field and is written as `export` would write it. An invalid
   field is always exported as hex, and only hex can encode one. An edited amount that isn't blank
   gets a point, or a comma, where its picture has a V.
4. **Restoring.** Whatever bytes a field has, exporting it and encoding that JSON, with its note if
   it needs one, gives them back. Restoring a whole record is only tested.
5. **Proposals.** These are proved from the counts of valid readings, which leave out records that
   have none. A row gets a rule only if it has enough records, and nine in ten are valid in that
   reading. If nine in ten are valid in another reading too, some code with enough records tells the
   two apart, and at most half of the row's records have only placeholders in the rule's reading,
   with data beside them. The rule's `unless` lists every stricter reading that's valid in any of the
   row's records, with placeholders counted as above. All of that holds for `any` rows and filled-in
   rows too. If a code has enough records, and all are valid in just one reading, that's the reading
   found for it. None is found if a stricter one is valid in over a tenth of them, and counting
   placeholders never wins a tie. Counting the records and their placeholders, finding a field's
   common values, picking the field or pair and deciding which rows `any` replaces are only tested.
   So is the result: that under a proposed rule, a record of the same file that's also valid in a
   stricter reading is always in doubt.
6. **Files.** A regular file that's named as an output is saved whole or not at all. Nothing is saved
   until the system has said, once at the start of the run, that it isn't one of the inputs. Export's
   two outputs are saved one after the other, so a failure between them can leave new doubts beside
   an old export. Once its arguments are parsed, a command reports no failure and gives no summary
   until it has checked that no input is standard error. That check itself is only tested, and has
   the limit that's given above. If `encode` has encoded no record, it only saves once the system has
   said that the output is missing, empty or not a regular file. That such outputs do get an empty
   result is only tested. So are refusing two outputs that are one file, refusing to print into an
   input, and cleaning up after a signal.
7. **Layouts.** A field with a picture has the size that COBOL for z/OS gives it. The sizes of floats
   and pointers aren't proved. A named number has its digits checked, unless it's binary. A field
   keeps its decimal places, the side of its sign, and any `DATE FORMAT`, `NULL WHEN` or
   `BLANK WHEN ZERO`. Whichever readings are chosen, the fields cover the record with no gap or
   overlap.
8. **Placeholders.** A date is exported as `null` exactly when the whole field holds a placeholder
   that it lists, and is then valid. No day of the calendar is ever `null`. `encode` takes `null` for
   a date exactly when it lists a placeholder, and writes the first unless there's a note. A note
   only ever changes a `null`, and only into a listed placeholder. The plus that `encode` writes,
   and leaving out the notes that aren't needed, are only tested.

## What's tested
- Drawn copybooks, tables and records are exported and compared with a separate model, line for line
  and doubt for doubt, and then encoded again. Others are restored from random bytes.
- Each rule that's proposed for a drawn file is checked against a recount of that file, and so is
  whether it leaves each record in doubt.
- Proposals for drawn files of up to 11 fields, with pairs, bare headings and placeholders, are
  compared with a separate model. Each set of rows over two codes and `any` is parsed in several
  orders.
- Under each placeholder, no date of a drawn file is exported as an address. Nor are a code's
  addresses exported as `null` when most of them only begin like a placeholder.
- Drawn copybooks read the same with each line end. Cards are tried run together, with text after
  column 80, and with characters of one to four bytes.
- A field's codes are compared with a plain count, on both sides of each limit and in several
  orders. The built command finds a code that's damaged in 300 of 300,000 records.
- Standard error is sent into each input of each command, which has to leave every file as it was.
- Edited numbers are printed by a separate version of COBOL's editing, and have to be valid.
- An export of 100,000 records is compared with what a generator in Python meant.
- A file in which a fifth of the dates are placeholders is analyzed, exported and restored, and so
  is the largest record of them.
- Saving is tried under kills, power cuts and disk failures, and the built command under signals.
- Records with up to 900 overlays are analyzed in 100 MB.

All of that data is synthetic: nothing was compared with a COBOL compiler or a real bank's file.
`stet prove` and `stet test --scripts` run these checks, and slow/ has one that takes gigabytes.

Records are streamed. On 96 MB of the example's records, `analyze` and `export` each took about a
second, and `encode` two.
