# overlay

`overlay` turns a file of old mainframe records into JSON lines, and can turn those back into the
same bytes. It's for fixed-length EBCDIC records whose COBOL description, the *copybook*, gives some
bytes several meanings with `REDEFINES`, when nobody remembers how to choose among them.

Such bytes are an *overlay*, and each of their meanings is a *reading*. The command tests every
reading against the file, finds the small *code field* that predicts the valid one, and proposes a
*selection table* for you to review. It then exports the records by that table, and lists the cases
that are still in doubt.

## Decoding a file
Run these lines from the project's folder. They build the command, and decode an example in which
the same 28 bytes may be an address, a date or a payment.

    stet build -o tmp/overlay
    cp examples/accounts.* tmp && cd tmp

    ./overlay layout accounts.cpy
    ./overlay analyze accounts.cpy accounts.dat -o accounts.table
    ./overlay export accounts.cpy accounts.dat -t accounts.table -o accounts.jsonl --doubts doubts.jsonl
    ./overlay encode accounts.cpy accounts.jsonl -o restored.dat
    cmp accounts.dat restored.dat

1. `layout` shows where each field is, so that you can check that the copybook was understood.
2. `analyze` proposes the selection table.
3. `export` writes the records as JSON lines, and the doubtful cases as a separate list.
4. `encode` turns the export back into records, and `cmp` finds no difference from the original.

Without `-o`, a command prints its output. The exit code is 0 for success, 1 for an export that's
complete but has doubtful cases, and 2 for a failure. The example has three doubtful cases, so its
`export` exits with 1. Read [Limits](#limits) before you rely on the results for a real file.

## The selection table
Review the table before you export. Each row gives the reading for one code, and its comment counts
the records that each reading is valid in. These are the example's rows:

    overlay MAIL-ADDRESS by FLAG-2
      '1'  MAIL-ADDRESS  # 53 records: 53 MAIL-ADDRESS
      '2'  MAIL-ADDRESS  # 27 records: 27 MAIL-ADDRESS
      '4'  MATURITY      # 62 records: 62 MAIL-ADDRESS, 61 MATURITY
      '7'  PAYMENT       # 57 records: 57 PAYMENT
      '9'  ?             # 1 record: 1 MAIL-ADDRESS, 1 MATURITY; a rule needs 5

A date is also valid as text, so code 4 fits both. The date wins that tie, because codes 1 and 2
show that addresses don't pass as dates. A `?` means that the code has no rule. A rule needs five
records, or as many as you ask for with `--min-records`.

A few damaged codes don't hide a code field. If it has more than 256 values, only the common ones
get rows, and a comment after the rows counts the other records.

### Editing it
Replace a `?` with a reading if you know it. A code may be in hex, as in `X'001C'`, and
`overlay NAME always READING` needs no code. `analyze -t FILE` keeps your rules as they are, and
goes on to the overlays that are nested inside the readings you chose.

To try a code field of your own, write just its heading, with no rows, and run `analyze -t`. It
fills in the rows even if they predict nothing, or says why there are no codes to list.

### Rules with `unless`
A rule may end with `unless` and other readings, as in `'A' ADDR unless DUE PAY`. A record that's
valid as ADDR and also as one of those is then ambiguous.

`analyze` lists there each *stricter* reading that's valid in any of the code's records. A code
*fits* a reading if nine in ten of its records are valid in it. DUE is stricter than ADDR if each
code that has enough records and fits DUE also fits ADDR, or if no such code fits DUE.

### Two fields together
A heading may name two fields, and then each row has a code for each. `analyze` proposes such a pair
where it predicts much better than either of its fields.

    overlay ADDR by KIND SUB
      'A' '1'  ADDR unless DUE
      'A' '2'  DUE
      'P' any  PAY

`any` matches every value, under one field too. A record gets the matching row with the fewest
`any`, whatever the rows' order. If that row says `?` the record has no rule, and a wider row is
never a fallback. `'A' any` and `any '1'` cross, so they're refused unless `'A' '1'` has a row too.

## The export
Each record is a line, with the chosen reading under its own name. Here is one, shortened:

    {"ACCOUNT-NO":"59674554",…,"PAYMENT":{"AMOUNT":"+00000000000033280.17","FEE":"+007.94"}}

Numbers are strings with every digit. A sign of C is `+`, D is `-`, and F is shown as no sign.
`export` has no rules unless you give it a table. Where no rule applies, a reading is chosen only if
it's the only valid one. Anything doubtful is kept as hex, an overlay under `"NAME?"`, and
`--doubts` lists it with what each valid reading would say:

| Doubt | Meaning |
|-|-|
| `ambiguous` | Several readings are valid, and there's no rule, or its `unless` names one of them. |
| `conflict` | The rule's own reading is invalid. No other is chosen, even if it's valid. |
| `unreadable` | No reading is valid. |
| `invalid` | A field outside any overlay is invalid. |

If `encode`'s input has no records, and `-o` names a regular file that isn't empty, it leaves that
file as it is, says `no records` and exits with 2. Any other output gets an empty result.

## Copybooks
A copybook may be in card or free format, with text, zoned, packed, binary and edited fields,
`SIGN`, `OCCURS`, nested `REDEFINES` and several records at level 01. A field is checked against the
calendar only if you add a clause such as `DATE FORMAT YYYYMMDD`. NOTES.md has the finer rules, for
copybooks and for everything else.

A line of a copybook or a table ends with LF, CRLF or CR. A card that has anything but blanks or a
comment after column 80 is refused, as when cards have lost their line ends. `fold -w80` puts those
back. In a copybook that's wholly valid UTF-8, each character (code point) is a column. In any
other, each byte is.

### Placeholders
A *placeholder* is what a date's field holds when there's no date. A date may list its placeholders,
from `SPACES`, `LOW-VALUES`, `HIGH-VALUES`, `ZEROS` and `NINES`:

    05 DUE PIC 9(8) DATE FORMAT YYYYMMDD NULL WHEN SPACES NINES.

A date that's wholly one of those is valid, and is exported as `null`. `encode` writes `null` as the
first one listed, with a plus for `ZEROS` or `NINES` in a signed field. Where that isn't what the
file held, the export adds a *note* with the bytes, so that they're still restored:

    {"DUE":null}
    {"DUE":null,"DUE~NULL":{"hex":"f9f9f9f9f9f9f9f9"}}

A loader can pass over any member that ends in `~NULL`. If you replace the `null` with a date,
`encode` writes that date.

A placeholder says less about a record than a real date, so `analyze` allows for it in two ways:
- In asking whether DUE is stricter than ADDR, a record that's *invalid with a placeholder* still
  counts as ADDR. That's one where ADDR is invalid, and a valid reading holds a placeholder such as
  `HIGH-VALUES`. This can add an `unless` or leave a `?`, but it never wins a tie or changes a
  printed count.
- An address that begins with a blank field can be valid as a shorter date. That reading is then
  *placeholders beside data*: each of its named fields holds a placeholder, and some byte after it
  or in its fillers is neither X'40' nor X'00'. A reading never wins a tie if it's like that in over
  half of a row's records, so the row gets `?`.

## Limits
Most of these give no message.

### Reading a copybook
- **A numeric FILLER isn't checked,** so a reading with letters in a `FILLER PIC 999` is still
  valid. Give the field a name to have it checked.
- **An indented copybook may be taken for cards.** Code that ends within columns 73 to 80, such as
  a `COMP-3`, is then lost, and so is a line with a D in column 7, such as a `DATE FORMAT` that's
  indented by six spaces. Keep code within columns 8 to 72, and check what `layout` prints.
- **A comment runs to the end of its line.** If lines have lost their ends, or end in NEL, a comment
  can swallow the entries after it. Put the line ends back first.
- **Text is read as code page 037.** A file in another EBCDIC page is still restored exactly, but
  some of its punctuation and accents are shown wrongly.

### Proposing a table
- **A proposed table only knows the analyzed file.** If a code for addresses had no dates there, its
  rule has no `unless`, and a later file's dates under that code are exported as addresses. Analyze
  each new file, or add the `unless` yourself.
- **A blank address can pass as a date** that lists `SPACES`. It can if it's wholly blank, if half
  or fewer of the row's records are placeholders beside data, or if the date's reading has another
  named field that takes in the rest. Check each row for a date that may be blank.
- **Blank addresses can cost two codes their rules.** If over a tenth of a code's addresses are
  valid as blank dates, both its row and the date's may get `?`. Replace those by hand.
- **A row's comment leaves out the records that have no valid reading,** so a code that's mostly
  damaged can look unanimous. Look at the count `with none` above the rows, and at the export's
  conflicts.
- **Some fields aren't code fields,** even in a heading that you write. They include a header that's
  `PIC X` in one record type and `PIC 9` in another, one that's `XX` in one and two `X` in another,
  and a flag under an `OCCURS` outside the overlay. Declare the header alike in each type, or give
  each flag an entry of its own.
- **A header under a leading FILLER can't select an overlay inside that record type.** Spell out the
  header's fields in place of the FILLER.
- **Not every pair of fields is tried.** The best field is paired with every other, and the best
  eight with one another. To try another pair, write its heading and run `analyze -t`.
- **`analyze` is slow on wide records,** where its time grows with the square of the width. On
  10,000 records, 100 overlays that vary took about half a minute, and 300 took over three minutes.
  Analyze a sample, or give `-t` a table with rules or headings for the overlays that you know.
- **The file mustn't be replaced while `analyze` runs,** since it's read more than once. The command
  may then crash, or wrongly say that no field predicts. Analyze a copy if a new delivery could
  arrive. For the same reason, anything but a regular file is refused.

### Exporting and encoding
- **A code that you write by hand may never match,** since it's compared as bytes. `'1'` is a 1 and
  a space in a `PIC 99`, and isn't the packed 1 of a `PIC 9 COMP-3`, so those records go to an `any`
  row or get no rule. Have `analyze -t` fill in the heading, and copy its codes.
- **Damage can go unreported where there's no rule.** A damaged value is exported under another
  reading if that's the only valid one, as the date 19870231 is under text. Give its code a rule
  for the date, and it becomes a conflict.
- **`encode` can't tell an export that was cut short after a whole line,** and writes just the
  records that it got. So don't pipe an export into your only copy of the records.

### Files and signals
- **The export and its doubts are saved one after the other.** A failure between them, as on a full
  disk, can leave new doubts beside an old export. After a failure, export again.
- **One pipe or device can't be named as both outputs.** `-o /dev/stdout --doubts /dev/stderr` is
  refused in a terminal. Leave out `-o` to send both there.
- **A signal isn't quiet while an output waits for its reader,** as when it's piped into `less`. The
  run ends after five seconds with a message, and can leave a hidden `.NAME.….saving~` file. Delete
  that, or let the next save of NAME do so.
- **Don't redirect standard error into an input.** The command then exits with 2 and writes nothing,
  not even why. But if it's also denied a look at one of its inputs, the denial is written there.
  That takes an input in a folder that you may not enter, or an output that wrongly names a folder,
  with an input that's a link out of it.

## What's proved
Each proof is for every input, in calls that return. That the command doesn't crash is only tested,
and it can if its file is replaced during `analyze`.

The proofs start from fields and table rows that have already been read, and stop at each field's
value and each overlay's choice. So these jobs are **only tested**, for every item below:
- Reading a copybook: its columns, words, pictures and clauses, what a field inherits from its
  group, and which entries are FILLER, nest, repeat or share bytes.
- Reading and writing a table's text, and locating the code fields that it names.
- Putting values, notes and doubts together into lines, and lines back into whole records.
- That the table of characters is really code page 037.

1. **Bad digits.** A reading is never chosen if a named packed, zoned, date, edited or
   `BLANK WHEN ZERO` field in it has an invalid digit or sign. A date's listed placeholder doesn't
   count as one, and an overlay inside the reading needs just one clean reading of its own. A valid
   edited number has no letter but its CR or DB. Unless it's a zero that's shown as spaces or
   asterisks, it has at least one digit, and one under each 9. The rest of what an edited picture
   allows, and that whatever COBOL prints is accepted, is only tested.
2. **Doubts.** A reading is valid exactly when its text, digits, signs and dates are, in every
   occurrence. A rule is followed exactly when its reading is valid and none after its `unless` is.
   Otherwise the record is in doubt, and gets no other reading. With no rule, a reading is chosen
   exactly when it's the only valid one, and several are ambiguous. A record's rule is what its
   narrowest matching row says, whatever the rows' order. A table is refused if two rows cross and
   their combination has no row. Export counts each doubtful case once, as the right kind. Turning
   the counts into a summary and an exit code is only tested.
3. **Amounts.** A valid packed, zoned or binary amount is exported with its sign, and each digit in
   the right column. `encode` stores exactly the amount, text or date that it's given, or refuses
   it. It never refuses one that fits the field and is written as `export` would write it. An invalid
   field is always exported as hex, and only hex can encode one. An edited amount that isn't blank
   gets a point, or a comma, where its picture has a V.
4. **Restoring.** Whatever bytes a field has, exporting it and encoding that JSON, with its note if
   it needs one, gives them back. Restoring a whole record is only tested.
5. **Proposals.** These are proved from the counts of valid readings, which leave out records that
   have none. A row gets a rule only if it has enough records, and nine in ten are valid in that
   reading. If nine in ten are valid in another reading too, some code with enough records tells the
   two apart, and the rule's reading is placeholders beside data in at most half of the row's
   records. The rule's `unless` lists every stricter reading that's valid in any of the row's
   records, with placeholders counted as above. All of that holds for `any` rows and filled-in rows
   too. If a code has enough records, and all are valid in just one reading, that's the reading
   found for it. None is found if a stricter one is valid in over a tenth of them, and counting
   placeholders never wins a tie. Counting the records and their placeholders, finding a field's
   common values, picking the field or pair and deciding which rows `any` replaces are only tested.
   So is the result: that under a proposed rule, a record of the same file that's also valid in a
   stricter reading is always in doubt.
6. **Files.** A regular file that's named as an output is saved whole or not at all. Nothing is
   saved until the system has said, once at the start of the run, that it isn't one of the inputs.
   Once its arguments are parsed, a command reports no failure and gives no summary until it has
   checked that no input is standard error. That check itself is only tested, and has the limit
   that's given under Files and signals. If `encode` has encoded no record, it only saves once the
   system has said that the output is missing, empty or not a regular file. That such outputs do get
   an empty result is only tested. So are refusing two outputs that are one file, refusing to print
   into an input, and cleaning up after a signal.
7. **Layouts.** A field with a picture has the size that COBOL for z/OS gives it. The sizes of floats
   and pointers aren't proved. A named number has its digits checked, unless it's binary. A field
   keeps its decimal places, the side of its sign, and any `DATE FORMAT`, `NULL WHEN` or
   `BLANK WHEN ZERO`. Whichever readings are chosen, the fields cover the record with no gap or
   overlap.
8. **Placeholders.** A date is exported as `null` exactly when the whole field holds a placeholder
   that it lists, and is then valid. No day of the calendar is ever `null`. `encode` takes `null` for
   a date exactly when it lists a placeholder, and writes the first unless there's a note. A note
   only ever changes a `null`, and only into a listed placeholder. The plus that `encode` writes,
   and leaving out the notes that aren't needed, are only tested.

## What's tested
A *drawn* input is one that a test makes at random.
- Drawn copybooks, tables and records are exported and compared with a separate model, line for line
  and doubt for doubt, and then encoded again. Others are restored from random bytes.
- Each rule that's proposed for a drawn file is checked against a recount of that file, and so is
  whether it leaves each record in doubt.
- Proposals for drawn files of up to 11 fields, with pairs, bare headings and placeholders, are
  compared with a separate model. Each set of rows over two codes and `any` is parsed in several
  orders.
- Under each placeholder, no date of a drawn file is exported as an address. Nor are a code's
  addresses exported as `null` when most of them only begin like a placeholder.
- Drawn copybooks read the same with each line end. Cards are tried run together, with text after
  column 80, and with characters of one to four bytes.
- A field's codes are compared with a plain count, on both sides of each limit and in several
  orders. The built command finds a code that's damaged in 300 of 300,000 records.
- Standard error is sent into each input of each command, which has to leave every file as it was.
- Edited numbers are printed by a separate version of COBOL's editing, and have to be valid.
- An export of 100,000 records is compared with what a generator in Python meant.
- A file in which a fifth of the dates are placeholders is analyzed, exported and restored, and so
  is the largest record of them.
- Saving is tried under kills, power cuts and disk failures, and the built command under signals.
- Records with up to 900 overlays are analyzed in 100 MB.

All of that data is synthetic: nothing was compared with a COBOL compiler or a real bank's file.
`stet prove` and `stet test --scripts` run these checks, and slow/ has one that takes gigabytes.

Records are streamed. On 96 MB of the example's records, `analyze` and `export` each took about a
second, and `encode` two.
