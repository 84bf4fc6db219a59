# Reviews

## 2027-01-07, at f52e74c

Three bugs, all seen in the built command. None loses bytes: every export that was encoded again
restored its file.

### Tried
- About 7,900 drawn copybooks, with nested overlays, tables, placeholders, odd names and damaged
  records, through `analyze`, `analyze -t`, `export` and `encode`. All were restored, with no panic.
- About 45 odd copybooks, all 256 one-byte codes through a table, and each printable character
  against Python's code page 037.
- Links, pipes, both outputs in one pipe, a full disk, Ctrl-C, and a file that's empty, cut short,
  or cut or replaced during a run.
- The largest record, 47 nested overlays, 200 record types, and 40 overlays with 200 flags.

### Bugs

#### 1. An accent in a card cuts off the end of its code
Save this as UTF-8. `OCCURS 12` ends in column 72.

    000100 01  R.
    000200     05 A PIC X(4) VALUE 'CAFÉ'                          OCCURS 12
    000300        TIMES.

- **Right:** 12 occurrences and a record of 48 bytes, as with `'CAFE'`, or with the same text in
  Latin-1. NOTES.md says that columns 8 to 72 are read, and README.md calls them safe.
- **Did:** `layout` prints `text, 1 times` and `A record has 4 bytes.`, with exit 0. Any file of
  48-byte records also divides into those, so the check on a file's size wouldn't catch it.

More often a good copybook is refused. If `VALUE 'CAFÉ'.` ends in column 72, the next entry gets
`05 isn't a clause that can be read`.

#### 2. `analyze` panics or answers wrongly if its file is replaced during the run
The copybook, r.cpy:

    01 R. 05 K PIC XX. 05 S PIC X. 05 ADDR PIC X(8).
    05 DUE REDEFINES ADDR PIC 9(8) DATE FORMAT YYYYMMDD.

Two files of 22 MB, from Python:

    def file(first, rare):
        body = lambda k, s: ["1 OAK ST", "19871101"][(k + s) % 2].encode("cp037")
        record = lambda k, s: k.to_bytes(2, "big") + bytes([0xF1 + s]) + body(k, s)
        common = b"".join(record(first + k, s) for k in range(20) for s in (0, 1))
        return common * 50000 + b"".join(record(1000 + k, 0) for k in range(rare))
    open("one", "wb").write(file(0, 1000))
    open("two", "wb").write(file(100, 0))

Swap one for the other, as a new delivery would. The run took 0.9 s, so try delays across that.

    ln -f one cur; ln -f two new; (sleep 0.5; mv new cur) & overlay analyze r.cpy cur

- **Right:** `overlay ADDR by S K`, which each file gives by itself, or else a refusal with exit 2.
- **Did:** at 0.5 s, `Panic … "pairs come after their fields"` and exit 101. At six of the other
  eight delays, `No field predicts the valid reading`, with exit 0 and no warning. That's true of
  neither file.

#### 3. A header under a leading FILLER can't select an overlay inside that record type

    01 HEAD.
      05 KIND PIC X.
      05 SUB PIC X.
      05 AMT PIC S9(15) COMP-3.
    01 ACCT.
      05 FILLER PIC XX.
      05 ADDR PIC X(8).
      05 DUE REDEFINES ADDR PIC 9(8) DATE FORMAT YYYYMMDD.

The file has 100 each of `H0` with X'000000000012345C', `A11 OAK ST` and `A219871101`.

- **Right:** `overlay ACCT.ADDR by HEAD.SUB`, with `'1' ADDR` and `'2' DUE`, and no doubts. NOTES.md
  says that a code field is "outside the overlay, in any reading of another one too", and that a
  reading that begins with FILLER "shares all that the filler covers". If ACCT spells out KIND and
  SUB, those rules are proposed.
- **Did:** it offers HEAD.SUB for the outer overlay, but says `No field predicts the valid reading`
  for ACCT.ADDR, and all 100 dates are exported as ambiguous. The heading can't be written by hand
  either: `HEAD.SUB isn't among the code fields for ACCT.ADDR: there are none`, with exit 2.

### For the owner to decide
Each of these follows README.md or NOTES.md, but could hurt a user. All were run.

1. **Should dates that hold HIGH-VALUES switch off `unless`?** Take ADDR as `X(8)`, and DUE over it
   with `NULL WHEN HIGH-VALUES`. Code A has 700 addresses and 300 real dates, B has 2,000 addresses,
   and D has 2,000 dates, of which 400 are the placeholder. That isn't text, so DUE no longer counts
   as stricter. `analyze` proposes a plain `'A' ADDR`, and **the 300 dates are exported as
   addresses, with no doubt and exit 0.** With NINES as the placeholder, A gets `?` and all 300 are
   in doubt. README.md gives no warning of this.
2. **Should damage go unreported where there's no rule?** A damaged value is exported under any
   other reading that's valid, and isn't a doubt. Under a row that says `?`, 150 dates of 19870231
   became addresses. With no table, the damaged packed number X'00123A5C' became the binary amount
   `+001194588`, and 123 with a plus in an unsigned field became the text `12C`.
3. **Should a numeric FILLER be checked?** A reading with `ABC` in a `FILLER PIC 999` was chosen,
   with exit 0. SPEC.md says that one with invalid digits never is.
4. **Should guessing that a copybook is cards give a message?** In an indented copybook, a `COMP-3`
   in columns 73 to 80 was dropped. So was a line of `DATE FORMAT YYYYMMDD` that was indented by six
   spaces, since D in column 7 marks a debugging line. README.md warns only of the first.
5. **Should blank addresses cost both codes their rules?** With `NULL WHEN SPACES`, and a fifth of
   both the addresses and the dates blank, both codes got `?`, and 1,200 of 2,000 records were in
   doubt. The table can be mended by hand.
6. **Is `analyze` fast enough on wide records?** With 200 flags and 40 overlays that vary, 20,000
   records (10 MB) took 18 s, where `export` took 0.4 s. At that rate a million take 15 minutes.
7. **May a failed export replace the list of doubts?** On a full disk it did.

## 2027-01-07, second review, at 8c46cbd

Four more bugs, all seen in the built command. None loses a record's bytes. The code hasn't changed
since the review above, whose findings aren't repeated here.

### Tried
- 2,000 drawn files with known readings, one or two code fields, damaged codes and tables of
  entries. Each chosen reading and each doubt agreed with a separate check in Python.
- Those files again with their records sorted and shuffled, their tables' rows shuffled, kept or
  filled in by `analyze -t`, and their exports rewritten with sorted keys, escapes and CRLF. No
  answer changed, and each was the same as from the build before `NULL WHEN`.
- About 40 copybooks with odd line ends, change tags, continued literals and stray periods, and
  about 15 odd code fields and hand-written tables.
- A real terminal, a pager, named pipes, `nohup`, closed streams, a pipe that stalls for 75 s, two
  exports to one file at once, and `export` piped into `encode`.

### Bugs

#### 1. Cards with no line feeds lose every field but the first
This is what a copybook of 80-byte cards looks like after a binary transfer and `iconv`:

    printf '%-80s' '000100 05 ACCT PIC X(8).' '000200 05 BRANCH PIC X(4).' \
      '000300 05 NAME PIC X(12).' > r.cpy
    printf '12345678WESTJOHN SMITH  ' | iconv -t IBM037 > r.dat
    overlay export r.cpy r.dat

- **Right:** `{"ACCT":"12345678","BRANCH":"WEST","NAME":"JOHN SMITH"}`, as after `fold -w80`, or
  else a refusal. A line of 240 columns isn't a card, and no owner would want its code dropped.
- **Did:** three records, with the accounts `12345678`, `WESTJOHN` and ` SMITH`, no doubt and
  exit 0. `layout` says `A record has 8 bytes.`, as it does if the cards end in CR or NEL.

It goes unnoticed only if the first card is a whole field, and that field's size divides the file's.

#### 2. `analyze` takes over three minutes on 10,000 records
Each number is also declared as text, which is COBOL's usual way to allow a blank one.

    import random
    random.seed(1)
    open("w.cpy", "w").write("01 R.\n" + "".join(
        f"05 X{i} PIC X(4). 05 N{i} REDEFINES X{i} PIC 9(4).\n" for i in range(300)))
    cell = lambda: "    " if random.random() < 0.2 else f"{random.randrange(50):04}"
    open("w.dat", "wb").write("".join(cell() for _ in range(300 * 10000)).encode("cp037"))

- **Right:** seconds, or tens of them. The record has 1,200 bytes and the file 12 MB, which `export`
  checks in 0.2 s.
- **Did:** 204 s, with no output until the end, to say `No field predicts` 300 times. With 100 such
  numbers it took 20 s, so the time grows with the square of the width. This is the sixth gap above,
  at ten times the cost for a file of about that size.

#### 3. Ctrl-C leaves a temporary file if an output is waiting for its reader
With 200 copies of examples/accounts.dat in many.dat, run this and press Ctrl-C:

    overlay export accounts.cpy many.dat --doubts out/d | less

- **Right:** NOTES.md says that Ctrl-C, SIGTERM or SIGHUP "ends a run quietly, with its temporary
  files removed", and that it takes SIGKILL to leave one.
- **Did:** after 5 s it printed `stopped: the grace period after a signal ran out` and `waits: cores
  not shown, because they're blocked: 1`, and left an empty `out/.d.….saving~`. SIGTERM and SIGHUP do
  the same. So does Ctrl-C with `-o FILE` and `--doubts` naming a pipe that nobody has opened.

#### 4. Both outputs can't be named as one terminal or pipe

    overlay export accounts.cpy accounts.dat -o /dev/stdout --doubts /dev/stderr

- **Right:** the records and the doubts, with exit 1. NOTES.md says "Both outputs may go to one pipe
  or terminal", and that works if `-o` is left out.
- **Did:** in a terminal, `writing /dev/stdout would overwrite /dev/stderr`, with exit 2. It also
  refuses /dev/tty for both, /dev/stdout for both into a pipe, and /dev/null for both.

### For the owner to decide
Each of these follows README.md or NOTES.md, but could hurt a user. All were run.

1. **Should a short reading win when there's data after it?** ADDR is CARE-OF and STREET, each
   `X(8)`, and DUE is a date over the first 8 bytes with `NULL WHEN SPACES`. Code A has 100 addresses
   with a blank CARE-OF, B has 100 full ones, and D has 100 dates. `analyze` proposes `'A' DUE`, and
   **each of A's addresses is exported as `"DUE":null,"DUE~REST":"1 OAK ST"`, with no doubt and
   exit 0.** README.md says only that blank addresses may leave a `?`.
2. **Should a proposed table be safe for the next delivery?** If code A had no dates in the analyzed
   file, it gets `'A' ADDR` with no `unless`. In a second file, 30 dates under A were exported as
   addresses, with no doubt and exit 0. README.md says "of the same file" only among its proofs.
3. **Should a code that its field can't validly hold get a message?** `'1' DUE` is accepted for a
   `PIC 99`, where it means `1` and a space, and for a `PIC 9 COMP-3`, which the export shows as
   `"1"`. It never matches, so with `any ADDR` below it, 100 dates became addresses, with exit 0.
4. **Should `encode` be able to tell that an export is incomplete?** A printed export that was
   stopped by SIGTERM ended with a whole line, and encoded to 24 MB of 192, with exit 0. In
   `export r.cpy r.dat -t typo | encode r.cpy /dev/stdin -o r.dat`, the export failed, and `encode`
   **replaced r.dat with an empty file.** Each run by itself keeps rule 8.
5. **Should more fields count as code fields?** None of these is tried, though it decides every
   record: a header that's `PIC X` in one record type and `PIC 9` in the other, one that's `XX` in
   one and two `X` in the other, and a flag in a `PIC X OCCURS 2` outside the overlay. The dates stay
   ambiguous, and the message is just `No field predicts`. A hand-written heading for the first was
   refused.
6. **Should a row's comment count its unreadable records?** A code with 990 unreadable records and 10
   of LOW-VALUES got `'Z' ADDR  # 10 records: 10 ADDR`, which looks unanimous to whoever reviews it.
   The 990 were then listed as conflicts.
