# Reviews

## 2027-01-07, at f52e74c

Three bugs, all seen in the built command. None loses bytes: every export that was encoded again
restored its file.

### Tried
- About 7,900 drawn copybooks, with nested overlays, tables, placeholders, odd names and damaged
  records, through `analyze`, `analyze -t`, `export` and `encode`. All were restored, with no panic.
- About 45 odd copybooks, all 256 one-byte codes through a table, and each printable character
  against Python's code page 037.
- Links, pipes, both outputs in one pipe, a full disk, Ctrl-C, and a file that's empty, cut short,
  or cut or replaced during a run.
- The largest record, 47 nested overlays, 200 record types, and 40 overlays with 200 flags.

### Bugs

#### 1. An accent in a card cuts off the end of its code
Save this as UTF-8. `OCCURS 12` ends in column 72.

    000100 01  R.
    000200     05 A PIC X(4) VALUE 'CAFÉ'                          OCCURS 12
    000300        TIMES.

- **Right:** 12 occurrences and a record of 48 bytes, as with `'CAFE'`, or with the same text in
  Latin-1. NOTES.md says that columns 8 to 72 are read, and README.md calls them safe.
- **Did:** `layout` prints `text, 1 times` and `A record has 4 bytes.`, with exit 0. Any file of
  48-byte records also divides into those, so the check on a file's size wouldn't catch it.

More often a good copybook is refused. If `VALUE 'CAFÉ'.` ends in column 72, the next entry gets
`05 isn't a clause that can be read`.

#### 2. `analyze` panics or answers wrongly if its file is replaced during the run
The copybook, r.cpy:

    01 R. 05 K PIC XX. 05 S PIC X. 05 ADDR PIC X(8).
    05 DUE REDEFINES ADDR PIC 9(8) DATE FORMAT YYYYMMDD.

Two files of 22 MB, from Python:

    def file(first, rare):
        body = lambda k, s: ["1 OAK ST", "19871101"][(k + s) % 2].encode("cp037")
        record = lambda k, s: k.to_bytes(2, "big") + bytes([0xF1 + s]) + body(k, s)
        common = b"".join(record(first + k, s) for k in range(20) for s in (0, 1))
        return common * 50000 + b"".join(record(1000 + k, 0) for k in range(rare))
    open("one", "wb").write(file(0, 1000))
    open("two", "wb").write(file(100, 0))

Swap one for the other, as a new delivery would. The run took 0.9 s, so try delays across that.

    ln -f one cur; ln -f two new; (sleep 0.5; mv new cur) & overlay analyze r.cpy cur

- **Right:** `overlay ADDR by S K`, which each file gives by itself, or else a refusal with exit 2.
- **Did:** at 0.5 s, `Panic … "pairs come after their fields"` and exit 101. At six of the other
  eight delays, `No field predicts the valid reading`, with exit 0 and no warning. That's true of
  neither file.

#### 3. A header under a leading FILLER can't select an overlay inside that record type

    01 HEAD.
      05 KIND PIC X.
      05 SUB PIC X.
      05 AMT PIC S9(15) COMP-3.
    01 ACCT.
      05 FILLER PIC XX.
      05 ADDR PIC X(8).
      05 DUE REDEFINES ADDR PIC 9(8) DATE FORMAT YYYYMMDD.

The file has 100 each of `H0` with X'000000000012345C', `A11 OAK ST` and `A219871101`.

- **Right:** `overlay ACCT.ADDR by HEAD.SUB`, with `'1' ADDR` and `'2' DUE`, and no doubts. NOTES.md
  says that a code field is "outside the overlay, in any reading of another one too", and that a
  reading that begins with FILLER "shares all that the filler covers". If ACCT spells out KIND and
  SUB, those rules are proposed.
- **Did:** it offers HEAD.SUB for the outer overlay, but says `No field predicts the valid reading`
  for ACCT.ADDR, and all 100 dates are exported as ambiguous. The heading can't be written by hand
  either: `HEAD.SUB isn't among the code fields for ACCT.ADDR: there are none`, with exit 2.

### For the owner to decide
Each of these follows README.md or NOTES.md, but could hurt a user. All were run.

1. **Should dates that hold HIGH-VALUES switch off `unless`?** Take ADDR as `X(8)`, and DUE over it
   with `NULL WHEN HIGH-VALUES`. Code A has 700 addresses and 300 real dates, B has 2,000 addresses,
   and D has 2,000 dates, of which 400 are the placeholder. That isn't text, so DUE no longer counts
   as stricter. `analyze` proposes a plain `'A' ADDR`, and **the 300 dates are exported as
   addresses, with no doubt and exit 0.** With NINES as the placeholder, A gets `?` and all 300 are
   in doubt. README.md gives no warning of this.
2. **Should damage go unreported where there's no rule?** A damaged value is exported under any
   other reading that's valid, and isn't a doubt. Under a row that says `?`, 150 dates of 19870231
   became addresses. With no table, the damaged packed number X'00123A5C' became the binary amount
   `+001194588`, and 123 with a plus in an unsigned field became the text `12C`.
3. **Should a numeric FILLER be checked?** A reading with `ABC` in a `FILLER PIC 999` was chosen,
   with exit 0. SPEC.md says that one with invalid digits never is.
4. **Should guessing that a copybook is cards give a message?** In an indented copybook, a `COMP-3`
   in columns 73 to 80 was dropped. So was a line of `DATE FORMAT YYYYMMDD` that was indented by six
   spaces, since D in column 7 marks a debugging line. README.md warns only of the first.
5. **Should blank addresses cost both codes their rules?** With `NULL WHEN SPACES`, and a fifth of
   both the addresses and the dates blank, both codes got `?`, and 1,200 of 2,000 records were in
   doubt. The table can be mended by hand.
6. **Is `analyze` fast enough on wide records?** With 200 flags and 40 overlays that vary, 20,000
   records (10 MB) took 18 s, where `export` took 0.4 s. At that rate a million take 15 minutes.
7. **May a failed export replace the list of doubts?** On a full disk it did.
