# Notes

## Rules that must always hold
1. A reading with an invalid digit or sign in a named field is never chosen, whatever the table says. A placeholder that a date lists isn't an invalid digit or sign.
2. Nothing is guessed. A record with several valid readings and no deciding rule is reported as ambiguous, and `unless` only turns a choice into a doubt, never into another reading.
3. An amount keeps every digit and its sign, on the way out and on the way back.
4. Encoding an exported record restores its original bytes, even if it was damaged or doubtful.
5. A rule is proposed only where the file supports it, and never between readings that the file can't tell apart. Under it, a record of that file that's also valid in a stricter reading is never exported without a doubt, whatever the placeholder. An `any` row is no exception.
6. Only a record's narrowest matching row ever gives it a rule, so the order of a table's rows never changes an export.
7. A date is `null` only if the whole field holds a placeholder that its own clause lists.
8. A run never changes its own input, and one that fails leaves no half-written file under an output's name. README.md gives the one limit, which is about standard error.
9. `encode` never replaces a file that holds some records with none. Only `encode` refuses this: given an empty file, `export` still replaces an old export, and `analyze` an old table.
10. A layout is the same with LF, CRLF or CR, and with É for E in a literal.

## Other rules
Copybooks:
- A file is read as cards, in columns 8 to 72, only if every line looks like a card. Code that has no sequence number and runs past column 80 doesn't.
- What may run past a card's column 80 is a line with `*` or `/` in column 7, one whose code begins with `*`, and a `*>` comment, wherever it begins outside a literal. A debugging line, with D in column 7, may not. NEL doesn't end a line, and isn't a blank.
- `OCCURS DEPENDING ON`, `SYNC`, `COPY`, level 77 and the picture symbols P, N, G and E are refused. So are other dialects' usages, such as `COMP-6` and `NATIONAL`, even as names. Levels 66 and 88 are ignored, but one that runs on into the next entry is refused.
- A picture may end with a period or a comma, as in `PIC ZZ9..`, unless it has an X or an A.
- A record has at most 16,777,215 bytes, an edited number 249, a decimal number 38 digits and a binary one 18.
- An overlay is as long as its longest declaration, and has the name of its first. A declaration that's all filler isn't a reading.
- `DATE FORMAT` goes on a text, zoned or packed field. It takes YYYYMMDD, DDMMYYYY, MMDDYYYY or YYYYDDD, or any of them with YY.
- `BLANK WHEN ZERO` goes on an edited number, or a zoned one with no S, and never on a date. Either clause is refused anywhere else.
- `NULL WHEN` goes among a date's other clauses, in any order. It lists one or more placeholders, in just the spellings that README.md gives. It's refused on anything but a date, even at level 66 or 88, and so is a second one or a repeated placeholder. NULL may still be a name or a value.

Validity:
- A sign is C, D or F in a signed field, and only F in an unsigned one, as in COBOL's NUMERIC test with IBM's defaults. A, B and E are invalid.
- Text is valid if it has no control codes, or is all LOW-VALUES, which is exported as null.
- An edited number, such as `ZZ9.99CR`, is valid if its digits, signs and insertions stand where its picture puts them. Leading zeros may be left in, and the point may be a comma, so `    05` is valid as `ZZZ.99`. A `BLANK WHEN ZERO` field may also be all spaces. Both are exported as that text, with a point where the picture has a V, or a comma if it has periods of its own.
- An edited number that was never filled in is invalid, like a zoned one: `ZZ9` can't be spaces or LOW-VALUES. It can be blank if its picture has no 9, or if it's `BLANK WHEN ZERO`.
- Binary fields, floats, pointers and fillers are always valid. Floats and pointers are exported as hex.
- A date of all zeros is valid, a negative one isn't, and the year 00 is a leap year.
- The placeholders `SPACES`, `LOW-VALUES` and `HIGH-VALUES` fill every byte, even of a packed date or a separate sign. `ZEROS` and `NINES` fill every digit, with any sign that a real date could have in that field, so never a minus. Each occurrence of a date is judged by itself.
- A reading is valid if all its fields are, in every occurrence, and each overlay inside it has a valid reading.

Tables:
- A third or repeated field in a heading is refused, and so are a repeated row and a row with the wrong number of codes.
- `any` may be in either case, like the table's other words. After a row's codes, ANY is a reading's name.
- Of two rows that cross, the later is refused, unless the combination that they share has a row anywhere under that heading, even a `?`. Any other mistake in the table is reported first.
- An `unless` is refused if it follows `?`, or names nothing, an unknown reading, the rule's own, or one twice.

Proposals:
- A code field is text, an edited number or a whole number, of at most 8 bytes. It's outside the overlay, in any reading of another one too, or is a header that two of its readings share. A reading that begins the record with FILLER shares all that the filler covers, but only for choosing among those readings. A header under that filler can't select an overlay inside that record type.
- If a field has at most 256 values, each is a code. If it has more, its codes are the values that at least one record in 256 has, and it's a code field only if those cover at least 99 records in 100. The records' order makes no difference, and memory doesn't grow with the file.
- For wrong guesses, the records whose value isn't a code are like a code with too few records, which gets the guess for the whole file. The comment after the rows counts just those that no row matches.
- A field is proposed only if, for some reading, it removes three quarters of the wrong guesses at whether that's valid. The fewest wrong guesses plus codes wins, and then the first in the record, except that a shared header comes last, and a field of an enclosing reading or table entry comes after those outside it. So a flag with 2 codes and 20 wrong guesses beats a field with 40 codes and none.
- A pair counts as one field whose value is both together, so the rules for codes, rare values, wrong guesses, readings and `unless` are the same.
- For pairing, the fields with two or more codes are ranked by wrong guesses plus codes, and then by offset. A pair names its better field first.
- A pair qualifies if, for some reading, each of its fields alone leaves wrong guesses, and the pair leaves at most a quarter of the smaller number. The best has the fewest wrong guesses plus codes, then the better first field, then the better second. It has to beat the best single field's sum, if there's one to propose. It then heads the five predictors at most that are listed, and no other pair is listed.
- A pair's rows are sorted by first code, then second. Each code of the first field is also judged on all of its records, with the pair's codes to break ties and to say what's stricter. If that gives a rule, and each of its combinations that's a code and has enough records has a rule for the same reading, one `any` row replaces them all, with the whole's `unless` and counts. A combination that's too rare to be a code never holds that row back, though its records count toward the row's support and its `unless`.
- `analyze -t` keeps rows in their order. It fills in a bare heading by just those fields, in that order, and the new rules open the way to nested overlays. With no codes to list, the heading stays bare.
- Records with no valid reading don't count as evidence, and nor do their values.
- In asking which reading is stricter, a record holds a placeholder if any date does, in any occurrence, in any of its valid readings. Of an overlay inside a reading, only the valid readings count.
- In asking whether a reading is placeholders beside data, each occurrence counts, and a filler that mixes X'40' and X'00' has no data. An overlay inside the reading needs just one reading that's all placeholders, and has data only if each such reading does. A row whose other reading wins the tie keeps that rule.
- A code gets no rule if a stricter reading is valid in more than a tenth of its records, but too few to win.
- A proposed `unless` is in copybook order, and a kept one stays in its own. A record that it leaves in doubt isn't evidence for the overlays inside the rule's reading.

Exporting and encoding:
- A file that isn't a whole number of records is refused.
- So is a run whose output, named or redirected, is one of its inputs or its other output. Naming one pipe or device as both outputs is refused too, but `--doubts` may name the pipe or terminal that the export is printed to.
- Standard error only counts as an input if it's a regular file. Arguments that can't be parsed are reported there even then.
- Ctrl-C, SIGTERM, SIGHUP or a closed pipe ends a run quietly, with its temporary files removed, unless a signal comes while an output waits for its reader. The run then ends after five seconds and prints a message. That, or SIGKILL, can leave a hidden `.NAME.….saving~` file, which the next save of NAME removes.
- `export` refuses a record whose line would take 1 GiB, since `encode` couldn't read that back.
- Text loses its trailing spaces, and a blank filler is left out. The bytes after a short reading are the filler `NAME~REST`, and a repeated name becomes `NAME~2`.
- Under `OCCURS`, the note `NAME~NULL` is a list, with `null` for each occurrence that needs no note. The list of doubts shows a placeholder as `null` with no note, since each doubt has its own hex.
- `encode` refuses `null` for a date that lists no placeholder, and a note that isn't a listed placeholder. It takes a date of all zeros as text, whatever the date lists.
- In the list of doubts, records count from 1, and an offset counts from 0 within its record.
- An input of only blank lines has no records. `encode` then keeps any regular file with a byte in it that `-o` leads to, even through a link such as /dev/stdout.
- `encode` pads a short value, and refuses one that it would have to round or cut. An edited number has to be written as `export` would write it. It also refuses a missing or unknown member. It skips blank lines, takes hex for any field, and doesn't look at the table.
