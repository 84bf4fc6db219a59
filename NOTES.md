# Notes

## Open questions
- **Which signs are valid?** SPEC.md doesn't say. We follow COBOL's NUMERIC test with IBM's defaults: C, D or F in a signed field, and only F in an unsigned one. The processor also takes A, B and E. If the bank's files use those, or C in unsigned fields, such readings count as invalid.
- **What if a rule names an invalid reading while another is valid?** We choose neither, and report a conflict. A damaged date is still valid text, and shouldn't pass as an address.
- **How is a date declared?** Old descriptions don't mark dates, and a name is no proof. A field is checked against the calendar only if it has a `DATE FORMAT` clause.
- **Which code page?** We assume EBCDIC 037. A file in another EBCDIC page is still restored exactly, but some of its punctuation and accents are shown wrongly.

## Rules that must always hold
1. A reading with an invalid digit or sign is never chosen, whatever the table says.
2. A record with several valid readings and no deciding rule is reported as ambiguous. Nothing is guessed.
3. An amount keeps every digit and its sign, on the way out and on the way back.
4. Encoding an exported record restores its original bytes, even if it was damaged or doubtful.
5. A rule is proposed only where the file supports it, and never between readings that the file can't tell apart.
6. A run never overwrites its own input, and one that fails leaves no half-written file.
