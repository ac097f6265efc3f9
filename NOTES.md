# Notes

## Open questions
SPEC.md leaves these open. Each says what the program does today.

- **What does a named range do when one of its lines is moved away?** It keeps the line, so a range
  can be in several pieces. A line that is moved into the middle of a range doesn't join it.
  Most spreadsheets track only a range's corners, and would lose or gain cells.
- **Does a line inserted in a named range join it?** Yes, if the lines on both sides of it belong to
  the range. One inserted at the range's edge doesn't.
- **Are there numbers or formulas?** No. A value is text, kept exactly as it was given, so `1.50`,
  `007` and `SEPT2` stay what they are.

## Rules that must always hold
1. A cell shows exactly what I last put in it, wherever its row and column have moved since.
2. Inserting or moving a row or a column never rewrites a cell tile.
3. A tile's form is chosen from how full it is, and never changes a value.
4. What was in a deleted column or row never reappears in a new one.
5. A named range keeps its cells through every edit, until I delete them.
6. A command happens completely or not at all, even if the power fails or another command runs at the
   same time. Once it has succeeded, it lasts.
7. A damaged file is reported, and is never shown to me as measurements.
