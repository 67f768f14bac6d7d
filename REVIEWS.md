# Reviews

## 2027-01-07, at 7bda733
Each case was run on the built server. Unless it says otherwise, that started on a copy of example/.

### Bug
**A line inside a note is taken for a hold or an approval, if the note is in the last row of shades.csv and the file has no final line break.** It takes a note of three lines or more, with a middle line that looks like a row, so it should be rare. Both files below get the right answer if they end with a line break.

*A withdrawn approval still gets a go-ahead.* Save this, with nothing after the last quote:

    shade,approved_with,hold,note
    NAVY-A,NAVY-B,,
    GREY-A,GREY-B,,"replaces:
    NAVY-B,NAVY-C,,old
    Lan"

`CHECK #b 1002 1003 1014` should get `STOP #b bundle=1014 reason=shade with=1002 spares=9001`. No row approves NAVY-B with NAVY-C, and rule 7 in NOTES.md says that a withdrawal counts within seconds. NOTES.md also says that the lines between two quotes are a cell's text, and not rows. Eight seconds later, it still got `GO #b garments=20`.

*A shade that isn't on hold is said to be.* Save this in the same way:

    shade,approved_with,hold,note
    NAVY-A,NAVY-B,,
    NAVY-B,NAVY-C,,"retest passed, so removed:
    NAVY-C,,yes,failed wash
    Lan"

`CHECK #c 1102 1103` should get `GO #c garments=20`, since no row is a hold (rule 12). After two seconds it got `STOP #c bundle=1103 reason=on_hold spares=none`.

### For the owner to decide
These follow from README.md or NOTES.md, or aren't clearly ruled out, but each could ruin garments. The worst come first. In 1 to 4, `CHECK #c 1102 1103` got `GO` when NAVY-C was meant to be on hold.
1. **A hold can miss with nothing logged.** `NAVY C,,yes` holds no bundle, and nor does the name with an en dash or a zero-width space. The log says only `reload: 14 bundles`. Likewise `HOẢ-1` doesn't hold `HỎA-1`, though Vietnamese keyboards put that tone mark on either vowel, and NOTES.md says that how an accent was typed doesn't count. Should the log say how many bundles each hold stops?
2. **Two ditto marks hide a hold, with nothing logged.** With a `note` column, the rows `GREY-Y,,yes,"` and `NAVY-C,,yes,"` are read as one, so only GREY-Y is held. Should a cell with a line break in it be logged, or refused?
3. **A save that stalls at a line break lifts a hold.** With shades.csv written in place and paused just before its hold, the go-ahead came after 2 seconds and lasted until the rest was written.
4. **A hold with a slip in it stops nothing, and only the log says so.** That was so of `NAVY-C,,yes` when the header had no `hold`, a no-break space after `yes`, a comma or an inch mark in the row's unquoted note, and a file saved as UTF-16. It was also so of a last line with no line break, when `shade` was the last column. Should a row that names a shade and says `yes` hold it anyway?
5. **A hold can take over 10 seconds in a large factory,** where the ticket says a few. With a million bundles with Vietnamese names, it took 4 seconds, but 12 when it was saved 3 seconds after a broken bundles.csv. With bundles.csv replaced about once a second, it took 5 to 11, or 10 to 16 if that file was broken.
6. **A deleted bundle can go on getting a go-ahead,** in both of rule 7's exceptions. Collar 1004 passed for the 27 seconds that I watched while rows were appended twice a second. It also passed when the same save renamed the column `pieces`.
7. **Adding `hold` to the header alone withdraws every approval,** since their rows lack a third cell. That's safe and logged, but it stops every garment of two shades, just as the first hold is typed in by hand.

### What else was tried, with no bug found
- 30,000 `REPLACE` requests on random factories with holds, against a separate brute-force model. Every reply matched, including about 11,000 plans of one to four swaps.
- 28 random shelves of the size that README.md times (0.2 s at most), and a `CHECK` with 300,000 spares (0.3 s).
- Floods of searches that are too hard. A hold still counted within 4 seconds. At 100 of them a second, a `CHECK` waited up to 2.5 seconds.
- Empty, oversized and non-UTF-8 datagrams, two requests in one, and the limits of a count.
- Holds in files with a byte-order mark, CRLF, open quotes, a repeated header, Latin-1 or decomposed accents. Files that were missing, cut off or slowly written, a restart on a broken one, and 2,000 SIGHUPs.
- A records folder that's a link, switched while in use. A file that links to outside the folder is refused at the start, with a message that says why.
