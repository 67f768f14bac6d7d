# Reviews

## 2027-01-07, at 7bda733
Each case was run on the built server. Unless it says otherwise, that started on a copy of example/.

### Bug
**A line inside a note is taken for a hold or an approval, if the note is in the last row of shades.csv and the file has no final line break.** It takes a note of three lines or more, with a middle line that looks like a row, so it should be rare. Both files below get the right answer if they end with a line break.

*A withdrawn approval still gets a go-ahead.* Save this, with nothing after the last quote:

    shade,approved_with,hold,note
    NAVY-A,NAVY-B,,
    GREY-A,GREY-B,,"replaces:
    NAVY-B,NAVY-C,,old
    Lan"

`CHECK #b 1002 1003 1014` should get `STOP #b bundle=1014 reason=shade with=1002 spares=9001`. No row approves NAVY-B with NAVY-C, and rule 7 in NOTES.md says that a withdrawal counts within seconds. NOTES.md also says that the lines between two quotes are a cell's text, and not rows. Eight seconds later, it still got `GO #b garments=20`.

*A shade that isn't on hold is said to be.* Save this in the same way:

    shade,approved_with,hold,note
    NAVY-A,NAVY-B,,
    NAVY-B,NAVY-C,,"retest passed, so removed:
    NAVY-C,,yes,failed wash
    Lan"

`CHECK #c 1102 1103` should get `GO #c garments=20`, since no row is a hold (rule 12). After two seconds it got `STOP #c bundle=1103 reason=on_hold spares=none`.

### For the owner to decide
These follow from README.md or NOTES.md, or aren't clearly ruled out, but each could ruin garments. The worst come first. In 1 to 4, `CHECK #c 1102 1103` got `GO` when NAVY-C was meant to be on hold.
1. **A hold can miss with nothing logged.** `NAVY C,,yes` holds no bundle, and nor does the name with an en dash or a zero-width space. The log says only `reload: 14 bundles`. Likewise `HOẢ-1` doesn't hold `HỎA-1`, though Vietnamese keyboards put that tone mark on either vowel, and NOTES.md says that how an accent was typed doesn't count. Should the log say how many bundles each hold stops?
2. **Two ditto marks hide a hold, with nothing logged.** With a `note` column, the rows `GREY-Y,,yes,"` and `NAVY-C,,yes,"` are read as one, so only GREY-Y is held. Should a cell with a line break in it be logged, or refused?
3. **A save that stalls at a line break lifts a hold.** With shades.csv written in place and paused just before its hold, the go-ahead came after 2 seconds and lasted until the rest was written.
4. **A hold with a slip in it stops nothing, and only the log says so.** That was so of `NAVY-C,,yes` when the header had no `hold`, a no-break space after `yes`, a comma or an inch mark in the row's unquoted note, and a file saved as UTF-16. It was also so of a last line with no line break, when `shade` was the last column. Should a row that names a shade and says `yes` hold it anyway?
5. **A hold can take over 10 seconds in a large factory,** where the ticket says a few. With a million bundles with Vietnamese names, it took 4 seconds, but 12 when it was saved 3 seconds after a broken bundles.csv. With bundles.csv replaced about once a second, it took 5 to 11, or 10 to 16 if that file was broken.
6. **A deleted bundle can go on getting a go-ahead,** in both of rule 7's exceptions. Collar 1004 passed for the 27 seconds that I watched while rows were appended twice a second. It also passed when the same save renamed the column `pieces`.
7. **Adding `hold` to the header alone withdraws every approval,** since their rows lack a third cell. That's safe and logged, but it stops every garment of two shades, just as the first hold is typed in by hand.

### What else was tried, with no bug found
- 30,000 `REPLACE` requests on random factories with holds, against a separate brute-force model. Every reply matched, including about 11,000 plans of one to four swaps.
- 28 random shelves of the size that README.md times (0.2 s at most), and a `CHECK` with 300,000 spares (0.3 s).
- Floods of searches that are too hard. A hold still counted within 4 seconds. At 100 of them a second, a `CHECK` waited up to 2.5 seconds.
- Empty, oversized and non-UTF-8 datagrams, two requests in one, and the limits of a count.
- Holds in files with a byte-order mark, CRLF, open quotes, a repeated header, Latin-1 or decomposed accents. Files that were missing, cut off or slowly written, a restart on a broken one, and 2,000 SIGHUPs.
- A records folder that's a link, switched while in use. A file that links to outside the folder is refused at the start, with a message that says why.

## 2027-01-07, a second review, at 976ef39
The code is as it was for the review above, so its findings still stand. Each case was run on the built server. Unless it says otherwise, that started on a copy of example/.

### Bugs
**1. A restart while shades.csv is being written lifts a hold, with nothing logged.** Start with `NAVY-C,,yes` in shades.csv. Write the file again in place, steadily, with the same hold as its last row:

    { printf 'shade,approved_with,hold\nNAVY-A,NAVY-B,\n'
      for i in $(seq 80); do sleep 0.1; echo "GREY-$i,GREY-X,"; done
      echo NAVY-C,,yes; } > shades.csv

Half a second in, stop the server and start it again. `CHECK #c 1102 1103` should get no go-ahead (rule 11), so the server should wait for the file or exit with code 2. README.md says that a file that's being written in place counts as broken, and NOTES.md that one is whole only once it's been left alone for a second. This writer never stalls, so it isn't item 3 above.

The server started on the half-written file, and gave `GO #c garments=20` for 9 seconds, in three runs out of three. Without the restart, the reply was `STOP #c bundle=1103 reason=on_hold spares=none` throughout. It starts on a half-written bundles.csv too, and calls the later bundles `unknown`.

**2. While a file is broken, a name with a CRLF inside it is taken for another name.** That takes a quoted name of two lines, so it should be rare. Here `\r\n` stands for those two bytes.

*An untouched bundle is withdrawn.* Start with this for 1004's row:

    1004,RUN-TEE,M,"collar\r\nrib",,1,20,NAVY-A,20,no

`CHECK #j 1001 1002 1003 1004` gets `GO #j garments=20`. Add the line `oops` to shades.csv. It should still get that, since its bundles and approvals are listed as they were (rule 7). After two seconds it got `STOP #j bundle=1004 reason=unknown spares=none`. With `\n` for `\r\n`, it kept its go-ahead.

*A new hold doesn't count.* Start with `"NAVY-C\r\nlot 7"` for every `NAVY-C` in bundles.csv, and a `hold` column in shades.csv. Remove bundles.csv, and add the row `"NAVY-C\r\nlot 7",,yes`. `CHECK #c 1102 1103` should get `STOP #c bundle=1103 reason=on_hold spares=none` within seconds (rules 7 and 11), as it does when both files are good. Ten seconds later, it still got `GO #c garments=20`.

**3. A search that's cut off by a shutdown gets no reply.** Any search that's still running will do. These records make one that takes about 3 seconds:
- Bundles 1 to 5 are panels `p1` to `p5` of one style and size, in shade `A`. Bundle 5 has 20 pieces, and the others have none.
- Each of `p1` to `p4` has 300 recut spares of 20 pieces. Spare i of panel p has the shade `Kp-i`, which is approved with `A`.
- `Kp-i` is approved with `Kq-j` when p and q differ, and so do i and j modulo 3.

Send `REPLACE #t 1 2 3 4 5`, and a SIGTERM 0.3 seconds later. The reply should be `ERROR #t reason=too_hard`, since NOTES.md says that such a search "says `too_hard` too, so that the station isn't left waiting". The server exited with code 0 and sent nothing, in five runs out of five. With 3, 10 or 40 requests under way, none got a reply. The harm is small, since a station that hears nothing asks again.

### For the owner to decide
1. **An inch mark in a note of several lines turns its lines into rows, even with a final line break.** This is a second way to the first review's bug, but NOTES.md allows it, since a stray quote "costs only its own row". In that review's first file, put `seen on a 2" swatch"` for `Lan"`, and end the line. The file is logged as broken, but `CHECK #b 1002 1003 1014` goes on getting `GO`. Deleted collar 1004 also kept its go-ahead, when its old row was pasted into such a note in bundles.csv.
2. **A byte that isn't UTF-8 is logged with no line number,** though README.md says that a mistake's line is logged. With one `ô` saved as Latin-1, the log names the file and says only `it isn't UTF-8 text`. Nothing new counts, and the server won't start, until someone finds the row.
3. **A `SPOILED` on a huge shelf holds up every station.** With a scan of 64 and a million spares that all fit, another station's `CHECK` waited 2.8 seconds. That was the nearest I got to README.md's limit of 10 seconds of work.

### What else was tried, with no bug found
- 300,000 `CHECK` and `SPOILED` requests on 1,500 random factories, against a separate model, half of them after damaging both files. The files had shuffled columns, mixed line endings, cleared rows, odd notes and Vietnamese names typed in several ways. Two factories differed, both where a later quote closed a stray one, as NOTES.md says it does.
- Shelves built to be slow, of the size that README.md times, with lefts and rights, five different smallest bundles and long names. The slowest took 0.9 seconds, and none was `too_hard`.
- Sixteen reloads of a million bundles, good and broken. Memory peaked at 807 MB, neither it nor the open files kept growing, and no station waited over 0.1 seconds. Bundle numbers that are all multiples of 2^32 or 10^12 loaded as fast as any.
- A hold while a million bundles were rewritten in place without a pause (6 seconds), and during 40 hard searches on one or two cores (2 seconds).
- A records folder that's deleted or renamed and made again, and a file that becomes a pipe, a folder or a link to outside.
- IPv6 with its largest datagram, a sender on port 0, 3,000 stations that left before their replies, and a second server on the same port.
- The line numbers that are logged after blank rows, cleared rows and cells of several lines.
