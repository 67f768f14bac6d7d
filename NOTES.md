# Notes

## Open questions about the spec
None.

## Rules that must always hold
1. I get a go-ahead exactly when my bundles belong together. Each is in the records, is scanned once, has pieces left and isn't of a shade that's on hold. Every two have the same style and size, the same layers if both are numbered, and the same shade or an approved pair. No piece comes twice, and every left has its right and every right its left.
2. No garment gets two shades that weren't approved with each other, even if both match a third.
3. The order that I scan in never changes the answer.
4. If I swap in a spare that I was offered and scan again, I get a go-ahead.
5. A spare that I'm offered holds enough pieces.
6. The bundle that I'm told to pull is one that I scanned, and what's said to be wrong with it is true.
7. A garbled datagram never gets me a go-ahead, and doesn't stop the line. While a records file is broken:
   - I get no go-ahead that the last good records wouldn't give.
   - An approval that I withdraw stops counting within seconds, and a hold that I add counts as soon, if its row can be read or has only a slip that README.md allows for. Such a row is a hold for rules 11 and 12 too.
   - A bundle with no readable row, as when I delete or garble it, gets no go-ahead and isn't offered as a spare, from a few seconds after I finish saving and however the file ends. There are just two exceptions, in which it stays as it was: bundles.csv has no readable row at all, or it's still being written.
   - A scan that passed still does, if its own bundles and approvals have stayed listed as they were, and none of its shades has been put on hold. An approval is listed only if its row has its line break.
8. If I make all the swaps that I'm given and scan again, I get a go-ahead for the garments that I was promised.
9. I'm never told to pull a bundle that I marked as sewn in.
10. I'm never told `swaps=none` when there's a plan, or given more swaps than are needed.
11. I get no go-ahead for a scan with a bundle whose shade is on hold.
12. I'm told `on_hold` only of a bundle whose shade I put on hold.
13. Text inside a properly quoted cell never counts as a row.
14. Starting the server during a save never gets a held shade a go-ahead, unless the save stalls for a second.

## Other rules
### Scans and replies
- Piece 7 is sewn to piece 7, so numbered bundles have to cover exactly the same layers. They needn't come from one lay, since a garment may use several fabrics. A spare that was recut has no layer numbers and goes with any. A spare that has them is held to them.
- A station may not scan a left without its right. Otherwise the two sleeves could be sewn on in two scans, and their shades never compared.
- A scan needn't be the whole garment, and the server remembers no earlier scan. So a station has to scan the bundles that are already sewn in too, or their shades aren't compared.
- A shade pairing is approved for all styles, and in both directions. A shade always goes with itself.
- A number that's unknown or scanned twice is reported before any other fault, and the lowest such number is the one named. One that's both is reported as unknown.
- Otherwise the blame goes to a faulty bundle that has a spare, then to the one with the most clashes, then to the highest number.
- A bundle's hold is reported first, then a clash, then its being empty, and then its being unpaired. A hold isn't counted as a clash. The clash is the one with the lowest number, and the first of style, size, same piece, layers and shade.
- If two bundles are wrong, as when both sleeves clash with both front and back, one is named. No single spare would pass the check, so `CHECK` offers none, and it takes a `REPLACE` to mend both.
- Leading zeros in a bundle's number don't count, and replies leave them out.
- Of a request's mistakes, a bad tag is reported first, then a bad count, then too few or too many bundles, then a bad number.
- Commands are in capitals. A reply to a bad tag has just `#` for its tag.

### Spares
- A spare is always the same panel as the bundle that it replaces, but may be its other side. Spares with equally many pieces are listed by number.
- A bundle that isn't marked as a spare is never suggested, even if it would fit. Nor is a spare whose shade is on hold, in a list or in a plan.
- In place of an offending bundle, enough pieces are as many as the smallest of the other bundles holds. For spoiled panels, they're as many as the station asks for. But a `SPOILED` that's stopped gets the very `STOP` that `CHECK` would, so its count plays no part.
- A suggested spare isn't reserved. The server only reads the cutting records, so two stations may be offered the same spare until the cutting room lowers its count.

### Plans
- A plan has one to four swaps, pulls no starred bundle and keeps at least one. Each pulled bundle gets its own spare of the same panel from outside the scan, which holds as many pieces as the smallest bundle that stays.
- The best plan has the fewest swaps, then the most garments, the fewest pieces in its spares, the fewest changes of side, and the lowest numbers.
- Having no side counts as a side of its own. So a lone left may be swapped for a spare of its panel that has no side, as `CHECK` allows, and that's a change of side.
- A scanned bundle is never used as a spare, even if it's marked as one and the plan pulls it.
- A star doesn't excuse a fault. If a starred bundle is empty or on hold, or two of them clash, there's no plan.
- A search that gives up says `too_hard` even if it has found a plan, since that may not be the best.
- A swamped server may say `too_hard` for a shelf that isn't hard, after the waits that README.md gives.
- A search that's cut off by a shutdown says `too_hard` too, so that the station isn't left waiting.
- A search goes by the records that were in use when it began, which is after any wait for its turn.

### Reading the files
- Styles, sizes, panels and shades are compared without regard to case, spaces around them or how an accent was typed. Different accents are different names.
- In `oa`, `oe` and `uy`, a tone mark counts the same on either vowel. That's so of no other vowels, such as `oă` or `uê`.
- A no-break space (U+00A0) inside a name is a space. No other gap is, and two spaces aren't one.
- A count of pieces or a layer number above 2^56 is refused.
- A bundle may hold more pieces than it has layers, since a layer may yield several. So 200 typed for 20 is believed, and such a spare is offered for 200.
- The files' columns may be in any order and case, and extra ones are ignored. A side may be written `L` or `R`.
- If shades.csv has a `hold` column, it has just one, and every row needs a cell for it, even a blank one.
- A hold matches any bundle of its shade, even an empty one or a spare. One that matches none is logged for each of its rows, but not while a file is broken. The files are reloaded once just after the start, so it's logged twice then.
- In either file, a blank line is skipped, and so is a row whose cells are all empty or only spaces, quoted or not. It may have any number of cells and stand anywhere, even above the header or in a broken file. Tabs and no-break spaces count as spaces.
- A row with anything in any cell is read, even if that's in an extra column.
- A mistake's line number counts the skipped rows.
- A file is whole when it ends with a line break and has been left alone for a second. It has no closing row. So an export that dies at a line break, even after the header, withdraws every bundle or approval after it, and lifts every hold after it. And while bundles.csv is written in place every second, as by appending, nothing new counts and a deleted bundle stays.
- A file with no final line break is broken even if its last row is one of empty cells, since that may be the start of a longer one.
- A SIGHUP says that the files are finished, so they're read at once. But if bundles.csv stops in the middle of a line, the server first waits a second to see whether it's still being written. One that comes during the start is ignored.
- At the start, both files have to be left alone for the same second. Until then the server doesn't listen, and a SIGTERM or SIGINT ends it by that signal, not with code 0.

### While a file is broken
- Nothing new counts until both files are mended, but a withdrawal or a hold does, and only the scans that it touches stop. A bundle or an approval whose own row is garbled counts as withdrawn, with rule 7's two exceptions.
- A withdrawn bundle is reported as `unknown`, and a withdrawn approval as `shade`. It stays withdrawn until both files are mended, even if its row is put back, and even an approval that's back in a good shades.csv.
- No hold is lifted until both files are mended, even if its row is deleted or garbled, or shades.csv is missing. That includes a hold that was added meanwhile.
- A row with a mistake holds only the shade in its `shade` cell, so `NAVY-A,NAVY-B,yes` holds NAVY-A. It approves nothing.
- An inch mark in an unquoted cell doesn't keep a row's cells from being counted, wherever it stands. A cell that begins with a stray quote is read with that quote, so `NAVY-C,,"yes` holds, but no later cell is counted.
- A cell that a short row lacks is blank. But it's unknown after such a quote, or on a last line with no line break. So with `hold` as the second column, a last line of `NAVY-A,n` holds nothing, as it may be the start of an approval.
- A hold on a last line with no line break counts, unless the line ends in its `shade` cell, where `A1` may be the start of `A12`.
- A lost row counts as a deleted one, since a pause costs less than a ruined garment. So a copy of bundles.csv that's cut off stops the bundles past the cut, and a missing shades.csv withdraws every approval. An approval on a last line with no line break is lost too, since `A1` there may be the start of `A12`.
- An unfinished last row of bundles.csv counts if it can be read, since it may be a real change. So a last cell that's cut short can withdraw what nobody touched, as when `yes` is lost, or bundle 13 is read as 1.
- A stray quote costs only its own row, which takes in the lines of any properly quoted cell beside it. But if a later quote closes it at the end of a cell, the lines between are that cell's text, and not rows.
- In a file that's still being written, a quote that isn't closed may be the start of a cell. So no later line is a row until the file has been left alone.
