# Notes

## Rules that must always hold
1. I get a go-ahead exactly when my bundles belong together. Each is in the records, is scanned once, has pieces left and isn't of a shade that's on hold. Every two have the same style and size, and the same layers if both are numbered. They have the same shade or an approved pair, and it isn't enough that both match a third. No piece comes twice, and every left has its right and every right its left.
2. The order that I scan in never changes the answer.
3. The bundle that I'm told to pull is one that I scanned, and what's said to be wrong with it is true. So I'm told `on_hold` only of a shade that I put on hold.
4. A spare that I'm offered holds enough pieces, and if I swap it in and scan again, I get a go-ahead.
5. If I make all of a plan's swaps and scan again, I get a go-ahead for the garments that I was promised. None of them pulls a bundle that I marked as sewn in.
6. I'm never told `swaps=none` when there's a plan, or given more swaps than are needed.
7. A garbled datagram never gets me a go-ahead, and doesn't stop the line.
8. While a records file is broken:
   - I get no go-ahead that the last good records wouldn't give.
   - An approval that I withdraw stops counting within seconds, and a hold that I add counts as soon, if its row can be read or has only a [slip that's allowed for](#holds-with-a-slip). Such a row is a hold for rules 1 and 3 too.
   - A bundle with no readable row, as when I delete or garble it, gets no go-ahead and isn't offered as a spare, from a few seconds after I finish saving and however the file ends. There are just two exceptions, in which it stays as it was: bundles.csv has no readable row at all, or it's still being written.
   - A scan that passed still does, if its own bundles and approvals have stayed listed as they were, and none of its shades has been put on hold. An approval is listed only if its row has its line break.
9. Text inside a properly quoted cell never counts as a row.
10. Starting the server during a save never gets a held shade a go-ahead, unless the save stalls for a second.

## Other rules
### Scans and replies
- Piece 7 is sewn to piece 7, so numbered bundles, spares included, have to cover exactly the same layers. They needn't come from one lay, since a garment may use several fabrics.
- A scan needn't be the whole garment. But it can't have a left without its right, or two sleeves could be sewn on without their shades being compared.
- A shade pairing is approved for all styles, and in both directions.
- A number that's unknown or scanned twice is reported before any other fault, and the lowest such number is the one named. One that's both is reported as unknown.
- Otherwise the blame goes to a faulty bundle that has a spare, then to the one with the most clashes, then to the highest number. A hold isn't counted as a clash.
- A bundle's hold is reported first, then a clash, then its being empty, and then its being unpaired. The clash is the one with the lowest number, and the first of style, size, same piece, layers and shade.
- Leading zeros in a number don't count, and replies leave them out. Any run of spaces or tabs parts two words, and commands are in capitals.
- Of a request's mistakes, a bad tag is reported first, then a bad count, then too few or too many bundles, then a bad number. A reply to a bad tag has just `#` for its tag.

### Spares and plans
- Only a bundle that's marked as a spare is offered, and it may be the other side of its panel. Spares with equally many pieces are listed by number.
- In place of an offending bundle, enough pieces are as many as the smallest of the other bundles holds. For spoiled panels, they're as many as the station asks for.
- Having no side counts as a side of its own. So a lone left may be swapped for a spare of its panel that has no side, and that's a change of side.
- A star doesn't excuse a fault. If a starred bundle is empty or on hold, or two of them clash, there's no plan.
- A search that gives up says `too_hard` even if it has found a plan, since that may not be the best.
- A search goes by the records that were in use when it began, which is after any wait for its turn.

### Reading the files
- Spaces around a name don't count, but two spaces inside it aren't one. Of the other gaps, only U+00A0 is a space there.
- Different accents are different names. In `oa`, `oe` and `uy`, a tone mark counts the same on either vowel, but not in other vowels, such as `oă` or `uê`.
- A count of pieces or a layer number above 2^56 is refused.
- A bundle may hold more pieces than it has layers, since a layer may yield several. So 200 typed for 20 is believed.
- The columns may be in any order and case, and extra ones are ignored. None that's used may come twice. A side may be written `L` or `R`.
- A cell is empty if it has only spaces, tabs or no-break spaces, quoted or not. A blank line or a row of any number of such cells is skipped, even above the header or in a broken file, but still counts in line numbers. A row with anything in any cell is read, even if that's in an extra column.
- A file with no final line break is broken even if its last row is one of empty cells, since that may be the start of a longer one.
- A hold's row may stand anywhere, or be repeated. It matches any bundle of its shade, even an empty one or a spare.
- A hold that matches none is logged for each of its rows, with the line, but not while a file is broken. The files are reloaded once just after the start, so it's logged twice then.

### Starting and reloading
- A bad option ends the server with code 2, and a port that's in use with code 1.
- At the start, both files have to be left alone for the same second. Until then a SIGHUP is ignored, and a SIGTERM or SIGINT ends the server by that signal, not with code 0.
- At a later SIGHUP, the files are read at once. But if bundles.csv stops in the middle of a line, the server first waits a second to see whether it's still being written.
- Appending to a file every second counts as writing it in place, so nothing new counts meanwhile.

### While a file is broken
- A bundle takes a lower count, or stops being a spare, as its row says. It goes if its row is changed in another way, or contradicted by another row.
- A withdrawn bundle is reported as `unknown`, and a withdrawn approval as `shade`. It stays withdrawn until both files are mended, even if its row is put back.
- No hold is lifted until both files are mended, even one that was added meanwhile.
- A row that's garbled or lost counts as deleted, since a pause costs less than a ruined garment. So a missing shades.csv withdraws every approval.
- An unfinished last row of bundles.csv counts if it can be read, since it may be a real change. So a last cell that's cut short can withdraw what nobody touched, as when `yes` is lost, or bundle 13 is read as 1.
- A properly quoted cell reads the same as in a good file. A stray quote costs only its own row, which takes in the lines of any such cell beside it, unless a later quote closes it at the end of a cell.
- In a file that's still being written, a quote that isn't closed may be the start of a cell. So no later line is a row until the file has been left alone.

### Holds with a slip
- A row with a mistake breaks shades.csv, and approves nothing. But a running server holds the shade in its `shade` cell if its `hold` cell says `yes`, with any spaces around it. It does so too if `approved_with` is blank and `hold` is neither blank nor `no`. No other slip holds anything.
- Cells are counted from the left, however many there are. With no `hold` column, the cell just past the header's last stands for it.
- An inch mark in an unquoted cell doesn't keep a row's cells from being counted. A cell that begins with a stray quote is read with that quote, so `NAVY-C,,"yes` holds, but no later cell is counted.
- A cell that a short row lacks is blank. But it's unknown after such a quote, or on a last line with no line break. So with `hold` as the second column, a last line of `NAVY-A,n` holds nothing, as it may be the start of an approval.
- A hold on a last line with no line break counts, unless the line ends in its `shade` cell, where `A1` may be the start of `A12`.
