# Garbled Accent Repair

A web page that turns `RenÃ©e`, `Ren&Atilde;&copy;e` and `Ren%C3%A9e` back into `Renée`. It finds which wrong conversions scrambled each cell of a list, undoes them in layers, and leaves healthy cells alone. It has no server, and neither sends nor saves your list, so a reload starts over. Once you've approved a group, left out a cell or corrected one, you're asked first, as you are before a new list, split or code page.

It's written in Stet, whose pages are experimental and have been tried mostly in Chromium.

## Using it

1. Paste spreadsheet cells, CSV or plain lines. Or open a file, or try the sample. If a file's accents look wrong, choose how it's read under **Read as**.
2. **Groups** has a card for each chain of damage. Approve one if its samples look right, and untick any cell to leave it out. Click a cell's row to see its layers, its scores and the readings that lost.
3. **Flagged** lists what can't be repaired, and **Whole list** previews the result.
4. Open a cell from any of the three to correct it by hand, and then approve **Corrected by hand** under Groups.
5. Copy or download the list. If your system expects a code page, choose it under **Save as** first. **Report** is a CSV of every damaged or corrected cell and what became of it.

```sh
stet run --watch                  # serves the page, with Node 22.15 or later
stet prove --thorough
stet test --thorough --scripts    # some tests need Chromium
```

## The rules that it keeps

These gaps go for all the rules below. REVIEWS.md has cases where a rule failed in a part that isn't proved, and not all of them are mended.
- The proofs are about the list as the page has read and split it. Whether it chose the right encoding and separator is only tested.
- They take the tables of code pages and HTML names on trust. Tests compare every byte of every code page, and all 2,125 names, with Python's, and try numbered escapes on about 28,000 characters in eight spellings.
- That the page never panics or hangs is only tested, and so is all that it draws, including the samples. The proofs about the page as a whole trust Stet's experimental model of one.

**A repair is offered only if doing the damage again gives back exactly the pasted cell.**
- Every repair is checked for this as it's made, escapes and their spelling included. It's proved that no repair can exist without passing, and that one is only ever applied to the text it was checked against.
- It's proved, for any text, that undoing one misreading of bytes gives back the very text that was misread, and that a layer of escapes can be written back exactly.

**Lost characters are flagged, and never invented.**
- Every repair is checked to keep at least as many of each of `?`, `�` and the substitute character, U+001A, as were pasted.
- It's proved that a cell pasted with a `�` or U+001A is flagged, and so is one whose repair uncovers one. That only a correction takes it off **Flagged** is only tested. No correction can have either mark, which is proved.
- A byte that was dropped leaves no such mark, so there the rule is only tested, and doesn't always hold. Such a cell may count as healthy, or be offered a wrong repair and no flag, as `KOLÃÅ` (once `KOLÁŘ`) is offered `KOĹ`. Not all such repairs are marked.
- Spotting a `?` that stands for a letter, a character or an escape that was cut short, or a mark that stays escaped goes by the rules under "What's flagged as lost", and is only tested.

**Cells outside approved groups stay untouched.**
- It's proved that the cells add up to the pasted text, and that the export has each of them byte for byte, in order, unless its chain is approved and it wasn't left out, or it has an approved correction. With nothing approved, the export is the pasted text. A flag or a mark plays no part in what's exported.
- It's proved that every cell is examined, and that each one with a repair is listed once, in the one group that has its chain.
- It's proved that a valid UTF-8 file opens with no byte changed. Any other that isn't UTF-16 is proved to start at Windows-1252, alone or in a mix. Any file that opens, unless it's all ASCII or has a byte order mark, is proved to have a choice that includes each code page alone, and to be read again from its own bytes when she chooses.
- It's proved that a code page alone reads every byte, and that if she then approves nothing and saves in it, she gets her file back byte for byte.
- A file that's read as a mix has no such proof, and one bad byte garbles the other accents in its cell. Until she overrules a wrong guess, healthy cells can change with nothing approved.
- These are only tested: UTF-16, whether a file is taken for a mix, that Read as shows those choices and the one in use, the notice, the five cells beside it, and the step that hands the pasted text or the file's bytes to the proved code unchanged.

**A correction is exported as she saved it, in just the cells that she gave it to, and only while it's approved.**
- It's proved that a corrected cell reads back from the export as its correction while corrections are approved. Until then it's exported as pasted, even if its chain is approved. Saving the pasted text as a correction changes no byte.
- It's proved that a save gives the text to the opened cell, to its equal cells if that's asked for, and to no other. A refused one changes no correction. It's only refused for `�` or U+001A, or for a cell that fails the check under "No cell moves", and then the first such cell is named.
- It's proved that removing a correction changes no other, and that saving or removing one changes no approval or left-out cell. The exception is that removing the last one takes back the corrections' approval.
- The compiler checks that only the correction box can make a correction, and only their card can approve or remove one. These are only tested: that the box does so on Save alone, what it starts with, and that it hands on what she typed and ticked.
- It's proved that there are at most five matches, and that each is the best text of an unflagged cell in that column. Which ones fit, their counts and their order are only tested, as are working out a best text and a cell's column.

**No cell moves.**
- It's proved that the export, split at the same separator, reads back as the same rows and columns, each with its pasted, repaired or corrected text, whatever is approved, left out or typed. The one exception to the text is a byte order mark that a repair or a correction puts at the very start, which becomes the list's mark, so `ï»¿"Name"` reads back as `Name`.
- That rests on a check of each repair or correction against the cells around it. A repair that can't be written safely, even in quotes, isn't offered, and its cell is flagged. Such a correction is refused. It's proved that this check only fails after an unclosed quote, or to that byte order mark. Under **Lines only**, that proof leaves out a cell that's emptied.
- Reading back means by this page's reader, which is proved to follow `grammar.stet`. Another program may split a list differently, as it may one with stray quotes. The numbers given to rows and columns are only tested, and so is that Stet's CSV reader agrees on valid files.
- In a list split at semicolons, the reader takes a semicolon after an HTML name for part of an escape, so the two cells `email&phone;Köln` count as one. It's proved that no cell with a semicolon outside quotes is offered a repair in a short row, and that one that would have had a repair is flagged. Counting a row's cells, and finding a cell's row, are only tested. In a row that isn't short, such a repair can still remove a column.
- It's proved that the guess at the separator follows a `sep=` line, and is never Lines only for a name that ends in `.csv`. That it otherwise splits the most rows alike is only tested, as is handing it the file's name.

**What leaves the page is what you approved for the list in front of you.**
- It's proved that all that's ever copied is that export. So is every download apart from the report, in the encoding that **Save as** is set to. In UTF-8 it's the export byte for byte, and gains a byte order mark just if **For Excel** is ticked and it had none.
- It's proved that a download in a code page has one byte for each character, and reads back in that code page as exactly the export, less its mark. So nothing is ever written in place of a character that the code page lacks.
- It's proved that the export is refused only for such a character, that the check behind the bar's warning finds just the cells that have one, in order, and that it finds none exactly when the export can be saved. That the bar shows them and disables Download is only tested, as is the character that it names.
- It's proved that a newly examined list, split or code page starts with nothing approved or corrected, that the list and its code page can't change while their approvals are kept, and that approving one chain approves no other. The compiler checks that only a group's card can approve, and only a sample's row can leave a cell out or put it back.
- These are only tested: that each button does its job, that a card approves the chain that it shows, that you're asked before a choice is forgotten, that a list which comes again is only taken for the one under review if it's read and guessed alike, that the two controls set **Save as** and **For Excel**, and what the report says.

**Healthy cells are left alone, and damaged ones get the best chain.**
- Each text gets a score for how odd it looks. It's proved that a repair always scores as less odd than the pasted cell, and that a cell which scores zero gets none. That a healthy cell scores zero isn't proved, and nor is that a garbled one is noticed.
- A repair's cost is its oddness plus a point for each layer, less an excuse for capitals beside small accents, as in `KöLN`. It's proved that the excuse is between zero and that oddness, and needs both a character from à to ÿ and a layer of UTF-8 read as Windows-1252 or Latin-1.
- It's proved that the search tries every chain of up to four known layers that fit. If any passes the checks, with a cost and an oddness below the cell's oddness, the search gives just the cheapest of those, with every tie.
- It's proved that UTF-8 misread once, in any of the seven code pages, gets a repair from the search if that made it odder by two points or more and the true text passes the checks. It isn't proved to be the true text, only to cost no more.
- The score is a judgment and is only tested. So are the choice among ties, which repairs are marked, the order of the samples, that the excuse is ever given, the list of known layers apart from those seven, and when escapes or the two misreadings between code pages count as fitting, which includes telling a link, a path, JSON or markup from damage. An exact repair can still be wrong: the healthy `àèìòù` is offered as misread Cyrillic with no mark, and `UMEÅ’S` as `UMEŒS` with one. That's why nothing is approved for you.

## How a file is read

Pasted text gets no choice. Nor does a file that's all ASCII, or is marked as UTF-8 or little-endian UTF-16 and is valid. Any other file's bytes can't settle it, so the page guesses, and **Read as** overrules the guess.

| The file | Starts at | Read as offers |
|-|-|-|
| is valid UTF-8 | UTF-8 | that, and the seven code pages that are listed below |
| is a mix, since most of its accented cells are UTF-8 | UTF-8 and Windows-1252 | a mix with each of the seven, and the seven alone |
| is neither | Windows-1252 | the seven |

- A code page alone reads every byte, even those of a byte order mark. A mix keeps what's UTF-8, and has its code page for the rest.
- Each file starts at its guess, even if it was last read in another way. Unless it's read as UTF-8, a notice says how it was read, and only says that it isn't UTF-8 if it isn't.
- Beside Read as are the first five different cells whose text depends on the choice, as they're now read. In a file that's taken for a mix, those that aren't UTF-8 come first, whatever she chooses.
- Choosing examines the file's own bytes again, at the same separator, with nothing approved or left out.

## How it's split

The separator is guessed in this order, and can be changed under **Split at**.
1. A first line that's just `sep=` and a tab, semicolon, comma or bar settles it, after any byte order mark. That line stays in the export.
2. Otherwise it's the one that splits the most rows alike, whichever rows those are, if that's more than half of those in the first 20 KB. Blank lines don't count, and a tie goes to the first of tabs, semicolons, commas and bars. Failing that, a tab there means Tabs.
3. If that finds none, it's tried again without the first line, which may be a title.
4. If that finds none either, a file whose name ends in `.csv`, in any case, is split at Commas. Any other list is Lines only.

## What it undoes

A chain has up to four of these layers, in any order:
- UTF-8 read as Windows-1252, Latin-1, Mac Roman, Windows-1250, Windows-1251, DOS 437 or DOS 850
- Windows-1252 read as Latin-1, and Windows-1251 read as Windows-1252 if that left four accents in a row that aren't stumps, and no accent four times over (see below)
- HTML escapes, percent codes and `\u` escapes

Many systems put only a to z into capitals. So where UTF-8 read as Windows-1252 or Latin-1 gives small letters from à to ÿ, capitals beside them don't count against that repair, and `KÃ¶LN` becomes `KöLN`. No repair changes a letter's case. Other small letters get no such excuse, but most of Europe's come back without it, as in `Å¡IMON`. Among capitals, `ė`, `ķ`, `ŗ` and `ŷ` go unnoticed, since they're garbled to look like the healthy `UMEÅ—LUND`, and so do a few Vietnamese letters. And a few unlikely runs of accents, such as `ÿè` or `Ÿé`, are still taken for a further layer.

Other damage, such as Shift JIS, may go unnoticed, and so may a garbled cell of a letter or two.

## Which repairs are marked

A marked repair counts as "to look at closely", and is among its group's first samples. A mark never changes what's offered, its group or what's exported. A cell shows the first of these that fits.
1. **Another reading fits too**, if a chain that tied gave another text.
2. **May run as a formula**, if a spreadsheet might now run it.
3. **Still looks odd**, by its score.
4. **Could be healthy**, on a repair of a single layer in which every change is of one of these kinds:
   - Misread UTF-8 that was pasted as just two characters, straight after a capital. The first is a capital, and the second is a capital, `’`, `…`, `™`, `®` or a no-break space, as in `UMEÅ’S` or `PÄŤ`.
   - A percent code of two digits from 0 to 9 that starts the pasted cell or follows white space, as in the Turkish `%20 indirim`.
5. **Mixes scripts**, if the repair has a layer of misread bytes, and its text has a letter of a script other than Latin straight after a small letter from a to z, as in `Ciuva骀`. A letter that belongs to no one script, such as the `ʻ` of `Hawaiʻi`, doesn't count.

## What's flagged as lost

The text can't always settle it, so the rules are simple and lean toward a flag. Each is about what's left after the cell's repair, if it has one. A cell shows the first of these flags that fits.

**Lost character** is a `�`, or the substitute character U+001A, which the page shows as `SUB`. An escaped U+001A, as in `M%1Aller`, is flagged too, but stays escaped, so that no repair writes it into the export. Either mark is also flagged where escapes belong, as in `<b>M&#65533;ller</b>`.

**Probably lost, now a ?** is a `?` outside a link that comes straight after a letter (`Andr?`), comes before a small or capital letter (`?ukasz`), or starts a word with `??`.
- A single `?` is taken for a question if it has two or more words before it, and either ends the cell or has white space and then a capital after it. It's still flagged if every word in the cell starts with a capital, as in `Ana Jos?`, or with an accent that was left small among capitals, as in `éRIC DUPR?`.
- Words and links run from one white space to the next. A word has a letter in it, so `12 Rue Andr?` is flagged, and the one that the `?` touches counts.
- So `Paid?` is flagged needlessly, and `Maria de Jos?` and `12b Rue Andr?` are missed, since they can't be told from `Has she paid?`.

**Part of a character lost** is an `Ã` straight before a letter from a to z (`DÃaz`), or before `Â`, `Å`, `Æ` or `Ë` (`GÃÂ¡bor`). So is an `Ã`, `Â`, `Ä` or `Å` straight after a small letter (`ApaÄe`), an `Ã` or `Â` before a `?`, one that ends a word and follows no capital (`10Â kg`), or an `â€`, unless it starts a whole garbled character.
- So `MÃLLER` is missed, since it can't be told from `SÃO`, and so is `Åukasz`, which is just like `Åsa`. A healthy `AnnaÅberg` is flagged needlessly.
- Four or more accents in a row are flagged too if they're all stumps, the first bytes of one script's letters, as in `ÃÂÃÂ` or `ÐÑÑÐ`. So the healthy `jäääär` is flagged needlessly.
- The same letter from À to ÿ four times in a row is flagged too, as in `ÕÕÕÕÕ`, which was an Armenian name. No text that has that is taken for misread Windows-1251. So Cyrillic that really has it, as `Óðàààà` (`Ураааа`) does, gets no repair, and stumps that take turns, as in `ÔÕÕÖÕ`, are still offered Cyrillic with no flag.

An escape that was cut off has that flag too, if it ends the text outside a link. It changes no repair.
- That's `&` and three or more characters that begin an HTML name or are all of one (`Jos&eac`), `&#`, `&#x` or `&#X` and any digits of that kind (`Jos&#23`), a letter, `%` and one hex digit (`Dupr%C`), or `\u` and up to three hex digits (`Dupr\u00`).
- So `Jos&ea` and `Dupr%` are missed, and so is a cut with anything after it, even a space. `Dupr%C3` and `Dupr%C3%A` are **No exact repair**. In a list split at semicolons, the one after `Jos&#23` is taken for the escape's own, so that cut is missed too.
- The healthy `male&female`, `Print&copy` and `C:\docs\u1` are flagged needlessly.

## Correcting by hand

Any cell that wasn't pasted empty can be corrected, even a healthy one or a column's name. The box starts with its *best text*: its correction, else its offered repair, else what was pasted.
- **A correction** is never trimmed or repaired, and may be empty. It's quoted where a repair would be. Saving the pasted text is a correction too, and changes no byte.
- **Equal cells** are the others in that column with the same pasted text and no correction. If she ticks the box, each gets a correction of its own.
- **Matches** are shown if the best text has `�`, U+001A or `?`. A match is the best text of an unflagged cell in that column, which has characters outside ASCII in place of each run of those marks: at least one, and at most as many as the run has. Up to five are shown, commonest first and then by first row. Picking one, or a reading that lost, only fills the box.
- **It's refused** if it still has `�` or U+001A, or can't be written without moving a cell. If one of the equal cells can't take it, none does, and the first in the list is named.
- **Corrected by hand** is a group of its own. It starts unapproved, stays approved as she adds more, and goes with its approval when the last correction is removed.
- **A corrected cell** never gets its chain's repair, and is exported as pasted until that group is approved. It leaves Flagged, and the summary counts it only as corrected by hand. Removing its correction puts it back as it was.
- **The report** has its row, whose Outcome is `Corrected by hand` once approved and `Untouched` until then. Damage and Flag still say what the page found.

The ticket left these open:
- Enter in the box is a line break, and Tab leads on to Save. After a save from Flagged, the focus goes to the row that takes that one's place. Characters in the box that can't be seen are named under it.
- On its chain's card, a corrected cell's repair is struck through and its Include box is disabled. It isn't counted there as left out or to look at closely.
- Row 1 can be an equal cell or a match, even when it names the columns. The corrections' card is in the list's order.

## Saving in a code page

**Save as** offers UTF-8 and the seven code pages of Read as, for every list. It starts at UTF-8, however the file was read. Like **For Excel**, it stays as she set it for a new list, split or Read as. Changing it asks nothing, and changes no approval, correction or left-out cell.
- In a code page, Download writes the export with one byte for each character. Its quotes, separators, line endings and name are as they are in UTF-8.
- A code page has no byte order mark, so the list's own is left off, and For Excel is disabled. It keeps its tick for when she's back at UTF-8.
- The notice about how a file was read ends by saying what the download will be.
- Copy and Report don't follow it. The report is always UTF-8.

The ticket left these open:
- **If the code page lacks a character of the export, there's no download.** A `?`, a look-alike or a gap would lose that character, and change a cell that she never approved. So Download is disabled, and the bar counts such cells and names the first, with its character. She can open it from there to correct it, or choose another Save as.
- That goes by what would be exported now, so approving or leaving out a cell can start or end it. No code page has `�`, so a cell with one needs an approved correction first.
- A mark that a repair or a correction puts at the very start is the list's own, and is left off. Anywhere else, it's a character that the code page lacks.

## Where the brief was silent

- A misreading is undone for a whole cell or not at all. So `Peña y NÃºÃ±ez` is flagged, since no one conversion would have spared its `ñ`.
- Escapes stay where they belong: percent codes in a cell with a link, HTML escapes in markup, and backslashes in JSON or a Windows path.
- A percent code that isn't UTF-8, as in `Jos%E9`, could be from any code page. So it's flagged if it's part of a word, and isn't repaired.
- The summary's "repairs approved" and "repairs not approved" count repairs alone. The bar says whether corrections are approved.
- If chains tie for a cell, it gets the one that fits the most cells in the list.
- A repair that uncovers a separator or a line break is quoted, so that no cell moves. So is one that puts a tab in a single column, and one that would otherwise take the next semicolon for an escape's, as `Print&copy` would, or close an earlier stray quote.
- If quotes don't help, the cell stays as pasted and is flagged **Repair would move other cells**, unless it has a loss to flag. That goes for `%2Cb` in `"a,%2Cb`, and for a garbled mark before a quoted name with a separator in it, as in `ï»¿"Last, First"`.
- In a list split at semicolons, a row is *short* if it has fewer cells than the first row (a `sep=` line aside), or than more than half of the rows. There a cell with a semicolon outside quotes may be several, as `email&phone;Köln` is, so its repair is held back and flagged in the same way. Every row counts toward the half, even a blank one or a `sep=` line.
- In UTF-8, **For Excel** adds a byte order mark. A browser turns pasted line endings into LF, so open the file to keep them.

## Limits that remain

**Reading**
- The page can't tell a file's code page. If she leaves a Windows-1250 file at Windows-1252, `Łódź` is still exported as `£ódŸ`. The five cells that are shown may also look the same in two code pages that differ further down.
- Nor can it tell a code page from UTF-8. Until she chooses one alone, Windows-1251's `Ні` may be exported as `ͳ`, and Windows-1250's `SPÓŁKA` as `SPӣKA`, with no notice if the whole file is valid UTF-8. A Windows-1252 file whose accented cells are mostly garbled starts as a mix.
- A file gets one code page, and only from the seven. One that isn't taken for a mix isn't offered one.

**Splitting**
- One column that's pasted, or isn't in a `.csv` file, is Lines only. So may be a list of a row or two under two lines of title. Then an uncovered comma isn't quoted, and a quoted cell that gains a quote has its own quotes made part of its text. Choosing the separator avoids both.
- One column in a `.csv` file is taken to use commas, so an uncovered semicolon isn't quoted. And plain lines are split at commas if most of those after the first have one, as in `Name` over `Lee, Al`.
- The guess only counts rows. So a semicolon list is still split at Commas if more of its rows have one decimal comma than have all their cells, as when it ends in two short rows like `Total;170,70`.
- A row that only seems whole can still lose a column to `email&phone;Köln`. That takes a row with a cell to spare, or a list in which the first row and half of the rows are no wider, as when it has no header.
- A true escape in a short row, such as `Bo &amp; Co`, is held back too. If the first row is wider than the rest, that's every HTML escape below it that's outside quotes.
- A cell that may be several is still shown as one, and a correction of it is written as one.
- A title or a `sep=` line is still Row 1, so it names the columns until she unticks that. A `sep=` line after a garbled byte order mark is only a title.

**Marks**
- Some true repairs are marked, such as those of `NICCOLÃ’`, `Al %26 Bo` and a garbled `Google合同会社`.
- Some wrong ones aren't. The healthy `Å’S`, `(%20 indirim)` and `àèìòù` are offered a repair with no mark, and so is `CIUVAÈ™Ä`, which has lost a byte.
- `%date%` and a link with `%1A` are flagged needlessly, and `+33%201` is marked as a formula.

**Corrections**
- A browser's box has only LF. So once she edits a cell that has a CR inside it, its line breaks are saved as LF, unless she's back at the pasted text.
- The check for moving cells has to hold whichever other cells change. So it goes by the pasted list, and correcting a stray quote doesn't lift a refusal further down.
- Under Lines only, a last line with no line break after it can't be emptied, and nor can one between a CR and an LF.
- A correction isn't examined, so one with a `?`, or that a spreadsheet would run as a formula, gets no flag or mark.

**Saving**
- The bar names one cell at a time. There's no list of all the cells that a code page can't hold.
- Letters aren't recomposed, so an `e` followed by a combining accent can't be saved in a code page that has `é`.
- A byte that Windows leaves undefined, such as 81, is read and saved as the control character with its number.
- A garbled cell that isn't repaired is saved as it reads. So in Windows-1252, `KÃ¶ln` has the bytes of UTF-8's `Köln`, and a `ï»¿` at the start has those of a byte order mark.

**Damage that counts as healthy**
- Escapes beside a link or in markup, as in `Jos%C3%A9 example.com/a` and `Ren&eacute;e<br>`.
- Kinds that the page doesn't know, as in `josã©`, `donât`, `M¿ller`, `Jos%u00E9` and `Jos=C3=A9`.

## The code

`site/src/rules/` has the rules and their claims, with no vars or views. Read `repair`, `search`, `survey`, `rewriting`, `choices`, `job` and `saving` first. Their longer lemmas are in `proofs/` beside them, and `reference/make.py` writes the tables that the tests compare with. `escapes` takes the list of HTML's names from Stet's experimental `html/entities`. `app.stet` has the claims about the whole page, `session.stet` has the state, and `views/` draws it.

The page uses Stet's look, data_table, tabs, dialog, toasts, tooltips, icons and uploads' FileButton. It leaves four parts that might fit:
- data_table's grid edits cells in place, where Delete or a paste changes a whole block. A correction needs its own Save, with room for the matches and the tick box.
- combobox shows its options in a popup, and takes the arrow keys and Enter, which a box of several lines needs. The matches don't depend on what she types, so they're plain buttons.
- diff_view marks changed words in files or prose. Here the marks have to follow single characters through each layer.
- uploads' DropZone also takes pasted files, and a spreadsheet can put a picture on the clipboard beside the copied cells. The text field takes dropped files itself.
