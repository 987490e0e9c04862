# Garbled Accent Repair

This web page repairs a list whose accents were scrambled on the way from one system to another. It turns `RenÃ©e`, `Ren&Atilde;&copy;e` and `Ren%C3%A9e` back into `Renée`. It's for a support engineer who has to clean up a customer list after a migration.

The page finds which wrong conversions scrambled each cell, undoes them in layers, and changes only what you approve. It has no server, and it neither sends nor saves your list, so a reload starts over.

## Starting it

You need Stet, and Node 22.15 or later. Run this in the project's folder, and open the address that it prints. Stet's pages are experimental, and have been tried mostly in Chromium.

```sh
stet run --watch
```

## Repairing a list

You can paste spreadsheet cells, CSV or plain lines, open a file, or try the sample. For this example, paste these lines and press **Find the damage**.

```
Name,City
RenÃ©e,K&ouml;ln
M?ller,Málaga
```

The page says "2 of 6 cells can be repaired". **Groups** has a card for each *chain* of damage, and here those are "UTF-8 read as Windows-1252" and "HTML escapes". Press **Approve** on the first, and then **Copy** or **Download**. You get this *export*:

```
Name,City
Renée,K&ouml;ln
M?ller,Málaga
```

`K&ouml;ln` is untouched because you didn't approve its group. `M?ller` has lost a letter, which the page won't guess, so it's under **Flagged** as "Probably lost, now a ?". **Report** downloads a CSV of every damaged or corrected cell. Here it has three, of which the first is Repaired and the other two are Untouched.

With a list of your own, there's more that you can do:
- Untick a sample to leave that cell out of its group. Press its row's name to see its layers, its scores and the readings that lost.
- Preview the export under **Whole list**.
- Open a cell from any of the three tabs to correct it by hand, and then approve **Corrected by hand** under Groups.
- If a file was saved in an old code page, choose that under **Read as**. If your system expects one, choose it under **Save as**.

**Read as won't mend a UTF-8 file whose cells show `RenÃ©e`.** That damage is in the text itself, so leave Read as at UTF-8, and approve the group.

## What's proved

These commands check the proofs and run the tests, some of which need Chromium.

```sh
stet prove --thorough
stet test --thorough --scripts
```

Each point below is proved, for the list as the page has read and split it. The proofs trust the tables of code pages and HTML names, and Stet's experimental model of a page.

**A repair is offered only if doing the damage again gives back exactly the pasted cell.**
- No repair can exist without passing that check, which is made on every one, down to how its escapes were spelled. It's only applied to the text that it was checked against.
- Undoing one misreading of bytes gives back the very text that was misread, and a layer of escapes can be written back exactly.

**Lost characters are flagged, and never invented.** A *placeholder* is a `?`, a `�` or the substitute character U+001A. The last two always mean a *lost character*.
- Every repair is checked to keep at least as many of each placeholder as were pasted.
- A cell with a lost character is flagged, whether it was pasted or a repair uncovers it. No correction has one.

**Cells outside approved groups stay untouched.**
- The cells add up to the pasted text. The export has each of them byte for byte, in order, unless its chain is approved and it wasn't left out, or it has an approved correction. So flags and doubts play no part in it.
- Every cell is examined, and each one with a repair is listed once, in the one group that has its chain.

**A file can come back as it was.**
- A valid UTF-8 file with no NUL opens with no byte changed. Any other that opens, apart from UTF-16, starts at Windows-1252, alone or in a mix.
- Unless it's all ASCII or has a byte order mark, a file can be read again from its own bytes, in each code page alone. If you then approve nothing and save in that code page, you get your file back byte for byte.

**A correction is exported as you saved it, in just the cells that you gave it to.**
- Until corrections are approved, a corrected cell is exported as pasted. It never gets its chain's repair. Saving the pasted text as a correction changes no byte.
- A save goes to the opened cell, to its equal cells if you ask, and to no other. It's only refused for a lost character, or if it would move a cell, and then the first cell that can't take it is named. A refusal changes no correction.
- Removing a correction changes no other. Saving or removing one changes no approval or left-out cell, except that removing the last one takes back the corrections' approval.
- There are at most five matches, and each is the best text of an unflagged cell in that column.

**No cell moves.**
- The export, split at the same separator, reads back as the same rows and columns, each with its pasted, repaired or corrected text. The exception is a byte order mark that a repair or a correction puts at the very start. That becomes the list's own, so `ï»¿"Name"` reads back as `Name`.
- That goes by this page's reader, which follows `grammar.stet`. Another program may split a list differently, above all one with stray quotes.
- Each repair or correction is checked against the cells around it. The check only fails after an unclosed quote, for that byte order mark, or for a cell that's emptied under **Lines only**.
- In a short row of a list that's split at semicolons, a cell with a semicolon outside quotes is flagged in place of any repair.
- The guess at the separator follows a `sep=` line, and is never Lines only for a name that ends in `.csv`.

**What leaves the page is what you approved for the list in front of you.**
- All that's ever copied is the export. So is every download but the report, in the encoding that Save as is set to. In UTF-8 it gains a byte order mark just if **For Excel** is ticked and it had none.
- In a code page, it has one byte for each character, and reads back as exactly the export, less its byte order mark. It's refused just if the code page lacks a character, and the check behind the warning finds just the cells that have one, in order.
- A newly examined list, split or code page starts with nothing approved, left out or corrected. The list and its code page can't change while their approvals are kept, and approving one chain approves no other.
- Only a group's card can approve it, and only a sample's row can leave a cell out or put it back. Only the correction box can make a correction, and only the corrections' card can approve or remove one.

**A damaged cell gets the best chain by its score.** Each text is scored for *oddness*. A repair's *cost* is its oddness plus a point for each layer, less any excuse for capitals.
- A repair is always less odd than the pasted cell, so a cell that scores zero gets none.
- The excuse is between zero and the repair's oddness, and needs both a character from à to ÿ and a layer of UTF-8 read as Windows-1252 or Latin-1.
- The search tries every chain of up to four known layers that fit. If any passes the checks, with a cost and an oddness below the cell's oddness, it gives just the cheapest of those, with every tie.
- The search finds a repair for UTF-8 that was misread once in any of the seven code pages, if that made it odder by two points or more and the true text passes the checks. The repair may not be the true text, but costs no more.

## What's only tested

- The score is a judgment. So it's only tested that healthy cells are left alone and garbled ones are noticed. An exact repair can still be wrong, which is why nothing is approved for you.
- A byte that was dropped leaves no placeholder, so it's only tested that no letter is invented for it, and that doesn't always hold (see [Limits](#limits)).
- The tables are compared with Python's, for every byte of every code page and all 2,125 names. Numbered escapes are tried on about 28,000 characters in eight spellings. Stet's CSV reader is tested to agree with the page's on valid files.
- The proofs rely on some jobs that are only tested. Those are counting a row's cells, finding a cell's row, column and best text, and deciding when a layer fits.
- Only tests cover all that the page draws, the report, and that the page never panics or hangs. The same goes for each control doing its job, such as handing your text, file, file name or correction to the proved code unchanged.
- The rules below are only tested, wherever they say more than the proofs above. That includes guessing the encoding and the separator, reading UTF-16 or a mix, the doubts, and the other flags, even that of an escaped lost character.

## The other rules

### Reading a file

The seven code pages are Windows-1252, Latin-1, Mac Roman, Windows-1250, Windows-1251, DOS 437 and DOS 850.

Pasted text has no Read as. Nor does a file that's all ASCII, or is valid UTF-8 or little-endian UTF-16 with a byte order mark. For any other file the page guesses, and Read as overrules the guess.

| If the file | It starts at | Read as offers |
|-|-|-|
| is valid UTF-8 | UTF-8 | that, and the seven code pages |
| is a *mix*, since most of its accented cells are UTF-8 | UTF-8 and Windows-1252 | a mix with each of the seven, and the seven alone |
| is neither | Windows-1252 | the seven |

- A mix keeps what's UTF-8, and has its code page for the rest. A code page alone reads every byte, even those of a byte order mark.
- Each file starts at its guess, even if it was last read in another way. Choosing again keeps the separator.
- Unless the file is read as UTF-8, a notice says how it was read and what the download will be. It only says that the file isn't UTF-8 if it isn't.
- Beside Read as are the first five different cells whose text depends on the choice, as they're now read. In a file that's taken for a mix, those that aren't UTF-8 come first, whatever you choose.

### Splitting a list

The separator is guessed in this order, and you can change it under **Split at**.
1. A first line that's just `sep=` and a tab, semicolon, comma or bar settles it, after any byte order mark. That line stays in the export.
2. Otherwise it's the one that splits the most rows alike, whichever rows those are, if that's more than half of those in the first 20 KB. Blank lines don't count, and a tie goes to the first of tabs, semicolons, commas and bars. Failing that, a tab there means Tabs.
3. If that finds none, it's tried again without the first line, which may be a title.
4. If that finds none either, a file whose name ends in `.csv`, in any case, is split at Commas. Any other list is Lines only.

The semicolon of an HTML escape doesn't end a cell, so `email&phone;Köln` is read as one cell, though it may be several. A row is *short* if it has fewer cells than the first row (a `sep=` line aside), or than more than half of the rows. Every row counts toward that half, even a blank one or a `sep=` line.

### Repairs

A chain's layers can be any of these, in any order:
- A layer can be UTF-8 that was read as one of the seven code pages.
- It can be Windows-1252 read as Latin-1. It can be Windows-1251 read as Windows-1252, if that left four accents in a row that aren't stumps (see [Flags](#flags)), and no letter four times over.
- It can be HTML escapes, percent codes or `\u` escapes. But escapes stay where they belong: percent codes in a cell with a link, HTML escapes in markup, and backslashes in JSON or a Windows path.

A misreading is undone for a whole cell or not at all. If chains tie for a cell, it gets the one that fits the most cells in the list.

No repair changes a letter's case. Many systems put only a to z into capitals, so capitals are excused beside small letters from à to ÿ, and `KÃ¶LN` becomes `KöLN`. Other small letters get no excuse, but most of Europe's come back without it, as in `Å¡IMON`.

A repair is quoted if it uncovers a separator or a line break, or puts a tab in a single column. So is one that would otherwise close an earlier stray quote, or take the next semicolon for an escape's, as `Print&copy` would.

### Doubts

A *doubt* is a reason to look twice at an exact repair. Such a repair counts as "to look at closely", and is among its group's first samples, but what's offered and its group don't change. A cell shows the first of these that fits.
1. **Another reading fits too** means that a chain that tied gave another text.
2. **May run as a formula** means that a spreadsheet might now run it.
3. **Still looks odd** goes by its score.
4. **Could be healthy** is for a repair of a single layer in which every change is of one of these kinds:
   - It's misread UTF-8 that was pasted as just two characters, straight after a capital. The first is a capital, and the second is a capital, `’`, `…`, `™`, `®` or a no-break space, as in `UMEÅ’S` or `PÄŤ`.
   - It's a percent code of two digits from 0 to 9 that starts the pasted cell or follows white space, as in the Turkish `%20 indirim`.
5. **Mixes scripts** is for a repair with a layer of misread bytes, whose text has a letter of a script other than Latin straight after a small letter from a to z, as in `Ciuva骀`. A letter that belongs to no one script, such as the `ʻ` of `Hawaiʻi`, doesn't count.

### Flags

A *flag* is about what's left after the cell's repair, if it has one. The text can't always settle it, so the rules are simple and lean toward a flag. A cell shows the first of these that fits.

**Lost character** is a `�` or U+001A, which the page shows as `SUB`. It's flagged even if it's escaped where escapes belong, as in `<b>M&#65533;ller</b>`. An escaped U+001A, as in `M%1Aller`, always stays escaped, so that no repair writes it into the export.

**Probably lost, now a ?** is a `?` outside a link that comes straight after a letter (`Andr?`), comes before a small or capital letter (`?ukasz`), or starts a word with `??`.
- A single `?` is taken for a question if it has two or more words before it, and either ends the cell or has white space and then a capital after it. It's still flagged if every word in the cell starts with a capital, as in `Ana Jos?`, or with an accent that was left small among capitals, as in `éRIC DUPR?`.
- Words and links run from one white space to the next. A word has a letter in it, so `12 Rue Andr?` is flagged, and the one that the `?` touches counts.

**Part of a character lost** is a cut-off escape or a *stump*, which is the start of a garbled character that has lost its other bytes.
- A lone stump is an `Ã` straight before a letter from a to z (`DÃaz`), or before `Â`, `Å`, `Æ` or `Ë` (`GÃÂ¡bor`). So is an `Ã`, `Â`, `Ä` or `Å` straight after a small letter (`ApaÄe`), an `Ã` or `Â` before a `?`, one that ends a word and follows no capital (`10Â kg`), or an `â€`. None counts if it starts a whole garbled character.
- Four or more accents in a row are stumps if they're all the first bytes of one script's letters, as in `ÃÂÃÂ` or `ÐÑÑÐ`. So is the same letter from À to ÿ four times in a row, as in `ÕÕÕÕÕ`, which was an Armenian name.
- A cut-off escape ends the text outside a link, and changes no repair. It's `&` and three or more characters that begin an HTML name or are all of one (`Jos&eac`), `&#`, `&#x` or `&#X` and any digits of that kind (`Jos&#23`), a letter, `%` and one hex digit (`Dupr%C`), or `\u` and up to three hex digits (`Dupr\u00`).

**No exact repair** is other damage that no chain undoes. That goes for `Peña y NÃºÃ±ez`, since no one conversion would have spared its `ñ`. It also goes for a percent code that's part of a word and isn't UTF-8, as in `Jos%E9`, `Dupr%C3` and `Dupr%C3%A`, since it could be from any code page.

**Repair would move other cells** takes the place of a repair that's held back, unless the cell has a loss to flag. That happens in a short row, and where quotes don't help, as for `%2Cb` in `"a,%2Cb`, or for `ï»¿"Last, First"`.

### Correcting by hand

You can correct any cell that wasn't pasted empty, even a healthy one or a column's name. The box starts with the cell's *best text*, which is its correction, or else its offered repair, or else what was pasted.
- A correction is never trimmed or repaired, and may be empty. It's quoted where a repair would be.
- Enter in the box is a line break, and Tab leads on to Save. Characters that can't be seen are named under it. After a save from Flagged, the focus goes to the row that takes that one's place.
- *Equal cells* are the others in that column with the same pasted text and no correction. If you tick the box, each gets a correction of its own.
- *Matches* are shown if the best text has a placeholder. A match has characters outside ASCII in place of each run of placeholders: at least one, and at most as many as the run has. The commonest comes first, and then the one nearest the top. Picking a match, or a reading that lost, only fills the box.
- Row 1 can be an equal cell or a match, even when it names the columns.
- Corrected by hand is a group of its own, in the list's order. It starts unapproved, and stays approved as you add more.
- Only a correction takes a cell off Flagged, and the summary then counts it only as corrected by hand. On its chain's card, its repair is struck through and its Include box is disabled, and it isn't counted as left out or to look at closely. Removing its correction puts it back as it was.
- In the report, its Outcome is `Corrected by hand` once that's approved, and `Untouched` until then. Damage and Flag still say what the page found.

### Approving

- The summary's "repairs approved" and "repairs not approved" count repairs alone. The bar at the bottom says whether corrections are approved.
- Once you've approved a group, left out a cell or corrected one, you're asked before a reload, or a new list, split or code page, forgets it.
- A list that comes again keeps its review only if it's read and guessed alike.

### Saving

Save as offers UTF-8 and the seven code pages for every list, and starts at UTF-8 however the file was read. It and For Excel stay as you set them for a new list, split or Read as. Changing Save as asks nothing, and changes no approval, correction or left-out cell.
- A download's quotes, separators, line endings and name are the same in every encoding. Copy and Report don't follow Save as, and the report is always UTF-8.
- A code page has no byte order mark, so For Excel is disabled, and keeps its tick for when you're back at UTF-8. A byte order mark anywhere but at the very start is a character that the code page lacks.
- If the code page lacks a character, nothing is written in its place. Download is disabled, and the bar counts such cells and names the first, with its character. You can open it from there to correct it, or choose another Save as.
- That goes by what would be exported now, so approving or leaving out a cell can start or end it. No code page has `�`, so a cell with one needs an approved correction first.

## Limits

**Opening and reading**
- A browser turns pasted line endings into LF, so open the file to keep them.
- Text that's dragged into the list's box is thrown away, and of several files dropped together, only the first is opened. Nothing says so.
- A CSV with a NUL in it, big-endian UTF-16, and UTF-16 that's a byte short are refused, as "isn't a text file".
- The page can't tell a file's code page. If you leave a Windows-1250 file at Windows-1252, `Łódź` counts as healthy and is exported as `£ódŸ`. The five cells that are shown may look the same in two code pages that differ further down.
- Nor can it tell a code page from UTF-8, so healthy cells can change with nothing approved. Until you choose one alone, Windows-1251's `Ні` may be exported as `ͳ`, and Windows-1250's `SPÓŁKA` as `SPӣKA`, with no notice if the whole file is valid UTF-8. A Windows-1252 file whose accented cells are mostly garbled starts as a mix.
- In a mix, one bad byte garbles the other accents in its cell.
- A file gets one code page, and only from the seven. One that isn't taken for a mix isn't offered one.

**Splitting**
- The guess only counts rows. So a semicolon list is split at Commas if more of its rows have one decimal comma than have all their cells, as when it ends in two short rows like `Total;170,70`.
- One column that's pasted, or isn't in a `.csv` file, is Lines only, and so may be a row or two under two lines of title. Then an uncovered comma isn't quoted, and a quoted cell that gains a quote has its own quotes made part of its text. Choosing the separator avoids both.
- One column in a `.csv` file is taken to use commas, so an uncovered semicolon isn't quoted. Plain lines are split at commas if most of those after the first have one, as in `Name` over `Lee, Al`.
- A cell that may be several stays one cell, and a correction of it is written as one.
- A row that isn't short can still lose a column to the repair of `email&phone;Köln`. That takes a row with a cell to spare, or a list in which the first row and half of the rows are no wider, as when it has no header.
- A true escape in a short row, such as `Bo &amp; Co`, is held back too. If the first row is wider than the rest, that's every HTML escape below it that's outside quotes.
- A title or a `sep=` line is still Row 1, so it names the columns until you untick that. A `sep=` line after a garbled byte order mark is only a title.

**Wrong repairs, with no doubt or flag unless one is named**
- Some links aren't recognized, and lose their percent codes, as `www.Example.com/My%20Offer.pdf`, `example.com:8080/a%2Fb` and `(example.com/a%20b)` do.
- Nor are some paths, JSON and markup, such as `\\fs01\home\u1042`, `{ "a": "x\u0022y" }` and `&lt;b&gt;<BR>`.
- UTF-8 read as Latin-2 or Latin-9 gets the wrong letters, so `KĂśln` is offered `KÜln`, and `HÃ©lÃšne` is offered `HélÚne`.
- Greek and Hebrew read as Windows-1252, such as `Ãéþñãïò` and `ùìåí`, are offered Cyrillic. Just opening a Windows-1253 file does that.
- The healthy `àèìòù`, `Å’S`, `Ø½" pipe`, `10%20 off` and `(%20 indirim)` are offered a repair.
- A cell that has lost a byte may be offered other letters, as `CIUVAÈ™Ä` and `ÔÕÕÖÕ` are. `KOLÃÅ`, which was `KOLÁŘ`, is offered `KOĹ`, as "Could be healthy".
- Some double escapes come out wrong. `Ren\\u00e9e` becomes `Ren\ée`, and `Ren&#038;eacute;e` is two cells if it's split at semicolons.
- A repair can be half done, as when `Rue%20%E0%20Paris` becomes `Rue %E0 Paris`.
- A few unlikely runs of accents, such as `ÿè` or `Ÿé`, are taken for a further layer.
- Repairing `"ï»¿Name"`, or `ï»¿Name` after a real byte order mark, leaves an invisible U+FEFF in the name.

**Damage that counts as healthy**
- Escapes beside a link or in markup are missed, as in `Jos%C3%A9 example.com/a` and `Ren&eacute;e<br>`. So are a cell's `\u` escapes if one follows a colon, as in `Ref:\u00c9ric`.
- The page doesn't know Shift JIS, or the damage in `josã©`, `donât`, `M¿ller`, `Jos%u00E9`, `Jos=C3=A9`, `Ren\xe9e`, `JOS&EACUTE;` and `&#55357;&#56832;`.
- Some partly garbled cells are missed, such as `José Nguyá»…n` and `René Åšwiatek`. So are some whose no-break space became a plain one, such as `Å imon`.
- A garbled cell of a character or two may be missed, as the dash `‚Äî` is. So is Cyrillic without four accents in a row, such as `Ëåâ` (Лев) and `Êè¿â` (Київ).
- Among capitals, `ė`, `ķ`, `ŗ`, `ŷ` and a few Vietnamese letters are missed, since they're garbled to look like the healthy `UMEÅ—LUND`.
- `Maria de Jos?` and `12b Rue Andr?` can't be told from `Has she paid?`, and a `?` that stands alone, as in `5 ?`, isn't flagged.
- `MÃLLER` can't be told from `SÃO`, nor `Åukasz` from `Åsa`.
- The cuts in `Jos&ea` and `Dupr%` are missed, and so is one with anything after it, even a space. In a list split at semicolons, the one after `Jos&#23` is taken for the escape's own.

**Needless flags and doubts**
- The healthy `Paid?`, `AnnaÅberg`, `jäääär`, `male&female`, `Print&copy`, `C:\docs\u1` and `%date%` are flagged, and so is a link with `%1A`.
- `10k&Omega;` and `5 &mu;m` are flagged No exact repair although they have one, because it mixes scripts. The misread `10kÎ©` counts as healthy.
- Cyrillic that really has a letter four times over, as `Óðàààà` (Ураааа) does, gets no repair.
- Some true repairs get a doubt, such as those of `NICCOLÃ’`, `Al %26 Bo`, `+33%201` and a garbled `Google合同会社`.

**Corrections**
- A correction isn't examined, so one with a `?`, or that a spreadsheet would run as a formula, gets no flag or doubt.
- A correction that was given to equal cells can only be changed one cell at a time.
- A click beside the box closes it without asking, and what you typed isn't saved.
- A browser's box has only LF. So once you edit a cell that has a CR inside it, its line breaks are saved as LF, unless you're back at the pasted text.
- The check for moving cells has to hold whichever other cells change. So it goes by the pasted list, and correcting a stray quote doesn't lift a refusal further down.
- Under Lines only, you can't empty a last line with no line break after it, or one between a CR and an LF. Emptying a cell in a `.csv` file of one column writes a blank line, which an importer may skip.

**Copying and saving**
- In the report, a cell that starts like a formula gains an apostrophe, as in `'+49 Köln`, so looking that text up in the list fails.
- Copy includes a file's byte order mark, as an invisible character before the first cell.
- There's no list of all the cells that a code page can't hold.
- Letters aren't recomposed, so an `e` followed by a combining accent can't be saved in a code page that has `é`.
- A byte that Windows leaves undefined, such as 81, is read and saved as the control character with its number.
- A garbled cell that isn't repaired is saved as it reads. So in Windows-1252, `KÃ¶ln` has the bytes of UTF-8's `Köln`, and a `ï»¿` at the start has those of a byte order mark.

## The code

In `site/src/`, `app.stet` has the claims about the whole page, `session.stet` has its state, and `views/` draws it. `rules/` has the rules and their claims, with no vars or views. A list is read by `file_text` and split by `sheet`. Each cell gets a `repair` from `search` and a flag from `flags`, and `survey` groups them. `job` holds your `choices`, and `rewriting` and `saving` write the export.

The longer lemmas are in `rules/proofs/`, and `rules/reference/make.py` writes the tables that the tests compare with. `html_escapes` takes HTML's names from Stet's experimental `html/entities`. The page's tests and the rules' tests each share a `helpers.tests`.

The page uses Stet's look, data_table, tabs, dialog, toasts, tooltips, icons and uploads' FileButton. It leaves four parts that might fit:
- data_table's grid edits cells in place, where Delete or a paste changes a whole block. A correction needs its own Save, with room for the matches and the tick box.
- combobox shows its options in a popup, and takes the arrow keys and Enter, which a box of several lines needs. The matches don't depend on what you type, so they're plain buttons.
- diff_view highlights changed words in files or prose. Here the highlights have to follow single characters through each layer.
- uploads' DropZone also takes pasted files, and a spreadsheet can put a picture on the clipboard beside the copied cells. The text field takes dropped files itself.
