# Reviews

## 2027-01-08, at 3584aec

A ⏎ is a line feed, and `<E9>` is one byte, in hex. Lists are pasted unless they're called files. All of this was seen in the built page, in Chromium.

### What was tried

Nothing was wrong in these:
- 19,340 healthy names of countries and languages, dates and prices, in 47 languages. Samples of 8,000 of them were garbled in 12 chains, and none got a wrong repair without a flag, or was missed.
- 120 random CSV files with escaped quotes, separators and line breaks, compared with Python's reader and its code pages.
- Every byte above ASCII, read and saved in each code page. Save as with For Excel, with a byte order mark, with corrections, and at 320 px.
- Declining and accepting a new split, code page or file, going back to the review, removing a correction, and a real paste and copy.
- 50,000 rows, which took 6 s to examine and under a second for each later step. 200,000 rows with three damaged columns took 52 s, with a progress bar. Whole list took 6 s for 500 columns.

Samples that had also lost bytes, files cut short, and text that only looks escaped gave what follows.

### Bugs, worst first

**1. A healthy row loses a column, with no warning.**
- Input: `Name;Contact;City⏎Al;email&phone;Köln⏎Bo &amp; Co;post;Bonn⏎Cy;post;Ulm⏎`. Approve the one group, HTML escapes, and download.
- Right: Al's row keeps its three healthy cells, as every other row has three. README.md says that no cell moves. At the least, she should be warned.
- Seen: the row is `Al;email☎Köln`, so the city is now in Contact. It has no mark or flag, and is in the same group as the true repair of `Bo &amp; Co`, so in a long list it needn't be among the first samples. `am&pm`, `male&female` and `Plug&amp;Map` take the next cell too.

**2. Healthy cells of a Windows-1251 file change with nothing approved.**
- Input: a file with the bytes `Name;SMS;Post⏎<B2><E2><E0><ED>;<CD><B3>;<CD><B3>⏎`, which is Іван and twice Ні, the Ukrainian for No. Choose Read as Windows-1251, and download. It takes a file where most cells outside ASCII are such a word, as in a list of consents.
- Right: `Іван;Ні;Ні`. She named the code page, and SPEC.md says that cells outside approved groups stay untouched.
- Seen: `Іван;ͳ;ͳ`, under "No damage found in 6 cells" and "No cells will change." The notice says "a mix of UTF-8 and Windows-1251", but the only cell shown beside Read as is Іван, which looks right. Save as Windows-1251 is refused, so she can't get her own file back. README.md says that she can't overrule the guess, but not that healthy text is lost by it.

**3. Lost letters get an invented repair, and no flag.**
- Input: `Name⏎KOLÃÅ⏎BEDNÃÅ⏎KOVÃÅ⏎`. These are the Czech surnames KOLÁŘ, BEDNÁŘ and KOVÁŘ, read as Latin-1 with the control characters dropped.
- Right: all three are flagged, with no repair. SPEC.md says that lost characters are flagged and never invented.
- Seen: only `KOVÃÅ` is flagged. The others are offered `KOĹ` and `BEDŃ`, marked "Could be healthy", and aren't in Flagged. `ÕÕÕÕÕ`, which is what's left of the Armenian ՕՐՈՄՈ, is offered the Cyrillic `ХХХХХ` with no mark at all. Of 6,292 cells damaged in this way, 173 got a wrong repair and no flag. README.md admits to "a few".

**4. Healthy links and paths are broken by a repair with no mark.**
- Input: `Name,Site⏎Al,www.Example.com/My%20Offer.pdf⏎Bo,Ren%C3%A9e⏎`. Approve Percent codes.
- Right: the link is left alone, as it is with a small e. README.md says that escapes stay in a link, markup, JSON or a Windows path.
- Seen: `www.Example.com/My Offer.pdf`, from the same group as `Renée`. Likewise:

| Pasted | Exported |
|-|-|
| `example.com:8080/a%2Fb` | `example.com:8080/a/b` |
| `see (example.com/a%20b)` | `see (example.com/a b)` |
| `\\fs01\home\u1042\docs` | `\\fs01\home၂\docs` |
| `{ "a": "x\u0022y" }` | `{ "a": "x"y" }` |
| `a &lt;b&gt;<BR>c` | `a <b><BR>c` |

**5. Plainly garbled cells are called healthy.**
- Input: `Name,City⏎José Nguyá»…n,HÃ  Ná»™i⏎`. The name is partly garbled. The city is Hà Nội, whose no-break space became a plain one, so it has two plain spaces.
- Right: both are flagged. README.md says that a partly garbled cell is, and this is UTF-8 read as Windows-1252, which the page knows.
- Seen: "No damage found in 4 cells". `Nguyá»…n VÄƒn HÃ ` and `René Åšwiatek` are called healthy too.

### For the owner to decide

README.md names these gaps, or is silent on them. Each was tried, and could hurt a user.
- **A wrong code page passes as healthy.** A Windows-1250 file that's left at Windows-1252 exports `Ma³gorzata;£ódŸ`, with every cell counted healthy. Opening the same file again goes back to Windows-1252, even while Save as stays at Windows-1250.
- **One bad byte garbles its whole cell.** In a UTF-8 file, `Müller-Lüdenscheid Stra<C3>` is exported as `MÃ¼ller-LÃ¼denscheid StraÃ` with nothing approved. It's flagged.
- **A mostly garbled Windows-1252 file changes without approval.** `Ren<C3><A9>e,K<C3><B6>ln⏎Zo<EB>,Ulm⏎`, under a header, is saved in Windows-1252 as `Ren<E9>e,K<F6>ln…`, under "No cells will change."
- **Healthy text is offered a repair with no mark:** `àèìòù`, `Å’S`, `(%20 indirim)`, `Ø½" pipe` and `10%20 off`.
- **Damage is counted healthy:** `Maria de Jos?`, `MÃLLER`, `Åukasz`, `Å imon`, `OâBrien`, `M¿ller`, `Ren&eacute;e<br>`, `Jos%C3%A9 example.com/a` and the emoji `&#55357;&#56832;`. So were 1,781 of the 6,292 cells in bug 3.
- **Some double escapes come out wrong, with no mark.** `Ren\\u00e9e` becomes `Ren\ée`. In a list split at semicolons, `Ren&#038;eacute;e` is two cells, and becomes `"Ren&eacute";e`.
- **One column may be split wrongly.** A pasted column of names like `Lee, Al &quot;Jo&quot;` is split at commas, and exports `Lee," Al ""Jo"""`. In a `.csv` file of one column, `Al&#59;Bo` becomes `Al;Bo` with no quotes, which is two columns to a system that uses semicolons.
- **A garbled byte order mark can stay in the first column's name.** Repairing `"ï»¿Name"`, or `ï»¿Name` after a real mark, leaves an invisible U+FEFF in the name. That also stops a download in any code page.
- **Corrections aren't examined.** `=1+1` gets no mark. Emptying a cell in a `.csv` file of one column writes a blank line, which an importer may skip.
- **A combining accent stops the download** in a code page that has the whole letter, as README.md says.

## 2027-01-08, second review, at 784d0e4

This looks where the first didn't, in the same code, so the first's bugs are all still open. It's written in the same way, and was also all seen in the built page, in Chromium.

### What was tried

Nothing was wrong in these, apart from what's listed below:
- 41,069 messages from programs' translations, in 123 languages and dialects, and about 24,000 words in capitals. Of the 16 that were offered a repair, 7 were truly garbled. The other 9 are of kinds that README.md admits to, such as `SPÄŤ`.
- 900 of those messages and 43 cells with symbols or emoji, garbled in 11 chains. Over 99% got their true text back.
- Long cells. 2,000 notes that were garbled twice, 8 MB in all, took 10 s. One cell of 200 to 560 KB took under 2 s to examine, and up to 6 s to open.
- 50,000 flagged cells: sorting, matches, and one correction for 25,000 equal cells, with its download and report. Each step took under a second.
- Paging through samples, removing the only correction on the last page, a double click on Remove, searching Flagged and Whole list, the browser's Back, and canceling a scan and going back to the review.
- Dropping a file or a folder, opening a file again after it changed, UTF-16, a file that's only a byte order mark, and two files joined together.

### Bugs, worst first

**1. A title line or two short rows make a list split at its decimal commas, and a repair then wrecks its row.**
- Input: `Export;2027-01-08⏎Name;City;Balance⏎Bar &quot;Sol&quot;;Ulm;12,50⏎Lee&#44; Al;Bonn;7,00⏎Cy;Ulm;3,20⏎`. Approve HTML escapes, and download.
- Right: `"Bar ""Sol""";Ulm;12,50` and `Lee, Al;Bonn;7,00`, as it gives without the title. README.md says that the guess is the separator that splits the most rows alike, and that no cell moves. Semicolons split four rows alike, and commas three.
- Seen: Split at is Commas, and the rows are `"Bar ""Sol"";Ulm;12",50` and `"Lee, Al;Bonn;7",00`. Her system finds one field in each, not three. There's no mark or flag, and the samples don't show the added quotes. Choosing Semicolons herself avoids it.
- The same happens with 2,000 more rows. It also happens with no title, if there are 46 rows like Cy's and the list ends `Di;4,00⏎Total;170,70⏎`. And a list with tabs is split at commas if its title has one tab and its names are like `Lee, Al`.

**2. Damage from a neighboring code page gets the wrong letters, with no mark.**
- Input: `Name,City⏎LĂĄszlĂł,KĂśln⏎JĂźrgen,PĂŠcs⏎JĂłzef,KrakĂłw⏎`, which is UTF-8 read as Latin-2 (ISO 8859-2). Approve the one group.
- Right: László, Köln, Jürgen and Pécs, or else a flag or a mark on those cells. README.md says that other damage "may go unnoticed", and that an exact repair can be wrong. But here it's turned into other letters, in up to half of a list, and then no longer looks like damage.
- Seen: `Låszló`, `KÜln`, `Jßrgen` and `PÊcs`, in one group with the true `Józef` and `Kraków`. Only `PÊcs` is marked. Opening `KÜln` shows "Plausibility 100" and "Exact". The table has the other kinds that were tried, on names of countries, regions and languages.

| Damage | Pasted | Right | Offered | Wrong, with no mark or flag |
|-|-|-|-|-|
| UTF-8 read as Latin-2 | `KĂśln` | Köln | `KÜln` | 445 of 1,000 |
| UTF-8 read as Latin-9 (ISO 8859-15) | `HÃ©lÃšne`, `SÃžren` | Hélène, Søren | `HélÚne`, `SÞren` | 190 of 1,000 |
| Greek (Windows-1253) read as Windows-1252 | `Ãéþñãïò` | Γιώργος | `Гйюсгпт` | 319 of 499 |
| Hebrew (Windows-1255) read as Windows-1252 | `ùìåí` | שלום | `щмен` | 474 of 500 |

Just opening a healthy Windows-1253 file gives the Greek case.

**3. A letter whose escape was cut short isn't flagged.**
- Input: `Name,City⏎M&uuml;ller Jos&eac,Ulm⏎Ren%C3%A9e Dupr%C,Ulm⏎Ren\u00e9e Dupr\u00,Ulm⏎Jos&eacut,Ulm⏎`. Each name was cut off inside its last escape, as happens when escaping makes a name too long for its field.
- Right: all four are flagged, as `Dupr%C3` is. SPEC.md says that lost characters are flagged.
- Seen: "Flagged (0)". The first three are exported as `Müller Jos&eac`, `Renée Dupr%C` and `Renée Dupr\u00`, as repairs with no mark. `Jos&eacut` is counted healthy.

**4. A plain escape is refused, with a reason that's false.**
- Input: `Part,Size⏎10k&Omega;,5 &mu;m⏎`.
- Right: `10kΩ` and `5 μm` are offered, with a mark if need be. Each is one layer of HTML escapes.
- Seen: "Nothing here can be repaired exactly". Opening the first says that "no chain of up to four layers accounts for it exactly", and below that lists `10kΩ` as an exact reading. She has to correct such cells by hand. The misread `10kÎ©` is counted healthy.

**5. Text that's dragged into the list's box is thrown away.**
- Input: drag the text `RenÃ©e` from another window, and drop it in the box on the first screen.
- Right: it's put in the box, as it is in a plain text box in the same browser.
- Seen: the box stays empty, and nothing is said.

### More on the first review's bug 2

It also hits Polish, and can leave her no Read as at all. A Windows-1250 file with the bytes `Firma;Miasto⏎ALFA SP<D3><A3>KA Z O.O.;Radom⏎BETA SP<D3><A3>KA JAWNA;Opole⏎` happens to be valid UTF-8. So SPÓŁKA is exported as `SPӣKA`, under "No damage found" and with no notice, and Save as Windows-1250 is refused.

### For the owner to decide

README.md names these gaps, or is silent on them. Each was tried, and could hurt a user.
- **A correction for equal cells can't be changed for them all.** After saving the typo `Mülller` for 25,000 cells, Change has no "Also correct" box, and mends one cell. She has to go through them one at a time, or start again and lose every other choice.
- **A click beside the correction box closes it** without asking, and what she typed isn't saved.
- **Cyrillic names without four accents in a row count as healthy.** `Ï¸òð` (Пётр), `Êè¿â` (Київ) and `Ëåâ` (Лев) stay garbled and unflagged, and the first two did so in a list where `Èâàí` was repaired. So did 46 of 500 Ukrainian names.
- **Other damage that's counted healthy:** any `\u` escapes in a cell where one follows a colon, as in `Ref:\u00c9ric` and the French `Objet\u00a0:\u00a0r\u00e9sili\u00e9`. Also `JOS&EACUTE;`, `Ren\xe9e`, a garbled dash that's alone in its cell (`‚Äî`, `ÔÇô`), and a `?` that stands alone for a lost sign or a Chinese name (`5 ?`, `?`).
- **A half-done repair has no flag.** `Rue%20%E0%20Paris` becomes `Rue %E0 Paris`.
- **The report isn't exact.** A cell that starts like a formula gains an apostrophe under Pasted and Exported, as in `'+49 Köln`, so looking that text up in the list fails.
- **Copy includes a file's byte order mark,** as an invisible character before the first column's name.
- **Some lists are refused as "isn't a text file":** a CSV with one NUL in it, big-endian UTF-16, and UTF-16 that's one byte short.
- **Of several files dropped together,** only the first is opened, and nothing says so.
