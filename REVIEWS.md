# Reviews

## 2027-01-08, at 3584aec

A ⏎ is a line feed, and `<E9>` is one byte, in hex. Lists are pasted unless they're called files. All of this was seen in the built page, in Chromium.

### What was tried

Nothing was wrong in these:
- 19,340 healthy names of countries and languages, dates and prices, in 47 languages. Samples of 8,000 of them were garbled in 12 chains, and none got a wrong repair without a flag, or was missed.
- 120 random CSV files with escaped quotes, separators and line breaks, compared with Python's reader and its code pages.
- Every byte above ASCII, read and saved in each code page. Save as with For Excel, with a byte order mark, with corrections, and at 320 px.
- Declining and accepting a new split, code page or file, going back to the review, removing a correction, and a real paste and copy.
- 50,000 rows, which took 6 s to examine and under a second for each later step. 200,000 rows with three damaged columns took 52 s, with a progress bar. Whole list took 6 s for 500 columns.

Samples that had also lost bytes, files cut short, and text that only looks escaped gave what follows.

### Bugs, worst first

**1. A healthy row loses a column, with no warning.**
- Input: `Name;Contact;City⏎Al;email&phone;Köln⏎Bo &amp; Co;post;Bonn⏎Cy;post;Ulm⏎`. Approve the one group, HTML escapes, and download.
- Right: Al's row keeps its three healthy cells, as every other row has three. README.md says that no cell moves. At the least, she should be warned.
- Seen: the row is `Al;email☎Köln`, so the city is now in Contact. It has no mark or flag, and is in the same group as the true repair of `Bo &amp; Co`, so in a long list it needn't be among the first samples. `am&pm`, `male&female` and `Plug&amp;Map` take the next cell too.

**2. Healthy cells of a Windows-1251 file change with nothing approved.**
- Input: a file with the bytes `Name;SMS;Post⏎<B2><E2><E0><ED>;<CD><B3>;<CD><B3>⏎`, which is Іван and twice Ні, the Ukrainian for No. Choose Read as Windows-1251, and download. It takes a file where most cells outside ASCII are such a word, as in a list of consents.
- Right: `Іван;Ні;Ні`. She named the code page, and SPEC.md says that cells outside approved groups stay untouched.
- Seen: `Іван;ͳ;ͳ`, under "No damage found in 6 cells" and "No cells will change." The notice says "a mix of UTF-8 and Windows-1251", but the only cell shown beside Read as is Іван, which looks right. Save as Windows-1251 is refused, so she can't get her own file back. README.md says that she can't overrule the guess, but not that healthy text is lost by it.

**3. Lost letters get an invented repair, and no flag.**
- Input: `Name⏎KOLÃÅ⏎BEDNÃÅ⏎KOVÃÅ⏎`. These are the Czech surnames KOLÁŘ, BEDNÁŘ and KOVÁŘ, read as Latin-1 with the control characters dropped.
- Right: all three are flagged, with no repair. SPEC.md says that lost characters are flagged and never invented.
- Seen: only `KOVÃÅ` is flagged. The others are offered `KOĹ` and `BEDŃ`, marked "Could be healthy", and aren't in Flagged. `ÕÕÕÕÕ`, which is what's left of the Armenian ՕՐՈՄՈ, is offered the Cyrillic `ХХХХХ` with no mark at all. Of 6,292 cells damaged in this way, 173 got a wrong repair and no flag. README.md admits to "a few".

**4. Healthy links and paths are broken by a repair with no mark.**
- Input: `Name,Site⏎Al,www.Example.com/My%20Offer.pdf⏎Bo,Ren%C3%A9e⏎`. Approve Percent codes.
- Right: the link is left alone, as it is with a small e. README.md says that escapes stay in a link, markup, JSON or a Windows path.
- Seen: `www.Example.com/My Offer.pdf`, from the same group as `Renée`. Likewise:

| Pasted | Exported |
|-|-|
| `example.com:8080/a%2Fb` | `example.com:8080/a/b` |
| `see (example.com/a%20b)` | `see (example.com/a b)` |
| `\\fs01\home\u1042\docs` | `\\fs01\home၂\docs` |
| `{ "a": "x\u0022y" }` | `{ "a": "x"y" }` |
| `a &lt;b&gt;<BR>c` | `a <b><BR>c` |

**5. Plainly garbled cells are called healthy.**
- Input: `Name,City⏎José Nguyá»…n,HÃ  Ná»™i⏎`. The name is partly garbled. The city is Hà Nội, whose no-break space became a plain one, so it has two plain spaces.
- Right: both are flagged. README.md says that a partly garbled cell is, and this is UTF-8 read as Windows-1252, which the page knows.
- Seen: "No damage found in 4 cells". `Nguyá»…n VÄƒn HÃ ` and `René Åšwiatek` are called healthy too.

### For the owner to decide

README.md names these gaps, or is silent on them. Each was tried, and could hurt a user.
- **A wrong code page passes as healthy.** A Windows-1250 file that's left at Windows-1252 exports `Ma³gorzata;£ódŸ`, with every cell counted healthy. Opening the same file again goes back to Windows-1252, even while Save as stays at Windows-1250.
- **One bad byte garbles its whole cell.** In a UTF-8 file, `Müller-Lüdenscheid Stra<C3>` is exported as `MÃ¼ller-LÃ¼denscheid StraÃ` with nothing approved. It's flagged.
- **A mostly garbled Windows-1252 file changes without approval.** `Ren<C3><A9>e,K<C3><B6>ln⏎Zo<EB>,Ulm⏎`, under a header, is saved in Windows-1252 as `Ren<E9>e,K<F6>ln…`, under "No cells will change."
- **Healthy text is offered a repair with no mark:** `àèìòù`, `Å’S`, `(%20 indirim)`, `Ø½" pipe` and `10%20 off`.
- **Damage is counted healthy:** `Maria de Jos?`, `MÃLLER`, `Åukasz`, `Å imon`, `OâBrien`, `M¿ller`, `Ren&eacute;e<br>`, `Jos%C3%A9 example.com/a` and the emoji `&#55357;&#56832;`. So were 1,781 of the 6,292 cells in bug 3.
- **Some double escapes come out wrong, with no mark.** `Ren\\u00e9e` becomes `Ren\ée`. In a list split at semicolons, `Ren&#038;eacute;e` is two cells, and becomes `"Ren&eacute";e`.
- **One column may be split wrongly.** A pasted column of names like `Lee, Al &quot;Jo&quot;` is split at commas, and exports `Lee," Al ""Jo"""`. In a `.csv` file of one column, `Al&#59;Bo` becomes `Al;Bo` with no quotes, which is two columns to a system that uses semicolons.
- **A garbled byte order mark can stay in the first column's name.** Repairing `"ï»¿Name"`, or `ï»¿Name` after a real mark, leaves an invisible U+FEFF in the name. That also stops a download in any code page.
- **Corrections aren't examined.** `=1+1` gets no mark. Emptying a cell in a `.csv` file of one column writes a blank line, which an importer may skip.
- **A combining accent stops the download** in a code page that has the whole letter, as README.md says.
