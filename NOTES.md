# Notes

## Open questions
None.

## Rules that must always hold
1. Two villages differ on a meaning only when both have grouped answers that count, and share no word. So an answer that's missing, ungrouped, withdrawn or set aside never makes a difference.
2. What a fieldworker wrote down, including their note, is never altered or deleted by anyone. An answer's village and meaning exist, so one that has answers is never deleted either.
3. Nobody does more than their role may, as README.md lists the roles, and a visitor sees nothing of the word list. So only an editor or an admin changes the villages, the meanings or the grouping, or sets an answer aside or brings it back.
4. An answer or a sheet is recorded in its author's own name, whether they're a fieldworker, an editor or an admin. Only they withdraw, restore or correct it.
5. A reader never sees a field note, an answer that's set aside or the reason for that, and what their search finds never depends on one. Only its sender sees a sheet's file name. Any of these may name the speaker.
6. Only a spelling that was recorded for a meaning is grouped under it, and it belongs to one word there at most.
7. No two villages, no two meanings and no two words of one meaning have the same name, whatever its case. No change makes look-alikes of two of those, or of two people, even if one is disabled or only invited. No new name or spelling is blank.
8. The word list, a boundary's screen and the CSV never show an answer under a changed name without also showing the name that it was recorded under.
9. A sheet is recorded whole and exactly as its preview showed, or not at all. It never adds an answer that its sender already has, however often it's sent.
10. A sheet's preview tells of every repeat whose answers don't count, and of every column whose text won't be kept, apart from the download's own.
11. The word list's search finds every meaning that it would find if there were no notes. A note that it shows is as it was written, and is with the answer that it was written for.
12. Wherever spellings are colored by word, those of one word look alike, and two words of one meaning never do.

## Other rules
These are the ones that neither SPEC.md nor README.md gives.

### Answers
- A village can have any number of answers for a meaning. Readers see who recorded each.
- A correction withdraws an answer and records a new one, under the names that the first was asked with. A withdrawn answer stays in its author's notebook, and restoring it leaves its correction standing too.
- An editor sets an answer aside on its meaning's screen, if it's neither withdrawn nor aside already, with a reason of 1 to 200 characters that isn't blank. Its author's notebook says who did that and why, and so does that screen to the team, unless it's withdrawn. Withdrawing and restoring it don't bring it back. Bringing it back deletes the reason and doesn't undo a withdrawal, and is refused if the reason or the editor is no longer the one that was shown.
- Where none of a village's answers counts, a meaning's screen says "No answer counts" to those who see one that's set aside, and "No answer yet" to anyone else.
- A village or a meaning that's set aside keeps its place and its answers, but is left out of the chart, the word list and the gaps. It takes no new answers apart from corrections, and such a village has no sheet to download. The villages on either side of it become neighbors.
- A note that has only whitespace and zero-width characters is no note, whether it's typed by hand or on a sheet.

### Grouping and comparing
- Two spellings are the same if they differ only in the spaces around them, or in how an accent was typed. Case counts.
- A grouping belongs to a spelling, within one meaning. So once "Anke" is grouped under "butter", the next village's "Anke" counts at once, and it stays in its word when its answers are withdrawn or set aside.
- A new word is named after its first spelling, with a number if another word has that name. An earlier survey's blank spelling gives the name "Blank".
- If a village has both grouped and ungrouped answers, the grouped ones are compared. The boundary's screen marks such a difference as one that may change.
- The chart ranks boundaries by their count of differences, and not by their share of what was compared.
- A gap is a village with no answer that counts for a meaning, so an answer that's waiting to be grouped isn't one. The gaps that hide where a word changes come first, and then those that would allow the most new comparisons. Ties go to the village beside the stronger boundary, then down the valley, and then by the questionnaire's order.

### Names
- In comparing names, any run of whitespace is one space, and there's none at the ends. The invisible characters are the controls and Unicode's default ignorables. A text that has only whitespace and those is blank.
- An earlier survey keeps its look-alikes and blanks. A name is checked whenever its text changes, so a twin that has been renamed or merged can't be put back, even by Undo.
- Only an admin sets someone else's name. Someone who joins under a name that's taken is told once they've entered their code, so a visitor can't look names up, and the code still works for another name. An admin who's added at start-up is called "Admin", or else the first of "Admin 2", "Admin 3" and so on that's free.
- An editor may rename a village or a meaning that has answers, and those keep the names that they were recorded under. The notebook shows those names, and so does the meaning's screen if they've changed. The word list and a boundary say "Asked as “butter”" or "Recorded as “Au”" for each other name that the answers which they show have, even if only its case differs. The CSV's "Asked as" and "Recorded in" always have a row's names, joined by "; ". All of these give a name once, oldest answer first.

### Screens
- Any editor can load the sample while the survey is empty, after a warning that its answers can never be deleted.
- In the word list, the Meaning column stays in place as the villages scroll. It's as wide as its longest line, up to half of the table's visible width, and then it wraps.
- There are eight colors. If a meaning shows more words than that, each of them also has a circled number, counted down the valley, and the word list explains it. The editor's board numbers its own boxes, which may include words that the list doesn't show. An answer that's set aside has neither a color nor a number.
- A download puts a ' before a text that a spreadsheet would run or convert, such as the spelling "-li".
- A form in a dialog is closed by Save, Cancel or Escape, and not by a click outside it. It stays open when other people's work moves its row.
- In a window of up to 1024 pixels, Grouping has the count of waiting spellings above its list, and a board takes the list's place. Pressing Grouping goes back to it.
- The editor's board and the list of villages stand still while a slip or a village is held. The move is refused if another editor has regrouped that meaning, or changed the villages' order, meanwhile.

### Searching the word list
- The search ignores case and accents, and finds parts of words. Each typed word has to be somewhere in a meaning's row. The team's search looks in the notes of all the answers that the list shows, but not in the reasons for setting answers aside, and only their search box mentions notes.
- During a search, a village's cell shows, below its spellings, each of its notes that has any of the typed words. Each is whole, with its answer's spelling, oldest answer first, even if two say the same. A number that's typed as "1,200" or "1.200" lists a row that has "1200", but doesn't show that note.
- The notes are fetched as a search begins. Until they come, as with no connection, the page says so, and the search finds all else.

### Field sheets
- An empty line has a row number, and counts toward the 5,000 unless it's at the end. An empty cell past the last heading still makes a row too wide.
- A file whose quotes aren't valid CSV is refused whole, and so is one with a zero byte, which is taken for UTF-16.
- A name is first read as the download wrote it. So if there are both "-li" and "'-li", the cell `'-li` is the first, and `''-li` the second. Only its exact name fits an earlier survey's twin, even if the other twin is set aside. The same goes for a blank name, so an empty cell fits nothing.
- The preview gives a problem row all of its reasons. It shows today's names where they fit, so even a change of their case makes it a different preview, as does a repeat whose answers start or stop counting.
- The warning about columns looks in every row, even one that the preview leaves out, and past the last heading. It passes over whatever is typed under "Standard German" and "How to ask", in any case. The warning about repeats only points to the notebook if one of them is withdrawn.
- A cell that's no spelling is never too long. Such a spelling can still be recorded by hand, unless it's blank.
- A sheet stays in the notebook for good, with the number of answers that it added. "Withdraw sheet" withdraws those that still stand, even one that's set aside, but not their corrections. "Restore sheet" restores just those, apart from any that their author has since restored or withdrawn by hand.
