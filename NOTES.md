# Notes

## Open questions
None.

## Rules that must always hold
Each role may also do all that the ones above it in this table may.

| Who | May |
|-|-|
| A visitor | Join and sign in, and see nothing of the word list |
| A reader | See the chart, the boundaries and the word list, with who recorded each answer |
| A fieldworker | See the gaps, the field notes and the answers that are set aside, record answers by hand or from a sheet, and withdraw or correct their own |
| An editor | Keep the villages, their order and the meanings, group spellings, and set answers aside or bring them back |
| An admin | Invite people, give roles and disable accounts |

1. Two villages differ on a meaning only when both have grouped answers and share no word.
2. A missing, ungrouped or withdrawn answer never counts as a difference.
3. What a fieldworker wrote down is never altered or deleted, by anyone. That includes their note.
4. An answer is recorded by a fieldworker, in their own name, and only they can withdraw it.
5. Only an editor changes the villages, the meanings or the grouping.
6. An answer's village and meaning exist, so one that has answers is never deleted.
7. Within a meaning, a spelling belongs to one word at most.
8. A reader never sees a field note, an answer that's set aside or the reason for that. A note or a reason may name the speaker. So what a reader's search finds never depends on one either.
9. Only a spelling that was recorded for a meaning is grouped under it.
10. No two villages, no two meanings and no two words of one meaning have the same name, whatever its case. No change makes two of them look-alikes either.
11. No new name or spelling is blank.
12. No change gives a person a name that someone else has, or its look-alike, even if that someone is disabled or only invited.
13. The word list, a boundary's screen and the CSV never show an answer under a changed name without also showing the name that it was recorded under.
14. An answer that's set aside never counts, and only an editor or an admin sets one aside or brings it back.
15. A sheet is recorded whole and exactly as its preview showed, or not at all.
16. A sheet never adds an answer that its sender already has, however often it's sent.
17. Only its sender sees a sheet's file name, which may be the speaker's, and only they withdraw or restore the sheet.
18. The word list's search finds every meaning that it would find if there were no notes.
19. A note that the search shows is as it was written, and is with the answer that it was written for.
20. Before a sheet is recorded, its preview tells of every repeat whose answers don't count, and of every column whose text won't be kept, apart from the download's own.
21. Wherever spellings are colored by word, those of one word look alike, and two words of one meaning never do.

## Other rules
- Nobody reads without signing in. Anyone can join, and starts as a reader.
- An editor may do fieldwork too. Their answers carry their own name, and follow the same rules as anyone's.
- A grouping belongs to a spelling, within one meaning. So once "Anke" is grouped under "butter", the next village's "Anke" counts at once.
- If a village has both grouped and ungrouped answers, the grouped ones are compared. Such a difference counts, and the boundary's screen marks it as one that may change.
- The gaps that hide where a word changes come first, and then those that would allow the most new comparisons. Ties go to the village beside the stronger boundary, then down the valley, and then by the questionnaire's order.
- Any editor can load the sample while the survey is empty, after a warning that its invented answers can never be deleted.
- A village that's set aside keeps its place and its answers, but is left out of the chart, the word list and the gaps. The villages on either side of it become neighbors.
- A meaning can be set aside in the same way. Neither takes new answers, apart from corrections.
- A village can have any number of answers for a meaning.
- A correction withdraws an answer and records a new one, under the names that the first was asked with. A withdrawn answer stays in its author's notebook, where they can restore it. Restoring a corrected answer leaves its correction standing too.
- On a meaning's screen, an editor can set any one standing answer aside, with a reason of 1 to 200 characters that isn't blank. It then counts nowhere, as if it were withdrawn, so its gap may reopen. The team still sees it there unless it's withdrawn, and its author sees it in the notebook. Both say who set it aside, and why.
- Its author can still withdraw and restore it, which doesn't bring it back, and can correct it. The correction counts. Bringing an answer back doesn't undo a withdrawal, and deletes the reason.
- Where none of a village's answers counts, a meaning's screen says "No answer counts" to those who see one that's set aside, and "No answer yet" to anyone else.
- An answer that's already aside can't be set aside again, so changing a reason means bringing it back first. Bringing it back is refused if the reason or the editor is no longer the one that was shown.
- An answer keeps the names that its village and its meaning had when it was recorded. The notebook shows those, and so does the meaning's screen if an editor has changed them since.
- An editor may rename a village or a meaning that has answers. The word list and a boundary's screen then say "Asked as “butter”" by the meaning and "Recorded as “Au”" by the village, for each other name that their answers have, grouped or not. Each is listed once, oldest answer first, and even a change of case counts. A boundary goes by its own two villages' answers, and the chart shows today's names alone.
- In the word list, the Meaning column stays in place as the villages scroll. It's as wide as its longest line, up to half of the table's visible width, and then its meanings and "Asked as" lines wrap.
- There are eight colors. If a meaning shows more words than that, each of them also has a circled number, counted down the valley, and the word list explains it. The editor's board numbers its own boxes, which may include words that the list doesn't show. An answer that's set aside has neither a color nor a number.
- The CSV's last two columns, "Asked as" and "Recorded in", always have the names that the row's answers were recorded under: each once, oldest answer first, joined by "; ".
- Two names are look-alikes, and count as one, if they differ only in case, in how an accent was typed, in whitespace (any run is one space, and none at the ends) or in invisible characters (controls, and Unicode's default ignorables). A text that has only whitespace and invisible characters is blank.
- An earlier survey keeps its look-alikes and blanks, and can be worked on around them. A name is checked whenever its text changes, so a twin that has been renamed or merged can't be put back, even by Undo.
- Someone who joins under a name that's taken is told once they've entered their code, so a visitor can't look names up. The code still works for another name.
- An admin who's added at start-up is called "Admin", or else the first of "Admin 2", "Admin 3" and so on that's free.
- Two spellings are the same if they differ only in the spaces around them, or in how an accent was typed. Case counts.
- A spelling stays in its word when its answers are withdrawn or set aside.
- A new word is named after its first spelling, with a number if another word has that name. An earlier survey's blank spelling gives the name "Blank".
- The CSV puts a ' before a text that a spreadsheet would run or convert, such as the spelling "-li".
- A gap is a village with no answer for a meaning, apart from any that are withdrawn or set aside. An answer that's waiting to be grouped isn't one.
- The chart ranks boundaries by their count of differences, and not by their share of what was compared.
- A form in a dialog is closed by Save, Cancel or Escape, and not by a click outside it. After Save, it waits for the reply. It stays open when other people's work moves its row.
- In a window of up to 1024 pixels, Grouping has the count of waiting spellings above its list, and a board takes the list's place. Pressing Grouping goes back to it.
- The editor's board and the list of villages stand still while a slip or a village is held. The move is refused if another editor has regrouped that meaning, or changed the villages' order, meanwhile.

### Searching the word list
- For a fieldworker, an editor or an admin, the search also looks in the notes of the answers that the list shows, whoever recorded them, grouped or not. It doesn't look in the reasons for setting answers aside, and a reader's doesn't look in the notes.
- It ignores case and accents, and finds parts of words. Each typed word has to be somewhere in a meaning's row, but they may be in different notes or spellings.
- During a search, a village's cell shows, below its spellings, each of its notes that has any of the typed words. Each is whole, with its answer's spelling, oldest answer first. Two answers that say the same are both shown.
- A number that's typed as "1,200" or "1.200" also lists a row that has "1200", though a note is only shown if it has the number as typed.
- The notes are fetched as a search begins. Until they come, as with no connection, the page says so, and the search finds all else.
- The search box says what it searches, so a reader's doesn't mention notes.

### Field sheets
README.md explains the sheet, its limits and its preview.
- A village that's set aside has no sheet to download.
- An empty line has a row number, as in a spreadsheet, and counts toward the 5,000 unless it's at the end. An empty cell past the last heading still makes a row too wide.
- A file whose quotes aren't valid CSV is refused whole, since its cells may have run together. So is one with a zero byte, which is taken for UTF-16.
- A name is first read as the download wrote it. So if there are both "-li" and "'-li", the cell `'-li` is the first, and `''-li` the second.
- Only its exact name fits an earlier survey's twin, even if the other twin is set aside. The same goes for a blank name, so an empty cell fits nothing.
- The preview gives a problem row all of its reasons. It shows today's names where they fit, so even a change of their case makes it a different preview.
- The warning about columns looks in every row, even one that the preview leaves out, and past the last heading. "Standard German" and "How to ask" go by their headings, in any case, so what's typed under them is dropped with no warning.
- The warning about repeats counts rows, so two rows that repeat one withdrawn answer are two. It only points to the notebook if one of those rows says that it's withdrawn. If a repeat's answers start or stop counting before the sheet is recorded, that makes it a different preview too.
- A cell that has nothing but "-", "–", "—", "?", whitespace and invisible characters is no spelling, however many it has. So more than 80 of them aren't a problem. Such a spelling can still be recorded by hand, unless it's blank, and one that's already recorded stays.
- A note that has only whitespace and zero-width characters is no note, as when it's typed by hand.
- "Withdraw sheet" withdraws those of its answers that still stand, even one that an editor has set aside, but not their corrections. "Restore sheet" restores just those, apart from any that their author has since restored or withdrawn by hand. Neither brings back what an editor set aside.
- A sheet stays in the notebook for good, with the number of answers that it added.
