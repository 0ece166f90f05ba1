# Where the Words Change

A Swiss dialect word list. It compares each village along a valley with the next, and shows where many differences in vocabulary fall along the same boundary.

- **Readers** see the chart, open any boundary for the words behind it, follow a meaning down the valley, and search or download the word list.
- **Fieldworkers** see the gaps most worth filling, and write down spellings as they heard them, one at a time or on a field sheet. For them, and for editors and admins, the word list's search also looks in the field notes, and shows those that it finds.
- **Editors** put the villages in order, keep the questionnaire, sort spellings into words, and set wrong answers aside.
- **Admins** give out those roles, and can demote or disable each other. Anyone can join as a reader.

NOTES.md has the rules.

## Starting it

    ADMIN_EMAIL=you@example.com ADMIN_PASSWORD=a-long-password stet run --watch

Open http://127.0.0.1:8081 and sign in. Mail, such as a code to join, is printed. That command and `stet test` need Node 22.15 or later, and `stet test --scripts` needs Python 3.

An empty survey offers its editor a sample valley, whose villages and answers are invented. Answers can't be deleted, so use a new DATA folder for real fieldwork.

In comparing names, case and invisible characters are ignored, and any run of whitespace is one space. Letters that merely resemble each other stay different, so "Au" with a Greek or Cyrillic A is another name than "Au". So is one that's written backward after a right-to-left override, and a Braille blank doesn't count as blank.

## Field sheets
A fieldworker, an editor or an admin can do a whole interview in a spreadsheet, with no connection.

1. **Take it.** On the Fieldwork screen, choose a village and press "Download sheet". It has a row for each meaning, with Spelling and Note left empty.
2. **Fill it in,** and save it as "CSV UTF-8". Copy a row for a second answer. One sheet may have several villages.
3. **Bring it back** on the Fieldwork screen. The preview saves nothing, and numbers the rows as your spreadsheet does.
4. **Record it,** which is offered if there's a new row and no problem. Each new row becomes an answer of yours. If the preview would be different by then, nothing is saved, and you're shown the new one.
5. **To take it back,** press "Withdraw sheet" in your notebook, and to undo that, "Restore sheet". Nobody else sees the file's name.

A file has to be UTF-8, with commas or semicolons, and may have up to **5,000 rows** below its header and **2,000,000 bytes**. It needs the headings Village, Meaning and Spelling, and may have Note, each once, in any order and case. Missing last cells are empty. Other columns aren't kept, and the preview warns of each that has a cell that isn't blank, apart from the download's own "Standard German" and "How to ask". You can still record the sheet, but if you mend a heading afterward, each row that gains a note is recorded again. Villages and meanings go by today's names, compared as above, with or without the ' that the download gave them. Spellings and notes are taken as written, even with a leading '.

The preview leaves out a row whose Spelling and Note are both blank. Any other is the first of these that fits.

| A row is | If | Then |
|-|-|-|
| A problem | Its village or meaning is unknown or set aside, it has a spelling of over 80 characters or a note of over 500, or it has more cells than there are headings | Nothing can be recorded |
| No spelling | Its Spelling has nothing but "-", "–", "—", "?", whitespace and invisible characters, however many | It's skipped, and its note isn't kept |
| A repeat | An earlier row or an answer of yours has the same village, meaning, spelling and note, even if that answer is withdrawn, corrected or set aside. Notes are compared as spellings are | It's skipped |
| New | None of those fits | It's recorded |

If a row repeats answers of yours and none of them counts, it says that it's withdrawn if they all are, as a corrected answer is, and otherwise that it's set aside. A warning above the rows gives the number of such rows. Recording won't make them count, but you can restore a withdrawn answer, or its sheet, in your notebook.

### What the preview doesn't catch
A spreadsheet writes quotes and commas correctly, so the first two only affect a sheet that's typed as plain text.
- **Ditto marks.** A `"` opens a quoted cell, and the next one closes it. So with ditto marks as the notes of two rows, all from the first to the second becomes one note, and the rows in it aren't recorded. One alone gets the file refused. Write the text out.
- **Unquoted commas.** A comma starts a new cell, as a semicolon does in a sheet that's parted by those. `Au,butter,Anke, Ankä` is the spelling "Anke" with the note " Ankä", and the note `Rosa, 81` is cut to "Rosa". You're only told if the rest lands past the last heading, or in a column that isn't kept. Put such a cell in quotes.
- **Cells of two lines.** Two spellings in one cell become one answer, so give each its own row. A note's lines are kept, but are run together on a meaning's screen and in the notebook.
- **Sending it twice.** A note of two lines is a new one if the file's line endings have changed, and all of a sheet is new to a second sender.
- **Swapped names.** A sheet follows names, so if two villages swap theirs after it was filled in, its rows go to the other village.

## Other limits
- With no signal, a form can't be closed after Save until the connection is back, so the next answer has to wait. A sheet needs no signal.
- The examples under the chart have today's names, even if their answers were recorded under others. The boundary and the word list give both.
- If an author corrects an answer that's set aside, even to the same spelling, the correction counts, and the editor's reason goes from the meaning's screen.
- A word that was named after a spelling keeps that name when the answer is set aside, so a reader may still see it.
- The word list's search also looks in each meaning's topic and Standard German, which its row doesn't show.
- What's searched for is in the address, so a speaker's name can end up in the browser's history or a copied link.
- Disabling someone who's invited ends their link for good, though they're listed as invited again once they're enabled.

## What's proved, and what's tested
Nearly all of the proofs are about what the server saves and sends, and how the page draws that is only tested. The proofs don't cover a call that crashes, and they trust Stet's store and its Unicode functions. Which names look alike, and which texts are blank, is up to share/naming.stet, which is only tested.

### Proved of every change that the server can make
This includes loading the sample (src/state.stet, src/soundness.stet). Each of these is also checked at run time, before a change is saved.
- A recorded answer and its note are never altered or deleted, though the answer can be marked as withdrawn or set aside.
- Only a fieldworker, an editor or an admin records an answer, in their own name, and only its author withdraws or restores it.
- Only an editor or an admin changes the villages, the meanings or the grouping.
- Only an editor or an admin sets an answer aside, in their own name, or brings it back. Its reason changes at no other time.
- A sheet and its file's name are saved as their sender's, and are never altered or deleted.
- Nobody is given a blank name, or one that looks like someone else's.
- Every answer's village and meaning exist, so one that has answers isn't deleted.
- Only a spelling that was recorded for a meaning is grouped under it, and no two of its words have the same name.
- No two villages have the same name, and nor do two meanings.

The last three are proved of a survey that began empty. One that an earlier release saved is checked for them at start-up, and the server doesn't start if it breaks one. That check lets look-alike names through, so that such a survey still opens.

These are proved too, and have no second check.
- No change gives a village, a meaning or a word a blank name, or a look-alike of another's.
- No new answer has a blank spelling.
- No change leaves a note without its answer.

### Proved of what the server sends
An answer *counts* if it's neither withdrawn nor set aside. Villages and meanings that are set aside are left out of the chart, the word list and the gaps.
- **The chart** has each village once, in the saved order, with a boundary between each and the next. A boundary counts a meaning as different exactly when both villages have a grouped answer that counts and share no word, and as shared exactly when they share one. So an answer that's missing, ungrouped, withdrawn or set aside is never a difference (src/facts.stet, src/boundaries.stet). The few examples under the chart are only tested.
- **A boundary that opens** has those same figures and its villages' names. It lists each meaning by name, with just the two villages' spellings that count, their words, and whether they differ. Which boundaries open, and the links up and down the valley, are only tested.
- **The word list** has each meaning's wording, with just each village's spellings that count, and their words. It and a meaning's screen mark a line exactly where a village differs from the one above (src/word_list.stet). The order of the meanings, listing a spelling once, the answers on a meaning's screen and the CSV are only tested.
- **The notes for a search** go to a fieldworker, an editor or an admin, and to nobody else. They're the notes of just the answers that the word list shows. Each is as it was saved, with its own answer's village, meaning and spelling (src/word_list.stet). Their order, and sending each once, are only tested. So is the search itself: what it matches, that notes never make it find less, and which cell shows a note.
- **The earlier names** that come with the word list or a boundary are just those that its answers were recorded under, apart from today's (src/earlier_names.stet). Their order, listing each once, and the CSV's columns for them are only tested.
- **The ranking of the gaps** has every unanswered question once and no other, in the order that NOTES.md gives (src/gaps.stet). The list that a fieldworker gets is made from that ranking, and that step is only tested: picking one village's gaps, cutting them into pages and naming them.
- **A sheet's preview** lists each row that was read, in order and with its spelling and note as written, unless both are blank. A new row has today's names, and neither its village nor its meaning is set aside. A row that's otherwise fit to record is a repeat exactly when an earlier row or one of the sender's answers says the same. Such a row is marked as withdrawn or set aside exactly when the sender has answers that say the same and none of them counts, and as withdrawn exactly when they all are (src/sheet_preview.stet, src/sheet_facts.stet). Reading the file, finding which village and meaning a cell names, which rows are problems or have no spelling, and the warnings above the rows, are only tested.
- **A reader learns nothing of the notes** from the chart, a boundary, the word list, its search or a meaning's screen. Their replies and refusals there are the same whatever the field notes, the reasons for setting answers aside and the sheets' file names are (src/privacy.stet). The three functions that open those give none to a reader, and a file name only to its sender (src/access.stet). That the CSV and the other routes give nothing away, and that no change copies one of those elsewhere, are only tested.
- **A reader's screen for a meaning** has no answer that's set aside. A word may still be named after its spelling.

### Proved of what the server accepts
Where this says that a change is accepted, its texts have to be within their limits: 80 characters for a spelling, 500 for a note and 200 for a reason. It also has to pass the run-time checks above, and that a valid one does is only tested.
- **An answer** from a fieldworker is accepted exactly when it isn't blank, and its village and meaning have the names that they saw and aren't set aside. It counts, and is saved with the spelling that was sent. Saving its note is only tested.
- **Its author,** while they're a fieldworker, can withdraw or restore it. If it isn't withdrawn, they can correct it to any spelling that isn't blank, which withdraws it and records a new answer to the same question. None of this changes any other answer (src/answers.stet).
- **A sheet that's recorded** had no problem in the preview that was confirmed. It adds one answer for each row that was new there, in its sender's name, with the names, spelling and note that were shown, and changes no other answer (src/field_sheets.stet). That a valid sheet is accepted, the order of its answers, and that the page confirms the preview that it drew, are only tested. That a refused one saves nothing is up to the store.
- **A sheet never repeats one of its sender's answers.** That takes the same village, meaning, spelling and note, ignoring only the spaces around a text and how an accent was typed. So a note whose line breaks were saved another way is a new one, and so is an answer that someone else has recorded. This rule and the one above rely on every saved note having an answer.
- **Withdrawing a sheet** withdraws just those of its own answers that aren't withdrawn yet, even if they're set aside, and marks them as gone with it. Restoring it restores just those that have the mark, and withdrawing or restoring one by hand takes its mark off. Neither brings back an answer that's set aside. That its sender's request is accepted is only tested.
- **An editor can set an answer aside** exactly when it's neither withdrawn nor aside already. Neither that nor bringing it back withdraws or restores it, or changes another answer (src/asides.stet). Saving the reason, and that bringing back is accepted, are only tested.
- **"A word of its own"** picks a word that has no other spelling, and keeps the spelling's word if it was alone there (share/words.stet). That the page then sends that word is only tested.
- **The function that saves a grouping** saves just what it's given, and changes no other meaning's (src/grouping.stet). That it's given what the editor sent, that an editor's valid changes are accepted, and that a new order of villages is saved as sent, are only tested.

### Only checked at run time
Only an admin can set someone else's name.

### Only tested
All else, including accounts, who may see which screen, the editor's board, and all that the page shows. src/survey.tests takes generated steps on the server and in a plain model. They record, correct, withdraw, restore, group, ungroup, merge, reorder, rename, set aside, bring back and restart, and they send, withdraw and restore sheets. After each it compares the chart, the boundaries, the word list, the notes to search, the CSV, the gaps, the boards and the notebook. Other tests cover stale screens, people acting at once, lost replies, a survey of 30 villages and 300 meanings, and sheets of the largest size. src/meanwhile.tests has the team change things while someone holds a row or has a form open, src/note_search.tests tries generated notes and searches on the page, src/phones.tests opens the screens in narrow windows, src/word_colors.tests tells any number of words apart, and src/old_survey.tests works on a survey that an earlier release saved.

## Reading the code
src/ is the server. Begin with rows.stet and state.stet, then compare.stet, survey.stet and gaps.stet. A sheet goes through sheet_file.stet, sheet_preview.stet and field_sheets.stet. facts.stet, sheet_facts.stet and soundness.stet say what the claims mean. site/src/ has a file for each screen, and share/ has what the page and the server may both use. src/team.tests has the small valley that most tests read back.

The page uses Stet's look, data table, sortable lists, dialogs, menus, tabs, toasts, tooltips and file button. A sheet doesn't go through the queue of uploads, which is for mutations, since its preview mustn't save anything. Stet has no part for charts, so the chart is a styled list of links. In the word list, a renamed village's header is a plain cell, since the table's own takes only a label. The gaps and the people are plain lists and not data tables, since each row is a line or two with one action. There's no combobox, since offering known spellings would sway what a fieldworker writes, and the other choices are short.

## Putting it online
Stet's pages are experimental, and `stet doc KNOWN.pages` lists their known bugs.

For a hosting service, run `stet release --verify --target x86_64-linux-gnu` and then `stet deploy docker`, which adds a Dockerfile and out/backup. Ship everything in out/, and give it these settings. `stet doc DEPLOY BACKUPS` has the rest.
- HOST=0.0.0.0 serves other machines, and PORT is 8080 by default. HOSTS lists the names that people call it by, separated by commas, such as notes.example.com or a router's nas.lan or nas.fritz.box. The server refuses any other, apart from an address or a local name such as localhost.
- STET_BEHIND_PROXY=https says that a proxy in front of it handles TLS. With no proxy, as on a local network, set it to `none`. Passwords and cookies then travel unencrypted. Let a proxy pass requests of up to 24 MB, which the largest field sheet may need.
- DATA is the folder that it saves in, which has to be on a disk that lasts. After the first start, set DATA_THERE=1, so that it won't start empty if that disk is missing. Back it up with `out/backup --from FOLDER --to NEW_FOLDER`, and never with cp.
- ADMIN_EMAIL and ADMIN_PASSWORD add an admin. Use an address that's yours, since its mail can reset the password. If no admin can sign in, a new address adds another.
- SMTP is the mail relay's HOST:PORT, and SMTP_LOGIN is user:password@HOST if it needs a login. MAIL_FROM is the sender's address, and SITE_URL is where a mail's links lead.
