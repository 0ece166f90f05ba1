# Where the Words Change

A Swiss dialect word list. It compares each village along a valley with the next, and shows where many differences in vocabulary fall along the same boundary.

- **Readers** see the chart, open any boundary for the words behind it, follow a meaning down the valley, and search or download the word list.
- **Fieldworkers** see the gaps most worth filling, and write down spellings as they heard them, one at a time or on a field sheet. For them, and for editors and admins, the word list's search also looks in the field notes, and shows those that it finds.
- **Editors** put the villages in order, keep the questionnaire, sort spellings into words, and set wrong answers aside.
- **Admins** give out those roles, and can demote or disable each other. Anyone can join as a reader.

NOTES.md has the rules.

## Starting it

    ADMIN_EMAIL=you@example.com ADMIN_PASSWORD=a-long-password stet run --watch

Open http://127.0.0.1:8081 and sign in. Mail, such as a code to join, is printed. That command and `stet test` need Node 22.15 or later, and `stet test --scripts` needs Python 3.

An empty survey offers its editor a sample valley, whose villages and answers are invented. Answers can't be deleted, so use a new DATA folder for real fieldwork.

In comparing names, case and invisible characters are ignored, and any run of whitespace is one space. Letters that merely resemble each other stay different, so "Au" with a Greek or Cyrillic A is another name than "Au".

## Field sheets
A fieldworker, an editor or an admin can do a whole interview in a spreadsheet, with no connection.

1. **Take it.** On the Fieldwork screen, choose a village and press "Download sheet". It has a row for each meaning, with Spelling and Note left empty.
2. **Fill it in,** and save it as "CSV UTF-8". Copy a row for a second answer. One sheet may have several villages.
3. **Bring it back** on the Fieldwork screen. The preview saves nothing, and numbers the rows as your spreadsheet does.
4. **Record it,** which is offered if there's a new row and no problem. Each new row becomes an answer of yours. If the preview would be different by then, nothing is saved, and you're shown the new one.
5. **To take it back,** press "Withdraw sheet" in your notebook, and to undo that, "Restore sheet". Nobody else sees the file's name.

A file has to be UTF-8, with commas or semicolons, and may have up to **5,000 rows** below its header and **2,000,000 bytes**. It needs the headings Village, Meaning and Spelling, and may have Note, each once, in any order and case. Other columns are ignored, and missing last cells are empty. Villages and meanings go by today's names, compared as above, with or without the ' that the download gave them. Spellings and notes are taken as written, even with a leading '.

The preview leaves out a row whose Spelling and Note are both blank. Any other is the first of these that fits.

| A row is | If | Then |
|-|-|-|
| A problem | Its village or meaning is unknown or set aside, it has a spelling of over 80 characters or a note of over 500, or it has more cells than there are headings | Nothing can be recorded |
| No spelling | Its Spelling has nothing but "-", "–", "—", "?", whitespace and invisible characters, however many | It's skipped, and its note isn't kept |
| A repeat | An earlier row or an answer of yours has the same village, meaning, spelling and note, even if that answer is withdrawn, corrected or set aside. Notes are compared as spellings are | It's skipped |
| New | None of those fits | It's recorded |

## What's proved, and what's tested
The proofs cover calls that return, and not those that panic. They trust Stet's store, and its Unicode functions. Which names look alike, and which texts are blank, is up to share/naming.stet, which is only tested.

### Proved of every change that the server can make
This includes loading the sample (src/state.stet, src/soundness.stet).
- A recorded answer and its note are never altered or deleted, though the answer can be marked as withdrawn or set aside.
- Only a fieldworker, an editor or an admin records an answer, in their own name, and only its author withdraws or restores it.
- Only an editor or an admin changes the villages, the meanings or the grouping.
- Only an editor or an admin sets an answer aside, in their own name, or brings it back. Its reason changes at no other time.
- A sheet and its file's name are saved as their sender's, and are never altered or deleted.
- Nobody is given a blank name, or one that looks like someone else's.
- Every answer's village and meaning exist, so one that has answers isn't deleted.
- Only a spelling that was recorded for a meaning is grouped under it, and no two of its words have the same name.
- No two villages have the same name, and nor do two meanings.

Each is also checked at run time, before a change is saved. The last three are proved starting from an empty survey. Rows that another release saved are only checked for them, and the server doesn't start if one is broken. There, names are compared as earlier releases did, so that a survey with look-alikes still opens.

It's also proved, with no second check at run time, that no change gives a village, a meaning or a word a look-alike of another's name, or adds a blank name for one or a blank spelling. The same goes for leaving a note that has no answer.

### Proved of what the server sends
An answer *counts* if it's neither withdrawn nor set aside.
- **The chart** has each village that isn't set aside, once, in the saved order, with a boundary between each and the next. A boundary counts a meaning as different exactly when both villages have a grouped answer that counts and share no word, and as shared exactly when they share one. Meanings that are set aside don't count. So an answer that's missing, ungrouped, withdrawn or set aside is never a difference. This is proved from the saved rows to the reply (src/facts.stet, src/boundaries.stet). The few examples under the chart are only tested.
- **A boundary that opens** has those same figures and its villages' names, and lists each meaning by name, with just the two villages' spellings that count, their words and that verdict. Which boundaries open, and the links up and down the valley, are only tested.
- **The word list** has each meaning's wording, with just each village's spellings that count, and their words. It and a meaning's screen mark a line exactly where a village differs from the one above (src/word_list.stet). The order of the meanings, listing a spelling once, the answers on a meaning's screen and the CSV are only tested.
- **The notes for a search** go to a fieldworker, an editor or an admin, and to nobody else. They're those of just the answers that count, in villages and meanings that aren't set aside. Each is as it was written, with its own answer's village, meaning and spelling (src/word_list.stet). Their order is only tested. So is the search itself, which is the page's: what it matches, that notes never make it find less, and which cell shows a note.
- **The earlier names** that come with the word list or a boundary are just those that its answers were recorded under, apart from today's (src/earlier_names.stet). Their order, listing each once, and the CSV's columns for them are only tested.
- **The ranking of the gaps** has every unanswered question once and no other, with the worth and in the order that NOTES.md gives (src/gaps.stet). Picking one village's gaps, cutting them into pages and naming them are only tested.
- **A sheet's preview** lists each row that was read, in order, unless its spelling and note are both blank, and has its spelling and note as written. A row that's new has today's names, and nothing of it is set aside. A row that's otherwise fit to record is a repeat exactly when an earlier row or one of the sender's answers says the same (src/sheet_preview.stet, src/sheet_facts.stet). Reading the file, finding which village and meaning a cell names, and which rows are problems or have no spelling, are only tested.
- **A reader** gets the same chart, boundaries, word list and meaning's screen, the same reply to a search, and the same refusals there, whatever the field notes, the reasons for setting answers aside and the sheets' file names are (src/privacy.stet). Only three functions can open a saved note, reason or file name. They give none to a reader, and a file name only to its sender. A meaning's screen sends a reader no answer that's set aside. That the CSV and the other routes give nothing away, and that no write copies one of those elsewhere, are only tested.

### Proved of what the server accepts
- A fieldworker's answer is accepted exactly when it isn't blank, and its village and meaning have the names that they saw and aren't set aside. While they're a fieldworker, its author can withdraw or restore it, and if it's standing, correct it to any spelling that isn't blank. A new answer counts and is saved with the spelling that was sent, and a correction keeps the first answer's question. None of these changes any other answer (src/answers.stet). Saving the note, and that the run-time checks above let a valid change through, are only tested.
- A sheet that's recorded had no problem in the preview that was confirmed. It adds one answer for each row that was new there, in its sender's name, with the names, spelling and note that were shown, and changes no other answer. None of those repeats another of the sender's answers, old or new (src/field_sheets.stet). Both rest on every saved note having an answer, as above. That a refused sheet saves nothing is up to the store. That a valid one is accepted, the order of its answers, and that the page confirms the preview that it drew, are only tested.
- Withdrawing a sheet withdraws just those of its own answers that stand, even if they're set aside, and marks them. Restoring it restores just those that are marked, and withdrawing or restoring one by hand takes its mark off. Neither brings back an answer that's set aside. That its sender's request is accepted is only tested.
- An editor can set an answer aside exactly when it's standing and isn't aside already. Neither that nor bringing it back withdraws or restores it, or changes another answer (src/asides.stet). Saving the reason, and that bringing back is accepted, are only tested.
- A spelling that's made a word of its own shares that word with no other, and keeps its word if it was alone there (share/words.stet). That the page then sends that word is only tested.
- The function that saves a grouping saves just what it's given, and changes no other meaning's (src/grouping.stet). That it's given what the editor sent, that an editor's valid changes are accepted, and that a new order of villages is saved as sent, are only tested.

### Only checked at run time
Only an admin can set someone else's name.

### Only tested
All else, including accounts, who may see which screen, the editor's board, and all that the page shows. src/survey.tests takes generated steps on the server and in a plain model. They record, correct, withdraw, restore, group, ungroup, merge, reorder, rename, set aside, bring back and restart, and they send, withdraw and restore sheets. After each it compares the chart, the boundaries, the word list, the notes to search, the CSV, the gaps, the boards and the notebook. Other tests cover stale screens, people acting at once, lost replies, a survey of 30 villages and 300 meanings, and sheets of the largest size. src/meanwhile.tests has the team change things while someone holds a row or has a form open, src/note_search.tests tries generated notes and searches on the page, and src/old_survey.tests works on a survey that an earlier release saved.

## Reading the code
src/ is the server. Begin with rows.stet and state.stet, then compare.stet, survey.stet and gaps.stet. A sheet goes through sheet_file.stet, sheet_preview.stet and field_sheets.stet. facts.stet, sheet_facts.stet and soundness.stet say what the claims mean. site/src/ has a file for each screen, and share/ has what the page and the server may both use. src/team.tests has the small valley that most tests read back.

The page uses Stet's look, data table, sortable lists, dialogs, menus, tabs, toasts, tooltips and file button. A sheet doesn't go through the queue of uploads, which is for mutations, since its preview mustn't save anything. Stet has no part for charts, so the chart is a styled list of links. In the word list, a renamed village's header is a plain cell, since the table's own takes only a label. The gaps and the people are plain lists and not data tables, since each row is a line or two with one action. There's no combobox, since offering known spellings would sway what a fieldworker writes, and the other choices are short.

## Putting it online
Stet's pages are experimental, and `stet doc KNOWN.pages` lists their known bugs.

For a hosting service, run `stet release --verify --target x86_64-linux-gnu` and then `stet deploy docker`, which adds a Dockerfile and out/backup. Ship everything in out/, and give it these settings. `stet doc DEPLOY BACKUPS` has the rest.
- HOST=0.0.0.0 serves other machines, and PORT is 8080 by default. HOSTS lists the names that people call it by, separated by commas, such as notes.example.com or a router's nas.lan or nas.fritz.box. The server refuses any other, apart from an address or a local name such as localhost.
- STET_BEHIND_PROXY=https says that a proxy in front of it handles TLS. With no proxy, as on a local network, set it to `none`. Passwords and cookies then travel unencrypted. Let a proxy pass requests of up to 24 MB, which the largest field sheet may need.
- DATA is the folder that it saves in, which has to be on a disk that lasts. After the first start, set DATA_THERE=1, so that it won't start empty if that disk is missing. Back it up with `out/backup --from FOLDER --to NEW_FOLDER`, and never with cp.
- ADMIN_EMAIL and ADMIN_PASSWORD add an admin. Use an address that's yours, since its mail can reset the password. If no admin can sign in, a new address adds another.
- SMTP is the mail relay's HOST:PORT, and SMTP_LOGIN is user:password@HOST if it needs a login. MAIL_FROM is the sender's address, and SITE_URL is where a mail's links lead.
