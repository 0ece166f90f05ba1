# Where the Words Change

This is a web app for a Swiss dialect survey. Fieldworkers record the words that the villages along a valley use for everyday things, and an editor groups the spellings that are really one word. The app compares each village with the next, and charts where many differences fall along the same boundary.

Two villages **differ** on a meaning when both have a grouped answer and they share no word. So "Anke" and "Ankä" are no difference once they're grouped as one word, and a missing or ungrouped answer never makes one. An answer only *counts* while its author hasn't withdrawn it and no editor has set it aside.

Everyone signs in, and each role may do all that the ones before it may.
- **Readers** see the chart, open a boundary for the words behind it, and search or download the word list. Anyone can join as a reader.
- **Fieldworkers** see the gaps most worth filling, and write down spellings as they heard them. They also see and search the field notes.
- **Editors** keep the villages in order, keep the list of meanings, group spellings, and set wrong answers aside.
- **Admins** invite people, give out the roles and disable accounts, including each other's.

## A first boundary
You need Stet, and Node 22.15 or later. Answers can't be deleted, so this starts the server on a folder of its own.

    DATA=tmp/trial ADMIN_EMAIL=you@example.com ADMIN_PASSWORD=a-long-password stet run --watch

1. Open http://127.0.0.1:8081, and sign in with that address and password.
2. Under **Villages**, type `Au` and press "Add village". Do the same for `Ried`.
3. Under **Meanings**, press "Add a meaning", type `butter` and save it.
4. Under **Fieldwork**, press "Record" beside "butter in Au", type `Anke` and save it. Record `Putter` for Ried in the same way. **Valley** still says "There's nothing to compare yet", since neither is grouped.
5. Under **Grouping**, press "Begin with “butter”". Open the menu beside each spelling, and choose "A word of its own".
6. **Valley** now says "The words change most between Au and Ried", above a bar for "1 of 1". Press the bar to read the boundary:

   | Meaning | Au | Ried | Why |
   |-|-|-|-|
   | butter | Anke | Putter | Anke gives way to Putter |

If you go back and choose "Same word as Anke" for "Putter", the villages share a word, and the bar falls to "0 of 1".

For a fuller chart, start on another folder and press "Try a sample valley", whose villages and answers are invented. While you try the app this way, its mail, such as a code to join, is printed instead of sent.

## What's proved, and what's tested
The proofs are about what the server saves and sends. They don't cover a call that crashes, and they trust Stet's store and its Unicode functions.

**These are proved of every change that the server makes** (src/state.stet).
- An answer and its note are never altered or deleted. Fieldworkers record in their own names, and only an answer's author withdraws or restores it.
- Only an editor changes the villages, the meanings or the grouping, or sets an answer aside or brings it back.
- No new name or spelling is blank. No village, meaning or person is given a name that looks like another's, and nor is a word within its meaning. Which texts are blank or look alike is only tested.
- In a survey that began empty, every answer's village and meaning exist, and only recorded spellings are grouped. A survey from an earlier release is checked for that at start-up.

**These are proved of what it sends** (src/facts.stet).
- The chart has the villages that aren't set aside, in their saved order. Each boundary's figures follow the rule at the top of this page, for the meanings that aren't set aside. The examples under the chart are only tested.
- A boundary and the word list have just the spellings that count, with their words and the earlier names that they were recorded under. They mark just the places where neighbors differ. The order of the meanings, the CSV and the answers on a meaning's screen are only tested.
- The notes for a search are those of just the answers that the word list shows, as they were written. What the search matches is only tested.
- The gaps are ranked as NOTES.md says, and each is there once. Picking out one village's gaps, or one page of them, is only tested.
- A reader's chart, boundaries, word list, search and screen for a meaning are the same whatever the notes, the editors' reasons and the sheets' file names are (src/privacy.stet). That the CSV and the other routes give none of those away is only tested.

**These are proved of field sheets** (src/sheet_facts.stet).
- A sheet that's recorded adds just the rows that its confirmed preview called new, and none repeats an answer of its sender's. This relies on every saved note having an answer, which no change undoes.
- The preview marks just the repeats among the rows that could be recorded, and those whose answers don't count. Reading the file, matching its names, finding its problems and the warnings above the rows are only tested.
- Withdrawing or restoring a sheet changes only its own answers, and brings back none that's set aside.

**Take all else as only tested.** That includes accounts, the editor's board, all that the page draws, and that a valid change gets past the checks that run before each save. src/survey.tests takes generated steps on the server and in a plain model, and compares them after each. Other tests cover people acting at once, lost replies, narrow screens, a survey from an earlier release and the largest sheets.

To check it all, run `stet prove --thorough` and then `stet test --thorough --scripts`, which needs Python 3 too.

## Field sheets
A fieldworker, an editor or an admin can do a whole interview in a spreadsheet, with no connection.

1. **Take it.** On the Fieldwork screen, choose a village and press "Download sheet". It has a row for each meaning, with Spelling and Note left empty.
2. **Fill it in,** and save it as "CSV UTF-8". Copy a row for a second answer. One sheet may have several villages.
3. **Bring it back** on the Fieldwork screen. The preview saves nothing, and numbers the rows as your spreadsheet does.
4. **Record it,** which is offered if there's a new row and no problem. Each new row becomes an answer of yours. If the preview would be different by then, nothing is saved, and you're shown the new one.
5. **To take it back,** press "Withdraw sheet" in your notebook, and to undo that, "Restore sheet". Nobody else sees the file's name.

A file has to be UTF-8, with commas or semicolons, and may have up to **5,000 rows** below its header and **2,000,000 bytes**. It needs the headings Village, Meaning and Spelling, and may have Note, each once, in any order and case. Missing last cells are empty. Other columns aren't kept, and the preview warns of each that has a cell that isn't blank, apart from the download's own "Standard German" and "How to ask". You can still record the sheet, but if you mend a heading afterward, each row that gains a note is recorded again. Villages and meanings go by today's names, compared as under "Other limits", with or without the ' that the download gave them. Spellings and notes are taken as written, even with a leading '.

The preview leaves out a row whose Spelling and Note are both blank. Any other row is the first of these that fits.

| A row is | If | Then |
|-|-|-|
| A problem | Its village or meaning is unknown or set aside, it has a spelling of over 80 characters or a note of over 500, or it has more cells than there are headings | Nothing can be recorded |
| No spelling | Its Spelling has nothing but "-", "–", "—", "?", whitespace and invisible characters, however many | It's skipped, and its note isn't kept |
| A repeat | An earlier row or an answer of yours has the same village, meaning, spelling and note, even if that answer is withdrawn, corrected or set aside. Notes are compared as spellings are | It's skipped |
| New | None of those fits | It's recorded |

If a row repeats answers of yours and none of them counts, it says that it's withdrawn if they all are, as a corrected answer is, and otherwise that it's set aside. A warning above the rows gives the number of such rows. Recording won't make them count, but you can restore a withdrawn answer, or its sheet, in your notebook.

### What the preview doesn't catch
A spreadsheet writes quotes and commas correctly, so the first two only affect a sheet that's typed as plain text.
- **Ditto marks.** A `"` opens a quoted cell, and the next one closes it. So with ditto marks as the notes of two rows, all from the first to the second becomes one note, and the rows in it aren't recorded. One alone gets the file refused. Write the text out.
- **Unquoted commas.** A comma starts a new cell, as a semicolon does in a sheet that's parted by those. `Au,butter,Anke, Ankä` is the spelling "Anke" with the note " Ankä", and the note `Rosa, 81` is cut to "Rosa". You're only told if the rest lands past the last heading, or in a column that isn't kept. Put such a cell in quotes.
- **Cells of two lines.** Two spellings in one cell become one answer, so give each its own row. A cell's lines are kept, but are run together on a meaning's screen, in the notebook and, for a spelling, in the form that corrects it.
- **Sending it twice.** A note of two lines is a new one if the file's line endings have changed, and all of a sheet is new to a second sender.
- **Swapped names.** A sheet follows names, so if two villages swap theirs after it was filled in, its rows go to the other village.

## Other limits
- Names are compared without regard to case, invisible characters, the amount of whitespace or how an accent was typed. Letters that merely resemble each other stay different, so "Au" with a Cyrillic A is another name than "Au", and the same goes for people's names. So is a name that's written backward after a right-to-left override, and a Braille blank doesn't count as blank.
- With no signal, a form can't be closed after Save until the connection is back, so the next answer has to wait. A sheet needs no signal, though 5,000 rows can take a minute to send on a slow line.
- The chart and its examples have today's names, even if their answers were recorded under others. The boundary and the word list give both.
- If an author corrects an answer that's set aside, even to the same spelling, the correction counts, and the editor's reason goes from the meaning's screen.
- A word that was named after a spelling keeps that name when the answer is set aside, so a reader may still see it.
- The word list's search also looks in each meaning's topic and Standard German, which its row doesn't show. With tens of thousands of notes, its first keystroke can take a few seconds.
- What's searched for is in the address, so a speaker's name can end up in the browser's history or a copied link.
- Disabling someone who's invited ends their link for good, though they're listed as invited again once they're enabled.

## Putting it online
Stet's pages are experimental, and `stet doc KNOWN.pages` lists their known bugs.

For a hosting service, run `stet release --verify --target x86_64-linux-gnu` and then `stet deploy docker`, which adds a Dockerfile and out/backup. Ship everything in out/, and give it these settings. `stet doc DEPLOY BACKUPS` has the rest.
- HOST=0.0.0.0 serves other machines, and PORT is 8080 by default. HOSTS lists the names that people call it by, separated by commas, such as notes.example.com or a router's nas.lan or nas.fritz.box. The server refuses any other, apart from an address or a local name such as localhost.
- STET_BEHIND_PROXY=https says that a proxy in front of it handles TLS. With no proxy, as on a local network, set it to `none`. Passwords and cookies then travel unencrypted. Let a proxy pass requests of up to 24 MB, which the largest field sheet may need.
- DATA is the folder that it saves in, which has to be on a disk that lasts. After the first start, set DATA_THERE=1, so that it won't start empty if that disk is missing. Back it up with `out/backup --from FOLDER --to NEW_FOLDER`, and never with cp.
- ADMIN_EMAIL and ADMIN_PASSWORD add an admin. Use an address that's yours, since its mail can reset the password. If no admin can sign in, a new address adds another.
- SMTP is the mail relay's HOST:PORT, and SMTP_LOGIN is user:password@HOST if it needs a login. MAIL_FROM is the sender's address, and SITE_URL is where a mail's links lead.

## Reading the code
NOTES.md has the rules. The server is in src/. Begin with rows.stet and state.stet, and go on to compare.stet, survey.stet and gaps.stet. A sheet goes through sheet_file.stet, sheet_preview.stet and field_sheets.stet. The page is in site/src/, which has a file for each screen, and share/ has what both may use.

The page uses Stet's look, data table, sortable lists, dialogs, menus, tabs, toasts, tooltips and file button. A sheet doesn't go through the queue of uploads, which is for mutations, since its preview mustn't save anything. Stet has no part for charts, so the chart is a styled list of links. In the word list, a renamed village's header is a plain cell, since the table's own takes only a label. The gaps and the people are plain lists and not data tables, since each row is a line or two with one action. There's no combobox, since offering known spellings would sway what a fieldworker writes, and the other choices are short.
