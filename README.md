# Where the Words Change

A Swiss dialect word list. It compares each village along a valley with the next, and shows where many differences in vocabulary fall along the same boundary.

- **Readers** see the chart, open any boundary for the words behind it, follow a meaning down the valley, and search or download the word list.
- **Fieldworkers** see the gaps most worth filling, and write down spellings as they heard them.
- **Editors** put the villages in order, keep the questionnaire, sort spellings into words, and set wrong answers aside.
- **Admins** give out those roles, and can demote or disable each other. Anyone can join as a reader.

NOTES.md has the rules.

## Starting it

    ADMIN_EMAIL=you@example.com ADMIN_PASSWORD=a-long-password stet run --watch

Open http://127.0.0.1:8081 and sign in. Mail, such as a code to join, is printed. That command and `stet test` need Node 22.15 or later, and `stet test --scripts` needs Python 3.

An empty survey offers its editor a sample valley, whose villages and answers are invented. Answers can't be deleted, so use a new DATA folder for real fieldwork.

In comparing names, case and invisible characters are ignored, and any run of whitespace is one space. Letters that merely resemble each other stay different, so "Au" with a Greek or Cyrillic A is another name than "Au".

## What's proved, and what's tested
The proofs cover calls that return, and not those that panic. They trust Stet's store, and its Unicode functions. Which names look alike, and which texts are blank, is up to share/naming.stet, which is only tested.

### Proved of every change that the server can make
This includes loading the sample (src/state.stet, src/soundness.stet).
- A recorded answer and its note are never altered or deleted, though the answer can be marked as withdrawn or set aside.
- Only a fieldworker, an editor or an admin records an answer, in their own name, and only its author withdraws or restores it.
- Only an editor or an admin changes the villages, the meanings or the grouping.
- Only an editor or an admin sets an answer aside, in their own name, or brings it back. Its reason changes at no other time.
- Nobody is given a blank name, or one that looks like someone else's.
- Every answer's village and meaning exist, so one that has answers isn't deleted.
- Only a spelling that was recorded for a meaning is grouped under it, and no two of its words have the same name.
- No two villages have the same name, and nor do two meanings.

Each is also checked at run time, before a change is saved. The last three are proved starting from an empty survey. Rows that another release saved are only checked for them, and the server doesn't start if one is broken. There, names are compared as earlier releases did, so that a survey with look-alikes still opens.

It's also proved, with no second check at run time, that no change gives a village, a meaning or a word a look-alike of another's name, or adds a blank name for one or a blank spelling.

### Proved of what the server sends
An answer *counts* if it's neither withdrawn nor set aside.
- **The chart** has each village that isn't set aside, once, in the saved order, with a boundary between each and the next. A boundary counts a meaning as different exactly when both villages have a grouped answer that counts and share no word, and as shared exactly when they share one. Meanings that are set aside don't count. So an answer that's missing, ungrouped, withdrawn or set aside is never a difference. This is proved from the saved rows to the reply (src/facts.stet, src/boundaries.stet). The few examples under the chart are only tested.
- **A boundary that opens** has those same figures and its villages' names, and lists each meaning by name, with just the two villages' spellings that count, their words and that verdict. Which boundaries open, and the links up and down the valley, are only tested.
- **The word list** has each meaning's wording, with just each village's spellings that count, and their words. It and a meaning's screen mark a line exactly where a village differs from the one above (src/word_list.stet). The order of the meanings, listing a spelling once, the answers on a meaning's screen and the CSV are only tested.
- **The earlier names** that come with the word list or a boundary are just those that its answers were recorded under, apart from today's (src/earlier_names.stet). Their order, listing each once, and the CSV's columns for them are only tested.
- **The ranking of the gaps** has every unanswered question once and no other, with the worth and in the order that NOTES.md gives (src/gaps.stet). Picking one village's gaps, cutting them into pages and naming them are only tested.
- **A reader** gets the same chart, boundaries, word list and meaning's screen, and the same refusals there, whatever the field notes and the reasons for setting answers aside are (src/privacy.stet). Only two functions can open a saved note or reason, and they give none to a reader. A meaning's screen sends a reader no answer that's set aside. That the CSV and the other routes give nothing away, and that no write copies a note or a reason elsewhere, are only tested.

### Proved of what the server accepts
- A fieldworker's answer is accepted exactly when it isn't blank, and its village and meaning have the names that they saw and aren't set aside. While they're a fieldworker, its author can withdraw or restore it, and if it's standing, correct it to any spelling that isn't blank. A new answer counts and is saved with the spelling that was sent, and a correction keeps the first answer's question. None of these changes any other answer (src/answers.stet). Saving the note, and that the run-time checks above let a valid change through, are only tested.
- An editor can set an answer aside exactly when it's standing and isn't aside already. Neither that nor bringing it back withdraws or restores it, or changes another answer (src/asides.stet). Saving the reason, and that bringing back is accepted, are only tested.
- A spelling that's made a word of its own shares that word with no other, and keeps its word if it was alone there (share/words.stet). That the page then sends that word is only tested.
- The function that saves a grouping saves just what it's given, and changes no other meaning's (src/grouping.stet). That it's given what the editor sent, that an editor's valid changes are accepted, and that a new order of villages is saved as sent, are only tested.

### Only checked at run time
Only an admin can set someone else's name.

### Only tested
All else, including accounts, who may see which screen, the editor's board, and all that the page shows. src/survey.tests takes generated steps on the server and in a plain model. They record, correct, withdraw, restore, group, ungroup, merge, reorder, rename, set aside, bring back and restart. After each it compares the chart, the boundaries, the word list, the CSV, the gaps, the boards and the notebook. Other tests cover stale screens, people acting at once, lost replies, and a survey of 30 villages and 300 meanings. src/meanwhile.tests has the team change things while someone holds a row or has a form open, and src/old_survey.tests works on a survey that an earlier release saved.

## Reading the code
src/ is the server. Begin with rows.stet and state.stet, then compare.stet, survey.stet and gaps.stet. facts.stet and soundness.stet say what the claims mean. site/src/ has a file for each screen, and share/ has what the page and the server may both use. src/team.tests has the small valley that most tests read back.

The page uses Stet's look, data table, sortable lists, dialogs, menus, tabs, toasts and tooltips. Stet has no part for charts, so the chart is a styled list of links. In the word list, a renamed village's header is a plain cell, since the table's own takes only a label. The gaps and the people are plain lists and not data tables, since each row is a line or two with one action. There's no combobox, since offering known spellings would sway what a fieldworker writes, and the other choices are short.

## Putting it online
Stet's pages are experimental, and `stet doc KNOWN.pages` lists their known bugs.

For a hosting service, run `stet release --verify --target x86_64-linux-gnu` and then `stet deploy docker`, which adds a Dockerfile and out/backup. Ship everything in out/, and give it these settings. `stet doc DEPLOY BACKUPS` has the rest.
- HOST=0.0.0.0 serves other machines, and PORT is 8080 by default. HOSTS lists the names that people call it by, separated by commas, such as notes.example.com or a router's nas.lan or nas.fritz.box. The server refuses any other, apart from an address or a local name such as localhost.
- STET_BEHIND_PROXY=https says that a proxy in front of it handles TLS. With no proxy, as on a local network, set it to `none`. Passwords and cookies then travel unencrypted.
- DATA is the folder that it saves in, which has to be on a disk that lasts. After the first start, set DATA_THERE=1, so that it won't start empty if that disk is missing. Back it up with `out/backup --from FOLDER --to NEW_FOLDER`, and never with cp.
- ADMIN_EMAIL and ADMIN_PASSWORD add an admin. Use an address that's yours, since its mail can reset the password. If no admin can sign in, a new address adds another.
- SMTP is the mail relay's HOST:PORT, and SMTP_LOGIN is user:password@HOST if it needs a login. MAIL_FROM is the sender's address, and SITE_URL is where a mail's links lead.
