# Where the Words Change

A Swiss dialect word list. It compares each village along a valley with the next, and shows where many differences in vocabulary fall along the same boundary.

- **Readers** see the chart, open any boundary for the words behind it, follow a meaning down the valley, and search or download the word list.
- **Fieldworkers** see the gaps most worth filling, and write down spellings as they heard them.
- **Editors** put the villages in order, keep the questionnaire, and sort spellings into words.
- **Admins** give out those roles, and can demote or disable each other. Anyone can join as a reader.

NOTES.md has the rules, and the questions that the brief left open.

## Starting it

    ADMIN_EMAIL=you@example.com ADMIN_PASSWORD=a-long-password stet run --watch

Open http://127.0.0.1:8081 and sign in. Mail, such as a code to join, is printed. That command and `stet test` need Node 22.15 or later, and `stet test --scripts` needs Python 3.

An empty survey offers its editor a sample valley, whose villages and answers are invented. Answers can't be deleted, so use a new DATA folder for real fieldwork.

## What's proved, and what's tested
These are proved for every change that the server can make (src/state.stet):
- A recorded answer and its note are never altered or deleted, though the answer can be marked as withdrawn.
- Only a fieldworker, an editor or an admin records an answer, in their own name, and only its author withdraws or restores it.
- Only an editor or an admin changes the villages, the meanings or the grouping.
- A village or a meaning that has answers isn't deleted.

These are proved of the functions that decide them:
- Given two villages' spellings for a meaning, they differ exactly when both have a grouped one and they share no word. So a missing answer is never a difference, and it doesn't matter which village comes first. Counting the differences is proved too (src/compare.stet). Finding each village's standing spellings and their words, and pairing it with its neighbor, are only tested.
- Only one function can open a saved field note, and it gives none to a reader (src/access.stet). That each query passes it the real caller is only tested.

All else is only tested, including that what's typed is what's saved, who may see which screen, the order of the gaps, and all that the page shows. The tests cover stale screens, people acting at once, lost replies and a restart. They check the chart against a separate count, on generated answers and on a survey of 30 villages and 300 meanings.

## Reading the code
src/ is the server. Begin with rows.stet and state.stet, then compare.stet, survey.stet and gaps.stet. site/src/ has a file for each screen, and share/ has what the page and the server may both use. src/team.tests has the small valley that most tests read back.

The page uses Stet's look, data table, sortable lists, dialogs, menus, tabs, toasts and tooltips. Stet has no part for charts, so the chart is a styled list of links. The gaps and the people are plain lists and not data tables, since each row is a line or two with one action. There's no combobox, since offering known spellings would sway what a fieldworker writes, and the other choices are short.

## Putting it online
Stet's pages are experimental, and `stet doc KNOWN.pages` lists their known bugs.

For a hosting service, run `stet release --verify --target x86_64-linux-gnu` and then `stet deploy docker`, which adds a Dockerfile and out/backup. Ship everything in out/, and give it these settings. `stet doc DEPLOY BACKUPS` has the rest.
- HOST=0.0.0.0 serves other machines, and PORT is 8080 by default. HOSTS lists the names that people call it by, separated by commas, such as notes.example.com or a router's nas.lan or nas.fritz.box. The server refuses any other, apart from an address or a local name such as localhost.
- STET_BEHIND_PROXY=https says that a proxy in front of it handles TLS. With no proxy, as on a local network, set it to `none`. Passwords and cookies then travel unencrypted.
- DATA is the folder that it saves in, which has to be on a disk that lasts. After the first start, set DATA_THERE=1, so that it won't start empty if that disk is missing. Back it up with `out/backup --from FOLDER --to NEW_FOLDER`, and never with cp.
- ADMIN_EMAIL and ADMIN_PASSWORD add an admin. Use an address that's yours, since its mail can reset the password. If no admin can sign in, a new address adds another.
- SMTP is the mail relay's HOST:PORT, and SMTP_LOGIN is user:password@HOST if it needs a login. MAIL_FROM is the sender's address, and SITE_URL is where a mail's links lead.
