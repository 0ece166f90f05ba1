# Reviews

## 2027-01-08, of 1fae504
I ran the built server, and drove it by its calls and in Chromium, at 1280 and 390 pixels wide. I found one bug, and no lost answer, wrong count, leaked note or panic.

### What I tried
- **Sheets:** downloading and bringing back 17 villages and 12 meanings with odd names ("Biel/Bienne", "-li" beside "'-li", "=1+1", a line break), with either separator. Also files that were cut short, joined together or sent twice.
- **Search:** accents, ß, IPA letters, curly apostrophes, numbers and odd addresses, and searching while offline, while a note is added and while being demoted.
- **Who sees what:** the team's routes as a visitor, a reader, a fieldworker and an editor, Back after signing out, and joining with an invited address.
- **Forms and the board:** saving twice, on a slow line, offline and through a restart, and while the village is moved or set aside. Also merging, Undo and "A word of its own".
- **At size:** 40 villages, 500 meanings and 36,000 answers with notes. The chart matched a count of my own. The slowest step was a search's first keystroke, at 4 s. A kill while a sheet of 5,000 rows was being sent saved none of it, and four confirmations at once recorded it once.

### Bugs
1. **On a phone, one long meaning hides every village in the word list.**
   - *Input:* add the meanings "butter" and "the first milk that a cow gives in the days after she has calved" (64 characters, of the 80 allowed). Record an answer for each in Au, with the note "Rosa". Open Words on a screen that's 390 pixels wide, with or without a search for "rosa".
   - *The right answer:* the spellings and the notes that were found can be read, by scrolling sideways if need be. They're what the list is for, and the ticket asks for notes to be readable on a phone.
   - *What it did:* the Meaning column took 420 of the table's 378 pixels, and stayed over the other columns as they scrolled. At no scroll position could any of a village's cell be seen, in "butter"'s row either. With a meaning of 52 characters, the villages showed through a strip of about 30 pixels.

### For the owner to decide
I saw each of these. README.md or NOTES.md allows them, or is silent, but each could hurt someone.

1. **The first screen shows answers under a changed name, with no warning.** Reword "butter" to "cream", and a card under the chart tells readers that "Anke" and "Putter" were said for "cream". The boundary and the word list do say "Asked as".
2. **An author can get round an editor's setting aside.** Correcting that answer without changing a letter makes it count again, and the editor's reason goes from the meaning's screen.
3. **A sheet's notes are dropped if their heading isn't exactly "Note",** as with "Notes" or the notebook's own "Field note". The preview's only sign is an empty column. Once the heading is mended, each row with a note is new again, and so is recorded twice.
4. **Withdrawing a sheet, mending it and sending it again adds only the mended rows.** The rest are skipped as repeats, and stay withdrawn. The preview says that they're in the notebook, and not that they don't count.
5. **The same sheet can be recorded twice.** If a note has two lines, and the file's line endings change from LF to CR LF, its row is new, though the two notes look the same. All of a sheet is new to a second sender too.
6. **A sheet follows names, and not villages.** If Au and Ried swap names after Au's sheet was filled in, its rows are new answers for the other village, with no warning.
7. **The search also looks in each meaning's topic and Standard German,** which the row doesn't show. In the sample, "ant" lists all of Plants and "hen" all of Food and kitchen. The box doesn't mention topics, though the ticket wants it to say what it searches. The ticket also forbids finding less.
8. **A reader can see the spelling of an answer that's set aside,** if a word was named after it and has another spelling that counts. It's in the CSV's Word column, for one.
9. **Some look-alike names get through.** A reader can call themselves "frіtz", with a Cyrillic і, beside the fieldworker "fritz". A name that's written backward after a right-to-left override (U+202E) is accepted too, and so is a village whose whole name is a Braille blank (U+2800).
10. **A speaker's name that's searched for is in the address,** and so in the browser's history and in any link that's copied.

## 2027-01-08, of e5b26ff
The code is the same as above, so I looked where that review didn't, again by the built server's calls and in Chromium. I found one more bug, and no lost answer, wrong count, leaked note or panic. I didn't try that review's findings again.

### What I tried
- **Narrow screens:** the chart, a boundary, a meaning and each of the team's screens at 390 and 768 pixels, with long names and spellings. Also the answer's form on a phone that's held sideways.
- **Accounts:** inviting a member's address or a taken name, disabling and withdrawing invitations, two admins demoting each other at once (60 times), a reset link after a change of password, and a session that ends while an answer is being typed.
- **Forms:** the special letters beside an emoji and over a selection, and a reload, Back or a meaning set aside while typing. Also typing during a save, two editors rewording one meaning, and rows that move while a deletion is being confirmed.
- **The board:** spellings such as `__proto__`, `a"b\c` and "Chind" beside "chind", renaming words in turn, and Undo after going on to another meaning.
- **Sheets:** tabs, `sep=;`, lone CRs, ditto marks and cells of two lines. Also leaving the screen while one is being recorded, and sending 5,000 rows at 50 KB a second, which took about a minute.
- **The store:** a second server on the same folder, and a journal that was cut short. Both were refused, with the reason.
- **At size:** with 40 villages, 600 meanings and 22,000 answers, a restart, the notebook, the gaps, the CSV and a board of 160 slips each took about a second or less.

### Bugs
1. **On a phone, the editor's Grouping screen is blank.**
   - *Input:* load the sample, sign in as an editor on a screen that's 390 pixels wide, and press Grouping.
   - *The right answer:* the list of meanings, with how many spellings each has waiting, as at 1280 pixels. That has 28 meanings and 10 waiting spellings. It's how an editor finds what's left to group, and an ungrouped spelling doesn't count on the chart.
   - *What it did:* it showed nothing between the header and the bottom bar, not even a message. It was the same at 320 and 768 pixels, and on opening /grouping directly. From 769 to 1024 pixels, as on a tablet, there was the count of waiting spellings and a button to begin with "apple core", but still no list. The list appeared at 1025. A board can still be reached by Words, a meaning and "Group the spellings".

### For the owner to decide
I saw each of these too.

1. **With no signal, one answer holds up the interview.** After Save, neither Cancel nor Escape closes the form until the connection is back, so the next answer can't be typed. That one is saved in the end. NOTES.md says that both close a form.
2. **Two ditto marks in a hand-typed sheet swallow a row.** If the rows `Au;child;Goof;"` and `Ried;child;Chind;"` follow each other, the second becomes part of the first one's note. The preview lists no problem, and Ried gets no answer. NOTES.md says that a stray quote is refused, but two of them make valid CSV.
3. **A comma that isn't quoted can move text, with no problem listed.** In a sheet with commas, `Au,butter,Anke, Ankä` is the spelling "Anke" with the note " Ankä". If the header ends in empty headings, the note `Rosa, 81` is cut to "Rosa".
4. **Two spellings on two lines of a sheet's cell become one answer.** A meaning's screen shows it as "Anke Schmalz", and the form to correct it as "AnkeSchmalz". A note's lines are run together too, on a meaning's screen and in the notebook.
5. **Disabling someone who's invited ends their link for good.** Once they're enabled again, they're still listed as invited, but the link is refused as used or expired.
