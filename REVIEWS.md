# Reviews

## 2027-01-08, of 1fae504
I ran the built server, and drove it by its calls and in Chromium, at 1280 and 390 pixels wide. I found one bug, and no lost answer, wrong count, leaked note or panic.

### What I tried
- **Sheets:** downloading and bringing back 17 villages and 12 meanings with odd names ("Biel/Bienne", "-li" beside "'-li", "=1+1", a line break), with either separator. Also files that were cut short, joined together or sent twice.
- **Search:** accents, ß, IPA letters, curly apostrophes, numbers and odd addresses, and searching while offline, while a note is added and while being demoted.
- **Who sees what:** the team's routes as a visitor, a reader, a fieldworker and an editor, Back after signing out, and joining with an invited address.
- **Forms and the board:** saving twice, on a slow line, offline and through a restart, and while the village is moved or set aside. Also merging, Undo and "A word of its own".
- **At size:** 40 villages, 500 meanings and 36,000 answers with notes. The chart matched a count of my own. The slowest step was a search's first keystroke, at 4 s. A kill while a sheet of 5,000 rows was being sent saved none of it, and four confirmations at once recorded it once.

### Bugs
1. **On a phone, one long meaning hides every village in the word list.**
   - *Input:* add the meanings "butter" and "the first milk that a cow gives in the days after she has calved" (64 characters, of the 80 allowed). Record an answer for each in Au, with the note "Rosa". Open Words on a screen that's 390 pixels wide, with or without a search for "rosa".
   - *The right answer:* the spellings and the notes that were found can be read, by scrolling sideways if need be. They're what the list is for, and the ticket asks for notes to be readable on a phone.
   - *What it did:* the Meaning column took 420 of the table's 378 pixels, and stayed over the other columns as they scrolled. At no scroll position could any of a village's cell be seen, in "butter"'s row either. With a meaning of 52 characters, the villages showed through a strip of about 30 pixels.

### For the owner to decide
I saw each of these. README.md or NOTES.md allows them, or is silent, but each could hurt someone.

1. **The first screen shows answers under a changed name, with no warning.** Reword "butter" to "cream", and a card under the chart tells readers that "Anke" and "Putter" were said for "cream". The boundary and the word list do say "Asked as".
2. **An author can get round an editor's setting aside.** Correcting that answer without changing a letter makes it count again, and the editor's reason goes from the meaning's screen.
3. **A sheet's notes are dropped if their heading isn't exactly "Note",** as with "Notes" or the notebook's own "Field note". The preview's only sign is an empty column. Once the heading is mended, each row with a note is new again, and so is recorded twice.
4. **Withdrawing a sheet, mending it and sending it again adds only the mended rows.** The rest are skipped as repeats, and stay withdrawn. The preview says that they're in the notebook, and not that they don't count.
5. **The same sheet can be recorded twice.** If a note has two lines, and the file's line endings change from LF to CR LF, its row is new, though the two notes look the same. All of a sheet is new to a second sender too.
6. **A sheet follows names, and not villages.** If Au and Ried swap names after Au's sheet was filled in, its rows are new answers for the other village, with no warning.
7. **The search also looks in each meaning's topic and Standard German,** which the row doesn't show. In the sample, "ant" lists all of Plants and "hen" all of Food and kitchen. The box doesn't mention topics, though the ticket wants it to say what it searches. The ticket also forbids finding less.
8. **A reader can see the spelling of an answer that's set aside,** if a word was named after it and has another spelling that counts. It's in the CSV's Word column, for one.
9. **Some look-alike names get through.** A reader can call themselves "frіtz", with a Cyrillic і, beside the fieldworker "fritz". A name that's written backward after a right-to-left override (U+202E) is accepted too, and so is a village whose whole name is a Braille blank (U+2800).
10. **A speaker's name that's searched for is in the address,** and so in the browser's history and in any link that's copied.
