# Reviews

## 2027-01-08, at 80a8127
I found two bugs. I saw no lost work, no panic, no wrong count or place, and nobody let into a class or its results who shouldn't be.

### What I tried
- **The built server:** a visitor, an outsider, an admin and a student on the teacher's routes; one verdict sent eight times at once; two hand-overs at once; a kill in mid-judging; and data that was cut short, reached by a link, or opened by two servers.
- **Size:** 200 students with pieces of 20,000 characters gave 4,000 verdicts in 25 seconds, and each piece was compared 40 times. The teacher's tables and download coped.
- **The page,** in Chromium and in scenes: writing, judging, redrafting and handing over; markup, formulas and leading blank lines in a piece; a lost reply; and unsent typing through a close, a withholding, a removal, a deleted round and a reload.
- **The lots,** counted over thousands of deals. A round's pairs and sides came out even.

### Bugs
**1. The lot among equal pairs goes by who handed in first.**
- Input: three students hand in A, B and C, in that order. The teacher closes the writing, and a fourth student, who has no piece, asks for a pair. Repeat in 600 fresh tasks.
- Right answer: each pair about 200 times. Nothing has been seen, read or met, and NOTES.md (Judging) says that the app then "draws lots".
- What it did: A with B 99 times, A with C 202, and B with C 299.
- It decides who goes without feedback. With 20 pieces and only five verdicts, each piece should be unranked in about 150 of 300 tasks. The first to be handed in was unranked in 212, and the last in 68.
- It also decides whom a piece meets, even when everyone judges. With 20 writers and two pairs each, over 60 tasks, the first four pieces met one of the first ten in about 60% of their comparisons, and the last four in about 37%. A fair lot gives 47% and 53%. So if prompt writers are stronger or weaker than late ones, the order is skewed.

**2. The teacher's search says "No results" for words that are in the table.**
- Input: Ann (ann@example.com) has written and judged. The teacher types her address into Search, under The order, Reasons, Judges or Students.
- Right answer: her rows, which show that address. It's how NOTES.md has a teacher tell namesakes apart, and how README.md has them find a second account to strike out.
- What it did: it showed no rows in any of the four, as if she had done nothing. It also finds nothing for "Second draft" in a round's Reasons, whose Preferred column says just that, or for "Unranked" or "Hidden" where a row says so.

### For the owner to decide
README.md or NOTES.md names each of these, and I saw each happen. Those most likely to hurt are first.
1. **An early judge's piece can be picked out.** In a class of five, one student judged their three pairs first. The next student's first two pairs then had just that student's piece in common, in 20 tasks of 20. SPEC.md says that students never see who wrote a piece.
2. **A class's old teacher can join it as a student,** with the code that they know, and is dealt pieces whose writers they've seen. The class then can't be handed back.
3. **A second account can join with the code,** and be dealt its owner's piece.
4. **A class can be left with nobody to run it.** Once its teacher is made a student, neither they nor an admin can hand it over until that's undone. A colleague who joined just to look is refused it too, although the ticket allows any other teacher.
5. **A round isn't blind in a small class.** With four writers, a judge's feedback on the first task showed all three classmates' first drafts. A second draft that only adds an invisible character is accepted too, so its judge gets two texts that look the same.
6. **A pair that's dealt and never judged can leave its pieces unranked,** with no feedback.
7. **A student can copy a rival** that they were dealt, if that pair is taken back and the writing is reopened.
8. **Striking out after the sharing shows.** A writer's six verdicts became four.
9. **The word limit can be dodged.** A limit of five took 20,000 Chinese characters, and 500 words that were joined by U+2800.
10. **Any teacher can rename a student who is still invited,** by inviting them again.

Neither file names these, and an owner could fairly accept them:
- Two rivals with the same text are shown as one in a writer's feedback. The tally is right.
- The download puts a ' before each line of a piece that starts with a hyphen, as dialogue may. That's its guard against formulas.
- A teacher can tell whether an address has an account by inviting it, although handing over is careful not to say.
- A Hebrew piece is laid out left to right, so its closing punctuation is at the wrong end.

## 2027-01-08, at 5eb9290
This looked where the review above didn't, at the same code, so its two bugs still stand. I found one more, which is small. I saw no lost work, no panic, no wrong count or place, and no wrong access.

### What I tried
All of it was on the built server, with the page in Chromium.
- **Accounts:** invitations that were used twice, withdrawn, disabled or crossed with a sign-up; joining with a taken address; changing and resetting a password; two admins demoting each other at once; and a teacher demoted or disabled with the order open.
- **Mail,** through a relay that was slow or down, that refused or hung on one address among 30, and across a kill. The rest all arrived.
- **A shared computer:** signing out, Back, and a session that ends, each followed by another student. None was shown the last one's work.
- **Typing:** a reason for a pair that was then judged on another device; a piece in two tabs, on two devices, during a slow save and before the script had come; two edits of one task; going offline; and a restart. No text went to the wrong pair or task.
- **The teacher's screens:** sorting, paging, double clicks, a stale question, odd numbers and titles, other time zones and languages, phone and tablet widths, and nine tabs at once. I also tried plain HTTP under a host name, as on a school's network.
- **Size:** 500 students gave 2,500 verdicts in 43 seconds, while the teacher's screen kept up. Each piece was compared ten times.
- **Not tried:** backing up and restoring, since `stet deploy docker` doesn't run on this machine, and so there was no out/backup.

### Bug
**1. A reason, a piece or a name with nothing to see is accepted.**
- Input: a student pastes just U+FFFC as their reason, as their piece, or as their name on joining. That character stands in for a picture in copied text, and Chromium draws nothing for it.
- Right answer: each is refused, as a piece of U+200B or U+2800 is. NOTES.md's rule 8 says that every reason has "something in it that can be seen", and its Tasks section refuses a piece or a name of only invisible characters.
- What it did: it accepted all three. The verdict counted, and the writer's feedback gave its reason as “”. The piece was "Handed in", was dealt, took a place in the order, and was an empty rival in the feedback. The roster had an address with no name.
- The teacher also has nothing to click in that piece's row, so they can open and withhold it only by the keyboard.
- The server took pieces of just U+FFF9, U+13430, U+16FE4 or U+1D159 too. I didn't look at how those are drawn.

### For the owner to decide
I saw each of these happen, and those most likely to hurt are first. README.md names only the third.
1. **The teacher doesn't check a reason as its writer will see it.** The list of reasons drops line breaks, and the feedback keeps them. The teacher read "Lovely Opening So Easy to Read" on one line, and the writer got five lines whose first letters spell LOSER.
2. **The teacher isn't told which piece was A,** though judges are shown the letters and writers are told theirs. So with a reason such as "A is dull", the teacher has to guess whose piece is meant.
3. **A round of one pair each can leave a writer with no verdict, even when everyone judges.** With six writers, that happened in 15 of 150 rounds. With two pairs each, it never did.
4. **An unsent piece stays on a shared computer after its writer signs out.** The page shows it only to them, but the next student can read it in the browser's storage.
5. **A class code is refused if its hyphen has become a dash or a non-breaking hyphen,** as a word processor may make it. NOTES.md says that hyphens don't matter.
6. **Ordinary names are cut short in the order,** even on a wide screen, as in "Alexandra Richa…". The address below is whole.
7. **A title of 100 Chinese characters downloaded no file,** where one of five did. That was headless Chromium on Linux, and another browser may ask for a shorter name.
