# Notes

## Open questions
None.

## Rules that always hold
From the brief:
1. No student judges a pair that has their own piece in it.
2. No student judges the same pair twice, whichever way round it's shown.
3. A student is never told who wrote another piece.
4. A writer sees only the comparisons that their own piece was in. Only the teacher sees the order.
5. The app chooses each pair. Of those that the student may judge, it takes one whose two pieces have been seen least in total, or in a round one that has been dealt least there. That holds even where it can point to an early judge's piece. The order in which pieces were handed in makes no difference to which pairs are dealt.
6. Pieces are ordered by their share of wins. Equal shares tie, and a piece with no comparisons is unranked.
7. Nobody judges before the teacher closes the writing, and no piece is handed in or reworded while it's closed.
8. Every verdict has a reason. A new reason, piece or name has something in it that can be seen.

Added here:

9. A verdict is given by the student who was dealt the pair, and is never changed or removed.
10. A student has one piece in a task, and nobody else can reword it.
11. A student is never told who judged their piece. Only the teacher knows the judges.
12. Only a class's teacher changes the class and its tasks, and they're never a student in it.
13. Someone outside a class sees nothing of it, even another teacher or an admin.
14. The win goes to the piece that the judge saw on the side that they picked, in the order and in both writers' feedback. A dealt pair keeps its id and its sides.
15. Shared feedback has every verdict on the writer's piece that isn't struck out, and leaves out only hidden reasons and withheld rivals' texts.
16. A student has one open pair at most. They're dealt no withheld piece, and no pair beyond the task's limit.
17. During the judging, a student who is under that limit is offered a pair if there's any that they may judge.
18. Feedback is shared only from the checking. It then stays shared, and no pair is dealt or judged in that task again.
19. The order and every writer's feedback count exactly the verdicts that aren't struck out. Only the class's teacher strikes out or restores.
20. Only an admin disables or enables an account.

In a round of second drafts, which is a task too:

21. A student is never told which of a classmate's drafts is the newer, or whose they are.
22. Every pair is one writer's two drafts. No student is dealt their own drafts or a withheld draft, or judges one writer's drafts twice.
23. Nothing done in a round changes the first task's pieces, order or feedback.

When a class is handed over:

24. A class has exactly one teacher, and only that teacher can hand it over. An admin can't do it for them.
25. Handing over changes no task, piece, pair, verdict or feedback, and no other class.

When the teacher checks the reasons:

26. Wherever the teacher reads a reason, it's whole, with the line breaks that its writers get, even while it's hidden.
27. With each verdict, the teacher is given the letters that its judge saw: both pieces' in a task, and the preferred draft's in a round.

## Other rules
**Accounts**
- Anyone can create an account, and starts as a student. An admin makes teachers, and can teach too.
- Teachers can invite students. Only admins list all the accounts or withdraw an invitation. Admins can demote or disable each other.
- Any teacher may invite again a student who hasn't accepted. That replaces their name, and ends their link with a new one.
- Teachers and admins can change their own names. Students can't.
- A teacher who is made a student can't open their classes or hand them over, until they're a teacher again.
- An account can save 5,000 changes a day from the page.

**Classes**
- The class's code is enough to join, at any stage and with no approval. Its case, spaces and hyphens don't matter. A new code ends the old one.
- A student who is removed loses the class, and no code lets them back in. The teacher can. Their pieces and verdicts still count, since removal strikes out nothing.
- Students can have the same name. So the teacher is shown their email addresses, in the roster, the results and the download.
- Students don't see the code, who is in the class, or who has handed in. While there are few pieces, they can work out how many from the number of pairs that they're due.

**Handing over**
- On the class's screen, its teacher types a colleague's email address and confirms, under a warning that they'll lose the class. The address's case, and white space at its ends, don't matter.
- The colleague is another teacher or an admin, whose account isn't disabled or still an invitation, and who isn't on the class's roster, even as removed.
- Every other address, including the teacher's own, is refused in the same words, and nothing changes.
- It takes effect at once, at any stage, and the colleague needn't accept. They have all that the teacher had, for old tasks and rounds too, and can hand it on or back.
- The old teacher is taken to their list of classes, and is then an outsider, even on a screen that was already open. They may join with the code, as anyone may.
- Students see the new teacher's name, and carry on where they were. The code, the roster and its removals stay as they are.

**Tasks**
- A task goes writing, judging, checking, feedback, one stage at a time. The teacher can reopen the writing while no pair is open or judged, even if someone has read one that was taken back.
- In the checking, no pair is dealt or shown, no verdict is accepted, and there's no feedback. Students are told that their teacher is checking the reasons. The teacher can reopen the judging from there, with open pairs as they were.
- Feedback waits until the teacher shares it.
- The teacher can edit a task at any stage. A lower limit on words or pairs leaves alone what's been handed in or dealt.
- A task can be deleted until its first piece is handed in, even if it was shared with none.
- A piece has to fit the task's word limit, and 20,000 characters. A word is whatever stands between spaces.
- If the reply is lost as a piece of over 32 KB is handed in, the piece is saved, and the page asks for a reload.

**Blank text**
- A piece, a reason, a name for an account or a class, or a task's title, prompt or question is refused if it has only spaces or invisible characters. Those include U+FFF9 to U+FFFC. Text that also has something to see is saved as it was typed.
- Blank text that's saved already stays and works. A teacher can replace a blank class name, title, prompt or question, or leave it while they edit the rest, and a round copies it.

**Judging**
- The teacher sets the number of pairs each, and it's a limit too, so that one keen student can't outvote the class.
- A student who handed nothing in may judge.
- A student has one pair at a time, and can't skip it. Reloading shows the same one.
- A pair is seen from the moment that it's dealt, even if its judge walks away or is removed.
- Among pairs that have been seen equally, the app prefers pieces that this student has read least, then pieces that have met least, and then draws lots. Each pair that's still level has the same chance.
- A reason has up to 1,000 characters. The pieces' writers read it, and are told whether their piece was A or B.
- Pieces that tie share a place, and the next place is skipped: 1, 2, 2, 4. Shares are compared exactly, and only rounded to be shown.

**The teacher's tables**
- Search finds a row by any name, text, number, address or label that its cells show, apart from the words on buttons. A row needs every word that was typed, even as part of a longer one, so "Handed in" also finds "Not handed in".
- Under Reasons, a row shows only its judge's address, so an address finds the verdicts that its student gave.

**Striking out**
- In one step, the teacher can strike out all the verdicts that a student has given so far in a task, or restore them. That works at any stage, and after removal. Verdicts that the student gives later count.
- A struck verdict is no win, loss or comparison in the order, the download or a piece's sheet. It stays in the teacher's list of reasons, marked, and in the task's total of verdicts. If its reason was hidden, it still is once restored.
- Dealing and progress take no notice. The pair is still seen and judged, counts towards its judge's limit, and keeps the writing closed.
- No student is told whose verdicts are struck out.

**Keeping it kind**
- The teacher can hide a reason from the writers. Its verdict still counts.
- The teacher can withhold a piece, such as one that names its writer. It's then dealt to nobody, unjudged pairs that have it are taken back, and its rivals' feedback leaves out its text. Its verdicts still count, and its writer is told.
- Both still work in the checking, and after the feedback is shared.

**Second drafts**
- Once a task's feedback is shared, its teacher can start one round of second drafts. A task with no pieces can't have one, and nor can a round. A deleted round can be started again.
- The round is a task of its own, which is marked as second drafts wherever it's listed. Each links to the other. It begins with a copy of the first task's title, prompt, question and limits, and later edits to one don't reach the other.
- Only a student with a piece in the first task can hand in. Others are told why, aren't shown the writing as work to do, and may still judge. The teacher's count of who has handed in leaves them out.
- The box starts with the first draft, and its feedback is on the same screen. Nothing is handed in until the writer hands it in.
- A draft that's the same as the first, apart from white space at its ends, is refused. The round's word limit binds only the second draft.
- A pair's sides are drawn by lot. A writer who didn't redraft has no pair, and no row in the order.
- Among pairs that have been dealt equally, the app prefers one whose first draft the student hasn't met, and then draws lots. A pair that was taken back doesn't count as dealt.
- A student has met a piece if, in the first task, they hold a pair with it, open or judged, or it faced their own in any verdict, even one that's struck out.
- A student's goal counts only the pairs that they can get, up to the round's pairs each.
- A first draft is withheld in the first task, and a second in the round. While either is, their pair is dealt to nobody, and the round tells their writer. Withholding either takes back the round's open pairs of them, and their verdicts still count. The writer can still redraft, and sees both drafts at every stage.
- Writers are ordered by the share of verdicts that preferred their second draft, which the screen says is improvement, and not quality. The teacher also sees both drafts, the writer's present place in the first task, and the class's total. The download has the same rows.
- The teacher's list of reasons says whose drafts each is about, and which draft won.
- Once the round is shared, a writer sees their own tally, and each verdict's reason, which draft it preferred and which was A. They see nothing of anyone else's results.
