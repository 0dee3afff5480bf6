# Notes

## Rules that always hold
A round of second drafts is a task too, so these hold for rounds.

**Classes and accounts**

1. A class has exactly one teacher, who is never a student in it. Only they change the class and its tasks, strike out or restore verdicts, or hand the class over. An admin can't do it for them.
2. Someone outside a class sees nothing of it, even another teacher or an admin.
3. Handing over changes no task, piece, pair, verdict or feedback, and no other class.
4. Only an admin disables or enables an account.

**Writing**

5. A student has one piece in a task, and nobody else can reword it.
6. Nobody judges before the teacher closes the writing, and no piece is handed in or reworded while it's closed.
7. Every verdict has a reason. A new reason, piece, name for a person or a class, or title, prompt or question for a task has something in it that can be seen, and is saved as it was typed. Blank text that's saved already still works: a teacher can replace a class's name or a task's words, or leave them while they edit the rest, and a round copies them.

**Judging**

8. No student is dealt a pair that has their own piece or a withheld one, or judges the same pair twice, whichever way round it's shown. In a round, every pair is one writer's two drafts, and this goes for both of them.
9. A student has one open pair at most, and is dealt none beyond the task's limit. During the judging, a student who is under that limit is offered a pair if there's any that they may judge.
10. The app chooses each pair. Of those that the student may judge, it takes one whose two pieces have been seen least in total, or in a round one that has been dealt least there. That holds even where it can point to an early judge's piece. The order in which pieces were handed in makes no difference to which pairs are dealt.
11. A verdict is given by the student who was dealt the pair, and is never changed or removed.
12. The win goes to the piece that the judge saw on the side that they picked, in the order and in both writers' feedback. A dealt pair keeps its id and its sides.

**The order and the feedback**

13. Pieces are ordered by their share of wins. Equal shares tie, and a piece with no comparisons is unranked.
14. The order and every writer's feedback count exactly the verdicts that aren't struck out. Of those on the writer's piece, shared feedback leaves out only hidden reasons and withheld rivals' texts.
15. Feedback is shared only from the checking. It then stays shared, and no pair is dealt or judged in that task again.
16. Nothing done in a round changes the first task's pieces, order or feedback.

**Who is told what**

17. A student is never told who wrote a classmate's piece or drafts, which of those drafts is the newer, who judged their own piece, or whose verdicts are struck out.
18. A writer sees only the comparisons that their own piece was in. Only the teacher sees the order, and knows the judges.
19. Wherever the teacher reads a reason, it's whole, with the line breaks that its writers get, even while it's hidden. It comes with the letters that its judge saw: both pieces' in a task, and the preferred draft's in a round.

## Other rules
These are the ones that neither SPEC.md nor README.md gives.

**Accounts**
- Only admins list all the accounts or withdraw an invitation. Admins can demote or disable each other.
- Teachers and admins can change their own names. Students can't.
- A teacher who is made a student can't open their classes until they're a teacher again.
- An account can save 5,000 changes a day from the page.

**Classes**
- A student can join at any stage. The code's case, spaces and plain hyphens don't matter. A new code ends the old one.
- A student who is removed loses the class, and no code lets them back in. The teacher can. Their pieces and verdicts still count.
- Students can have the same name. So the teacher is shown their email addresses, in the roster, the results and the download.
- Students don't see the code, who is in the class, or who has handed in. While there are few pieces, they can work out how many from the number of pairs that they're due.

**Handing over**
- The teacher types a colleague's email address and confirms, at any stage, under a warning that they'll lose the class. The address's case, and white space at its ends, don't matter.
- The colleague's account can't be disabled or still an invitation. Every address that can't take the class, including the teacher's own, is refused in the same words.
- The old teacher is taken to their list of classes, and is then an outsider, even on a screen that was already open. Students see the new teacher's name.

**Tasks**
- A task moves one stage at a time. The teacher can reopen the writing while no pair is open or judged.
- In the checking, no pair is shown, and students are told that their teacher is checking the reasons. Reopening the judging gives them their open pairs back.
- The teacher can edit a task at any stage. A lower limit on words or pairs applies only to what's handed in or dealt afterwards.
- A task can be deleted until its first piece is handed in, even if it was shared with none.
- A piece has to fit the task's word limit, and 20,000 characters. A class's name has up to 80 characters, a person's name or a title 100, a question 200, a reason 1,000 and a prompt 3,000.
- If the reply is lost as a piece of over 32 KB is handed in, the piece is saved, and the page asks for a reload.

**Judging**
- A student can't skip their pair, and reloading shows the same one.
- A pair that's been dealt counts as seen even if its judge is removed, but not once it's taken back.
- Among pairs that have been seen equally, the app prefers pieces that this student has read least, then pieces that have met least, and then draws lots. Each pair that's still level has the same chance.
- A writer is told with each reason whether their piece was A or B.
- Pieces that tie share a place, and the next place is skipped: 1, 2, 2, 4. Shares are compared exactly, and only rounded to be shown.

**The teacher's tables**
- Search finds a row by any name, text, number, address or label that its cells show, apart from the words on buttons. A row needs every word that was typed, even as part of a longer one, so "Handed in" also finds "Not handed in".
- Under Reasons, an address finds the verdicts that its student gave.

**Striking out, hiding and withholding**
- In one step, the teacher strikes out all the verdicts that a student has given so far in a task, or restores them. That works at any stage, and after removal. Verdicts that the student gives later count.
- A struck verdict is no win, loss or comparison in the download or on a piece's sheet. It stays in the teacher's list of reasons, marked, and in the task's total of verdicts. If its reason was hidden, it still is once restored.
- A struck verdict's pair is still seen and judged, so it counts towards its judge's limit, and keeps the writing closed.
- Withholding a piece takes back the unjudged pairs that have it, and its writer is told.

**Second drafts**
- A task has one round at most. A task with no pieces can't have one, and nor can a round. A deleted round can be started again.
- A round is marked as second drafts wherever it's listed, and it and its first task link to each other. It begins with a copy of that task's title, prompt, question and limits, and later edits to one don't reach the other.
- Only a student with a piece in the first task can hand in. Others are told why, aren't shown the writing as work to do, and may still judge. The teacher's count of who has handed in leaves them out.
- The box starts with the first draft, but nothing is handed in until the writer hands it in. A draft that's the same as the first, apart from white space at its ends, is refused.
- A pair's sides are drawn by lot. A writer who didn't redraft has no pair, and no row in the order.
- Among pairs that have been dealt equally, the app prefers one whose first draft the student hasn't met, and then draws lots. A student has met a piece if, in the first task, they hold a pair with it, open or judged, or it faced their own in any verdict, even one that's struck out.
- A student's goal counts only the pairs that they can get, up to the round's pairs each.
- A first draft is withheld in the first task, and a second in the round. Withholding either takes back the round's open pairs of them, and the round tells their writer. The writer can still redraft, and sees both drafts at every stage.
- Writers are ordered by the share of verdicts that preferred their second draft, which the screen says is improvement, and not quality. The teacher also sees both drafts, the writer's present place in the first task, and the class's total. The download has the same rows.
- The teacher's list of reasons says whose drafts each is about, and which draft won.
- Once the round is shared, a writer also sees their own tally, and which draft was A in each verdict.
