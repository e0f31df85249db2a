# Reviews

## 2027-01-08, at ec10985

I read the code and its claims, and drove the page in the simulated browser and in Chromium.

These went right: double taps on five forms; odd numbers in a rule's form ("0", "1.5", "５", "1e1"); measurements such as `__proto__`, "38" and emoji, across a reload; saving a copy, clearing all, opening it and undoing both; a copy that's cut short, or starts with a byte-order mark; saved text that's cut short; full storage, with a second tab; a count check, a preview for ripping and a mirrored partner on 9,991 rows; 600 random steps; and opening the built site with its server stopped.

### Bugs, worst first

**1. "Make it up" takes a rule past the count that it goes until, with no warning.**

- Input: cast on 30, flat. Cap decreases 1 at each end, from row 1, every row until 24 stitches. Tap three rows. On row 4, with 24 stitches and nothing due, check the count with 26. Keep the first explanation, "Cap was missed on row 3", and press "Make it up on row 4".
- Right answer: row 4 has one decrease at each end, and leaves 24. She missed one turn, and both the pattern and the rule's form end on 24.
- What it did: row 4 lists the decrease twice, as "Cap · no. 4" and "Cap · added", and leaves **22**. A partner would repeat that.
- It can also end a rule too soon. Cast on 30, flat. Armhole decreases 1 at the start, from row 1, every 2 rows until 28. Band increases 1 at the end, once, on row 2. On row 5 she should have 29, with Armhole due. Count 28, pick "Band was missed on row 2", and make it up. The row should leave 28, as it would have without the miss. But Armhole's turn goes, the row leaves **29**, and Armhole is "Completed" for good.

**2. A form that's open saves over another tab's change, or closes without saving.** README.md said, "If another tab has changed it, nothing is done, and the form stays open." That holds only for a tab that hasn't heard of the change. Each case starts on a fresh sample, in two tabs.

- Input: in tab A, open "Change Cable" and type the name Rope. In tab B, change Cable to every 8 rows, and save. Save in A.
- Right answer: A is told to look again, or Rope keeps its 8 rows.
- What it did: Rope is back to **every 6 rows** in both tabs, and neither says so. B's change is lost.
- The same goes for a cast-on. If B corrects the Left front's to 46 while A is only renaming it, A's Save puts back 44. There the form does say, "You'll have 32 stitches, where you had 34."
- If B removes Cable while A is changing it, A's "Save rule" closes the form, saves nothing and says nothing. TICKET.md says that a form that can't be saved says why and stays open.

**3. When Undo runs out, it blames a tab that doesn't exist.**

- Input: on a fresh sample, in one tab, tap 31 rows. Press Undo 30 times, which lands on row 80, and then once more.
- Right answer: Undo is disabled after the thirtieth, or says that it goes back no further.
- What it did: it stays enabled, and says, "Nothing was undone, since another tab has changed your knitting." No knitting is lost, but she's told that her count may have been tampered with.

### For the owner to decide

Each follows from a limit that README.md gives, and I saw each happen.

1. **Should an old recount be removable once the cast-on is corrected?** She enters 40 for 42, carries on from 42 on row 5, and increases at each end every 4 rows from there. On row 55 she corrects the cast-on, so the register has 70 and her needle 68. The count check offers twelve missed increases, none of them true, and not the recount, which is too far back. If she carries on from 68, the partner casts on 42, increases 2 on row 4 and decreases 2 on row 54, though she worked neither. Only ripping back to row 4 clears it.
2. **Should a partner's instruction stay one instruction when one of its turns was corrected?** A sleeve of 40 has Widen at each end, every 2 rows 15 times, with one end recorded as missed on row 19. On its partner she overlooks Widen altogether, and counts 40 on row 31. She reads "No likely slip in the recent shaping explains that", since a script's instructions go by name and work.
3. **Should a rule that never had a turn come back when it's put right?** On 40 stitches she enters "until 60", leaves the form's default of Decrease, saves past the warning and knits a row. Making it an increase leaves it over. The form says so, but to get it back she has to rip, enter it again, or change 60 and then change it back.
4. **Should saved knitting be checked for damage?** A saved cast-on of 44 that has become 45 opens with 33 stitches for 32, and no notice. The owner has already declined a checksum, so this is only a reminder.

## 2027-01-08, again, at 36f59ec

I drove the released site in Chromium at phone sizes, and looked where the review above didn't: a count check that takes back an earlier one, what fits on the screen, and the browser itself. I didn't try that review's three bugs again, and no code has changed since.

These went right: killing the browser straight after a tap; storage that's blocked; keeping the screen on, against a stand-in for the lock; choosing the same copy twice; Escape in a form; scrolling through a sleeve's whole register; and "3,2", "32.0" and "32x" as a count. So did 551 random steps, checked against a sum of my own, the preview for ripping, the other pieces and the rows already knitted. Six of them knitted a partner to its end.

### Bugs, worst first

**1. A miss that's withdrawn is still made up.**

- Input: on a fresh sample, on row 79, miscount and check 33. Keep "Armhole was missed on row 77", and press "Make it up on row 79". Count again before knitting, and check 32. Keep the first explanation, "Armhole was worked after all on row 77", and press "Record it as it is".
- Right answer: row 79 is as it first was, and leaves 30, or she's asked about the extra decrease. The page added it only for a miss that she has now said never happened.
- What it did: the register has row 77 worked, but row 79 still lists "Armhole · added", and leaves **29**. The check says nothing of it. If she follows the screen, later counts agree with the register, and row 119 can't be counted, since the shoulder binds off 10 of 9 stitches. Until then only the outlook in Rules warns of that.
- "Just carry on from 32" leaves it there too. So does the Right sleeve, with 49 and then 50: row 49 leaves 53, for 52.

**2. "Coming up" shows the wrong number for shaping of 100 stitches or more.**

- Input: on a screen 320 pixels wide, start a piece in the round, with a rule that decreases 120 evenly across on row 3, as a yoke or a ruffle might.
- Right answer: −120, or a sign that the number is cut short.
- What it did: the cell reads **−12**, with nothing to show that a digit is missing. At 360 and 375 pixels, part of the 0 shows. "Due on this row" has the right number once she gets there.

**3. A typo in "Rip back" leaves a message over the big button.**

- Input: on a fresh sample, 375 pixels wide, open "Rip back", type 7.5 in "Land on row", and close the form.
- Right answer: the complaint goes with its form.
- What it did: "Land on row: This isn't valid." appears over the big button, hiding "Row 79 done" and part of Undo. It was still there after 20 seconds, and after the next row. It has a "Dismiss" button, and a tap on the big button still counts.

### For the owner to decide

I saw each happen.

1. **Should a finished piece have a count check?** She never works the Left front's Neck, so she has 13 stitches left when the page says "bound off". She rips out the last row on the page, as README.md says, and checks the 13 on her needle. She's offered three explanations, all false, the first being "Neck was missed on rows 103, 107 and 111". The true one comes only if she adds the last row's 10 back herself, and checks 23.
2. **Should going back after a tap that came too soon keep that row's changes?** She makes up a miss on row 79, taps before knitting it, checks 33 and answers "Yes, go back…". The miss stays and its make-up goes, so the row leaves 31, for 30, and the shoulder ends with a stitch over. The preview says only "1 change of yours, forgotten".
3. **Should "missed at one end" be possible to take back?** On the Right sleeve she miscounts 49, and records "Widen was missed at the end of row 37". After a reload there's no Undo, and the true 50 offers only "Widen had 2 stitches, not 1, at the start". The register then has both increases at one edge, for any partner to repeat. A whole miss can be taken back.
4. **Should a tap bring what's due into sight?** At 375 by 553, if she scrolls down to "Coming up", the screen stays there as she taps. On row 85 the visible part of the due list is blank, and the cable shows only as a × in the chart. With the phone on its side, at 844 by 340, none of row 79's three instructions can be read without scrolling.
