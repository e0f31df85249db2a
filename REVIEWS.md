# Reviews

## 2027-01-08, at ec10985

I read the code and its claims, and drove the page in the simulated browser and in Chromium.

These went right: double taps on five forms; odd numbers in a rule's form ("0", "1.5", "５", "1e1"); measurements such as `__proto__`, "38" and emoji, across a reload; saving a copy, clearing all, opening it and undoing both; a copy that's cut short, or starts with a byte-order mark; saved text that's cut short; full storage, with a second tab; a count check, a preview for ripping and a mirrored partner on 9,991 rows; 600 random steps; and opening the built site with its server stopped.

### Bugs, worst first

**1. "Make it up" takes a rule past the count that it goes until, with no warning.**

- Input: cast on 30, flat. Cap decreases 1 at each end, from row 1, every row until 24 stitches. Tap three rows. On row 4, with 24 stitches and nothing due, check the count with 26. Keep the first explanation, "Cap was missed on row 3", and press "Make it up on row 4".
- Right answer: row 4 has one decrease at each end, and leaves 24. She missed one turn, and both the pattern and the rule's form end on 24.
- What it did: row 4 lists the decrease twice, as "Cap · no. 4" and "Cap · added", and leaves **22**. A partner would repeat that.
- It can also end a rule too soon. Cast on 30, flat. Armhole decreases 1 at the start, from row 1, every 2 rows until 28. Band increases 1 at the end, once, on row 2. On row 5 she should have 29, with Armhole due. Count 28, pick "Band was missed on row 2", and make it up. The row should leave 28, as it would have without the miss. But Armhole's turn goes, the row leaves **29**, and Armhole is "Completed" for good.

**2. A form that's open saves over another tab's change, or closes without saving.** README.md said, "If another tab has changed it, nothing is done, and the form stays open." That holds only for a tab that hasn't heard of the change. Each case starts on a fresh sample, in two tabs.

- Input: in tab A, open "Change Cable" and type the name Rope. In tab B, change Cable to every 8 rows, and save. Save in A.
- Right answer: A is told to look again, or Rope keeps its 8 rows.
- What it did: Rope is back to **every 6 rows** in both tabs, and neither says so. B's change is lost.
- The same goes for a cast-on. If B corrects the Left front's to 46 while A is only renaming it, A's Save puts back 44. There the form does say, "You'll have 32 stitches, where you had 34."
- If B removes Cable while A is changing it, A's "Save rule" closes the form, saves nothing and says nothing. TICKET.md says that a form that can't be saved says why and stays open.

**3. When Undo runs out, it blames a tab that doesn't exist.**

- Input: on a fresh sample, in one tab, tap 31 rows. Press Undo 30 times, which lands on row 80, and then once more.
- Right answer: Undo is disabled after the thirtieth, or says that it goes back no further.
- What it did: it stays enabled, and says, "Nothing was undone, since another tab has changed your knitting." No knitting is lost, but she's told that her count may have been tampered with.

### For the owner to decide

Each follows from a limit that README.md gives, and I saw each happen.

1. **Should an old recount be removable once the cast-on is corrected?** She enters 40 for 42, carries on from 42 on row 5, and increases at each end every 4 rows from there. On row 55 she corrects the cast-on, so the register has 70 and her needle 68. The count check offers twelve missed increases, none of them true, and not the recount, which is too far back. If she carries on from 68, the partner casts on 42, increases 2 on row 4 and decreases 2 on row 54, though she worked neither. Only ripping back to row 4 clears it.
2. **Should a partner's instruction stay one instruction when one of its turns was corrected?** A sleeve of 40 has Widen at each end, every 2 rows 15 times, with one end recorded as missed on row 19. On its partner she overlooks Widen altogether, and counts 40 on row 31. She reads "No likely slip in the recent shaping explains that", since a script's instructions go by name and work.
3. **Should a rule that never had a turn come back when it's put right?** On 40 stitches she enters "until 60", leaves the form's default of Decrease, saves past the warning and knits a row. Making it an increase leaves it over. The form says so, but to get it back she has to rip, enter it again, or change 60 and then change it back.
4. **Should saved knitting be checked for damage?** A saved cast-on of 44 that has become 45 opens with 33 stitches for 32, and no notice. The owner has already declined a checksum, so this is only a reminder.
