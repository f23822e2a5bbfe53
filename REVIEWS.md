# Reviews

## 2027-01-09, at b5a8bd8

I tried the built server, its page in Chromium, and scenes:
- **The question before an edit,** with slow, lost and repeated replies, a reload, a second tab, a restart and an ended session.
- **Everything else:** strangers and the lead on other people's plans, meeting and deciding while a plan changes, a move and its undoing, odd text in titles, names and addresses, a flood of mail, and a killed server.
- **Size:** 340 more regions, nested 40 deep, and 30,000 overlaps for one author. Listing and moving each took under a second.

I didn't try old data, or a move that's too large for the server.

### Bugs, worst first

**1. "Save anyway" can close a record for good that the question didn't list.**
- **Input:** On one subject and the same months, Ann has Alaska, Greenland and Patagonia, Bo has Greenland, and Cy has Alaska. Ann and Bo have been introduced. On a slow connection, Ann removes Alaska and presses "Save plan". Before the question appears, she clicks the × on Greenland. She then presses "Save anyway".
- **Right answer:** The record with Bo stays open, or else it's listed before anything is saved. The ticket and NOTES.md say that every overlap that an edit would end is listed first.
- **What it did:** It listed only "Alaska, Nobody has asked", with no line about an introduction. It then saved Patagonia alone, and the record with Bo closed for good.
- **To see it:** In Chromium, add 500 ms of latency. In a scene, call `tab.set_network(:late_reply(1500ms))` before "Save plan". A short spell of `:offline` does it too. In a scene, a subject or a last year that's changed during the wait is saved in the same way.

**2. A region can be listed twice under what looks like one name, which hides overlaps.**
- **Input:** With the suggested set, the lead adds `West  Antarctica`, with two spaces, or with a no-break space as pasted text often has. Ann registers that one and Bo the original, on the same subject and months.
- **Right answer:** "“West Antarctica” is already on the list.", as for other capitals or a space at the end. NOTES.md says that no two regions have the same name, and nobody can tell these apart.
- **What it did:** It took both spellings. The plan form offered three choices that each read "West Antarctica", and Ann and Bo got no overlap.

**3. "There's more news about your overlaps" is queued many times over (minor).**
- **Input:** Bo registers 45 plans that overlap Ann's, 5 seconds apart. Cy then registers 10 more, 65 minutes apart.
- **Right answer:** NOTES.md says that up to 20 mails wait their turn, and one more stands for any beyond those. A place came free before each of Cy's plans, so Ann should get 50 ordinary mails and that one.
- **What it did:** She got 40 ordinary mails and 11 copies of that one.

### For the owner to decide
README.md or NOTES.md allows each of these. I saw each happen, and each could hurt someone.
- **A lead can read a plan's regions and months with no mail to its author.** The lead disables Ann, registers Global for all months, reads the overlap, withdraws, and enables her. All that Ann notices is that she was signed out. README.md says of a wide plan that "the other author is mailed", but a disabled account never is.
- **Any researcher can do so at the cost of one mail.** Once the wide plan is withdrawn, that mail links to an overlap that isn't there, so Ann can't tell what was seen.
- **A decoy gets the real name and plan,** in return for a made-up title.
- **A refusal can be got round.** Cy withdraws, registers the same plan, and asks Ann again.
- **A lead's mistaken move closes a record for good, and its authors aren't mailed.** Moving the region back gives them a new, anonymous overlap.
- **An introduction that's made while the question is open closes with no warning of that.** The entry still says "You asked to meet", and "Save anyway" closes the new record.
- **Someone who has left can still be unmasked.** Their request stands after they're disabled, so a later yes hands over their name and plan, and they can no longer take it back.
- **Overlaps that one save made can be tied together by their addresses,** which begin with the same millisecond. After an introduction on one, that tells who is behind the other.
