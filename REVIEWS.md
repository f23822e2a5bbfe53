# Reviews

## 2027-01-09, at b5a8bd8

I tried the built server, its page in Chromium, and scenes:
- **The question before an edit,** with slow, lost and repeated replies, a reload, a second tab, a restart and an ended session.
- **Everything else:** strangers and the lead on other people's plans, meeting and deciding while a plan changes, a move and its undoing, odd text in titles, names and addresses, a flood of mail, and a killed server.
- **Size:** 340 more regions, nested 40 deep, and 30,000 overlaps for one author. Listing and moving each took under a second.

I didn't try old data, or a move that's too large for the server.

### Bugs, worst first

**1. "Save anyway" can close a record for good that the question didn't list.**
- **Input:** On one subject and the same months, Ann has Alaska, Greenland and Patagonia, Bo has Greenland, and Cy has Alaska. Ann and Bo have been introduced. On a slow connection, Ann removes Alaska and presses "Save plan". Before the question appears, she clicks the × on Greenland. She then presses "Save anyway".
- **Right answer:** The record with Bo stays open, or else it's listed before anything is saved. The ticket and NOTES.md say that every overlap that an edit would end is listed first.
- **What it did:** It listed only "Alaska, Nobody has asked", with no line about an introduction. It then saved Patagonia alone, and the record with Bo closed for good.
- **To see it:** In Chromium, add 500 ms of latency. In a scene, call `tab.set_network(:late_reply(1500ms))` before "Save plan". A short spell of `:offline` does it too. In a scene, a subject or a last year that's changed during the wait is saved in the same way.

**2. A region can be listed twice under what looks like one name, which hides overlaps.**
- **Input:** With the suggested set, the lead adds `West  Antarctica`, with two spaces, or with a no-break space as pasted text often has. Ann registers that one and Bo the original, on the same subject and months.
- **Right answer:** "“West Antarctica” is already on the list.", as for other capitals or a space at the end. NOTES.md says that no two regions have the same name, and nobody can tell these apart.
- **What it did:** It took both spellings. The plan form offered three choices that each read "West Antarctica", and Ann and Bo got no overlap.

**3. "There's more news about your overlaps" is queued many times over (minor).**
- **Input:** Bo registers 45 plans that overlap Ann's, 5 seconds apart. Cy then registers 10 more, 65 minutes apart.
- **Right answer:** NOTES.md says that up to 20 mails wait their turn, and one more stands for any beyond those. A place came free before each of Cy's plans, so Ann should get 50 ordinary mails and that one.
- **What it did:** She got 40 ordinary mails and 11 copies of that one.

### For the owner to decide
README.md or NOTES.md allows each of these. I saw each happen, and each could hurt someone.
- **A lead can read a plan's regions and months with no mail to its author.** The lead disables Ann, registers Global for all months, reads the overlap, withdraws, and enables her. All that Ann notices is that she was signed out. README.md says of a wide plan that "the other author is mailed", but a disabled account never is.
- **Any researcher can do so at the cost of one mail.** Once the wide plan is withdrawn, that mail links to an overlap that isn't there, so Ann can't tell what was seen.
- **A decoy gets the real name and plan,** in return for a made-up title.
- **A refusal can be got round.** Cy withdraws, registers the same plan, and asks Ann again.
- **A lead's mistaken move closes a record for good, and its authors aren't mailed.** Moving the region back gives them a new, anonymous overlap.
- **An introduction that's made while the question is open closes with no warning of that.** The entry still says "You asked to meet", and "Save anyway" closes the new record.
- **Someone who has left can still be unmasked.** Their request stands after they're disabled, so a later yes hands over their name and plan, and they can no longer take it back.
- **Overlaps that one save made can be tied together by their addresses,** which begin with the same millisecond. After an introduction on one, that tells who is behind the other.

## 2027-01-09, at 1525260

The code is the same as in the review above, so I looked where that didn't. I used the built server, Chromium and scenes:
- **The plan form:** its region picker, drafts, and the lists or the plan changing under an open form.
- **Old data:** stores that the builds of c807b6e and 0953358 wrote, with decisions, ended overlaps, 60 plans for one author and an open invitation. Both opened rightly after a kill. A store that's cut short is refused.
- **A move that's too large:** one that would start 250,000 overlaps was refused in seconds, and the region stayed where it was. One that started 62,500 was saved.
- **The rest:** two leads moving one region, a proposal replaced on screen, odd addresses, a new ADMIN_EMAIL, a second person at the same browser, mail during a long outage, screens with 10,000 overlaps, and random clicks.

I didn't try a backup or a real mail relay.

### Bugs, worst first

**4. Enter on a mistyped region registers the unfinished plan, and shows others more than its author meant to.**
- **Input:** Bo has Greenland, Jan 2010 to Dec 2024. Ann means to register Greenland and Patagonia, 2005 to 2012, on his subject. She fills in the form from the top: a title, the subject, `Greenland` and Enter, and then `Patagonai` and Enter. She hasn't reached the months, which come after the regions.
- **Right answer:** She stays on the form, and is told that no region matches. Enter is how a region is added there, and she hasn't asked to register anything.
- **What it did:** It registered Greenland alone, for the default Apr 2002 to Dec 2026, and mailed Bo. Each was shown Jan 2010 to Dec 2024, where they really share only up to Dec 2012. Once she had corrected her months, "Shared so far" still had all of that.
- **It also happens** with a region that isn't listed (`Svalbard`), one that's already chosen, and a right name with a space after it (`Patagonia `).

**5. A region that's typed but not picked is dropped with no warning, so its overlaps are missed.**
- **Input:** Cy has Patagonia. On the same subject and with months in common, Ann edits her plan for Greenland. She types `Patagonia` in full under Regions, and clicks "Save plan".
- **Right answer:** The plan has Patagonia, or else the form stops and says that it hasn't been added.
- **What it did:** It saved Greenland alone, with no message, and Ann and Cy got no overlap. "Register plan" does the same if another region has been picked. Only the list of regions on the next screen shows it.

**6. A half-written plan is erased when a session ends, though its author never signed out.**
- **Input:** 29 days after signing in, Ann types a plan and closes the tab. She comes back 36 hours later, and has to sign in again, since a session lasts 30 days however much it's used. To see it at once, close the tab and change her password on another device.
- **Right answer:** Her typing is there, as it is if she comes back after 12 hours. NOTES.md says that it "stays on the device until it's saved or canceled, or its author signs out".
- **What it did:** The form was blank, with nothing to restore or copy. After the change of password it said only "Your last change may not have been saved before you left." If that's wanted for shared devices, then it's NOTES.md that's wrong.

### For the owner to decide
I saw each of these happen too.
- **A new region is outside Global unless the lead says otherwise.** "Lies inside" starts at "No other region". The lead added Svalbard that way, and a plan for it didn't overlap a plan for Global.
- **A long list of overlaps locks its author out.** README.md says only that it can get very long. With 50 plans whose summaries are 2,000 Japanese characters, 22,500 overlaps were too many, and with ASCII 47,500 were. Even the account screen then says just "Something went wrong." That takes 9 or 19 full accounts, which one lead can invite.
- **Mail that can't be sent for three days is dropped.** With the relay down for four, Ann registered Global, and withdrew it. Bo was never mailed, so nothing told him that his regions and months could have been read.
- **An edit form that was opened before the question was released still saves without it.** I kept the page of 0953358 open through the upgrade. Its "Save plan" closed a record for good, unasked.
