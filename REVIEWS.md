# Reviews

## 2027-01-09, at f34c06e
I read the server, the page and their claims, and drove the built server in Chromium and in scenes. I tried a visitor and a volunteer on calls that aren't theirs, a demotion, two coordinators in one entry, failed saves, an hour offline, a restart during a flag, and signing out in another tab. I also tried double clicks, half-typed times and dates, 22 openings, long and odd notes, a two-page printed slip, and marks around midnight and 4 AM. With 600 services of 21 openings each, no press in the finder took over 0.4 s. I found one bug.

### Bug
**1. A guest's answers can stay on an unattended screen long past ten minutes, if its list changes.**
- Input: load the samples, and open Find help in Chromium at 1366 × 650 or 390 × 700. Press Bed, then Yes, No and Yes (18 or older, children, women-only). Scroll to the bottom, and don't touch that device again. Eight minutes later, someone on another device presses "Mark full" on Armory Weekend Cots, and eight minutes after that, "Has room again". I began at 2:24 AM on a Saturday, when Armory is open and at the top of the list.
- Right: the answers go ten minutes after the scroll. NOTES.md says that they go "after ten minutes with no key, press or scroll", and that nothing of a conversation is left for the next person at that device. SPEC.md says that they're never shown to other users.
- Seen: at both sizes, on the real clock, all three answers were still there after 10½, 16 and 19 minutes, when I stopped. That includes the sensitive "Would a women-only place suit you? Yes". With no mark, the same steps at 390 × 700 had forgotten them by 10½ minutes.
- Also seen, at 390 × 700 with the page's clock moved forward, after Bed, Yes and a scroll down: someone else's flag on Armory at 9 minutes left the answer there at 18. It needs no other person, either. An answer at 5:52 AM was still there at 6:08, after two beds had closed at 6:00.

### For the owner to decide
Each of these follows README.md or NOTES.md, and I saw each happen. They could still hurt someone.
1. **A full bed is offered again the same night.** One that's listed daily from 12:00 AM to 11:59 PM, and is marked full at 10 PM, stays Suitable with "Opens at 12:00 AM". At 1 AM it's "Open now", and shows no mark. One that's open from 5 PM to 9 AM reads "Next chance: Tuesday at 5:00 PM." on Monday night, but from 4 AM it's Suitable and "Open until 9:00 AM".
2. **A later day can quote a time when the place is still marked full.** A bed that's listed from midnight to midnight is marked at 10 PM on Monday. Today says "Next chance: Tuesday at 4:00 AM.", but Tue says Suitable and "Opens at 12:00 AM", with the mark beside it.
3. **Blank times mislead after midnight.** At 1 AM on Monday night, a bed that opens daily at 7 PM with no closing time is ruled out as "Not open again tonight". So is a Monday bed with no times. A Tuesday bed with no times is Suitable and "Open today", so a guest could be sent to a locked door.
4. **A flag's line can differ from what the volunteer saw.** After Bed and No, The Lantern is Suitable, but its line starts "The finder said: Possible." That's NOTES.md's open question. The line doesn't name the chosen day either, so on a Monday at 7:10 PM, under Wed, Street Nurse Van's says "Opens at 6:00 PM." while the van is open. A coordinator could take that for wrong hours.
5. **An unsent note is lost without a word.** If a volunteer is called away from a slip's flag form for ten minutes, it closes. The screen says only that the guest's answers were forgotten.
