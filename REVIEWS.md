# Reviews

## 2027-01-09, at f34c06e
I read the server, the page and their claims, and drove the built server in Chromium and in scenes. I tried a visitor and a volunteer on calls that aren't theirs, a demotion, two coordinators in one entry, failed saves, an hour offline, a restart during a flag, and signing out in another tab. I also tried double clicks, half-typed times and dates, 22 openings, long and odd notes, a two-page printed slip, and marks around midnight and 4 AM. With 600 services of 21 openings each, no press in the finder took over 0.4 s. I found one bug.

### Bug
**1. A guest's answers can stay on an unattended screen long past ten minutes, if its list changes.**
- Input: load the samples, and open Find help in Chromium at 1366 × 650 or 390 × 700. Press Bed, then Yes, No and Yes (18 or older, children, women-only). Scroll to the bottom, and don't touch that device again. Eight minutes later, someone on another device presses "Mark full" on Armory Weekend Cots, and eight minutes after that, "Has room again". I began at 2:24 AM on a Saturday, when Armory is open and at the top of the list.
- Right: the answers go ten minutes after the scroll. NOTES.md says that they go "after ten minutes with no key, press or scroll", and that nothing of a conversation is left for the next person at that device. SPEC.md says that they're never shown to other users.
- Seen: at both sizes, on the real clock, all three answers were still there after 10½, 16 and 19 minutes, when I stopped. That includes the sensitive "Would a women-only place suit you? Yes". With no mark, the same steps at 390 × 700 had forgotten them by 10½ minutes.
- Also seen, at 390 × 700 with the page's clock moved forward, after Bed, Yes and a scroll down: someone else's flag on Armory at 9 minutes left the answer there at 18. It needs no other person, either. An answer at 5:52 AM was still there at 6:08, after two beds had closed at 6:00.

### For the owner to decide
Each of these follows README.md or NOTES.md, and I saw each happen. They could still hurt someone.
1. **A full bed is offered again the same night.** One that's listed daily from 12:00 AM to 11:59 PM, and is marked full at 10 PM, stays Suitable with "Opens at 12:00 AM". At 1 AM it's "Open now", and shows no mark. One that's open from 5 PM to 9 AM reads "Next chance: Tuesday at 5:00 PM." on Monday night, but from 4 AM it's Suitable and "Open until 9:00 AM".
2. **A later day can quote a time when the place is still marked full.** A bed that's listed from midnight to midnight is marked at 10 PM on Monday. Today says "Next chance: Tuesday at 4:00 AM.", but Tue says Suitable and "Opens at 12:00 AM", with the mark beside it.
3. **Blank times mislead after midnight.** At 1 AM on Monday night, a bed that opens daily at 7 PM with no closing time is ruled out as "Not open again tonight". So is a Monday bed with no times. A Tuesday bed with no times is Suitable and "Open today", so a guest could be sent to a locked door.
4. **A flag's line can differ from what the volunteer saw.** After Bed and No, The Lantern is Suitable, but its line starts "The finder said: Possible." That's NOTES.md's open question. The line doesn't name the chosen day either, so on a Monday at 7:10 PM, under Wed, Street Nurse Van's says "Opens at 6:00 PM." while the van is open. A coordinator could take that for wrong hours.
5. **An unsent note is lost without a word.** If a volunteer is called away from a slip's flag form for ten minutes, it closes. The screen says only that the guest's answers were forgotten.

## 2027-01-09, at dc13b80
This looked where the review above didn't, mostly by driving the built server in Chromium with real keys and taps.
- The service's form: the conditions box, two-digit years, a half-cleared time across a reload, two coordinators adding and removing openings, and a question that's deleted under it.
- Accounts: inviting the same address twice or a pending admin's, a disabled invitee's link, Back after signing out, signing out offline, and Escape once a session has ended.
- Leaving a screen while a flag, a reply, an edit or a mark can't get through, double taps on a phone, printing in dark mode, four other locales, and the Directory's search.
- Running it: plain http on a local name, nine tabs at once, starting on data from before last entries and marks, and whether a closed flag's note leaves the disk. I couldn't try `stet deploy docker` or a backup, since this machine lacks that tool.

I found one bug. The one above is still open.

### Bug
**1. A condition that's typed in but not picked from the list is dropped without a word, and the finder then says "Anyone can go."**
- Input: load the samples, and as a coordinator edit Street Nurse Van. Type "have photo ID" in "Only for guests who…", which is exactly one of its choices. Press Tab and then Save. The box still reads "have photo ID" when Save is pressed, and looks like any other filled-in field.
- Right: the condition is saved, or else the form stops and says that it hasn't been chosen, as it does for a half-typed time or year. SPEC.md has coordinators keep the conditions that guests are sorted by, and no owner would want a form to show one and save none. Nothing on the form, or in README.md or NOTES.md, says that it has to be picked.
- Seen: it saves with no message, and the entry reads "For: Anyone". Under Clinic on a Monday, the van is Suitable with "Anyone can go.", and photo ID is never asked about. So a guest with no ID is sent there. Those steps were in a scene. In Chromium it was dropped in the same way from Riverside Soup Van and from a new service, with or without the Tab. Only picking the choice, as with Enter, kept it.
- The form's own way to add a missing condition ends the same. On a new bed that opens today, type "are men", which matches nothing, and press "Add a question that's missing". Add "Are you a man?", with "are men" and "are not men". The form now reads "Only for guests who… are men". After "Add service", the finder says "Nothing more to ask", and lists the bed as Suitable with "Anyone can go."
- Pressing Enter on words that match nothing saves the whole form at once, also without them.

### For the owner to decide
I saw each of these happen. None breaks a written rule, but each could hurt someone.
1. **A closure drops off the entry at midnight, while that night's bed is still shut.** Close Juniper House through Friday. At 1:16 AM on Saturday the finder rightly says "Not open again tonight", but its slip and its page in the Directory show just "Every day, 5:00 PM to 9:00 AM". Someone who goes by those would send a guest to a locked door.
2. **An unsent note on a service's own page has no time limit.** "Turned away a 17-year-old" was still in its form after two untouched hours, for the next person at the desk to read. On a slip it goes after ten minutes. I took NOTES.md's rule on unsent notes to cover only a conversation in the finder.
3. **A finder that's left open through an upgrade keeps the old rules, and doesn't say so.** I opened one on the release before 190673a, and then upgraded the server. Juniper House was marked full and given a last entry, but 20 seconds later that tab still offered it as "Open now, until 9:00 AM". An old form does say to reload when it's saved. README.md doesn't tell whoever upgrades to reload the desk's screens.
