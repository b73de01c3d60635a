# Notes

## Open questions
None.

## Rules that must always hold
Who may do what:
- A visitor who isn't signed in sees nothing of the directory.
- A volunteer reads the directory, helps guests with it, flags entries, withdraws their own open flags, marks a service full and clears anyone's mark.
- Only coordinators and admins change a service, its conditions or a question, or close a flag. They also invite and disable volunteers, and an admin also gives out roles.
- Nobody flags or marks a service in someone else's name.
- Nobody overwrites, deletes or clears a version of a service, a question or a mark that they haven't seen.

With a guest:
- Once there's a real service, of any kind, no sample is offered or counted, or causes a question. Every other service of the chosen kind is in just one of the three groups, with its reason.
- A service is ruled out exactly when an answer goes against it, or its hours, closure, last entries and mark leave no time to get in. It's suitable only if there's time and the guest has met all of its conditions. Any other is possible.
- A mark keeps guests away for as long as README.md says that it lasts, and has no effect past its 4 AM or once it's cleared.
- A skipped question never rules a service out, and a reply counts only for the question as the guest was asked it.
- The question that's offered hasn't been answered or skipped, a remaining service depends on it, and no other that's left affects more of them.
- A guest's answers are never saved, sent or shown to another user. So a flag's first line never depends on them, and the tab's title and address never depend on a conversation.
- Nothing of a conversation, and no unsent flag's note, is left for the next person at that device. Both are gone ten minutes after a person last used it, whatever else has happened.

In the directory:
- No service has a condition on a question that doesn't exist, or two on the same question.
- A service is never saved without a condition that its form shows.
- No service is added or edited with an opening that has only a closing time, or a last entry that isn't strictly between its two times.
- A mark holds only the service, who and when. It survives edits and restarts, and marking or clearing never changes an entry.
- Deleting a service deletes its mark and its flags.
- A flag is never edited, and is closed only once.
- A flag's note is saved as its box held it when "Send flag" was pressed, and never changes. Only its writer and coordinators read it, and it's kept only while the flag is open.

## Other rules that a user would notice
People:
- People join only by invitation, since some shelters keep their address quiet. Any admin can demote or disable another.

Questions:
- A question affects a service that isn't ruled out and has a condition on it. Of two questions that affect as many, one that isn't marked as sensitive comes first, and then the older one.
- If the offered question changes without a press, as when a place closes, the screen says so, and takes no reply until the volunteer has asked to see the new one.
- Two questions can't read the same, and one can't be deleted while a service depends on it.

Forgetting:
- A guest's answers carry over to another kind of help or another day. They go when the volunteer finishes, leaves the screen, reloads or is signed out.
- After ten quiet minutes the answers go, and a flag's form closes, even if it's blank. Those minutes run from a person's last key, press, dictation or scroll in that tab. Nothing that happens by itself extends them, and nor does using another tab or only moving the mouse. A service's page then says that an unsent flag was discarded, until the form is opened again or the page is left. A flag that was stuck on its way to the server may still arrive.
- If a flag's form goes before it's sent, as when its service is deleted, the note goes with it, though other forms' lost text is quoted in a notice. Once a tab has sent a flag, keys that are pressed while any form is saving aren't quoted either.
- A printed slip leaves out the service's conditions, which could tell a stranger about the guest, and the name of whoever marked it full.

Days and times:
- From midnight until 4 AM the heading names the night, as in "Bed for Thursday night", Today reads "Tonight", and the later days start with Friday. A shut place reads "Not open again tonight", unless its closure takes in Friday.
- The first screen's tiles count the places where a guest can still get in. From midnight until 4 AM they say "open tonight".
- Under a later day, an opening that's under way still reads "Opens at", and if they're all over, the place reads "Has closed for today". The day that was chosen becomes Today at its own 4 AM.
- A place that's open now stays open through any openings that meet or overlap, including those of tomorrow's that have both times. If that lasts over a day, it's "Open for the next 24 hours". "Again at" names only an opening before the next 4 AM.
- A stretch for getting in that ends at a last entry says so, even if another opening closes just then. "Opens at" leaves out a last entry that's over a day after it.
- Under Today, a place that its last entry rules out reads "Last entry was at 9:00 PM." until the whole place closes. That's the latest one that has passed, even if its own opening is over.
- Under Today, a ruled-out place that no answer goes against gives its "Next chance": its first opening that begins at or after the next 4 AM, past any closure. One with neither time counts as beginning at 4 AM, and gives only its day. One that begins from the midnight before that 4 AM on, and still lets guests in at that 4 AM, counts as beginning then. The day is given as a date if it's seven or more days after today's calendar date.
- Suitable and Possible list places with no "Opens at" time first, and then the rest, soonest first. Ruled out lists those with a next chance first, soonest first. Ties go by name.

Marks:
- While a mark lasts, it shows under any day, ahead of any other reason, and "Has room again" takes the place of "Mark full".
- A newer mark replaces an older one, and clearing one that's already cleared does nothing. If a mark is replaced while it's on the screen, the next "Has room again" is stopped once, and says why.
- A mark's time comes from the server's clock, and is read in the device's time zone. The server doesn't know that zone, so it keeps a mark that has run out, unseen, until it's replaced or its service is deleted.

Flags:
- The finder's line is "The finder said:", the group, and the result's time, mark and reason, each ending in a full stop. If it's over 300 characters, it's the first 299 and "…".
- One person can't have two open flags for the same problem with a service, and "Something else" needs a note. The form doesn't count the finder's line alone as one, even with blank space around it.
- A flag's form asks that the note not be about a guest. Once the flag is closed, the server's files may still hold its note for a day, and a backup for as long as it's kept.
- The whole team sees who flagged what, and the coordinator's reply. The Flags screen keeps the last 50 closed ones in view.

Services:
- A service's form is kept on the device until it's saved or canceled, or the coordinator signs out.
- While "Only for guests who…" holds words that haven't been picked, even an exact match, the form saves nothing and says "Pick this from the list, or clear it." Blank space alone doesn't count, and Enter picks a highlighted choice. Unlike the rest of the form, those words don't come back after a reload or a look at another screen.
- Sample services go only into an empty directory, and stay marked as samples even if they're edited. Beside a real service they stay on the Directory screen, their notice says that they're being left out, and a sample's slip closes.
