# Notes

## Open questions
None.

## Rules that must always hold
Who may do what:
- A visitor who isn't signed in sees nothing of the directory.
- A volunteer reads the directory, helps guests with it, flags entries, withdraws their own open flags, marks a service full and clears anyone's mark.
- A coordinator also keeps the services and the questions, closes flags, and invites and disables volunteers.
- An admin also gives out roles.

With a guest:
- A skipped question never rules a service out.
- No question is asked unless a remaining service depends on it.
- The question that's offered affects at least as many remaining services as any other, and isn't one that has been answered or skipped.
- A service is suitable only if a guest can get in and this one has met all of its conditions. It's ruled out only if nobody can get in or an answer goes against a condition. Any other is possible.
- Under Today, a service is ruled out exactly when an answer goes against it, or its hours, closure, last entries and mark leave no time to get in before the next 4 AM. Blank times are read as README.md says.
- A place that's marked full isn't offered under Today before its next 4 AM, unless it shuts first, as README.md defines that.
- No mark has any effect past its 4 AM, or once it's cleared.
- Once there's a real service, of any kind, no sample is offered or counted, or causes a question.
- Every other service of the chosen kind is in just one of those three groups, with its reason.
- A reply counts only for the question that the guest was asked.
- A guest's answers are never saved or sent, and never shown to another user. So the line that starts a flag's note never depends on them.
- The tab's title and address never depend on a conversation.
- Nothing from one guest's conversation is left for the next person at that device. That includes a flag's note that wasn't sent.
- Ten minutes after a person last used a device, no guest's answer or unsent flag's note is left on it, whatever else has happened.

In the directory:
- Only coordinators can change a service's conditions, or anything else about it, or the wording of a question.
- No service has a condition on a question that doesn't exist, or two on the same question.
- A service is never saved without a condition that its form shows.
- No service is added or edited with an opening that has only a closing time, or a last entry that isn't strictly between its two times.
- Nobody marks a service full in someone else's name, or clears a mark that they haven't seen.
- Marking or clearing never changes an entry, or sends a guest's answers.
- A mark holds only the service, who and when. It survives edits and restarts, and goes when its service is deleted.
- Nobody flags an entry in someone else's name, and only a coordinator closes a flag.
- A flag is never edited, and is closed only once. Its note doesn't change while it's open.
- The note that's saved is what its box held when "Send flag" was pressed.
- A flag's note, with any line that the finder began it with, is read only by its writer and by coordinators, and is kept only while the flag is open.
- Nobody overwrites or deletes a change to a service or a question that they haven't seen.

## Other rules that a user would notice
- People join only by invitation, since some shelters keep their address quiet.
- A question affects a service that isn't ruled out and has a condition on it. Of two questions that affect as many, one that isn't marked as sensitive comes first, and then the older one.
- What's open goes by the device's clock and time zone. Today includes a place that opened last night and hasn't closed yet, and "again at" names only an opening before the next 4 AM.
- From midnight until 4 AM the heading names the night, as in "Bed for Thursday night", Today reads "Tonight", and the later days start with Friday. A shut place reads "Not open again tonight", unless its closure takes in Friday.
- A later day counts the openings that begin on that calendar day, if a guest could still get in by them. One that's under way still reads "Opens at" there, and if they're all over, the place reads "Has closed for today". The day that was chosen becomes Today at its own 4 AM.
- A place that closes no later than it opens closes on the next day.
- A place that's open now stays open through any openings that meet or overlap, including those of tomorrow's that have both times. If that lasts over a day, it's "Open for the next 24 hours".
- A stretch for getting in that ends at a last entry says so, even if another opening closes just then. "Opens at" leaves out a last entry that's over a day after it.
- Under Today, a place that its last entry rules out reads "Last entry was at 9:00 PM." until the whole place closes. That's the latest one that has passed, even if its own opening is over.
- A mark goes by the current hours, so longer hours can bring it back before its 4 AM.
- A mark shows for as long as it lasts, under any day, ahead of any other reason. A printed slip leaves out the name.
- "Has room again" takes the place of "Mark full" while a mark lasts. A newer mark replaces an older one, and clearing one that's already cleared does nothing. If a mark is replaced while it's on the screen, the next "Has room again" is stopped once, and says why.
- A mark's time comes from the server's clock, and is read in the device's time zone. The server doesn't know that zone, so it keeps a mark that has run out, unseen, until it's replaced or its service is deleted.
- Under Today, a ruled-out place that no answer goes against gives its "Next chance": its first opening that begins at or after the next 4 AM, past any closure. One with neither time counts as beginning at 4 AM, and gives only its day. One that begins from the midnight before that 4 AM on, and still lets guests in at that 4 AM, counts as beginning then. The day is given as a date if it's seven or more days after today's calendar date.
- Suitable and Possible list places with no "Opens at" time first, and then the rest, soonest first. Ruled out lists those with a next chance first, soonest first. Ties go by name.
- The first screen's tiles count the places where a guest can still get in. From midnight until 4 AM they say "open tonight".
- A guest's answers carry over to another kind of help or another day. They go when the volunteer finishes, leaves the screen, reloads or is signed out, or after ten quiet minutes.
- The ten quiet minutes run from a person's last key, press, dictation or scroll in that tab. Nothing that happens by itself extends them, even if it moves the page, and nor does using another tab or only moving the mouse.
- If a question is edited during a conversation, the guest's answer to it stops counting.
- If the offered question changes without a press, as when a place closes, the screen says so, and takes no reply until the volunteer has asked to see the new one.
- A printed slip leaves out the service's conditions, which could tell a stranger about the guest.
- A service's form is kept on the device until it's saved or canceled, or the coordinator signs out.
- While "Only for guests who…" holds words that haven't been picked, even an exact match, the form saves nothing and says "Pick this from the list, or clear it." Blank space alone doesn't count, and Enter picks a highlighted choice. Unlike the rest of the form, those words don't come back after a reload or a look at another screen.
- Two questions can't read the same, and one can't be deleted while a service depends on it.
- A flag never rules a service out. It shows as a warning until a coordinator closes it.
- From a slip, a flag's note starts with one line: "The finder said:", the group, and the result's time, mark and reason, each ending in a full stop. It's for the day that's chosen, which isn't one of the guest's answers. If it's over 300 characters, it's the first 299 and "…". From a service's own page, the note starts blank.
- That line is written when the form opens, and doesn't change by itself. The volunteer can add to it, change it or delete it.
- A flag's form asks that the note not be about a guest. Once the flag is closed, the server's files may still hold its note for a day.
- After ten quiet minutes a flag's form closes, even if it's blank, and no other form does. A service's page then says that an unsent flag was discarded, until the form is opened again or the page is left. A flag that was stuck on its way to the server may still arrive.
- If a flag's form goes before it's sent, as when its service is deleted, the note goes with it. Other forms' lost text is quoted in a notice. But once a tab has sent a flag, keys that are pressed while any form is saving aren't.
- The whole team sees who flagged what, and the coordinator's reply. The Flags screen keeps the last 50 closed ones in view.
- One person can't have two open flags for the same problem with a service, and "Something else" needs a note. The form doesn't count the finder's line alone as one, even with blank space around it.
- Deleting a service deletes its flags.
- Sample services go only into an empty directory, and stay marked as samples even if they're edited. The Directory screen keeps them until they're deleted. Beside a real service, their notice says that they're being left out, and a sample's slip closes.
