# Reviews

## 2027-01-09, at 048d31b
Three bugs were found. Each was seen in the program as committed. Unless a case says otherwise, it starts as TICKET.md's do, on Monday at 09:00 UTC, with Morag of Petrel (12 h notice, 10 h travel), Sam of Kestrel (1 h, 4 h), a deadline on Tuesday at 21:00, and a lead and a pilot on duty.

### Bugs, worst first
**1. A skipper who has refused can be listed again and confirmed, with another kind of quote in the name.**
- *Input:* List Jan of `"Möwe"`, and log his refusal. Then list Jan of `„Möwe“`, and confirm him.
- *Right answer:* The second listing is refused as already on the sheet, as it is for `“Möwe”`. NOTES.md says that a skipper and boat are on a sheet once, whatever "the kind of apostrophe, quote or dash", and rule 6 says that one who has refused isn't confirmed.
- *What it did:* It listed him as "Not called", and confirmed him. The sheet said "„Möwe“ is confirmed. Jan has time to reach the glider.", with his refusal on another row. These pairs also get a second row: `"Havsula"` and `«Havsula»`, `'Tern'` and `"Tern"`, `'Möwe'` and `‚Möwe‘`, `Hawai'i` and `Hawaiʻi`, `O'Neill` and `O′Neill`, and `Sea-Dog` and `Sea−Dog` (U+2212).

**2. A yes from before a reopening can count as a good one, with no "Ask again".**
- *Input:* The recovery is closed at 10:00, and reopened at 11:00. Sam says yes at 11:30 and maybe at 11:45, each logged at once. At 13:00 a pilot logs a yes from him, made at 09:30.
- *Right answer:* His row says "Ask again", and neither the headline nor an alert counts that yes. NOTES.md says "A yes that was made before a reopening is an earlier yes, whenever it's typed in", and "the sheet says to ask again". It does that if the 11:30 yes, which he took back, is left out.
- *What it did:* The row said "Said yes", and the headline "Sam has said yes." Both on duty were mailed "Sam's yes is waiting for a lead" at 13:00, and the confirmation's dialog said "They've said yes."

**3. A call back that a confirmation settled comes back at a release, and is mailed.**
- *Input:* At 09:10 a pilot logs Sam's maybe, with a call back at 10:00. He's confirmed at 09:30. At 12:00 a lead releases him, and unticks the refusal.
- *Right answer:* There's no call back. NOTES.md says "A confirmation settles a call back that was saved before it", and the sheet showed none just before the release.
- *What it did:* His row said "Call back now: due 2 h 1 min ago", and both on duty were mailed "Call Sam back now".

### For the owner to decide
These follow NOTES.md or README.md, or neither rules them out, but each could hurt. The first four belong to the open question on calls that are typed in out of order.
1. **An old unanswered call cancels a newer call back.** Morag's maybe is logged at 10:30, with a call back at 12:00. At 11:00 another pilot logs "No answer", made at 09:15. The call back and her note leave the row with no warning, and nobody is mailed at 12:00. The open question doesn't mention unanswered calls.
2. **An old yes hides a newer maybe.** Morag's maybe is logged at 10:30, and at 11:00 her yes from 10:00. The headline, a mail and the confirmation's dialog all say that she has said yes. Once she's confirmed all is well, though her last word was maybe.
3. **An old refusal rules out a skipper who has since said yes.** Sam's yes is logged at 10:30, and at 10:50 his refusal from 09:30. He's out of the running, and his yes never goes to the other leads.
4. **An old maybe makes a good boat look late.** Morag says yes and is confirmed at 22:00. At 23:30 her maybe from 20:00 is logged, and the team is mailed that she has gone back on her yes. Logging the 22:00 yes again at 23:40 restarts her notice, and the team is mailed "Petrel would arrive too late". Editing her notice down puts it right.
5. **An early start can be saved after a release.** A pilot types 0.5 h as the confirmed Morag's notice. A lead releases her, with no refusal, and the pilot then saves. Only the form's preview changes, and her cutoff becomes Tuesday 10:30 in place of Monday 23:00. That's the harm that rule 14 is there to stop.
6. **A time in the hour that repeats when the clocks go back is taken as the first one.** In London on 31 October 2027, Sam refuses at 01:40 BST. He says yes at 01:30 GMT, 50 minutes later, and that's typed in at 01:50 GMT. It's logged as overtaken, and the sheet says "No options are left." Likewise, a yes that's typed as made in the same minute as a refusal was saved is overtaken.
7. **A corrected notice puts off the overdue warning.** Sam is confirmed at 09:00, and is due at 14:00. At 13:00 his notice is corrected from 1 h to 0.9 h. At 15:00 all is still well, and he's due at 17:54.
8. **A refusal is easy to miss by another spelling.** After Morag of Petrel refuses, Morag of MV Petrel is listed as "Not called", with the same phone number and no warning.
9. **A renamed row keeps the last skipper's unanswered call.** After "Left a message" with a note and a call back, the row is changed to Ivar of Havsula. It shows all three as his.
10. **Observers can read a phone number that's typed in a call's note.**

### What else was tried, and held
- **The built server, with Chromium and a real SMTP exchange:** a stranger, a repeated request, 20 confirmations at once, and `kill -9` and a restart, after which the sheet was the same and no mail came twice. Tabs, accents and emoji in a mail. A half-typed "Call made at", and times in the years 1 and 9999. A sheet of 300 skippers and 5,300 entries opened in 0.6 s, and each of its 298 alerts was mailed once.
- **Scenes:** a lead inviting over, or withdrawing, other people's accounts. A pilot demoted and disabled with the sheet open. A page that's offline. A call whose reply was lost, sent again after a refusal. A call form that's open through a confirmation, a removal, a closing and a reload. An edit to a port that crosses a release. Hours such as `1,5`, `1:30` and `720.01`.
- **Not tried:** a relay that hangs or needs TLS, and data that an earlier build saved.
