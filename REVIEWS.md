# Reviews

## 2027-01-09, at 048d31b
Three bugs were found. Each was seen in the program as committed. Unless a case says otherwise, it starts as TICKET.md's do, on Monday at 09:00 UTC, with Morag of Petrel (12 h notice, 10 h travel), Sam of Kestrel (1 h, 4 h), a deadline on Tuesday at 21:00, and a lead and a pilot on duty.

### Bugs, worst first
**1. A skipper who has refused can be listed again and confirmed, with another kind of quote in the name.**
- *Input:* List Jan of `"Möwe"`, and log his refusal. Then list Jan of `„Möwe“`, and confirm him.
- *Right answer:* The second listing is refused as already on the sheet, as it is for `“Möwe”`. NOTES.md says that a skipper and boat are on a sheet once, whatever "the kind of apostrophe, quote or dash", and rule 6 says that one who has refused isn't confirmed.
- *What it did:* It listed him as "Not called", and confirmed him. The sheet said "„Möwe“ is confirmed. Jan has time to reach the glider.", with his refusal on another row. These pairs also get a second row: `"Havsula"` and `«Havsula»`, `'Tern'` and `"Tern"`, `'Möwe'` and `‚Möwe‘`, `Hawai'i` and `Hawaiʻi`, `O'Neill` and `O′Neill`, and `Sea-Dog` and `Sea−Dog` (U+2212).

**2. A yes from before a reopening can count as a good one, with no "Ask again".**
- *Input:* The recovery is closed at 10:00, and reopened at 11:00. Sam says yes at 11:30 and maybe at 11:45, each logged at once. At 13:00 a pilot logs a yes from him, made at 09:30.
- *Right answer:* His row says "Ask again", and neither the headline nor an alert counts that yes. NOTES.md says "A yes that was made before a reopening is an earlier yes, whenever it's typed in", and "the sheet says to ask again". It does that if the 11:30 yes, which he took back, is left out.
- *What it did:* The row said "Said yes", and the headline "Sam has said yes." Both on duty were mailed "Sam's yes is waiting for a lead" at 13:00, and the confirmation's dialog said "They've said yes."

**3. A call back that a confirmation settled comes back at a release, and is mailed.**
- *Input:* At 09:10 a pilot logs Sam's maybe, with a call back at 10:00. He's confirmed at 09:30. At 12:00 a lead releases him, and unticks the refusal.
- *Right answer:* There's no call back. NOTES.md says "A confirmation settles a call back that was saved before it", and the sheet showed none just before the release.
- *What it did:* His row said "Call back now: due 2 h 1 min ago", and both on duty were mailed "Call Sam back now".

### For the owner to decide
These follow NOTES.md or README.md, or neither rules them out, but each could hurt. The first four belong to the open question on calls that are typed in out of order.
1. **An old unanswered call cancels a newer call back.** Morag's maybe is logged at 10:30, with a call back at 12:00. At 11:00 another pilot logs "No answer", made at 09:15. The call back and her note leave the row with no warning, and nobody is mailed at 12:00. The open question doesn't mention unanswered calls.
2. **An old yes hides a newer maybe.** Morag's maybe is logged at 10:30, and at 11:00 her yes from 10:00. The headline, a mail and the confirmation's dialog all say that she has said yes. Once she's confirmed all is well, though her last word was maybe.
3. **An old refusal rules out a skipper who has since said yes.** Sam's yes is logged at 10:30, and at 10:50 his refusal from 09:30. He's out of the running, and his yes never goes to the other leads.
4. **An old maybe makes a good boat look late.** Morag says yes and is confirmed at 22:00. At 23:30 her maybe from 20:00 is logged, and the team is mailed that she has gone back on her yes. Logging the 22:00 yes again at 23:40 restarts her notice, and the team is mailed "Petrel would arrive too late". Editing her notice down puts it right.
5. **An early start can be saved after a release.** A pilot types 0.5 h as the confirmed Morag's notice. A lead releases her, with no refusal, and the pilot then saves. Only the form's preview changes, and her cutoff becomes Tuesday 10:30 in place of Monday 23:00. That's the harm that rule 14 is there to stop.
6. **A time in the hour that repeats when the clocks go back is taken as the first one.** In London on 31 October 2027, Sam refuses at 01:40 BST. He says yes at 01:30 GMT, 50 minutes later, and that's typed in at 01:50 GMT. It's logged as overtaken, and the sheet says "No options are left." Likewise, a yes that's typed as made in the same minute as a refusal was saved is overtaken.
7. **A corrected notice puts off the overdue warning.** Sam is confirmed at 09:00, and is due at 14:00. At 13:00 his notice is corrected from 1 h to 0.9 h. At 15:00 all is still well, and he's due at 17:54.
8. **A refusal is easy to miss by another spelling.** After Morag of Petrel refuses, Morag of MV Petrel is listed as "Not called", with the same phone number and no warning.
9. **A renamed row keeps the last skipper's unanswered call.** After "Left a message" with a note and a call back, the row is changed to Ivar of Havsula. It shows all three as his.
10. **Observers can read a phone number that's typed in a call's note.**

### What else was tried, and held
- **The built server, with Chromium and a real SMTP exchange:** a stranger, a repeated request, 20 confirmations at once, and `kill -9` and a restart, after which the sheet was the same and no mail came twice. Tabs, accents and emoji in a mail. A half-typed "Call made at", and times in the years 1 and 9999. A sheet of 300 skippers and 5,300 entries opened in 0.6 s, and each of its 298 alerts was mailed once.
- **Scenes:** a lead inviting over, or withdrawing, other people's accounts. A pilot demoted and disabled with the sheet open. A page that's offline. A call whose reply was lost, sent again after a refusal. A call form that's open through a confirmation, a removal, a closing and a reload. An edit to a port that crosses a release. Hours such as `1,5`, `1:30` and `720.01`.
- **Not tried:** a relay that hangs or needs TLS, and data that an earlier build saved.

## 2027-01-09, second review, at 38f1857
Five more bugs were found, each seen in the program as committed. The code is the same as above, so bugs 1 to 3 weren't tried again. Cases start in the same way, and the numbers run on, since README.md points to bugs by number.

### Bugs, worst first
**4. When the confirmed skipper's yes is needed again, the sheet doesn't show their cutoff, or flag a call back that's after it.**
- *Input:* Morag is confirmed at 09:00, and Sam refuses. At 10:00 a pilot logs her maybe, with a call back on Tuesday at 06:00. They ring her then, and log her yes.
- *Right answer:* The sheet says that her yes is needed by Monday at 23:00, and flags the call back. SPEC.md says "The app shows the last moment to get each skipper's yes", and NOTES.md says that a time to call back "is flagged if it's after the cutoff".
- *What it did:* The headline said "Get it again", but 23:00 was nowhere on the sheet. Her row had a plain "Call back Tue 2 Mar, 06:00", and in green, "13 h 59 min to spare". At 06:01, seven hours too late, it still said that and "Get it again", and the call form gave no warning. Her yes then turned it to "7 h 1 min too late". Only the text of the 10:00 mail has the cutoff. It's also missing from the sheet when she "has to be asked again" after a reopening.

**5. With a relay that limits connections, alerts come minutes late, and the lead's can come last.**
- *Input:* The relay works, but takes three connections at a time, and answers any more with 421. Three pilots and a lead are on duty. The deadline is moved so that four skippers' cutoffs are near.
- *Right answer:* All 16 mails go within a minute, as NOTES.md says, and by rule 15 the lead's do. This relay takes a mail in under a second.
- *What it did:* It tried them all at once, and then all the refused ones at once each minute, so three went a minute. The lead's four came after 63, 123, 243 and 303 seconds. With just one alert, one of the four people got it after 63 seconds.

**6. A skipper who has refused can be listed again and confirmed, if a Turkish or Greek name is typed in capitals.**
- *Input:* List Işık of Tern, and log the refusal. Then list IŞIK of Tern, and confirm that row.
- *Right answer:* The second listing is refused, as WEISS is after Weiß. NOTES.md says that a skipper and boat are on a sheet once, "whatever the capitals", and rule 6 says that one who has refused isn't confirmed.
- *What it did:* "Tern is confirmed. IŞIK has time to reach the glider." Deniz and DENİZ, İpek and ipek, and Νίκος and ΝΙΚΟΣ also get two rows. The harm is that of bug 1, but no quote or dash is involved.

**7. A confirmation's dialog can say "They've said yes" of a yes that a reopening has put in doubt.**
- *Input:* Sam says yes at 09:00. A lead presses Confirm, and switches to another tab with the dialog open. Another lead closes the recovery at 09:01, and reopens it at 09:11. The first comes back at 09:21, and presses "Confirm this boat".
- *Right answer:* The lead is told to ask again. NOTES.md says that after a reopening "their row and the confirmation's dialog say to ask again". In a tab that stays in view, the dialog closes.
- *What it did:* The row behind it said "Ask again", but the dialog still said "They've said yes", and that he'd arrive by 14:00. The first press confirmed him, due at 14:21, and all was well.

**8. After an upgrade, an older yes lifts a refusal on a row that an earlier build renamed.**
- *Input:* With the build at c9af3a6, log a refusal from Jon of Tern, and correct his name to John. Start today's build on that data, and log a yes from John that was made an hour before the refusal. So this can only happen within a day of such a refusal.
- *Right answer:* The yes is overtaken, as it is if the row wasn't renamed. NOTES.md says so of a yes "that was made before a refusal that still stands", and that a refusal "also stays" with the old name.
- *What it did:* His answer went from refused to yes.

### For the owner to decide
These follow NOTES.md or README.md, or neither rules them out, but each could hurt. Look first at 11 and 12, in which the sheet says that all is well of a boat that will be late.

11. **An early start outlives a closing.** Morag is confirmed at 09:00, and her notice is cut to 0.5 h since she's leaving early. The recovery is called off at 09:20, and reopened on Tuesday at 08:00. Her yes then gives "Morag has time to reach the glider", due at 18:31. With her usual 12 h she'd be nine hours late. Rule 14 puts the notice back at a release, but nothing does at a reopening.
12. **A delay can't be recorded if it equals the saved notice.** The deadline is 16:00, and Sam is confirmed at 09:00. At 12:00 he says that he'll leave in an hour, so the pilot types 1 as his notice, and saves. The form closes, nothing is logged, and all is well, with Kestrel due at 14:00. He'd arrive at 17:00. Only the form's preview shows that nothing moved.
13. **The confirmed skipper's cutoff is never mailed as near,** even while their yes is needed again. In bug 4 Morag is the only hope, and nothing is mailed between 10:00 and 06:00. Nor is anything mailed when a confirmed skipper's maybe becomes a refusal.
14. **A call back that's logged with a refusal is dropped with no warning.** The form takes it, and the log says "Call back Mon 1 Mar, 12:00", but the row never shows it and nobody is mailed. A skipper might well say "No, but try me at noon".
15. **Releasing a boat can mail that its yes is waiting.** Sam is confirmed with no call logged, and released with the refusal unticked. Those on duty are mailed "Sam's yes is waiting for a lead" at once, and every other lead after 30 minutes.
16. **A close isn't stopped by a confirmation that came while its form was open.** "Called off" goes through at the first press, and nothing says that a skipper has just been told to go.
17. **The first position and description are lost at the first edit.** The log's opening entry has only the deadline, and an edit has only the new details. After the glider's name is changed too, its old name is nowhere.
18. **The log can't tell two people with one name apart.** A lead can invite a pilot called "Admin", whose entries then read as the admin's. Each admin that ADMIN_EMAIL adds is called "Admin" too, and nobody can be renamed once they've joined.
19. **A corrected phone number may not reach the directory.** If Sam is on two sheets and it's corrected on the one where he was listed first, the directory keeps the old number for the next recovery.
20. **Eight mails that the relay never answers hold up that person's next alert.** A waiting yes reached the others in 5 seconds, and that person only when the relay answered, three minutes later. README.md allows such a relay ten minutes.
21. **Smaller ones.** Past recoveries lists "Recovered" with Kestrel though Sam had refused and was never released. Two short numbers, `555-0142  555-0143`, become one link that dials all 14 digits. The reason typed in "Move deadline" is dropped if the time is left as it was. Escape closes the call form and loses its note. Two rows that the first builds saved for O'Neill and O’Neill stay, and one can be confirmed though the other has refused.

### What else was tried, and held
- **Relays,** against the built server: one that hangs at its greeting, at one address, or after the mail, where only that person's mail or that try waited. STARTTLS with a login, and no password or mail sent to a relay with a bad certificate or no TLS. Eleven good and bad mail settings, each of which gave mail or "not set up". Control characters and line breaks in a subject.
- **Saved data:** upgrades from the builds at d963066, c5dd511, c9af3a6, 71e0e09 and f60d6c3, which kept their logs, sheets and sessions, and repeated no mail. A journal that's cut short, and a second server on one folder, each of which stops the start. With 400 recoveries and 6,000 rows, the first screen's lists and the directory each came in under 0.1 s.
- **Chromium:** typing in a call form while its row moves up and down the sheet, and through the end of a session. Nine tabs following one sheet. Hours typed in German, French and Arabic browsers.
- **Accounts and scenes:** a disabled person's invitation link, a disabled first admin after a restart, and a new ADMIN_EMAIL. An edit that crosses a rename, and a maybe that comes while the confirmation's dialog is open.
- **Not tried:** `stet release`, the Docker image and `out/backup`, a proxy in front, TLS on port 465, and any browser but Chromium.
