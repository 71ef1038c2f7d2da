# Notes

## Open questions
- **Should a maybe or an unanswered call still stop a confirmation, once a yes has followed it?** Today it doesn't, since the answer that the lead confirms has changed to yes.
- **Should a reopening also put the other skippers' yeses in doubt?** Today it doesn't. If Sam said yes before the closing, or Morag is released without a refusal after it, the sheet says that they've said yes and waits for a lead to confirm.

## Rules that must always hold
### Who may see and do what
| Person | May |
|-|-|
| A stranger | See nothing. People join only by invitation |
| An observer, such as a project's scientist | Read every recovery, call sheet and log, but not the skippers' phone numbers |
| A pilot | Also see phone numbers, list, edit and remove skippers, log calls, and leave handover notes |
| A lead | Also open, edit, close and reopen recoveries, move deadlines, confirm and release boats, and invite or disable pilots and observers |
| An admin | Also give roles, and invite or disable anyone else |

### The call sheet
1. A skipper's cutoff is the deadline minus their notice and travel time, and it moves whenever the deadline does.
2. Skippers who can still be asked are listed by cutoff, the soonest first.
3. The final option disappears at the latest cutoff among the skippers who haven't refused.
4. A recovery never has two confirmed boats, and nobody's confirmation silently replaces another's.
5. No boat is confirmed after its cutoff, by the server's clock and the saved deadline, whatever the screen showed.
6. A skipper who has refused isn't confirmed, counted as an option, or taken off the sheet by anyone, until a later call changes their answer. That includes a release that counted as a refusal. Their details and hours can still be edited.
7. The confirmed skipper can't be taken off the sheet, or have their name or boat changed.
8. The sheet never says that all is well when the confirmed boat is overdue or would be late, or its skipper has gone back on their yes, or hasn't been confirmed or said yes since the last reopening.
9. Every change to a recovery or its skippers is in its log, under the name of whoever made it. The log says what the change was, and nothing that didn't happen. Nothing in it is ever edited or removed.
10. A closed recovery doesn't change until a lead reopens it, and no recovery is ever deleted.
11. Changing the confirmed skipper's notice never has the boat casting off before that change was saved, by the server's clock. No other edit moves the moment of casting off, and travel is always the whole trip from then.
12. A skipper's answer changes only by a logged call, their confirmation, or a release that counts as a refusal.
13. An answer never passes to another skipper or boat.
14. A release never leaves a skipper with less notice than they were confirmed with.

## Settled by the owner
- **A confirmed boat can be replaced.** "Only one boat" means one at a time. A lead can release the confirmed one, with a reason, and then confirm another whose cutoff hasn't passed.
- **A yes doesn't have to be logged before the lead confirms.** Confirming counts as the yes. A yes that a pilot logs holds nothing, and runs out at the cutoff unless a lead confirms it.
- **The deadline can move earlier after a boat is confirmed.** The boat stays confirmed, and the sheet warns if it would now arrive too late.
- **A confirmed skipper's notice runs from the latest of** their confirmation, a fresh yes, and a change to their notice, up or down. If they say maybe or refuse, the boat stays confirmed, with a warning, until a lead releases it. A yes after that is a fresh one.
- **After any reopening the boat stays confirmed,** but the sheet warns that its skipper has to be asked again, until a yes is logged for them or a lead releases them. That yes is a fresh one.
- **A boat is overdue once its time alongside has passed** on an open recovery. The sheet says to ring the skipper, and then close the recovery, correct the hours or release the boat.
- **Of several warnings, the sheet shows the first of:** deadline passed, gone back on their yes, to be asked again, too late, overdue. Each counts as trouble on the first screen.
- **Once a row's answer is maybe, yes or refused, its name and boat can't be changed,** unless they read the same. The pilot is told to add a new row. Its other details can still be edited.
- **Any release puts a shorter notice back** to what it was at that confirmation. The log shows the old and the new, as an edit by that lead. A longer notice stays, as does travel.
- **A release is stopped if the skipper's answer has changed since its form was opened.** It says what the answer is now, keeps the typing, and can be sent again.
- **An answer's changing to yes never stops a confirmation.**
- **One boat may be confirmed for two recoveries,** since a trip can collect two gliders.
- **A yes that has run out comes back when the deadline moves later,** since a lead still has to confirm it.
- **There are several leads,** and any lead may act on any recovery. One server is for one team.

## Other rules that a user would notice
- A boat can be confirmed at the very moment of its cutoff.
- A deadline has to be in the future, and within a year, when it's set. One that has passed can still be moved.
- Notice and travel are each 0 to 720 hours, to two decimal places. Any pilot can change them, and the log shows the old and the new.
- Skippers with the same cutoff stay in the order they were listed.
- A skipper and boat are on a sheet once, whatever the capitals, the number of spaces between words, or the kind of apostrophe, quote or dash. They can be on several sheets.
- If an earlier build renamed a row after its skipper refused, the refusal also stays with the name and boat that it was logged under. Listed again on that sheet, they start out as refused, and no row can be renamed to them.
- A skipper's answer is the last maybe, yes or refusal that was logged. A call can be logged after the cutoff.
- A call is stopped if its row's name or boat has changed since the form was opened. What was typed stays, and the pilot can send it again.
- Each call replaces the last one's time to call back. That time has to be in the future, and is flagged if it's after the cutoff.
- A confirmation is stopped if the deadline, or that skipper's details or answer, have been changed by someone else while the lead had the sheet open, unless the only difference is that they've said yes. The lead can then look again, and confirm. If such a yes is taken back before the page hears of it, they can be stopped twice.
- An answer that has changed and changed back stops a release too. So do the fresh yes after a reopening, and an answer that the same lead logged in another tab.
- Releasing a boat counts as its skipper's refusal, unless the lead unticks that.
- The log never shows a phone number, and only mentions a new one if nothing else changed in that edit.
- A phone number is a link to dial only if it's one plain number, of up to 15 digits.
- Observers can read every note, so a phone number that's typed in one isn't hidden from them.
- Times are typed and shown in the device's zone, and rounded down to the minute. Countdowns go by the server's clock, once the page has heard it, and can be out by as long as a reply takes. An open page shows that a boat is overdue within 12 seconds.
- The first screen lists recoveries in trouble, then those still searching by their next cutoff, then those with a boat.
- The directory of skippers comes from the sheets, and shows each as they were last listed. Their notice there is never less than they were confirmed with on that sheet, under that name.
