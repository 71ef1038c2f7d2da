# Notes

## Open questions
- **Should a confirmation overtake a yes that follows a maybe which lifted a refusal?** Say that a refusal from 10:00, a maybe from 10:10 and a yes from 10:20 are typed in, in that order, after a confirmation at 10:30. Today the yes is overtaken, since no refusal is left for it to lift. So the sheet says that they've gone back on their yes, until a new one is logged.
- **Should going back on a yes put a shortened notice back, as a release and a reopening do?** Today it doesn't. So if a notice is cut for an early start and the skipper then says maybe, the cutoff that's shown goes by the short notice, until someone edits it.

## Rules that must always hold
### Who may see and do what
| Person | May |
|-|-|
| A stranger | See nothing. People join only by invitation |
| An observer, such as a project's scientist | Read every recovery, call sheet and log, but not the skippers' phone numbers |
| A pilot | Also see phone numbers, list, edit and remove skippers, log calls, leave handover notes, and put themselves on or off duty |
| A lead | Also open, edit, close and reopen recoveries, move deadlines, confirm and release boats, and invite or disable pilots and observers |
| An admin | Also give roles, and invite or disable anyone else |

### The call sheet
1. A skipper's cutoff is the deadline minus their notice and travel time, and it moves whenever the deadline does.
2. Skippers who can still be asked are listed by cutoff, the soonest first.
3. The final option disappears at the latest cutoff among the skippers who haven't refused.
4. A recovery never has two confirmed boats, and nobody's confirmation silently replaces another's.
5. No boat is confirmed after its cutoff, by the server's clock and the saved deadline, whatever the screen showed.
6. A skipper who has refused isn't confirmed, counted as an option, or taken off the sheet by anyone, until a later call changes their answer. That includes a release that counted as a refusal. Their details and hours can still be edited.
7. The confirmed skipper can't be taken off the sheet, or have their name or boat changed.
8. The sheet never says that all is well when the confirmed boat is overdue or would be late, or its skipper has gone back on their yes, or hasn't been confirmed or said yes since the last reopening.
9. Every change to a recovery or its skippers is in its log, under the name of whoever made it. The log says what the change was, and nothing that didn't happen. Nothing in it is ever edited or removed.
10. A closed recovery doesn't change until a lead reopens it, and no recovery is ever deleted.
11. Changing the confirmed skipper's notice, or counting it from now, never has the boat casting off before that change was saved, by the server's clock. No other edit moves the moment of casting off, and travel is always the whole trip from then.
12. A skipper's answer changes only by a logged call, their confirmation, or a release that counts as a refusal.
13. An answer never passes to another skipper or boat.
14. Neither a release nor a reopening leaves the confirmed skipper with less notice than they were confirmed with.

### Alerts
15. While the server and mail work, no alert stands for over a minute without being mailed to someone who can confirm a boat.
16. Nobody is mailed an alert that had ended, or was no longer for them, when the sending began.
17. Observers, disabled people and those who haven't accepted their invitation are mailed no alert, and aren't on duty.
18. Neither alerts nor duty change a recovery or its log.

### Calls and promises
19. Whatever time is typed, the log shows who saved the call, and when, by the server's clock.
20. No call is shown as made after it was saved, or more than 24 hours before.
21. An answer given in a call is never replaced by one from a call that was made earlier.
22. While the confirmed skipper's yes is needed again, the sheet shows the last moment to get it.

## Settled by the owner
- **A confirmed boat can be replaced.** "Only one boat" means one at a time. A lead can release the confirmed one, with a reason, and then confirm another whose cutoff hasn't passed.
- **A yes doesn't have to be logged before the lead confirms.** Confirming counts as the yes. A yes that a pilot logs holds nothing, and runs out at the cutoff unless a lead confirms it.
- **The deadline can move earlier after a boat is confirmed.** The boat stays confirmed, and the sheet warns if it would now arrive too late.
- **A confirmed skipper's notice runs from the latest of** their confirmation, a fresh yes, and a change to their notice, up or down. If they say maybe or refuse, the boat stays confirmed, with a warning, until a lead releases it. A yes after that is a fresh one.
- **The confirmed skipper's form can count their notice from now,** with the hours unchanged. That's previewed and logged, and otherwise acts as a change to their notice.
- **After any reopening the boat stays confirmed,** but the sheet warns that its skipper has to be asked again, until a yes is logged for them or a lead releases them. That yes is a fresh one.
- **While the confirmed skipper has gone back on their yes, or has to be asked again,** the top of the sheet and their row give their cutoff, or say that it has passed. They show no time to spare, and a call back after that cutoff is flagged.
- **A boat is overdue once its time alongside has passed** on an open recovery. The sheet says to ring the skipper, and then close the recovery, correct the hours or release the boat.
- **Of several warnings, the sheet shows the first of:** deadline passed, gone back on their yes, to be asked again, too late, overdue. Each counts as trouble on the first screen.
- **Names read the same if they have the same letters and digits,** whatever the capitals, accents, spacing or punctuation. Dotted and dotless i are one letter. Rows that are already saved stay, and can still be edited.
- **Once a row's answer is maybe, yes or refused, its name and boat can't be changed,** unless they read the same. The pilot is told to add a new row. Its other details can still be edited.
- **Any release or reopening puts the confirmed skipper's shorter notice back** to what it was at that confirmation. The log shows the old and the new, as an edit by that lead. A longer notice stays, as does travel.
- **A release is stopped if the skipper's answer has changed since its form was opened.** It says what the answer is now, keeps the typing, and can be sent again.
- **An answer's changing to yes never stops a confirmation,** even if a maybe or an unanswered call came before it.
- **A reopening puts every earlier yes in doubt.** Until that skipper says yes again or is confirmed, their row and the confirmation's dialog say to ask again, and neither the headline nor an alert counts their yes. A lead can still confirm them.
- **One boat may be confirmed for two recoveries,** since a trip can collect two gliders.
- **A yes that has run out comes back when the deadline moves later,** since a lead still has to confirm it.
- **There are several leads,** and any lead may act on any recovery. One server is for one team.

### A call that's typed in later
- **The call form has a field for when the call was made,** in the device's zone. Left empty, it means now. It can be up to 24 hours ago by the server's clock, even before the skipper was listed or the recovery was first opened. A time that's older, or in the future, is refused beside the field, and what was typed stays.
- **A row gives its call's age from that time.** The log keeps the entry in the order it was saved, and also says when the call was made.
- **A time to call back has to be after the call was made,** so it can be due at once.
- **Notice, and the 30 minutes of a waiting yes, count from when the call is saved.**
- **A row goes by the call that was made last.** A maybe, a yes or a refusal is overtaken by any of those that was made later, including a release that counts as a refusal. An unanswered call is overtaken by any later call.
- **A confirmation overtakes every call to that skipper that was made before it,** except a refusal or an answer that lifts one. It settles their call backs for good, even after a release.
- **An answer that's older only than an unanswered call counts,** but the row keeps the newer call and its call back.
- **An overtaken call is logged as such,** and changes nothing else.
- **A call back that's replaced by another, which is due at once, is a new alert** if its time differs.

### Duty and alerts
- **Duty is for all recoveries,** and nobody is on at first. The first screen and each open sheet show who's on. Anyone who's disabled or made an observer goes off duty.
- **Alerts go to everyone on duty.** While no lead or admin is on, they also go to every lead and admin.
- **On an open recovery, each of these stands while it's true,** by the server's clock:
  1. *Cutoff near.* A skipper who can still be asked is two hours or less from their cutoff. While all is well with a confirmed boat, this is only for the last backup. It's also for a confirmed skipper whose yes is needed again, unless they've refused.
  2. *Yes waiting.* No boat is confirmed, and a skipper who's in time has said yes. Once it has stood for 30 minutes, or their cutoff is near, it also goes to every lead and admin.
  3. *Call back.* The sheet says to call a skipper back now.
  4. *Trouble.* The sheet shows one of these warnings, each its own alert: deadline passed, gone back on their yes, to be asked again, too late, overdue, no options left.
- **Each person is mailed each alert once, within a minute,** so someone who comes on duty gets those that still stand. An alert that ends and comes back is a new one. So are the first two kinds whenever that skipper's cutoff moves. One that lasts under a minute may go unsent.
- **A skipper's becoming the final option isn't a new alert.**
- **A bad address doesn't send an alert to the other leads,** since the page warns of it, and a waiting yes reaches them anyway.
- **A mail's subject** names the glider and says what's happening, and whether this is the final option. Its text has a link to the sheet, the time that matters, marked as UTC, and the name, boat and phone number of any skipper that it's about.
- **The sheet shows who has been mailed each standing alert,** and when.
- **A failed mail is tried again each minute,** and holds up nobody else's. After a restart or an outage, what still stands and hasn't been sent is sent. A crash in mid-send may repeat a mail, but never loses one.
- **While mail isn't set up, or an alert's mail has been failing for five minutes,** the first screen and each open sheet say so, and all else works.

## Other rules that a user would notice
- A boat can be confirmed at the very moment of its cutoff.
- A deadline has to be in the future, and within a year, when it's set. One that has passed can still be moved.
- Notice and travel are each 0 to 720 hours, to two decimal places. Any pilot can change them, and the log shows the old and the new.
- Skippers with the same cutoff stay in the order they were listed.
- A skipper and boat are on a sheet once, and can be on several sheets. Symbols and emoji count no more than punctuation does. The vowel signs of scripts such as Hindi's, and the voicing marks of Japanese, count as letters.
- If an earlier build renamed a row after its skipper refused, the refusal also stays with the name and boat that it was logged under. Listed again on that sheet, they start out as refused, and no row can be renamed to them.
- A skipper's answer is the last maybe, yes or refusal that was logged, unless that call was overtaken. A call can be logged after the cutoff.
- A call that's overtaken was still made, so it overtakes older ones. A call with no time typed is never overtaken. A release that counts as a refusal is one from the moment that it's saved.
- A yes that was made before a reopening is an earlier yes, whenever it's typed in. Unless it's overtaken, it becomes the skipper's answer, and the sheet says to ask again.
- A typed time means the start of that minute, so it's before anything that was saved during it. Of two calls that were made at the same moment, the one that's logged last is the later.
- A call is stopped if its row's name or boat has changed since the form was opened. What was typed stays, and the pilot can send it again.
- A row has only the time to call back of the call that it shows. That time is flagged if it's after the cutoff. The confirmed skipper's still comes due then, and nobody else's does. A confirmation also settles the call back of a call that was made before it and isn't overtaken.
- A confirmation is stopped if the deadline, or that skipper's details or answer, have been changed by someone else while the lead had the sheet open, unless the only difference is that they've said yes. The lead can then look again, and confirm. If such a yes is taken back before the page hears of it, they can be stopped twice.
- An answer that has changed and changed back stops a release too. So do the fresh yes after a reopening, and an answer that the same lead logged in another tab.
- Releasing a boat counts as its skipper's refusal, unless the lead unticks that.
- The log never shows a phone number, and only mentions a new one if nothing else changed in that edit.
- Counting a notice from now is refused if the boat has been released before it's saved.
- A phone number is a link to dial only if it's one plain number, of up to 15 digits.
- Observers can read every note, so a phone number that's typed in one isn't hidden from them.
- Times are typed and shown in the device's zone, and rounded down to the minute. Countdowns go by the server's clock, once the page has heard it, and can be out by as long as a reply takes. An open page shows that a boat is overdue within 12 seconds.
- The first screen lists recoveries in trouble, then those still searching by their next cutoff, then those with a boat.
- The directory of skippers comes from the sheets, and shows each as they were last listed. Their notice there is never less than they were confirmed with on that sheet, under that name.
- A maybe or a refusal after a reopening replaces the yes that was in doubt, so a row that isn't confirmed then shows that answer, and not "Ask again".
- An alert about a row is also a new one when that row is given another name or boat, unless they read the same. A new phone number or port isn't mailed. A call back is a new one when its time changes.
- A yes that's waiting starts its 30 minutes again when its cutoff moves. On a sheet that was saved before there were alerts, they count from the last entry in its log.
- A subject says "final option" for the skipper whom the sheet names as that, or as the last backup, and otherwise says nothing of it. If two tie, that's just one of them.
- A sheet with no skippers raises no alert until its deadline has passed.
- Mail counts as failing from when it was first due to that person, so a relay that hangs counts too. It stops counting when it's sent or its alert ends, or about a minute after it's no longer for them.
- A try at a mail is given up after 45 seconds, and made again a minute later. But a relay that has the whole mail is given ten minutes to answer, since an earlier try could deliver it twice.
- Observers see who's on duty and who has been mailed, by name.
