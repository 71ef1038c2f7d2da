# Notes
There are no open questions about the spec. Under each subject, **the numbered rules must always hold,** and the bullets are the other rules that a user would notice. README.md explains the words.

## Who may do what
1. Nobody sees or does more than their role allows:

| Person | May |
|-|-|
| A stranger | See nothing. People join only by invitation |
| An observer, such as a project's scientist | Read every recovery, call sheet and log, and see who's on duty and who has been mailed, but not see the skippers' phone numbers |
| A pilot | Also see phone numbers, list, edit and remove skippers, log calls, leave handover notes, and put themselves on or off duty |
| A lead | Also open, edit, close and reopen any recovery, move deadlines, confirm and release boats, and invite or disable pilots and observers |
| An admin | Also give roles, and invite or disable anyone else |

## Deadlines and cutoffs
2. A skipper's cutoff is the deadline minus their notice and travel time, and it moves whenever the deadline does.
3. Skippers who can still be asked are listed by cutoff, the soonest first. Those who tie stay in the order they were listed.
4. The final option disappears at the latest cutoff among the skippers who haven't refused.

- A deadline has to be in the future, and within a year, when it's set. It can be moved once it has passed, and after a boat is confirmed, which stays confirmed even if it would now be late.
- Notice and travel are each 0 to 720 hours, to two decimal places.

## Skippers and their names
5. An answer never passes to another skipper or boat. So once a row says maybe, yes or refused, its name and boat can only be retyped so that they read the same, and the pilot is told to add a new row for any other. Its other details can still be edited.
6. The confirmed skipper can't be taken off the sheet, or have their name or boat changed at all.

- Names read the same if they have the same letters and digits, whatever the capitals, accents, spacing, punctuation, symbols or emoji. Dotted and dotless i are one letter. The vowel signs of scripts such as Hindi's, and the voicing marks of Japanese, count as letters.
- A skipper and boat are on a sheet once, and can be on several sheets. A double that an earlier build saved can still be edited.
- The directory of skippers comes from the sheets, and shows each as they were last listed. Their notice there is never less than they were confirmed with on that sheet, under that name.
- A phone number is a link to dial only if it's one plain number, of up to 15 digits.

## Calls and answers
7. A skipper's answer changes only by a logged call, their confirmation, or a release that counts as a refusal.
8. A skipper who has refused isn't confirmed, counted as an option, or taken off the sheet by anyone, until a later call changes their answer. That includes a release that counted as a refusal.
9. No call is shown as made after it was saved, or more than 24 hours before, by the server's clock.

- A maybe, a yes or a refusal becomes the skipper's answer unless it's overtaken. An unanswered call never replaces one.
- A call can be logged after the cutoff. It's stopped if its row's name or boat has changed since the form was opened. What was typed stays, and the pilot can send it again.
- The form has a field for when the call was made, and the row gives the call's age from then. Left empty, it means now. It can be before the skipper was listed or the recovery was opened. A time that rule 9 forbids is refused beside the field, and what was typed stays.
- A typed time means the start of that minute, so it's before anything that was saved during it. Of two calls that were made at the same moment, the one that's logged last is the later.
- If an earlier build renamed a row after its skipper refused, the refusal also stays with the name and boat that it was logged under. Listed again on that sheet, they start out as refused, and no row can be renamed to them.

## Overtaken calls
10. An answer given in a call is never replaced by one from a call that was made earlier.

- A call is *overtaken* just if it has a typed time, and one of these has happened to that skipper since. It's then logged as overtaken, and changes nothing else. It was still made, so it overtakes older ones. So does the call that a row shows, even if the row has since been renamed.

| This call | Is overtaken by |
|-|-|
| A refusal | A maybe, a yes or a refusal, including a release that counts as one, from the moment that it's saved |
| A maybe or a yes | Any of those. Also a confirmation, unless the row says refused |
| No answer, or a message left | Any call, or a confirmation |

- A row shows the call that was made last, of those that aren't overtaken. So an answer that's older only than an unanswered call counts, but the row keeps the newer call.

## Call backs
- A time to call back has to be after the call was made, so it can be due at once. A row has only that of the call that it shows.
- A confirmation settles the call back of every call that was made before it, for good, even after a release.
- A call back is flagged if it's after the cutoff, unless the skipper is confirmed and their yes isn't needed again. Once the cutoff has passed, only the confirmed skipper's still comes due.

## Confirming a boat
11. A recovery never has two confirmed boats, and nobody's confirmation silently replaces another's.
12. No boat is confirmed after its cutoff, by the server's clock and the saved deadline, whatever the screen showed. The very moment of the cutoff is still in time.

- Confirming counts as the skipper's yes, so none has to be logged first. A yes that a pilot logs holds nothing. It runs out at the cutoff, and comes back if the deadline moves later.
- A confirmation is stopped if someone else has changed the deadline, or that skipper's details or answer, while the lead had the sheet open. The lead can then look again, and confirm. An answer's changing to yes never stops it, whatever came before. If such a yes is taken back before the page hears of it, the lead can be stopped twice.
- One boat may be confirmed for two recoveries, since a trip can collect two gliders.

## Releasing a boat
- A lead can release the confirmed boat, with a reason, and then confirm another. That counts as its skipper's refusal, unless the lead unticks it.
- A release is stopped if the skipper's answer has changed since its form was opened, even if it has changed back, or the same lead logged it in another tab. So it is by the fresh yes after a reopening. The form says what the answer is now, keeps the typing, and can be sent again.

## The confirmed skipper's notice
13. Changing their notice, or counting it from now, never has the boat casting off before that change was saved, by the server's clock. No other edit moves the moment of casting off, and travel is always the whole trip from then.
14. Neither a release nor a reopening leaves them with less notice than they were confirmed with. A shorter one is put back, which the log shows as an edit by that lead. A longer one stays, as does travel.

- Their notice runs from the latest of their confirmation, a fresh yes, and a change to their notice, up or down. Each counts from when it's saved. A yes is *fresh* if it follows their maybe, their refusal or a reopening.
- Their form can also count their notice from now, with the hours unchanged. That's previewed and logged, and acts as a change to their notice. It's refused if the boat has been released before it's saved.

## Closing and reopening
15. A closed recovery doesn't change until a lead reopens it, and no recovery is ever deleted.

- After a reopening, each skipper who had said yes has to be *asked again*, until they give a new yes or are confirmed. A yes that was made before the reopening isn't a new one, whenever it's typed in, though it becomes their answer unless it's overtaken.
- Meanwhile their row and the confirmation's dialog say to ask again, and neither the headline nor an alert counts their yes. A lead can still confirm them. If they say maybe or refuse, a row that isn't confirmed shows that answer instead.
- A confirmed boat stays confirmed through a reopening. Its skipper has to be asked again whatever their answer was, until they give a new yes or a lead releases them.

## Warnings
16. The sheet never says that all is well when the confirmed boat is overdue or would be late, or while its skipper's *yes is needed again*. That's when they've gone back on it with a maybe or a refusal, or have to be asked again.
17. While that yes is needed again, the sheet shows the last moment to get it. The top of the sheet and their row give their cutoff, or say that it has passed, and show no time to spare.

- A boat stays confirmed through any warning, until a lead releases it.
- A boat is overdue once its time alongside has passed on an open recovery. An open page shows that within 12 seconds, and says to ring the skipper, and then close the recovery, correct the hours or release the boat.
- Of several warnings, the sheet shows the first of: deadline passed, gone back on their yes, to be asked again, too late, overdue.
- The first screen lists recoveries in trouble, which is any of those or nobody to ask, then those still searching by their next cutoff, then those with a boat.

## The log and the clock
18. Every change to a recovery or its skippers is in its log, with who saved it and when, by the server's clock, whatever time is typed. The log says what the change was, and nothing that didn't happen. Nothing in it is ever edited or removed.

- The log is in the order that it was saved. It also says when a call was made, if that was typed, and gives the old and the new of any change to hours.
- It never shows a skipper's saved phone number, and only mentions a new one if nothing else changed in that edit.
- Times are typed and shown in the device's zone, and rounded down to the minute. Countdowns go by the server's clock, once the page has heard it, and can be out by as long as a reply takes.

## Duty and alerts
19. While the server and mail work, no alert stands for over a minute without being mailed to someone who can confirm a boat.
20. Nobody is mailed an alert that had ended, or was no longer for them, when the sending began.
21. Observers, disabled people and those who haven't accepted their invitation are mailed no alert, and aren't on duty. So anyone who's disabled or made an observer goes off duty.
22. Neither alerts nor duty change a recovery or its log.

- Duty is for all recoveries, and nobody is on at first. The first screen and each open sheet show who's on.
- Alerts go to everyone on duty. While no lead or admin is on, they also go to every lead and admin.
- On an open recovery, each of these stands while it's true, by the server's clock:
  - *Cutoff near.* A skipper who can still be asked is two hours or less from their cutoff. While all is well with a confirmed boat, this is only for the last backup. It's also for a confirmed skipper whose yes is needed again, unless they've refused.
  - *Yes waiting.* No boat is confirmed, and a skipper who's in time has said yes. It also goes to every lead and admin once their cutoff is near, or it has stood for 30 minutes. Those count from when the yes was saved, and again from any move of its cutoff. On a sheet that was saved before there were alerts, they count from the last entry in its log.
  - *Call back.* The sheet says to call a skipper back now.
  - *Trouble.* The sheet shows one of the five warnings, or that no options are left. Each is its own alert. A sheet with no skippers raises none until its deadline has passed.
- Each person is mailed each alert once, within a minute, so someone who comes on duty gets those that still stand. One that lasts under a minute may go unsent.
- An alert is a new one just if it has ended and come back, its row has been given a name or boat that doesn't read the same, or its time has moved. That's the skipper's cutoff for the first two kinds, and the time to call back for the third.

## An alert's mail
- Its subject names the glider and says what's happening. It says "final option" just for the one skipper whom the sheet names as that, or as the last backup, even if two tie.
- Its text has a link to the sheet, the time that matters, marked as UTC, and the name, boat and phone number of any skipper that it's about.
- The sheet shows who has been mailed each standing alert, and when.
- A failed mail is tried again each minute, and holds up nobody else's. A try is given up after 45 seconds, but a relay that has the whole mail is given ten minutes to answer, since an earlier try could deliver it twice.
- After a restart or an outage, what still stands and hasn't been sent is sent. A crash in mid-send never loses a mail.
- While mail isn't set up, or an alert's mail has been failing for five minutes, the first screen and each open sheet say so, and all else works. Mail counts as failing from when it was first due to that person, so a relay that hangs counts too. It stops counting when it's sent or its alert ends, or about a minute after it's no longer for them.
