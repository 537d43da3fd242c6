# Notes

## Rules that must always hold

### Who may see and do what
- A visitor who isn't signed in sees nothing.
- An **employee** reads the announcements that are addressed to them, and acknowledges them. They never see who else has.
- A **publisher** is an employee who can also publish, revise and archive announcements, read all of them, and see who has acknowledged each. A draft is seen and changed only by its author.
- An **administrator** is a publisher who can also invite people, give roles, keep the lists of departments and locations, and record transfers and departures. Nobody else can do those, or see an email address.
- No employee is shown a version that was never addressed to their present department and location while it was the newest, unless they acknowledged that very version. That goes for its title, text and note, even in a comparison. Hiding a version changes nobody's standing.
- Anyone who is asked can read the newest version, and everyone can reread what they acknowledged. An employee who is no longer asked reads nothing later than that.

### Acknowledgments
- An acknowledgment survives a minor revision. It never satisfies a later substantial one, even when it's sent from a screen that was left open.
- Nobody can acknowledge a substantial revision that replaced what they were reading until they've been shown the change. A reload or another tab starts a new reading, since the whole new text is then opened afresh.
- Nobody acknowledges for someone else, or acknowledges what isn't addressed to them.
- An acknowledgment is never changed or removed, and nor is a published version.

### Audiences
- Someone who transfers into an audience owes its announcements, and someone who transfers out stops owing them.
- Nobody is placed in, and no announcement is addressed to, a department or a location that doesn't exist. An audience names each at most once.
- A revision never goes to an audience that someone else changed after it was begun, unless its author was told.

### Reports
- The people who have acknowledged and the people who are outstanding add up to the current audience, overall and in each department.
- The CSV agrees with the report, and has one row for each person in it. An address is always that of the person on its row, even among people who share a name.
- Overdue people are always among the outstanding, and no newcomer is overdue until both the announcement's due date and their own days have run out. No date or mail changes who owes what.

### The daily mail
- It names only what its recipient owes when it's sent, under the newest titles.
- Nobody gets two in one UTC day, even through restarts. Only a crash or a lost reply in the middle of sending may repeat one.

### People
- A recorded move is never altered. Only withdrawing a person's unused invitation removes their record or any of their moves.
- An address is saved as it was typed, and its mail goes to that mailbox alone.

## Other rules

### People and audiences
- With departments and locations both chosen, a person has to match both. Choosing neither reaches everyone.
- Someone who has been invited is in their audiences at once, even before they've signed in. Inviting them again sends a new link, and leaves their record as it is.
- Inviting, signing in and "Forgot your password?" take an address in any script, and ignore the spaces around it.
- Someone who has left the company is in no audience. Nor is an administrator who has no department and location, whose board says so in place of "You're up to date", and links to their record. If they've since lost that role, it tells them to ask an administrator.
- Publishers owe the announcements that are addressed to them, including their own.
- An acknowledgment survives a transfer out of the audience and back.
- Two departments can't share a name, whatever its capitals, and nor can two locations. Renaming one changes no audience.
- A department or a location can't be removed while anyone's record or any published announcement names it, even an archived one. A former audience doesn't stop that. Nor does a draft, which then can't be published until its audience is changed.

### Writing and revising
- What's in an editor stays on the device until it's saved or canceled, or its author signs out. Since devices are shared, it may also be erased if their session has ended and the page is then loaded afresh. A revision's marking and note may have to be entered again.
- An editor doesn't save while a department or a location is typed but not picked, and Enter in those fields only picks. A whole name, whatever its capitals, comes first in the list. If it's already picked, the list says so and Enter only clears the field.
- Any publisher may revise any announcement. They have to mark the revision minor or substantial, with no default, and their marking is final. A substantial one needs a note that says why, and asks everyone again even if the wording is the same.
- Changing only the audience, the due date or the days for newcomers needs no marking, makes no new version, and leaves acknowledgments as they are. With a note it's a revision like any other, so readers find the note in the history.
- If the audience has changed since a revision or its note was begun, the first press saves nothing and says so, even after leaving, reloading or closing the tab. The text is kept, and a second press publishes to the audience that's shown. A change that's undone still counts if the editor showed it. An unsaved revision whose audience the device has no record of is stopped once too.

### Reading
- An employee reads the earlier versions that were addressed to where they work now, including those from before they worked there. A revision that changes both text and audience gives the new audience only the new version.
- The history shows the first readable version whole, and compares each later one with the last readable one before it. Versions keep their numbers when one is hidden.
- Someone whose reading a substantial revision interrupts is shown what has changed since the version that they opened, and since the last that they acknowledged. That's so even if the substantial version is hidden from them.
- Back and Forward go on with the same reading, even after a long absence. A link starts a new one, with the button at once, unless a change is still waiting to be shown in that tab.
- Each title, note and line runs in the direction of its own first letter, wherever it's shown or edited. So a card keeps its text's lines apart, and a comparison shows a line whose direction has changed as removed and added. In a mail or a tab's name, a title with Hebrew or Arabic in it has an invisible mark at each end.

### Due dates
- A due date is optional. It can't be set to a day that has ended everywhere, and a substantial revision can't keep such a day. "Days for newcomers" is a whole number from 1 to 90, and 14 by default.
- A newcomer is anyone who enters the audience after publishing: by invitation, transfer, first placement, return to the company or a change of audience, even while it's archived. Their latest entry counts, by its day in UTC. Moving within the audience isn't an entry, and nor is restoring from the archive.
- Someone is overdue while they're outstanding after their own date, by the reader's calendar, and they can still acknowledge. A board is in the order of those dates, and a report can list just the overdue.
- An announcement is marked overdue only while someone is, and the overview counts them. If its date has passed and only newcomers with time left are outstanding, it just says when it was due.

### Reports and the CSV
- A percentage is rounded down. An archived announcement's report and CSV show how it would stand if it were restored, with own dates and overdue people.
- Every row of the CSV has the announcement's newest title, its current version, and the time that it was archived, if it is. "Due" is the person's own date, like 2027-03-24, and is empty if they've acknowledged or have none.
- The last column, "Email", has each address as the People screen shows it, even an invitee's. One that a spreadsheet could run as a formula gets an apostrophe in front, and a row with an address has every cell in double quotes. For a publisher who isn't an administrator the whole column is empty, even on their own row.

### Mail
- A reminder and the daily mail go only to current employees who have accepted their invitation, and neither has any effect on the other.
- A reminder goes to those who still owe the announcement when it's sent. One that can't be sent is tried for three days, or until that announcement's next round replaces it.
- The daily mail goes by calendar days in UTC. It lists all that's owed at the moment it's sent, in the board's order, each with its title, the own date, whether that has passed, and a link. Its subject gives the count. One that's held up goes so long as they owe anything, even if not what it was for.
- If the server or the relay is down, that day's mail is tried until midnight UTC. Then it's dropped, and counts as never sent, as does one that the relay refuses for good. Missed days aren't made up. One that the relay only confirms after midnight counts as the new day's mail.
