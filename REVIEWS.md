# Reviews

## 2027-01-08, of f403f93

### Bugs, worst first
Both were seen on the built server, in Chromium 156.

**1. Someone at zoë@example.com can't be invited, and can't sign in.**
- Input: an administrator opens People, presses "Invite someone", enters Zoë, zoë@example.com, a department and a location, and presses "Send invitation".
- Right answer: she's invited, owes her audience's announcements, and has that address in the CSV. Case 5 of the ticket "Put email addresses in the report's CSV" invites this very address.
- What it did: the form said "A part followed by '@' should not contain the symbol 'ë'.", and nobody was added. So she's in no audience and no report. The server does accept her from a direct call, and she can then set a password. But the sign-in form and "Forgot your password?" both refuse her address in the same words, so she owes announcements that she can't open.

**2. An address with an accent or ß after the @ is changed without warning.**
- Input: in the same form, invite ute@bücher.example and uwe@straße.example.
- Right answer: each keeps the address that was typed, or is refused with a reason. The owner matches the CSV against HR by address, and an invitation must go to the person who was named.
- What it did: both were accepted. Ute is ute@xn--bcher-kva.example on the People screen and in the CSV, which won't match an HR list that has the usual spelling. Uwe became uwe@strasse.example, which is another domain, and the link that sets his password was mailed there. Someone whom a direct call invited as a@bücher.example keeps that spelling, but the sign-in form answers their right password with "Those details don't match an account."

### For the owner to decide
Each of these was seen, and is either a gap that README.md or NOTES.md names or could be deliberate.
- **Lost replies repeat a mail with no cap.** With a simulated relay that takes each mail and hangs up without answering, one person got 65 copies of the daily mail in an hour. By NOTES.md, the tries go on until midnight. A reminder came 8 times in about two minutes on the built server.
- **A refused invitation only shows in the log.** If the relay refuses an address for good, or can't carry one like Zoë's, the person just stays "Invited". They count as outstanding, and get no reminder or daily mail.
- **Typing "York" in Locations and pressing Enter picks "New York",** if the company has both. The editor shows the pick, but a revision has no preview, and it went to New York alone.
- **A reload drops a location that's typed but not picked.** The editor refuses to save in that state, but a reload brings back the text and the marking without the location. One press then sent "York closes." to the whole department. The editor did show that audience.
- **A publisher's CSV can't tell namesakes apart,** since its Email cells are empty. This is the open question in NOTES.md.
- **An announcement can grow until it won't open.** After 1,650 revisions at the greatest length, an employee was refused it and still owed it, as README.md warns. No ordinary use comes near that.

### What else was tried, with no bug found
- **Reading and editing, in Chromium:** a substantial revision on an open screen, going back and forward between announcements, two publishers editing one text, a transfer and a preview that were out of date, one editor in two tabs, a colleague signing in over someone's unsaved draft, a demotion on an open report, and a phone's width.
- **Edges:** half-typed, past and year-9999 due dates, overdue counts on both sides of the date line, 66% and 100%, 20,000 emoji, blank names, and version numbers out of range.
- **The CSV:** names and addresses that look like formulas or numbers, or have quotes, commas and line breaks. An administrator's and a publisher's first ten columns agreed. Invitees kept their rows 8 and 400 days on.
- **Callers:** a stranger and an employee on publishers' and administrators' routes, and two administrators recording each other's departure at once.
- **Mail:** deferred and refused addresses among good ones, a relay that takes 75 seconds, a title with mail headers in it, a full disk at noon, and missed noons followed by two restarts. A reminder to 1,500 people reached each once. The daily mail was only tried in scenes.
- **Size and restarts:** with 5,000 people, the CSV took 0.03 s, and the overview 1.4 s for 500 announcements and 3.3 s for 1,500. The CSV was the same after the server was killed. Sixty complete rewrites of a long text opened in 2.7 s. Data from before former audiences opened, and hid earlier versions from employees.
