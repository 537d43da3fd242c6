# Reviews

## 2027-01-08, of f403f93

### Bugs, worst first
Both were seen on the built server, in Chromium 156.

**1. Someone at zoë@example.com can't be invited, and can't sign in.**
- Input: an administrator opens People, presses "Invite someone", enters Zoë, zoë@example.com, a department and a location, and presses "Send invitation".
- Right answer: she's invited, owes her audience's announcements, and has that address in the CSV. Case 5 of the ticket "Put email addresses in the report's CSV" invites this very address.
- What it did: the form said "A part followed by '@' should not contain the symbol 'ë'.", and nobody was added. So she's in no audience and no report. The server does accept her from a direct call, and she can then set a password. But the sign-in form and "Forgot your password?" both refuse her address in the same words, so she owes announcements that she can't open.

**2. An address with an accent or ß after the @ is changed without warning.**
- Input: in the same form, invite ute@bücher.example and uwe@straße.example.
- Right answer: each keeps the address that was typed, or is refused with a reason. The owner matches the CSV against HR by address, and an invitation must go to the person who was named.
- What it did: both were accepted. Ute is ute@xn--bcher-kva.example on the People screen and in the CSV, which won't match an HR list that has the usual spelling. Uwe became uwe@strasse.example, which is another domain, and the link that sets his password was mailed there. Someone whom a direct call invited as a@bücher.example keeps that spelling, but the sign-in form answers their right password with "Those details don't match an account."

### For the owner to decide
Each of these was seen, and is either a gap that README.md or NOTES.md names or could be deliberate.
- **Lost replies repeat a mail with no cap.** With a simulated relay that takes each mail and hangs up without answering, one person got 65 copies of the daily mail in an hour. By NOTES.md, the tries go on until midnight. A reminder came 8 times in about two minutes on the built server.
- **A refused invitation only shows in the log.** If the relay refuses an address for good, or can't carry one like Zoë's, the person just stays "Invited". They count as outstanding, and get no reminder or daily mail.
- **Typing "York" in Locations and pressing Enter picks "New York",** if the company has both. The editor shows the pick, but a revision has no preview, and it went to New York alone.
- **A reload drops a location that's typed but not picked.** The editor refuses to save in that state, but a reload brings back the text and the marking without the location. One press then sent "York closes." to the whole department. The editor did show that audience.
- **A publisher's CSV can't tell namesakes apart,** since its Email cells are empty. This is the open question in NOTES.md.
- **An announcement can grow until it won't open.** After 1,650 revisions at the greatest length, an employee was refused it and still owed it, as README.md warns. No ordinary use comes near that.

### What else was tried, with no bug found
- **Reading and editing, in Chromium:** a substantial revision on an open screen, going back and forward between announcements, two publishers editing one text, a transfer and a preview that were out of date, one editor in two tabs, a colleague signing in over someone's unsaved draft, a demotion on an open report, and a phone's width.
- **Edges:** half-typed, past and year-9999 due dates, overdue counts on both sides of the date line, 66% and 100%, 20,000 emoji, blank names, and version numbers out of range.
- **The CSV:** names and addresses that look like formulas or numbers, or have quotes, commas and line breaks. An administrator's and a publisher's first ten columns agreed. Invitees kept their rows 8 and 400 days on.
- **Callers:** a stranger and an employee on publishers' and administrators' routes, and two administrators recording each other's departure at once.
- **Mail:** deferred and refused addresses among good ones, a relay that takes 75 seconds, a title with mail headers in it, a full disk at noon, and missed noons followed by two restarts. A reminder to 1,500 people reached each once. The daily mail was only tried in scenes.
- **Size and restarts:** with 5,000 people, the CSV took 0.03 s, and the overview 1.4 s for 500 announcements and 3.3 s for 1,500. The CSV was the same after the server was killed. Sixty complete rewrites of a long text opened in 2.7 s. Data from before former audiences opened, and hid earlier versions from employees.

## 2027-01-08, of e87d675
This looked where the review above didn't. The code is the same, so that one's two bugs are still open.

### Bugs, worst first
All were seen on the built server, in Chromium.

**1. After Back or Forward, a substantial revision can slip in unannounced, and be acknowledged unread.**
- Input: "Forklift" begins "The limit is 10 mph." and runs to several screens. Ann opens it at a phone's width, and presses "Notice board". Her connection drops. She presses Back, which shows version 1, and reads down to the button. A publisher changes the first line to 5 mph, marked substantial. Her connection returns, and she presses "Acknowledge".
- Right answer: the button is taken away until she's been shown what changed. NOTES.md promises that when a substantial revision arrives while someone is reading, and SPEC.md rules out satisfying one from a screen left open. Without the trip to the board and back, the same steps do say "This was substantially revised while you had it open."
- What it did: the text was swapped, with the changed line 2,000 pixels above the screen. There was no warning and no comparison, and the button stayed. The line above it now said "version 2", and a History heading appeared below. Her press was saved for version 2, so the report counts her as having acknowledged a limit that she never saw. Forward does the same. So does a slow connection with no outage: with 3 seconds of delay, and the revision made just before Back, version 1 showed for 3 seconds and was then swapped.

**2. An editor's unsaved text is erased if the session ends by itself.**
- Input: a publisher types a title and a text in "New announcement", and closes the tab. They change their password on another device. Back on the first, they open the editor and sign in.
- Right answer: the text is there. NOTES.md says that it "stays on the device until it's saved or canceled, or its author signs out", and they did none of those. Without the change of password, it does come back.
- What it did: the editor was empty, and said only "Your last change may not have been saved before you left. Please check." Edits to a saved draft and to a revision were lost too. It takes no change of password: every session ends 30 days after signing in, and in a scene, text typed an hour before that was gone at a reload two hours later. If the editor is open when its session ends, signing in right there keeps the text. But a reload, "Start again" and "Forgot your password?" each erase it, and the two on the screen don't say so.

**3. Hebrew or Arabic with a Latin word in it is shown in the wrong order.**
- Input: publish "יש להפעיל VPN לפני Outlook" or "شغّل VPN قبل Outlook", which both mean "Start VPN before Outlook", and open it as an employee.
- Right answer: read from the right, the words come in the order that they were written, since this is the wording that people acknowledge. The comparison of two versions gets these same lines right.
- What it did: read from the right, each line goes "Outlook", "before", "VPN", "start", which turns the instruction round. A title and the editor's fields are out of order too.

**4. With no mail settings, "Invite again" ends the working link and says that a new one is on its way.**
- Input: invite Cy. Restart the server without SMTP, MAIL_FROM and SITE_URL. Open his record, and press "Invite again".
- Right answer: "This site can't send email yet.", as inviting someone and sending a reminder both answer, and his link still works. README.md says that nobody can be invited without those settings.
- What it did: it said "The invitation is on its way." Nothing was sent, and his link answered "This link has been used or has expired." The new one only went after a restart with the settings back.

### For the owner to decide
- **A revision that was left unsaved takes on a colleague's wider audience without asking.** Pat typed "Sales get 20%." into an announcement for Sales, and left the editor. A colleague widened it to everyone. When Pat came back and marked it, one press sent that text to everyone. The editor did show "Everyone", but not that this had changed. If the audience changes while the editor is open, the first press is stopped.
- **Some addresses are accepted that can never be mailed,** such as a%b@example.com and a@-b.com. As with a refused invitation above, only the log says so.

### What else was tried, with no bug found
- **Acknowledging:** a substantial revision while the page's script was still loading, during a press made offline, and just after a restart. A double click or a double tap on a card that lies over the button. A press from Ann's tab after the browser's session had become Bo's.
- **Editing:** two publishers changing one audience, an unsaved typo fix restored over a substantial revision, and two new drafts in two tabs over plain HTTP at a local name.
- **Comparisons:** signs, decimals, swapped lines, spacing, tags and Chinese. An acknowledged version in the middle of a history can be opened whole.
- **Accounts:** inviting an address that's active, invited or has left, in any capitals. Old links after a new invitation, a departure and a return. Thirty races between accepting and withdrawing. Restarts with ADMIN_EMAIL naming a demoted administrator or an employee. The invitation form after Cancel, Escape and a change to its lists. Back after signing out.
- **Tables:** filters and searches with commas, accents and addresses, and a report on over 60 departments.
- **Saved data:** a second server on one folder, and a log that's damaged or missing, each refuse to start. A log that's cut short loses its last change, and says so as it starts.
- **Size:** 5,000 invitations were each mailed once. With those people, 150 departments, 400 locations and 300 announcements, an acknowledgment took at most 0.01 s while six overviews were open.

Backups and the Dockerfile weren't tried, since `stet deploy` needs a tool that wasn't installed. Nor was the daily mail tried again.
