# Reviews

## January 9, 2027, at 8486282

Two small bugs were found. Neither loses data or breaks a rule on orders, rest gaps or beds.

### Bugs

1. **A double click on a suggested move also moves a second volunteer.**
   - Input: create Light, with Dark and Dim and four places per order. Enroll eight volunteers, book the four in order 1 for a later date, and drop out the four in order 2. On the study's page, double-click "Move V-7 to order 2" (the code depends on the draw).
   - Right answer: V-7 alone moves, since that's what the button said. A double click on Completed, Didn't come or Book acts only once.
   - What it did: V-7 and V-5 both moved to order 2, so V-5's booked night went from Dark to Dim. There was a toast for each, and one Undo took back only V-5's move. It happened with 80, 150 and 300 ms between the clicks.
2. **Find opens another volunteer when a whole code is typed.**
   - Input: add V-10, and then V-1. Press Ctrl+K, type `V-1` and press Enter.
   - Right answer: V-1's page, since that's their whole code. The code field in Enroll and Replace puts such a match first.
   - What it did: listed V-10 first, and opened V-10's page. Likewise `101` opened R-101, and `L-1` opened SL-1, when the longer code had been added first.

### For the owner to decide

Each of these was seen. They may be deliberate, and README.md names some, but they could hurt.

- **A comma or a semicolon splits a condition in two,** though the form says only "Press Enter after each". The example's own "Cool, 17 °C" and "Warm, 26 °C" make a study of four conditions, and "1,000 lux" becomes "1" and "000 lux". The pieces show before the study is created, but they're fixed once someone joins. Double quotes stop the split, and stay in the name.
- **Enter can swap a new code for another.** With V-1, V-20 and V-21 in the register, type `V-2` as V-1's reserve. The form says that this adds a new volunteer. Enter changes the field to V-22, with the same message, and a second Enter adds V-22. The list also covers "Add and replace", so a click there picks V-21.
- **Replace is refused in an uneven study.** With orders of 2, 1, 1 and 0, nobody in the first can be replaced. That's one of README.md's three open cases, and an exception to the ticket's "the reserve takes over the leaver's place and order".
- **The form doesn't say that a returning reserve goes on from their own nights.** The leaver was booked for night 1, Dark, and the reserve had once left that order after two nights. The form showed just the order and the date, and the booking became night 3, Blue.
- **A leaver's forgotten night can't be entered.** A dropout has no "Record a night", and once they're replaced in a full study, Rejoin is refused until places are added. Meanwhile their other studies suggest dates with no rest from that night.
- **Tonight can be marked Completed before it's slept,** at one click. After a reload there's no Undo, and a night is never removed, so a slip fixes that volunteer's order for good.
- **Undo takes back tonight's booking without asking** whether the night has begun, so its rest gap goes too.
- **A longer rest gap flags bookings without saying so,** unlike a change to beds. Raising one from 2 to 7 flagged tomorrow's booking, and Save said nothing. Tonight does list it.
- **Someone who has finished can be dropped out,** and the question doesn't mention that they've finished. The study then counts none of their nights, and reopens their place.
- **Two tabs that save at the same instant lose one change,** as README.md warns: six times out of six, when timed by a script. One person is unlikely to manage it.

### What else was tried, and held

All of it was in Chromium, on the page that `stet run` serves.

- **The proved rules, through the page.** In 70 random registers with beds, ranges, absences, spoiled nights and dropouts, the green dates, the flags, a replacement (20 made and 50 refused) and its Undo all matched a model written for this review. The orders for 2 to 8 conditions are a Williams design.
- **Doing things twice:** double clicks on the buttons that record and book and on the questions about tonight, a held Enter, and Ctrl+Z or Back while a form is open.
- **Changing an entry:** correcting a middle night's date, years from 1 to 20271, and rest gaps such as 1.5, -1 and 366.
- **Saved work:** restoring a backup, and then Undo and Redo; a backup that's empty, cut short or doubled; a damaged register in storage; full storage, which the page reports; and Undo in a tab that was frozen, or had left the site, while another saved.
- **Odd text:** quotes, commas, line breaks and formulas in the CSV and the log's filter.
- **The largest study,** of 1,400 volunteers and 8,400 nights, also with a gap of 365 and with the lab closed. Each screen, a booking and a replacement took under two seconds.

## January 9, 2027, a second review, at d889c9b

This one looked where the first didn't, and found one small bug. The code is unchanged, so the two above are still open.

### Bugs

1. **A double click on one of two like ranges removes both.**
   - Input: today is March 1, 2027, and V-1 is in Light and waiting for a date. Add time away from Mar 1 to Mar 5, and add it again, as by mistake. Their suggestion is Mar 6. Double-click the × on the first of the two rows.
   - Right answer: one row goes, V-1 is still away and the suggestion stays Mar 6. A double click on Completed or Book acts once, and a comment in availability_panel.stet says that this one has to as well.
   - What it did: removed both, and suggested Mar 1, when V-1 is away. One Undo brought one back. Both went with 80, 150 and 300 ms between the clicks. At a phone's size, a double tap likewise removed both of two like closures on Lab.

### For the owner to decide

Each of these was seen. They may be deliberate, and README.md names some, but they could hurt.

- **A volunteer's place on one study's page opens another study's calendar.** V-1 is booked in Light for Mar 10. Enroll them in Noise, click V-1 among Noise's orders, and pick Mar 17. That moves Light's booking to Mar 17, and Noise still has none. The Light tab was the one showing, but nothing asks, and the toast, "V-1 is booked for Wed, Mar 17", names no study. "Join a study" leaves the earlier study's calendar showing too.
- **Restoring doesn't show what would be lost.** With three nights on record and a backup from before them, the form said "The backup has 2 studies and 1 volunteer. It will replace the 2 studies and 1 volunteer in this browser." It gives no count of nights, and no date. The nights went, the volunteer was offered tonight after sleeping last night, and after a reload there was no Undo.
- **A backup with a damaged field name is taken, without that field.** With `"nights"` changed to `"nigts"`, it restored with no warning and without that volunteer's night.
- **The page's advice can shut out a forgotten night.** V-1 is booked for tonight, and Feb 22 is being entered late. Answer "It has begun", and it says "Record tonight for V-1 in Light first". Once that's done, Feb 22 is refused, since it's before their last night.
- **A night that was entered for the wrong volunteer blocks their real one.** It's marked as spoiled, as README.md advises, but Completed on their booking for that date in another study is still refused.
- **"Balanced" and the night-by-night bars count planned orders, and not what was slept.** In a study of two conditions, one volunteer's first night was later spoiled and repeated, so both volunteers completed B and then A. The study's page said Balanced, with one A and one B on each night, and didn't mention the night that was out of order.
- **A passed booking that broke a rest gap is completed without a warning.** With a gap of 2 and a night on Feb 27 in another study, Tonight's row for Feb 28 showed no flag, and Completed took it.
- **A move changes a booked night's condition without saying so.** Tomorrow's went from Dark to Dim, and the toast said only "V-1 moved to order 2". Recording and spoiling both warn of that.
- **A removed volunteer's code is offered to the next person.** Remove V-002, and New volunteer fills in V-002, which the key from codes to people may still have.

### What else was tried, and held

All of it was in Chromium, on the site that `stet release` builds.

- **Lists and totals.** Two random walks through the example made about 450 changes, with no panic. At 31 stops, Lab's guests, Tonight's counts, each study's figures and the CSV's rows matched a model written for this review.
- **Time:** seven time zones and languages, with both sides of the date line and changes to summer time, and a Replace form that was open over midnight. A year that's typed as 27 is refused.
- **Saved work:** killing the browser 0.3 and 3 seconds after a change lost nothing. With storage full, a backup had the unsaved changes. The built site refused backups that break its rules, and took one with a byte order mark.
- **Keys and phones:** Enter twice or a double tap on Completed, Didn't come and Book, Ctrl+Z in a search field, and dates typed by key. No screen was too wide at 320 to 390 pixels, nor at 360 with a long title, a long code and eight conditions.
- **Odd input:** codes of 16 digits or a lone hyphen, a condition that's repeated or typed without Enter, titles that begin alike in the log's filter, and malformed addresses.
- **Ten years of use,** with 60 studies, 1,200 volunteers, 13,200 nights and 300 closures. Each screen and a booking took under two seconds.
