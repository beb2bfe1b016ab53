# Sleep Study Volunteer Roster

A register of a sleep center's volunteers, studies and lab nights. It keeps the order of each study's conditions balanced as people drop out, rebook or join other studies. It's a web page with no server, written in Stet, and its data never leaves the browser. Stet's pages are experimental, and this one has only been tried in Chromium.

    stet run --watch    # serves it at http://127.0.0.1:8080 (needs Node 22.15 or later)
    stet test           # runs the tests, some of them in Chromium
    stet prove          # proves the claims
    stet release        # writes the site to site/dist

A host has to serve the site at its top, and answer unknown paths with index.html.

## Using it

The first screen offers a made-up center to explore. For your own:

1. **Create a study** with 2 to 8 conditions, a rest gap and a number of places per order. Its orders are built for you.
2. **Enroll volunteers** by code. The study's page shows who fills each order, how even it is and which places are open.
3. **Set the beds** on Lab, which also shows who's in on each night. Mark when a volunteer can't come on their own page.
4. **Book the next night** on a volunteer's calendar. Green dates are allowed, and show their free beds. A hatched one would break a rest gap, and the others say Closed, Full or Can't come. Point at one, or press it, for the reason.
5. **Each morning,** open Tonight and mark last night as completed or spoiled.

On a volunteer's page, each study's menu marks an earlier night as spoiled or corrects its date, and drops them out or replaces them with a reserve. Nights has the whole log, to download as CSV. Ctrl+K finds a volunteer or a study, and Ctrl+Z undoes a change. The register is saved in this browser alone, so download a backup now and then.

## The rules

The brief left these open, and the owner has settled or accepted them.

- **A rest gap counts nights at home,** so a gap of 2 after a Monday allows Thursday. It applies before and after each of a study's nights. Between nights of two studies, the longer gap applies.
- **A spoiled night was still slept.** It needs its rest, and it fixes the order if it's the first.
- **A dropout's nights still need their rest.** A dropout who has slept a night can only rejoin their old order, if it has room. One who hasn't is a newcomer again.
- **Only the next night of each study is booked,** since the one after depends on how it goes.
- **A volunteer who's opened from a study, or from one of its nights, shows that study's calendar,** if they still have a night to sleep there. So does joining or rejoining a study on their own page. The message after a booking names the study.
- **The lab has 0 to 50 beds on each weekday, or no limit,** which is the default. A night with 0 is closed, and a night goes by its evening's date. A date range replaces the weekday's number, and where ranges overlap, the fewest beds apply. The weekdays' numbers have no history, so a past night that no range covers is shown against its weekday's present number of beds.
- **Each volunteer who's booked for a date, or has a night on record for it, takes one bed,** whatever the study or outcome. A booking never counts against itself.
- **A volunteer can't come on the weekdays that are marked for them, or while they're away.** That covers all their studies, and goes when they're removed.
- **A range includes both ends, may be past, and covers 1 to 366 nights.** That goes for the lab's and for a volunteer's.
- **A date is allowed only if it has a free bed and the volunteer can come,** as well as keeping every rest gap. The suggestion is the soonest such date, up to and including the 730th day after today. If there's none, the page says so, even in an older register whose gaps reach that far. A later date can still be picked on the calendar.
- **A booking for today or later is flagged exactly when its date wouldn't now be allowed,** with the reason and the soonest date that would. On an overfull night, all of them are, until enough have gone. A flag never cancels or moves a booking. A change to beds or availability that would flag any says how many first, and can be called off. That count leaves out bookings that are flagged already. Undo, Redo and restoring don't ask.
- **A date that can't be had gives each of these reasons that applies:** a rest gap, closed, can't come, full. A flag gives the first. Where the lab's ranges overlap, the reasons shown are those of the ones with the fewest beds.
- **A night that broke a gap can be recorded,** so that later dates count from it. The form warns of that, even if the gap is to the same study's later booking, so long as that booking will stand. It also warns of any other booking that the night would cancel or give another condition.
- **Completed warns of a broken rest gap too,** wherever it's offered, whenever that form would and with the same reason. You can then record the night, or go back with nothing changed. Otherwise it takes one click. The form asks in the same way about a gap that it hadn't shown, as after another tab's change.
- **A night can be recorded on, or corrected to, a date that's closed, full or one that the volunteer can't come.** The form warns first, unless it's settling a booking on its own date. Tonight's booking keeps its Completed button when it's flagged for one of those reasons.
- **A forgotten night must be entered before any later one in that study.** It can't be added once a later one is on record.
- **A booking that has passed has to be settled** before that volunteer is rebooked in the study, moved or dropped from it, before an earlier night can finish it, and before they or the study can be removed. It may have been slept, and their other studies need to know.
- **Tonight's booking may have begun.** A change that would discard it, or give it another condition, asks first. If it has begun, nothing changes, and it has to be recorded first. Canceling it or recording it asks nothing, and a move is refused. Removing a study or a volunteer asks about each such booking, and Escape changes nothing. Undo, Redo, restoring and erasing don't ask.
- **Any completed night can be marked as spoiled later,** even after the volunteer has finished or dropped out. Their other nights, their order and their place stay as they are. The form says if a booking would get another condition.
- **The next night is the earliest condition in the order that has no completed night.** A volunteer has finished when every condition has one.
- **A completed night is out of order** if it was slept after one that still counts as completed, and whose condition comes later in the order. The volunteer's page and the log say so, and the CSV's last column is `out_of_order`.
- **A night's date can be corrected,** to today or earlier. It has to be a new date, and stay strictly between its neighbors in that study, a booking included, and off any date slept in another. The form warns if it breaks a rest gap to any other night or booking. The night keeps its condition, outcome and note, and the note gains the old date.
- **A night is never removed.** One that was entered for the wrong volunteer is marked as spoiled, with the reason.
- **A double click or tap changes the register once,** apart from on Undo and Redo. Two clicks on one button are a double click if they're within half a second, or within a second if the browser counts them as one. Each press of a key counts.
- **Undo and Redo reach only what was done on today's date,** by the clock.
- **A study can't be given a title that another has,** ignoring case and outer spaces. An older register that has such a pair still opens, and either can be edited under its title. Changing that title's case counts as a change, so it's refused for one of a pair.
- **A form doesn't overwrite another tab's edit.** If the study, the note, the weekdays' beds or a volunteer's weekdays have changed since the form was opened, Save is refused.
- **Commas, semicolons and quotes are part of a condition's name.** Enter ends a name, and so does going to another field. Each pasted line, or cell of a row, is one condition, and text that's left in the field counts.
- **A study's conditions are fixed once someone joins.** A study or a volunteer with a night on record can't be removed.
- **Enroll and Replace take the code that was typed or chosen.** Enter never completes one, and a listed code is chosen by a click or the arrow keys. A new code that's part of a longer listed one is added only by the form's button, and the form says so. The list never covers the buttons.
- **Find puts first a code or title that's just what was typed,** ignoring case.
- **A volunteer who's in a study and hasn't finished it can be replaced by a reserve,** who's added if their code is new. The leaver becomes a dropout, and keeps their nights. The reserve takes over their place and order, and their booking if it's for today or later, or else waits for a date. As with dropping out, a booking that has passed has to be settled first, and one for tonight is asked about.
- **A replacement does what its form said, or changes nothing.** It changes nothing for anyone else, and one Undo takes all of it back.
- **A replacement is refused if the leaver's order wouldn't be one of the least filled, even without them.** A newcomer always gets one that is. Drop out and enroll separately, which evens the study. This never arises in a study that's full, or whose orders differ by at most one volunteer.
- **It's refused if the reserve once dropped out of this study, after sleeping a night in another order.** Their order is fixed. If it's the leaver's order, they're taken back and go on from their own nights, unless they have none left to sleep.
- **It's refused if the leaver's date isn't allowed for the reserve.** It may break one of their rest gaps, they may be unable to come, or the lab may be closed, or full even without the leaver. Choose another reserve, or first move or cancel that booking.

## What's proved

These hold for every input to the rules in site/src/rules. That the page hands your change to those rules, saves it and shows the result is only tested.

### Orders

- **An order is fixed once the first night is recorded.** No change alters that volunteer's order or its conditions, or loses one of their nights or gives it another condition.
- **Before then, an order changes only by a move, or by leaving and joining again.** A move is taken exactly when it's to a least filled order that's emptier than their own, and they have no booking for today or earlier. They end in the order that was asked for. A suggested move is one that will be taken, from an order that has at least two more volunteers.
- **A newcomer gets one of the least filled orders,** and is only turned away if every place is taken. No order has more volunteers than places, and a dropout frees one. A dropout who has slept a night gets their old order back exactly when it has room.
- **Each order has every condition once,** and each condition falls equally often on each night of a study's orders.

### Dates and beds

- **A date can be booked exactly when all of these hold:**
  - The volunteer is in the study, with a night left and no passed booking to settle there.
  - It's today or later, and after their last night in that study.
  - It keeps the rest gaps to every night that they've slept in any study, or booked in another.
  - The other volunteers leave a bed free.
  - It isn't a weekday that they can't come, or a night when they're away.
- **The suggestion is the soonest such date.** There's none exactly when none lies within 730 days.
- **Making a booking never overfills a night.** A night's beds are the fewest of any range that covers it, or else its weekday's. Each volunteer who's booked or on record for it takes one.
- **A booking for today or later is flagged exactly when its date couldn't now be booked.** A longer gap, fewer beds, time away or a recorded night can each bring that about.
- **A change to beds or availability takes effect as it was given,** and never alters a booking, a night or an order. Nothing else changes them, except that removing a volunteer removes their availability. A range is taken exactly when it covers 1 to 366 nights.
- **A booking that has passed stays until it's canceled,** or a night on its date or later is recorded in that study. Until then, the volunteer can't be rebooked, moved, dropped or replaced there, or finish on an earlier date, or have a night there marked as spoiled. Nor can they or the study be removed.

### Nights

- **A night can be recorded exactly when all of these hold,** whatever the rest gaps and beds:
  - The volunteer is in the study, with a night left.
  - Its date has come, is after their last night there, and wasn't slept in another study.
  - It doesn't finish the study on a date before a booking that has passed.
- **A night that breaks a rest gap isn't recorded unless the page passes on that it has given the warning.** That's a gap to any night that the volunteer has slept, or to any booking of theirs that will stand. There's a warning exactly when a night that could be recorded breaks one, though if it breaks several, the warning may not name them all. The compiler checks that only the example records nights in any other way. That the page has shown the warning that it passes on is only tested.
- **Nobody is on record as asleep in two studies on one date,** or as booked for two.
- **A spoiled night never counts as complete.** It doesn't advance or finish a study, and no change turns it into a completed one.
- **The next night has the earliest condition with no completed night,** and a volunteer has finished exactly when every condition has one. Nobody completes a study's condition twice.
- **Any completed night can be marked as spoiled,** unless the volunteer has a passed booking to settle in that study. That night alone changes.
- **A completed night is out of order exactly when** it was slept after another completed night whose condition comes later in the order.
- **A night's date can be corrected exactly when** the new one has come, isn't one that the volunteer has slept in any study, and is strictly between the night's neighbors in that study, a booking included. That night alone changes, and keeps its condition and outcome. Nothing else changes a night's date. The check behind the form's warning finds a broken rest gap exactly when there is one.
- **A night's note is never lost.** A reason for spoiling it, or a remark on its corrected date, goes after what was there.

### Replacing a volunteer

The form passes on an order, a date if there is one, and whether the reserve is new. That these are the ones that it showed is only tested.

- **A replacement gives the reserve that order and date, or changes nothing at all.** The leaver becomes a dropout with no booking, and keeps their nights. The reserve has no nights but their own. Each order is as full as before, and nothing changes for anyone else or in another study.
- **A replacement is made exactly when all of these hold:**
  - What the form passed on still matches the register.
  - The leaver is in the study, with a night left and no passed booking to settle there.
  - The reserve isn't in the study.
  - The order is among the least filled without the leaver. For a reserve who has slept in this study before, it has to be their old order instead, and they need a night left.
  - The date, if there is one, could be booked for the reserve once the leaver's booking is gone.

### Studies, and every change

- **An edit to a study takes effect as it was given,** its rest gap included. It's refused exactly when the study is gone, or it would change the conditions after someone has joined, leave too few places, take another study's title or overwrite a newer edit.
- **A newer edit isn't overwritten** in a volunteer's note or weekdays, or in the weekdays' beds, either.
- **No two studies come to share a title,** ignoring case and outer spaces. A new study is refused exactly when another has its title.
- **A change leaves the rest alone,** and one that's refused alters nothing. Removing a volunteer or a study removes their places and bookings too, and is refused if they have a night on record.
- **Erasing the register follows a yes in a dialog.**

### Where the proofs stop

- **Undo, Redo, restoring a backup, loading the example and erasing are outside the rules about change,** since each puts a whole other register in place. So undoing a first night on the day that it was entered frees the order again. The compiler checks that everything else saves through one function, `register.change`.
- **"Exactly when" leaves out the three questions that the page may ask first:** whether tonight has begun, whether to flag bookings, and whether to record a night that breaks a rest gap. Your answer can stop a change that the rules would take. The next section has the checks behind the first two.
- **"Today" is whatever date the page passes in.** It reads the clock for each change, Undo and Redo, and the screen follows within half a minute.
- **Lists, totals and reasons aren't proved.** One volunteer's nights, next condition and flag in one study are. Gathering them for Tonight, the log or the CSV is only tested, and so is the reason that's given for a refusal or a flag.
- A claim says nothing of a call that panics or never ends.
- For programmers: the rules about change cover every public method of `Roster`, including any that's added later. They don't cover code that writes its fields from a plain function in roster.stet, or assigns a whole roster. Today only a replacement and the two checks below assign one, each after changing a copy through those methods.

## What's checked as it runs

Every change is tried on a copy first. It's refused if a booking for today would be gone or have another condition, unless that night is now on record or the page has said that it hasn't begun. That check is proved to object to just those changes, and nothing that it objects to is kept.

A change to beds or availability is tried on a copy too, and is refused if it would flag a booking that the page hasn't asked about. It's proved that the check finds just the newly flagged bookings, and that no such change is kept.

For both checks, it's only tested that the page's changes go through them, and that a change which passes is kept.

A register that's read from a backup or from storage is refused whole if it has any of these:

- an overfilled order, or an enrollment whose volunteer, study or order doesn't exist
- nights that are out of date order, or one under a condition that the volunteer couldn't have reached or had already completed, whether or not it was spoiled
- a volunteer who's asleep in two studies on one date, or booked for two
- a booking for a dropout, for someone who has finished, or that isn't after their last night in its study
- beds outside 0 to 50, a range that doesn't cover 1 to 366 nights, or availability for a volunteer who doesn't exist

If the one in storage is refused, the page starts empty. Backups then offers its text to download, even after another register has been saved or erased.

A register isn't checked for rest gaps, overfull nights, uneven orders, nights after today or shared titles, since a real register can have those: a gap may have been lengthened, beds may have been taken away, people drop out, a clock can be wrong, and it may be older than the rule on titles. One from before the lab had beds opens with no limits.

## What's only tested

- **That each condition follows each other one equally often,** which makes the orders a Williams design. The tests try every size from 2 to 8.
- **All that the page shows and does.** That includes passing today's date and what was typed to the rules, drawing the allowed dates and the beds, telling closed, full and can't come apart, the forms' warnings, which study's calendar opens, which code is taken, Find, double clicks, conditions' names, saying how many bookings a change flags, asking whether tonight has begun and acting on the answer, the old date in a corrected night's note, the counts and charts, whether a move is suggested and for whom, the random tie-break, the CSV, backups, Undo and its stop at midnight, and two tabs at once. Page tests compare them with answers worked out by hand.
- **That reading takes just the nights that could have come about.** The tests try every list of up to four, and a register that an earlier version saved.
- The roster is also compared with a plain model over random histories, which have every kind of change, in studies of up to four nights and three places per order, with up to two beds or no limit.

A browser has no lock on its storage, so if two tabs save within a few milliseconds, one change can be lost.

## The code

In site/src, rules/ has the rules, with no vars or views: start at roster.stet and rest.stet. beds.stet says whether a night has a bed and the volunteer can come. changes.stet has the terms that the roster's claims use, tonight.stet the check on tonight's bookings, and flags.stet the one on bookings that a change would flag. recording.stet holds back a night until its broken gaps have been warned of, and replacement.stet joins a dropout, an enrollment and a booking into one change. register.stet has the state, commands.stet the changes that the page makes, double_click.stet the guard against a second click, screens/ a file for each address, and parts/ the views that they use.

The page uses Stet's look, data_table, undo, uploads, icons, dialog, toasts, tabs, menus, tooltips, shortcuts and combobox. It leaves out sortable, since dragging a volunteer between orders is just what the rules forbid. The two calendars, the board of orders and the lists of ranges are drawn by hand, and not by data_table, since none has columns to sort or filter, and there's no part for a calendar. The field for a code uses combobox's keys but draws its own list, since the widget's floats over the form's buttons. The field for conditions leaves out MultiSelect, which ends a name at each comma or semicolon.
