# Sleep Study Volunteer Roster

This page is a sleep center's register of volunteers, studies and lab nights. Each volunteer in a study sleeps one night under each of its conditions, such as dim light or background noise, and their order can bias the results. The page keeps the orders balanced as people drop out, rebook or join other studies, and offers only dates that leave them enough rest.

It has no server, and its data never leaves the browser, so download a backup now and then. It's written in Stet, whose pages are experimental, and it has only been tried in Chromium.

## Starting it

You need Stet, and Node 22.15 or later. Run this in the project's folder, and open http://127.0.0.1:8080.

    stet run --watch

To publish it, run `stet release`, which writes the site to site/dist. A host has to serve that at its top, and answer unknown paths with index.html.

## A first volunteer

This example starts from an empty register on Monday, March 1. On another day, its dates move along with today's.

1. Press **Create your first study**, and type `Light` as the title. Under Conditions, type `Dark` and `Dim`, with Enter after each. Set the rest gap to `2`, and press **Create study**. The page builds two orders: Dark then Dim, and Dim then Dark.
2. Press **Enroll a volunteer**, type `V-1` and press **Add and enroll**. Both orders are empty, so V-1's is drawn at random.
3. Click **V-1** in their order to open their calendar, where the allowed dates are green. Press **Book Mon, Mar 1**.
4. Press **Completed**. In real use you'd do that the next morning, on Tonight. V-1's order is now fixed.
5. The page offers **Book Thu, Mar 4** for the second night, since Tuesday and Wednesday are V-1's two nights of rest.

From there, Lab sets the beds and shows who's in them, and Nights has the whole log, to download as CSV. A volunteer's page says when they can't come, and has a menu for each of their studies. Use that to record, spoil or correct a night, or to drop them out or replace them. Ctrl+K finds a volunteer or a study, and Ctrl+Z undoes a change. An empty register also offers a made-up center to explore.

## The rules

Each rule is listed as either proved or only tested, and [What's proved](#whats-proved-and-whats-only-tested) says how far that goes. The owner has settled or accepted whatever the brief left open.

### The brief's four rules

All four are proved.

1. **A volunteer's order is fixed once their first night is done,** even if it was spoiled. No change alters that order or its conditions.
2. **A newcomer always gets one of the least filled orders,** and is turned away only if every place is taken.
3. **No suggested night breaks a rest gap from any study.** Nor does any other date that can be booked.
4. **A spoiled night never counts as complete.** It doesn't advance or finish a study, and no change turns it into a completed one.

### Studies and orders

These are proved:

- A study has 2 to 8 conditions. Each of its orders has every condition once, and each condition falls equally often on each night.
- No order has more volunteers than places, and a dropout frees one. A dropout who has slept a night can rejoin only their old order, exactly when it has room. One who hasn't is a newcomer again.
- Before the first night, an order changes only by a move, or by leaving and joining again. A volunteer can move to just those least filled orders that are emptier than their own, unless they have a booking for today or earlier. A suggested move is one that will be taken, from an order that has at least two more volunteers.
- A new study is refused exactly when another has its title, ignoring case and outer spaces. If an older register has such a pair, either can be edited under its title, but can't change that title's case.
- An edit to a study takes effect as it was given. It's refused exactly when the study is gone, or it would change the conditions after someone has joined, leave too few places, take another study's title or overwrite a newer edit.
- Removing a study or a volunteer removes their places and bookings too. It's refused if they have a night on record.

These are only tested:

- Each condition follows each other one equally often, which makes the orders a Williams design. A tie between orders is drawn at random.
- Commas, semicolons and quotes are part of a condition's name. Enter ends a name, and so does going to another field. Each pasted line, or cell of a row, is one condition, and text that's left in the field counts.

### Rest gaps, beds and time away

These are proved:

- A rest gap counts nights at home, before and after each of a study's nights. Between nights of two studies, the longer gap applies. Spoiled nights and a dropout's nights need their rest too.
- The lab has 0 to 50 beds on each weekday, or no limit. A night with 0 is closed. A range of dates replaces the weekday's number, and where ranges overlap, the fewest beds apply.
- Each volunteer who's booked for a date, or has a night on record for it, takes one bed, whatever the study or outcome. A booking never counts against itself.
- A volunteer can't come on the weekdays that are marked for them, or while they're away. That covers all their studies.
- A range, for the lab or a volunteer, includes both ends and may be past. It's taken exactly when it covers 1 to 366 nights.
- A change to beds or availability takes effect as it was given, and never alters a booking, a night or an order. Nothing else changes them, except that removing a volunteer removes their availability.

These are only tested:

- The beds have no limit at first, and a night goes by its evening's date. The weekdays' numbers have no history, so a past night that no range covers is shown against its weekday's present number.

### Bookings

These are proved:

- Only the next night of each study is booked. That's the earliest condition in the order that has no completed night, and a volunteer has finished exactly when every condition has one. Nobody completes a study's condition twice.
- A date can be booked exactly when the volunteer is in the study, with a night left and no passed booking there, and the date suits. It has to be today or later, come after their last night in that study, have a free bed and be one that they can come. It also has to keep the rest gaps to every night that they've slept in any study, or booked in another.
- The suggestion is the soonest such date, up to and including the 730th day after today. There's none exactly when no date in that time is allowed.
- A booking for today or later is flagged exactly when its date couldn't now be booked. So on an overfull night all of them are, until enough have gone.
- A booking that has passed may have been slept, so it stays until it's canceled, or a night on its date or later is recorded in that study. Until then, the volunteer can't be rebooked, moved, dropped or replaced there, finish on an earlier date or have a night there marked as spoiled. Nor can they or the study be removed.

These are only tested:

- If there's no suggestion, the page says so, even in an older register whose gaps reach that far. A later date can still be picked on the calendar.
- An allowed date shows its free beds, and one in a rest gap is hatched. Point at a date that can't be had, or press it, for each of these reasons that applies: a rest gap, closed, can't come, full. Where the lab's ranges overlap, the reasons shown are those of the ones with the fewest beds.
- A flag gives the first of those reasons, and the soonest date that would fit. It never cancels or moves a booking. Tonight's booking keeps its Completed button when it's flagged, unless that's for a rest gap.
- A volunteer who's opened from a study, or from one of its nights, shows that study's calendar, if they still have a night to sleep there. So does joining or rejoining a study on their own page. The message after a booking names the study.

### Nights

These are proved:

- A night can be recorded exactly when the volunteer is in the study with a night left, and its date has come, is after their last night there and wasn't slept in another study. It also can't finish the study ahead of a passed booking. So rest gaps, beds and time away don't stop it, but a forgotten night has to be entered before any later one in that study.
- Nobody is on record as asleep in two studies on one date, or as booked for two.
- Any completed night can be marked as spoiled later, even after the volunteer has finished or dropped out. That night alone changes.
- A night's date can be corrected exactly when the new one has come, isn't one that the volunteer has slept in any study, and is strictly between the night's neighbors in that study, a booking included. That night alone changes, and keeps its outcome. Nothing else changes a night's date.
- A night is never removed or given another condition, so mark one that was entered for the wrong volunteer as spoiled, with the reason. Its note is never lost either: a reason or a remark goes after what was there.
- A completed night is out of order exactly when it was slept after another completed night whose condition comes later in the order.

These are only tested:

- The forms for recording and correcting warn of a date that breaks a rest gap, which for a correction is a gap to any other night or booking. They also warn if it's closed, full or one that the volunteer can't come, unless they're settling a booking on its own date.
- The forms for recording and spoiling say if another booking would be canceled, or get another condition.
- A corrected night's note gains the old date.
- The volunteer's page and the log say which nights are out of order, and the CSV's last column is `out_of_order`.

### Replacing a volunteer

These are proved:

- A volunteer who's in a study and hasn't finished it can be replaced by a reserve who isn't in it, and who's added if their code is new. The leaver becomes a dropout, and keeps their nights. The reserve takes over their place and order, and their booking if they have one, or else waits for a date. The reserve has no nights but their own.
- A replacement does all of that or nothing. Each order stays as full as it was, and nothing changes for anyone else or in another study.
- Apart from a passed booking, just these four things stop one:
  - The register no longer matches what the form passed on.
  - The reserve is a newcomer, and the leaver's order wouldn't be one of the least filled even without them. Drop out and enroll separately, which evens the study. This never arises in a study that's full, or whose orders differ by at most one volunteer.
  - The reserve has slept in this study before, and either had another order or has no night left. Otherwise they're taken back, and go on from their own nights.
  - The leaver's date couldn't be booked for the reserve, even without the leaver. Choose another reserve, or first move or cancel that booking.

It's only tested that the form passes on just what it showed, and that one Undo takes a whole replacement back.

### Questions before a change

The page tries each change on a copy first, and may ask one of three questions. It's proved that each check finds just the cases below, and keeps none of them without an answer. That the page uses the checks, asks the question and acts on the answer is only tested. Undo, Redo, restoring and erasing never ask these.

- **Has tonight begun?** This is asked for each booking for today that a change would discard or give another condition. If the night has begun, or you press Escape, nothing changes, and it has to be recorded first. Canceling it or recording it asks nothing.
- **Should these bookings be flagged?** A change to beds or availability that would flag any says how many, and can be called off. The count leaves out those that are flagged already.
- **Should a night that breaks a rest gap be recorded?** That's a gap to any night that the volunteer has slept, or to any booking of theirs that will stand, even in the same study. If it breaks several, the warning may not name them all. Completed asks in the form's words, and otherwise takes one click. The form asks only about a gap that it hadn't shown, as after another tab's change. You can go back with nothing changed, or record the night so that later dates count from it.

### Working the page

These are proved:

- A change leaves the rest of the register alone, and one that's refused alters nothing.
- A form doesn't overwrite another tab's edit. Save is refused if the study, the note, the weekdays' beds or a volunteer's weekdays have changed since the form was opened.
- Erasing the register follows a yes in a dialog.

These are only tested:

- Undo and Redo reach only what was done on today's date, by the clock.
- A double click or tap changes the register once, apart from on Undo and Redo. Two clicks on one button are a double click if they're within half a second, or within a second if the browser counts them as one. Each press of a key counts.
- Enroll and Replace take the code that was typed or chosen. Enter never completes one, and a listed code is chosen by a click or the arrow keys. A new code that's part of a longer listed one is added only by the form's button, and the form says so. The list never covers the buttons.
- Find puts first a code or title that's just what was typed, ignoring case.

### Backups and storage

These are checked each time that a register is read, and the checks are only tested. A register is refused whole if it has any of these:

- an overfilled order, or an enrollment whose volunteer, study or order doesn't exist
- nights that are out of date order, or one under a condition that the volunteer couldn't have reached or had already completed, whether or not it was spoiled
- a volunteer who's asleep in two studies on one date, or booked for two
- a booking for a dropout, for someone who has finished, or that isn't after their last night in its study
- beds outside 0 to 50, a range that doesn't cover 1 to 366 nights, or availability for a volunteer who doesn't exist

If the one in storage is refused, the page starts empty. Backups then offers its text to download, even after another register has been saved or erased.

A register isn't refused for broken rest gaps, overfull nights, uneven orders, nights after today or shared titles, since a real one can have those. One from before the lab had beds opens with no limits.

## Limits

These are known, and stay as they are.

- Restoring counts only studies and volunteers, so an old backup can look like the present register. A field whose name is damaged can be dropped without a word.
- "Balanced" and the bars count planned orders, and not what was slept.
- A dropout's forgotten night can be entered only after they rejoin. A forgotten night has to be entered before tonight's, whatever the page advises.
- Completed can be pressed before tonight is slept. A night that's entered for the wrong volunteer blocks their real one on that date.
- Nothing says beforehand that a longer gap flags bookings, or that a move changes a booked night's condition. Nor does Replace say that a returning reserve goes on from their own nights.
- Someone who has finished can be dropped out, and the study then counts none of their nights.
- A removed volunteer's code can be offered again.
- Undo goes back 50 changes at most, and not past a reload.
- Quick clicks on two different buttons both act.
- Completed warns and then refuses if the date is on record in another study.
- For half a minute after midnight, correcting a night to the new date may give no warning.
- If two tabs save within a few milliseconds, one change can be lost.

## What's proved, and what's only tested

A rule that's listed as proved holds for every input to the code in site/src/rules. The proofs stop at these places:

- **The page itself is only tested.** That covers handing your change and today's date to the rules, saving the result, and all that's shown: lists, totals, charts, reasons, the CSV, and whether a move is suggested and for whom. The check behind a correction's warning is proved to find a broken gap exactly when there is one, but showing it isn't.
- **Undo, Redo, restoring, loading the example and erasing are outside the rules about change,** since each puts a whole other register in place. So undoing a first night on the day that it was entered frees the order again. The compiler checks that everything else saves through one function, and that only the example records a night without the check on rest gaps.
- **"Exactly when" leaves out the three questions,** since your answer can stop a change that the rules would take.
- **"Today" is whatever date the page passes in.** It reads the clock for each change, Undo and Redo, and the screen follows within half a minute.
- **A proof says nothing of a call that panics or never ends.**

The page tests compare what's shown with answers that were worked out by hand, and one follows the example above. The orders are tried at every size, and reading is tried on every list of up to four nights and on a register that an earlier version saved. The roster is also compared with a plain model over random histories of every kind of change, in studies of up to four nights and three places per order, with up to two beds or no limit.

## For programmers

    stet test     # runs the tests, some of them in Chromium
    stet prove    # proves the claims

The code is in site/src, and a file's tests are beside it.

| Place | What it has |
|-|-|
| rules/ | It has the rules and their claims, with no vars or views. Start at roster.stet and rest.stet. The claims' own terms are in changes.stet, which is kept apart from the code that it checks, as is model.tests. |
| register.stet | It holds the saved register, its history and today's date. |
| commands.stet | It has every change that a button or a form makes, so a new change goes here. |
| asking.stet | It asks the three questions, whose checks are tonight.stet, flags.stet and recording.stet in rules/. |
| screens/ and parts/ | They have a file for each address, and the views that those use. Every form is drawn in parts/form.stet. |
| browsing.tests and rules/helpers.tests | They have the steps and the rosters that tests share. |

The rules about change cover every public method of `Roster`, including any that's added later. They don't cover code that writes its fields from a plain function in roster.stet, or assigns a whole roster. Today only a replacement and the checks on tonight and on flags assign one, each after changing a copy through those methods.

The page uses Stet's look, data_table, undo, uploads, icons, dialog, toasts, tabs, menus, tooltips, shortcuts and combobox. It leaves out sortable, since dragging a volunteer between orders is just what the rules forbid. The two calendars, the board of orders and the lists of ranges are drawn by hand, since none has columns for data_table to sort or filter, and there's no part for a calendar. The field for a code uses combobox's keys but draws its own list, since the widget's floats over the form's buttons. The field for conditions leaves out MultiSelect, which ends a name at each comma or semicolon.
