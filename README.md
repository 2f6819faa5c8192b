# Battery Test Plan Writer

This page is an editor for a battery site's test procedure. You enter the site's figures and arrange the steps, and a formal plan rewrites itself alongside. The plan has each step's start, finish and expected charge, a chart, and a closing notice that tells the grid operator when the site will draw or deliver power. If the test slips, or a step ends differently than planned, the rest is reworked for you.

It runs in the browser, with no server. To start it, you need Stet and Node 22.15 or later. Run this, and open the address that it prints:

    stet run --watch

To publish it, run `stet release`, which writes the site to site/dist.

## An example

The page opens on a sample test, or on the plan that you last had. In that case, choose **New** and **Sample test**. The sample's site holds 100 MWh, has a limit of 50 MW, and loses 8% while charging. Its test starts at 19:00, with the battery at 40%.

1. **Set the start.** Make **Date** 15 January 2027, and type Europe/London as the **Time zone**. Step 3.1 charges to full from 19:00 to 20:19.
2. **Write the plan.** Change step 3.3's level from 10 to 20, and click **+ Rest** to end with a rest of 30 minutes. Step 3.3 now discharges from 21:19 to 22:55, and the test finishes at 01:14 on 16 January.
3. **Slip it.** Click **+1 h**. Step 3.1 runs from 20:00 to 21:19, and the test finishes at 02:14.
4. **Record a step.** Click **Mark done** on step 3.1, which fills in 21:19 and 100%. Say that it really ended at 21:45 with 98%, and type those in. The test now finishes at 02:38.
5. **Copy the notice.** The bar above the preview says "Fit to issue." It may also warn that a time is at odds with today's date, which doesn't stop you. Click **Copy notice**, and paste this into an email:

```text
Revised notice to the grid operator: Capacity acceptance test

To: Eastern Grid Control
Site: Harrow Fen Storage
Connection point: Harrow Fen 132 kV
Reference: HF-COM-014

The last step done is step 3.1, which finished at 21:45 GMT on Fri 15 Jan 2027. From then on, this notice replaces any earlier notice of this test. During the rest of this test, Harrow Fen Storage will draw power from the grid or deliver power to it in these periods, and at no other time.

Step 3.3: Deliver 50 MW from 22:45 GMT on Fri 15 Jan 2027 until 00:19 GMT on Sat 16 Jan 2027 (78 MWh).

Step 3.5: Draw 25 MW from 00:49 GMT on Sat 16 Jan 2027 until 02:08 GMT on Sat 16 Jan 2027 (32.609 MWh).

In the rest of this test, the site will draw 32.609 MWh at up to 25 MW, and deliver 78 MWh at up to 50 MW.

Times are by the site's 24-hour clock (Europe/London, UTC+00:00). Power may stop during a period's last minute, once its energy has been reached.

During the test, contact Maya Okafor on 01632 960 214.
```

## The rules

### What must always hold

- Every step, done or not, begins at the time and charge where the previous one ended.
- The notice agrees with the steps that aren't done.
- The document and the notice never depend on today's date.
- Done steps come first. A record changes only when you edit it, reopen, undo or redo, or replace the plan.
- With no standby load, a rest leaves the charge as it was, and no time or figure is affected. The load never changes a record, or the charge that a done step ends at.
- Undo and Redo take back or restore whole edits, one at a time and in order, and change nothing else.
- What you type is kept as it is, even if it's wrong. The window's size never changes it, even if it's half a date.

### Figures

Decimals take a point. A comma is refused, since "1,250" could be two numbers. "1e3" is read as 1000 in a figure that can have decimals, but is refused as minutes. A field with only spaces, even zero-width ones, is blank.

### Steps and charge

A step charges or discharges to a level or for a time, rests, or waits until a time of day. Leave its power blank to use the site's limit. To move it, drag its handle, or use Space and the arrows.

Power is constant, with no taper, and is measured at the grid connection. The charging losses are a share of what's drawn while charging, and nothing is lost in a discharge. A step's duration is rounded up to a whole minute, so power may stop during its last one, as the notice says. Charge is carried exactly, and shown to 0.1% and 1 kWh.

**Standby load** is for a site that runs its cooling and controls from the battery while it's idle. Blank means none, and it's blank in the sample and in a new plan. During a rest or a wait that isn't done, the charge falls by that load for each real minute. It's ignored while charging or discharging. It comes straight from the battery, so the charging losses and the power limit don't apply to it, and it has no row in the notice and no power bar in the chart. With a load above 0, clause 2.2 gives the figure, in place of saying that nothing is lost at rest.

### Times and clocks

Steps last real minutes, and times are shown in the site's zone. The document and the notice both warn if the clocks change during the test. A new plan starts about a week from today, in your browser's zone.

**Time zone** searches as you type. Enter takes a zone's whole name, or a city that only one zone's name has. Anything else has to be picked from the list, including a city with two zone names, such as Istanbul. Zones such as Etc/GMT+1, which is an hour *behind* GMT, are only found by their whole names.

For a start or a recorded finish that the clocks repeat, the editor offers both times, such as 01:30 BST and 01:30 GMT. The first is meant unless you, a slip or Mark done chose the second. Typing keeps that choice, which has no effect on a time that isn't repeated.

**Slip by** moves the start by real minutes, and every time follows. So a slip can reach either of two repeated times, and one that leaves the repeated hour puts the choice back to the first. It only goes by the clock's face if the start is one that the clocks skip, or the zone can't be read.

A **Wait until** ends the next time that the clock shows its time, so it absorbs a slip. If that's more than 12 real hours away, it's flagged unless you tick **Allow a long wait**. That catches a slip past its time. A slip never changes the tick.

### Flags, and being fit to issue

A step that isn't done is flagged where it stands if it:

- has a field that can't be read;
- aims for a level that's already reached or passed;
- exceeds the power limit;
- would overfill or overdrain the battery, even by the standby load;
- would take over a year;
- waits for a time that the clocks skip, or too long without its tick.

A rest may end exactly at empty. If the load would run it flat, its flag says how many minutes the charge would last. So with a load, no rest of a minute or more can be planned after a discharge to empty.

The steps after a flagged one get no times, since nobody knows where they would begin. They're still flagged for a typing mistake, or if no starting charge would make them possible, but not for a wait's length, or what the standby load would take in that time. No step is timed while the start or one of the site's figures can't be read.

A plan is unfit to issue if it has a flagged step or a field that can't be read, or if it has no steps, title, site name or grid operator. The bar lists what to fix, and **Show me** goes to the first of them.

### A test that's under way

**Mark done** is on the first step that isn't done, if that's timed. It gives the step a record of its finish date, finish time and charge. Those are filled in once with the expected figures, as shown, and are then your typing. It's also there if that step is a rest or a wait whose only fault is that the load would run it flat. It then fills in the finish that the step would have had, and 0%. No other flagged step has it.

A done step ends as recorded, and its record is read with the present zone and capacity. It may last no minutes, and end at any charge from 0 to 100%. It's only flagged if its record can't be read, or its finish is skipped by the clocks, before its start, or over 365 days after it. Below another flagged step, only the first two of those apply.

A done step can't be moved or removed, and only its record and its note can be changed. Its duplicate, or a step inserted below it, goes just after the last done step, and isn't done. **Reopen** clears its record and all the later ones, as one edit. While a step is done, the slip buttons are disabled, so add a rest instead. The site's figures and the start can still be typed.

The document marks each done step, gives its recorded charge, and says how far the test has got. A done step keeps the instruction that it was given. If its power was blank, that reads "at the power limit" with no figure, since the limit can be changed afterward. The chart marks that part Done, however short it is, and draws no power there.

### The notice, and printing

The notice has a row for each charge or discharge that isn't done. Its peaks are those of its rows, and its totals add up the rows as they're rounded.

Once a step is done, the notice is a revised one. It names the last done step and its finish, and replaces any earlier notice from then on. Its totals begin "In the rest of this test," and are left out if it has no rows. It says so if no more power will flow, and when the test finished if every step is done.

If any step isn't timed, the notice says that it's incomplete, has no totals, and never says that it replaces another. If it only lacks a title, a site name or an operator, it keeps its opening under its "Unfit to issue" stamp. So a revised one then still says that it replaces earlier ones.

**Print plan** puts the notice on a sheet of its own, and **Copy notice** gives it as text. Both wait until the plan is fit to issue. The browser's own Print works before then, with "Unfit to issue" stamped on the plan and on the notice. That's in the top margin of every sheet too, if the browser prints there, as Chromium does.

### Warnings about the present time

The bar has three warnings, which come as the clock passes:

- Until a step is done, it warns of a start in the past.
- After that, it warns of a recorded finish that's later than the present minute.
- If a step is done, and the next is timed to finish before the present minute, it names that one, as in "Step 3.2 should have finished by now."

They leave the plan fit to issue, and are never in the document, the print or the copied notice. A narrow window has them on its Edit tab as well.

### Keeping a plan

The browser keeps one plan as you type, with its records, even through a crash. If it can't, the page says so, and asks before you leave. Use **Save file** (Ctrl+S) and **Open** for other plans.

New and Open ask before they replace a plan that's been worked on. Ctrl+S saves that plan during the question too, and leaves the question open. Once you've agreed, only Undo or a saved file has the earlier plan.

A plan from an older version of the page opens with nothing done, no standby load and no tick, if that version didn't have them. A file with more records than steps is refused.

### Undo, and the window's size

Ctrl+Z and Ctrl+Shift+Z do just what **Undo** and **Redo** do, wherever the cursor is, and the Undo in the browser's menus is the page's too. All that's typed in one visit to a field is one edit. With nothing to undo or redo, or during the Replace question, they change nothing.

When the window changes size, as when a tablet is turned, the cursor stays where it was in its field. That field is shown, on the Edit tab if the window is narrow. Undo takes the same steps as if the size hadn't changed.

## Limits

| Figure | Range | Decimals |
|-|-|-|
| Capacity | 0.001 to 100,000 MWh | 3 |
| Power limit, or a step's power | 0.001 to 10,000 MW | 3 |
| Standby load | 0 to 10,000 MW | 3 |
| Charging losses | 0 to 99.9% | 1 |
| A level or a charge | 0 to 100% | 1 |
| A step's minutes | 1 to 525,600 | 0 |

- A test can start in the years 2000 to 2999. A slip out of those is flagged, and needs Undo to bring it back.
- A missed "Wait until" goes unflagged if its box is ticked, or if it's missed by 12 hours or more. That's 11 if the clocks go forward an hour in between, and 13 if they go back.
- A record isn't checked against what the site could do.
- A record holds tenths of a percent, so marking a rest done at 99.96% gets a top-up after it flagged.
- Notices have no revision number, and one doesn't say that it replaces another until a step is done.
- "GMT" and "EST" are zones with no summer time.
- The zones' rules are built in, so rebuild the page with newer ones if a country changes its own.
- Undo goes back up to 1,000 edits, but not past a reload or another tab's change.
- The first click on Undo can be lost while a date is half typed.
- A date that's half typed or doesn't exist is blank after a reload, since the browser's date field doesn't pass it on.
- An older version of the page drops what it doesn't know when it saves, such as the records or the standby load. That can happen after a rollback, or in a tab that was left open.
- On a phone, a step's fields can cut off figures such as 49.95.
- Stet's pages are experimental, and this one has only been tried in Chromium.

## What is proved, and what is only tested

    stet prove
    stet test --scripts   # This needs Python 3 and Chromium.

A step is *timed* if the page has given it a start and a finish.

### Proved

| Subject | What's proved | What's only tested |
|-|-|-|
| Steps (`schedule`, `reading`, `plan_claims`) | Timed steps join up and never overlap. The plan uses the typed figures, zone and start, and each timed step that isn't done uses its typed kind, amount and power. | |
| Charge (`battery`, `plan_claims`) | A timed step that isn't done follows the rules for power, losses, duration and the standby load, and keeps the charge between empty and full. From the same starting charge, the load affects only rests and waits. | |
| Long waits (`plan_claims`, `draft`) | No wait that's still to come is timed for over 12 hours without its tick, and no other step gets that flag. A new step is unticked, a duplicate has its original's tick, and no other edit changes one. | An older plan opens unticked. |
| Flags (`plan_claims`) | Once the site and the start can be read, steps are timed up to the first impossible one, which is flagged for a true reason. Later ones are flagged just as the rules say. | A time that's flagged as skipped by the clocks really is. |
| Being fit (`plan_claims`, `reading`) | A plan is fit just when the rules say, and a field outside the steps is listed to fix just when it's at fault. | The stamps show, and Print plan waits. |
| Mark done (`mark_done`) | It's offered just where the rules say, with that finish and charge. | Those figures are written into the record. |
| Done steps (`plan_claims`, `draft`) | A timed one ends as recorded, and one is only flagged for a real fault in its record. Only the next step can be marked done. Editing a record changes just that field, Reopen clears just its own and later ones, and no other edit disturbs a record or a done step, apart from its note. | |
| Typing (`draft`, `plan_file`) | A field holds exactly what was typed, and an edit leaves all other typing as it was, and the other steps in order. A duplicate has every field of its original. A slip changes only the start, and nothing if that can't be read or a step is done. Only a slip or your choice changes which repeated start is meant. A file that's been read keeps its typing. | |
| The notice's figures (`notice`, `notice_wording`) | Its rows are just the timed charges and discharges that aren't done, in order, with their numbers, times, directions, powers and energies to the nearest kWh. None begins before the last done step's finish. The totals and peaks are those of the rows. | It warns of a clock change, and gives the contact details. |
| A partial notice (`notice_wording`) | An incomplete one opens by saying only that, and has no totals. A revised one's totals follow the rules. | A revised one has its title, and names the right step and times. |
| Copying (`notice_wording`, `app`) | Only a fit plan's notice is copied, with its opening, each row's figures and its closing. | It has its heading, and is for the plan on the screen. |
| Warnings (`present_time`) | There's one whenever a row of the notice ends before the present minute. A step is named just when the rules say. | The other two come just when they should. |
| Replacing a plan (`app`) | New and Open only do so after a yes, or after finding it to be the untouched sample or blank plan. | It's rightly found to be untouched. |

No proof rules out the page stopping with an error, since some sums and indexes are only checked as it runs. The proofs about copying a notice and replacing a plan rest on Stet's experimental model of a page.

### Only tested

Besides that last column, these are only tested, for every rule:

- **The screen and the printout.** The proofs cover what's worked out, but not what's drawn, or that each control makes the right change. Page tests read back the steps, the document, the chart and the notice. test/printing.py prints PDFs on A4, and checks the stamps, that the notice begins a sheet, and that no step or row is split. It wouldn't notice text that something else covers.
- **Clock times.** The proofs count real minutes, and don't cover reading a date or a time, or turning it into minutes and back. That includes midnight, clock changes, and that a "Wait until" ends at its time. Slips, and that the opposite slip brings the times back, are tested across every zone's clock changes in 2027.
- **Figures as they're usually typed.** Whole minutes are proved to be read exactly, and so is a figure in range that has all its decimals, such as 0.500 MW. Reading 0.5 or 50 MW, refusing a bad figure, and writing a figure out are only tested.
- **Wording,** such as the procedure's sentences, clause 2.2 and each flag's explanation. With no standby load, the sample's document and notice are compared word for word with those from before the page had one.
- **Today's date.** Only the bar's warning and a new plan's date read the clock. Tests check that the document and the notice don't change as it passes, and that no warning is printed or copied.
- **Keeping the plan.** That covers a reload, a file, an older plan, a second tab, the window's size and the question before you leave. Undo and Redo are compared with a list of the plan's versions, through random sessions of real keys and clicks. test/crash.py kills the browser after some typing, and test/keys.py checks that the browser's own Save and Undo don't run.

Generated plans are also compared, from typed text to copied notice, with a battery that's run a minute at a time (whole_plan.tests). They cover sites from 1 kW to 10 GW, losses up to 50%, standby loads up to more than the power limit, done steps, and eight awkward nights in five zones.

## A guide to the code

The code is in site/src. A `Draft` is what was typed, with a `Record` for each done step, and is all that's stored. It's worked out into a `Plan`, which has a `Schedule` and a verdict on each step, and the notice is derived from that schedule.

| To change | Look in |
|-|-|
| What's stored, and the edits to it | `draft`, `plan_file`, `sample` |
| How typing is read | `entry`, `reading`, `typed_moment`, `site_clock`, `zone_search` |
| How steps are timed and flagged | `battery`, `schedule`, `timing`, `plan`, `plan_claims` |
| What follows from a plan | `notice`, `mark_done`, `present_time`, `chart_layout` |
| The sentences | `wording`, `notice_wording`, `advice`, `units` |
| The page's state and its keys | `workspace`, `attention`, `keyboard` |
| The editor | `site_form`, `step_list`, `step_card`, `record_form`, `field_input`, `repeated_time`, `ids` |
| The preview | `preview`, `time_warning`, `paper`, `clauses`, `chart`, `notice_section` |
| The page's frame | `app`, `toolbar`, `file_buttons`, `issuing` |

A module's tests are in the .tests file of the same name. Those that cross modules are named for their subject, such as `undoing`, `standby` and `older_plans`, and `readme` runs the example above. Shared helpers are in `fixtures`, `page_fixtures` and `clock_fixtures`. The spec functions and the tests' models repeat the code's rules on purpose, so don't merge them with it. A .css file there only styles the elements that its own module draws.

The page uses Stet's look, icons, panes, sortable list, data table, combobox, dialog, menus, tabs, toasts, tooltips and file button. It names keys with the shortcuts widget, but listens at the window, since that widget's listener leaves Ctrl+Z in a field to the browser, and can't hear a key in a dialog. The panes are drawn at every width, so that no field is ever replaced. Done steps are a plain list above the sortable one, which can't pin a row. The chart is drawn by hand, as there's no part for one.
