# Battery Test Plan Writer

An editor for a battery site's test procedure. Enter the site's figures and arrange the steps, and a formal plan rewrites itself alongside, with each step's start, finish and expected charge, a chart, and a closing notice to the grid operator. Once the test is under way, record what's done, and the rest is reworked. It runs in the browser, with no server.

It's written in Stet, whose pages are experimental, and has only been tried in Chromium.

    stet run --watch    # serves the page (needs Node 22.15 or later)
    stet test --scripts # the scripts need Python 3 and Chromium
    stet prove
    stet release        # writes the site to site/dist

## The owner's decisions

1. **A "Wait until" of more than 12 real hours is flagged,** unless its **Allow a long wait** is ticked. That catches a slip past its time. A missed time goes unflagged if the box is ticked, or if it's missed by 12 hours or more (11 if the clocks go forward an hour in between, and 13 if they go back).
2. **A slip counts real minutes,** so a test can start at either of two times that the clocks repeat.
3. **A start in the past gets a warning, and stays fit to issue.** The warning is in the bar above the preview until a step is done, and never in the document, the print or the copied notice.
4. **The browser keeps one plan.** Once a replacement has been agreed to, only Undo or a saved file has the earlier one.
5. **A comma in a figure is refused, and "1e3" is 1000.**
6. **A timed notice that lacks a title, site or operator keeps its opening,** under its "Unfit to issue" stamp. So a revised one still says that it replaces earlier ones, though it can't be copied.
7. **An older version of the page drops what it doesn't know when it saves,** such as the records or the standby load. That can happen after a rollback, or in a tab that was left open.
8. **A rest or wait that the standby load would run flat is flagged until it's done.** The flag says how many minutes the charge would last. A rest may end exactly at empty, but none of a minute or more can be planned after a discharge to empty. If it takes place anyway, it can be marked done.

## Using it

The page opens on a sample test. Change it, or choose **New**.

- A step charges or discharges to a level or for a time, rests, or waits until a time of day. Leave its power blank to use the site's limit. Drag its handle to move it, or use Space and the arrows.
- **Slip by** moves the start by real minutes, and every time follows. A "Wait until" step absorbs the slip.
- A **Wait until** ends the next time that the clock shows its time. If you mean that to be more than 12 hours away, tick **Allow a long wait**. A slip never changes the tick.
- **Time zone** searches as you type. Enter takes a zone's whole name or its city. Anything less has to be picked from the list. Zones such as Etc/GMT+1, which is an hour *behind* GMT, are only found by their whole names.
- **Print plan** puts the notice on a sheet of its own, and **Copy notice** gives it as text for an email. Both wait until the plan is fit to issue. The browser's own Print still works before then, with "Unfit to issue" stamped on the plan and on the notice, and in the top margin of every sheet if the browser prints there, as Chromium does.
- The browser keeps one plan, as you type, even through a crash. If it can't, the page says so, and asks before you leave. **Save file** (Ctrl+S) and **Open** are for others. New and Open ask before they replace a plan that's been worked on. Ctrl+S saves that plan during the question too, and leaves the question open.
- Ctrl+Z and Ctrl+Shift+Z do just what **Undo** and **Redo** do, wherever the cursor is, and the Undo in the browser's menus is the page's too. All that's typed in one visit to a field is one edit. They go back up to 1,000 edits, but not past a reload or another tab's change. With nothing to undo or redo, or during the Replace question, they change nothing.
- When the window changes size, as when a tablet is turned, the cursor stays where it was in its field, and that field is shown, on the Edit tab if the window is narrow. Undo takes the same steps as if the size hadn't changed.

These must always hold:

- Undo and Redo, by button or by key, take back or restore whole edits, one at a time and in order, and change nothing else.
- The window's size never changes what's been typed, even half a date.

## The standby load

Some sites run their cooling and controls from the battery while it's idle.

- **Standby load** is one of the site's figures, from 0 to 10,000 MW, with up to three decimals. Blank means none, and it's blank in the sample, a new plan and older plans. While it can't be read, no step is timed.
- During a **Rest for** or **Wait until** that isn't done, the charge falls by that load for each real minute, and later steps follow from the lower charge. It's ignored while charging or discharging.
- It comes straight from the battery. The charging losses and the power limit don't apply to it, and it has no row in the notice and no power bar in the chart.
- With a load above 0, clause 2.2 gives the figure, and no longer says that nothing is lost at rest.

These must always hold:

- With no standby load, a rest leaves the charge as it was, and no time or figure is affected.
- The standby load never changes a record, or the charge that a done step ends at.

## A test that's under way

- **Mark done** is on the first step that isn't done, if it's timed. It gives the step a record of its finish date, finish time and charge. They're filled once with the expected figures, as shown, and are then your typing. A repeated finish time offers first or second, as the start does.
- Mark done is on that step too if it's a rest or wait whose only fault is that the standby load would run it flat. It fills in the finish that the step would have had, and 0%. No other flagged step has it.
- A done step begins where the previous one ended, and ends as recorded. Later steps follow from there. Records are read with the present zone and capacity, and are kept through a reload and in a file. Older plans open with nothing done. A file with more records than steps is refused.
- **Reopen** clears a step's record and all later ones. One Undo restores them.
- **A done step is flagged** only if a field of its record can't be read, or its finish is skipped by the clocks, before its start, or over a year (365 days) after it. It may last no minutes, and end at any charge from 0 to 100%.
- **A done step can't be moved or removed,** and only its record and note can be changed. Its duplicate, or a step inserted below it, goes just after the last done step, and isn't done. The slip buttons are disabled, so add a rest instead. The site's figures and the start can still be typed.
- **The document** marks each done step, gives its recorded charge, and says how far the test has got. A done step keeps the instruction that it was given. If its power was blank, that reads "at the power limit" with no figure, since the limit can be changed afterward. The chart marks that part Done, however short it is, and draws no power there.
- **The notice is a revised one.** It names the last done step and its finish, and replaces any earlier notice from then on. Its rows, totals and peaks cover only the steps that aren't done. Its totals begin "In the rest of this test," and are left out if it has no rows. It says so if no more power will flow, and when the test finished if every step is done. An incomplete notice never says that it replaces another.
- **The bar** no longer warns of a past start, but of a recorded finish that's after the present minute. And if the first step that isn't done is timed to finish before the present minute, it says "Step 3.2 should have finished by now.", with that step's number. These too come as the clock passes, leave the plan fit, and are never in the document, the print or the copied notice. A narrow window has all three warnings on its Edit tab as well.

These must always hold:

- Done steps come first. A record changes only when you edit it, reopen, undo or redo, or replace the plan.
- Every step, done or not, begins at the time and charge where the previous one ended.
- The notice agrees with the steps that aren't done.
- The document and the notice never depend on today's date.

## Choices that the brief left open

- **Losses.** Power is constant, and measured at the grid connection. The losses are a share of what's drawn while charging. Nothing is lost in a discharge, or at rest apart from the standby load, and there's no taper.
- **Rounding.** A step's duration is rounded up to a whole minute, so power may stop during its last one, as the notice says. Charge is carried exactly, and shown to 0.1% and 1 kWh. The notice's totals add up its rounded rows.
- **Impossible steps** are those, not yet done, that aim for a level already reached or passed, exceed the power limit, overfill or overdrain the battery (even by the standby load), take over a year, wait for a time that the clocks skip, or wait over 12 hours without a tick.
- **The steps after a flagged one get no times,** since nobody knows where they would begin. They're still flagged for a typing mistake, or if no starting charge would make them possible, but not for a wait's length, or what the standby load would take in that time. A done one is flagged for a record that can't be read, or a skipped finish.
- **A plan is also unfit to issue** with no steps, title, site name or grid operator, or with a field that can't be read. A field with only spaces, even zero-width ones, is blank. Decimals take a point. A comma is refused, since "1,250" could be two numbers.
- **A date that's half typed or doesn't exist** is blank after a reload, since the browser's date field doesn't pass it on.
- **Clock changes.** Steps last real minutes, and times are shown in the site's zone. The document and the notice both warn of a change during the test. For a start that the clocks repeat, the editor offers both, such as 01:30 BST and 01:30 GMT. It's the first unless you or a slip chose the second. Typing keeps that choice, which has no effect on a start that isn't repeated, and a slip out of the repeated hour puts it back to the first. A slip only goes by the clock's face if the start is one that the clocks skip, or the zone can't be read. The zones' rules are built in, so rebuild the page with newer ones if a country changes its own.

## The rules, and how they're checked

Here a step is *timed* if the page has given it a start and a finish. A flagged step isn't, and nor is any step below it.

**Where the proofs stop.** These are only tested, for every rule below:

- **The screen and the printout.** The proofs cover what's worked out, but not what's drawn, or that each control makes the right change.
- **Clock times.** The proofs count real minutes. Reading a date or a time, and turning it into minutes and back, is only tested. That includes midnight, clock changes, and that a "Wait until" ends at its time.
- **Figures as they're usually typed.** A figure in range is proved to be read exactly if it has all its decimals, such as 0.500 MW, and so are whole minutes. Reading 0.5 or 50 MW, refusing a bad figure, and writing a figure out are only tested.
- **Wording,** such as the procedure's sentences, clause 2.2 and each flag's explanation, apart from the notice's words that are named below.
- **Keeping the plan:** Undo, the keys, a change of the window's size, a reload, a crash, a file and a second tab.

No proof rules out the page stopping with an error, since some sums and indexes are only checked as it runs. The proofs about copying a notice and replacing a plan rest on Stet's experimental model of a page.

| Rule | Proved | Also only tested |
|-|-|-|
| Every step begins at the time and charge where the previous one ended | For every timed step, done or not. No two steps overlap (schedule.stet) | |
| The plan is the one that was typed | It uses the typed site figures, zone, start and starting charge. Each timed step that isn't done uses its typed kind, level or minutes, and power. A blank power is the site's limit (reading.stet, plan.stet) | |
| A charge or discharge does what it says | If it's timed and isn't done, it lasts its minutes, or ends in the minute that it reaches its level. It runs at its power in every minute but perhaps the last, and loses only the charging losses. The charge stays between empty and full, and the power within the limit (battery.stet) | |
| A rest loses the standby load, and nothing else | A timed rest or wait that isn't done loses exactly the load each minute, takes nothing from the grid, and never ends below empty. A blank load is 0. From the same starting charge, the load makes no difference to a charge, a discharge or a done step (plan.stet, entry.stet, battery.stet) | That with no load, the sample's document and notice are word for word as they were before the page had one |
| A done step ends as recorded | If it's timed, it ends at the recorded finish, with the recorded percentage of the present capacity. It's only flagged for a real fault in its record (plan.stet, reading.stet) | |
| Mark done is offered just where a step can be recorded | If the first step that isn't done is timed, it's offered with that finish and charge. If it's a rest or wait that's flagged only for the charge, it's offered with its whole length and an empty battery. Otherwise it isn't offered (plan.stet) | Writing those figures into the record |
| Done steps come first, and keep their records | Only the next step can be marked done. Editing a record changes just that field, and Reopen clears records from its step on. No other edit changes a record, or moves, removes or alters a done step, apart from its note. A slip does nothing once a step is done (draft.stet) | |
| The notice agrees with the steps that aren't done | It has one row for each timed charge or discharge that isn't done, in order, and no others. A row has its step's number, times, direction and power, and its energy to the nearest kWh. None begins before the last done step's finish. Each total is the sum of its rows, and each peak is their highest power (notice.stet, notice_wording.stet) | The warning of a clock change, and the contact details |
| The notice says when it covers only part of the test | If any step isn't timed, it opens by saying only that it's incomplete, and has no totals. A revised notice's totals begin "In the rest of this test," and are left out if it has no rows (notice_wording.stet) | A revised notice's title, and the step and times that its opening names |
| The copied notice is the one on the page | It has the notice's opening, a sentence with each row's figures, and its closing. Only a fit plan's notice is ever copied (notice_wording.stet, app.stet) | Its heading, and that the plan that's copied is the one on the screen |
| An impossible step is flagged where it stands | Once the site's figures and the start can be read, steps are timed up to the first impossible one, which is flagged for a true reason. A later step that isn't done is flagged if, and only if, it has a field that can't be read or no starting charge would allow it. A later "Wait until" is only flagged if its time can't be read (plan.stet) | That a time that's flagged as skipped by the clocks really is |
| No "Wait until" that's still to come lasts over 12 hours unless it's allowed | Such a step is never timed, so it's never in a fit plan. No other step is flagged as a long wait. A new step is unticked, a duplicate has its original's tick, and no other edit ticks or unticks one (plan.stet, draft.stet) | That an older plan opens unticked |
| Typing is preserved | A field that can be edited holds exactly what was typed. Typing, or moving, adding or removing a step or changing its kind, leaves all other typing as it was, and the other steps in order. A duplicate has every field of its original. A slip changes only the start, and nothing if that can't be read. Only a slip or your own choice changes which of two repeated start times is meant. Once a file has been read, its typing is kept whole (draft.stet, plan_file.stet) | |
| A slip moves the start by just its real minutes, and the opposite slip brings the times back | Nothing | Slips around eight nights, and across every zone's clock changes in 2027 (plan.tests). A slip out of the years 2000 to 2999 is flagged, and needs Undo to bring it back |
| The document and the notice never depend on today's date | Nothing, though only the bar's warning can see the present time (time_warning.stet) | That neither changes as the start or a step's finish passes, and that no warning about the present time is printed or copied |
| A notice that's out of date gets a warning | If any row of the notice ends before the present minute, there's a warning for the bar. It names a step if, and only if, that one follows the last done step, and is timed to finish before the present minute (present_time.stet) | Reading the clock, and just when the other two warnings come |
| A plan isn't replaced without a question | New and Open only replace it after a yes, or after finding it to be the untouched sample or blank plan (app.stet) | Finding that it's untouched, and asking before an unsaved plan is left |
| The preview is unfit to issue until it's fixed | A plan is fit if, and only if, it has steps, all are timed, and it has a title, a site name and an operator. A field outside the steps is listed to fix if, and only if, it's needed and blank, can't be read, or is a start that the clocks skip (plan.stet, reading.stet) | The "Unfit to issue" stamps, and that Print plan waits for a fit plan |

**The tests.** Page tests read back the steps, the document, the chart and the notice. Generated plans are compared, from typed text to copied notice, with a battery that's run a minute at a time (whole_plan.tests). They use decimals, sites from 1 kW to 10 GW, losses up to 50%, standby loads from none to above the power limit, and eight nights in five zones, with clocks that go forward and back. Some begin with done steps. In Chromium, the print styles are checked to lay out the whole document, its stamps, and nothing else. test/printing.py prints PDFs on A4, and checks that the warnings are in ink that can be read, that the notice begins a sheet, and that no step or period is split. It prints a revised plan too. It wouldn't notice text that something else covers. test/crash.py kills the browser after some typing. Undo and Redo are compared with a list of the plan's versions, through drawn sessions of real keys, clicks and turns of a tablet (undoing.tests). test/keys.py checks that the browser's own Save and Undo don't run.

## The code

It's all in site/src. A `Draft` is what was typed, with a `Record` for each done step, and is all that's stored. `reading` and `plan` work it out into a `Schedule`, from which `notice` is derived. `present_time` chooses the bar's warning. `wording`, `notice_wording` and `advice` have the sentences, `workspace` has the state, and `app` puts the views together. `issuing` prints through a port, so that a test can see it happen.

The page uses Stet's look, icons, panes, sortable list, data table, combobox, dialog, menus, tabs, toasts, tooltips and file button. It names keys with the shortcuts widget, but listens at the window, since that widget's listener leaves Ctrl+Z in a field to the browser, and can't hear a key in a dialog. The panes are drawn at every width, so that no field is ever replaced. Done steps are a plain list above the sortable one, which can't pin a row. The chart is drawn by hand, as there's no part for one.
