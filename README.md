# Battery Test Plan Writer

An editor for a battery site's test procedure. Enter the site's figures and arrange the steps, and a formal plan rewrites itself alongside, with each step's start, finish and expected charge, a chart, and a closing notice to the grid operator. It runs in the browser, with no server.

It's written in Stet, whose pages are experimental, and has only been tried in Chromium.

    stet run --watch    # serves the page (needs Node 22.15 or later)
    stet test
    stet prove
    stet release        # writes the site to site/dist

## Using it

The page opens on a sample test. Change it, or choose **New**.

- A step charges or discharges to a level or for a time, rests, or waits until a time of day. Leave its power blank to use the site's limit. Drag its handle to move it, or use Space and the arrows.
- **Slip by** moves the start, and every time follows. A "Wait until" step absorbs the slip, or runs to the next day if its time has passed.
- **Print plan** puts the notice on a sheet of its own, and **Copy notice** gives it as text for an email. Both wait until the plan is fit to issue. The browser's own Print still works before then, with "Unfit to issue" stamped on the plan and on the notice.
- The browser keeps one plan, as you type. **Save file** (Ctrl+S) and **Open** are for others. Outside a field, Ctrl+Z and Ctrl+Shift+Z undo and redo.

## Choices that the brief left open

- **Losses.** Power is constant, and measured at the grid connection. The losses are a share of what's drawn while charging. Nothing is lost at rest or in a discharge, and there's no taper or auxiliary load.
- **Rounding.** A step's duration is rounded up to a whole minute, so power may stop during its last one, as the notice says. Charge is carried exactly, and shown to 0.1% and 1 kWh. The notice's totals add up its rounded rows.
- **Impossible steps** are those that aim for a level already reached or passed, exceed the power limit, overfill or overdrain the battery, take over a year, or wait for a time that the clocks skip.
- **The steps after a flagged one get no times,** since nobody knows where they would begin. Their typing mistakes are still flagged.
- **A plan is also unfit to issue** with no steps, title, site name or grid operator, or with a field that can't be read. Decimals take a point. A comma is refused, since "1,250" could be two numbers.
- **Clock changes.** Steps last real minutes, and times are shown in the site's zone. The document and the notice both warn of a change during the test. A start in a repeated hour is taken the first time, and a slip goes by the clock's face. The zones' rules are built in, so rebuild the page with newer ones if a country changes its own.

## The rules, and how they're checked

| Rule | Proved | Only tested |
|-|-|-|
| Every step begins at the time and charge where the previous one ended | For every schedule, and no two steps overlap (schedule.stet) | Turning minutes into dates and clock times, including midnight and clock changes |
| A step does what it says | It lasts its time, or ends in the minute that it reaches its level. The charge stays between empty and full, the power stays within the limit, and no energy is made (battery.stet) | The formula for a minute's charge, the length of a wait, and reading typed text into figures and steps |
| The notice agrees with the steps | It has one period for each timed step that uses the grid, in order, with that step's times, direction and power, and its energy to the nearest kWh. It has no others (notice.stet, plan.stet) | Its totals and its wording |
| An impossible step is flagged where it stands | Once the site's figures and the start can be read, steps are timed up to the first that can't be done, and that one is flagged (plan.stet) | The reason that's given |
| Typing is preserved | Entering text puts exactly that text in the draft (draft.stet) | That the right field shows it, and that it's kept over a reload |
| The preview is unfit to issue until it's fixed | A plan is fit just when it has steps, all are timed, and no field was found faulty. Only then is there a notice to copy (plan.stet, notice_wording.stet) | Finding the faulty fields, the stamp, and the disabled buttons |

Nothing that's drawn is proved. Page tests read back the steps, the document, the chart and the notice, and generated plans are compared with a battery that's run a minute at a time. The printed layout has only been checked by eye.

## The code

It's all in site/src. A `Draft` is what was typed, and is all that's stored. `reading` and `plan` work it out into a `Schedule`, from which `notice` is derived. `wording`, `notice_wording` and `advice` have the sentences, `workspace` has the state, and `app` puts the views together.

The page uses Stet's look, icons, panes, sortable list, data table, combobox, menus, tabs, toasts, tooltips, shortcuts and file button. It leaves out the dialog, since removing a step or replacing the plan can be undone, and so needs no question. The chart is drawn by hand, as there's no part for one.
