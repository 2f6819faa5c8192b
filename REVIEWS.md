# Reviews

## 8 Jan 2027, at 3f734fd

Two bugs, neither in the sums. "The sample" starts at 19:00 on Fri 15 Jan 2027 in Europe/London.

**What I tried,** on the built page in Chromium:

- About 3,400 random edits, slips, records, reopens and undos, with and without a standby load, on 16 awkward nights in 11 zones. Every step, notice row and total matched a separate model in exact fractions, and a reload changed nothing. Havana was left out: the built-in zone rules (2026f) have no clock changes there in the winter of 2026–27, and the model's older ones (2025b) do.
- With real keys and a mouse: dragging below done steps, double clicks, half-typed dates, and replacing a plan and getting it back.
- Odd figures and names, finishes in the years 1 and 9999, files that are cut short or aren't plans, two tabs, the Back button, full storage, and a crash 0.3 s after typing.
- Printing, a phone's width, and 1,000 steps, which open in 2.6 s.

### Bugs

1. **Ctrl+Z straight after adding a step or Mark done changes an earlier figure, and the plan stays fit to issue.**
   - **Input:** in the sample, select the capacity and type 120, a key at a time. Click **+ Rest**, and press Ctrl+Z.
   - **Right answer:** the new step goes, or nothing happens. The capacity stays 120. She hasn't typed or clicked in a field since the button, and 12 is a figure that she never meant.
   - **What it did:** the step stays, and the capacity becomes **12**. Step 3.3 in the notice goes from 108 MWh at 21:34 to 10.8 MWh at 20:10, and the bar says "Fit to issue."
   - **A record too:** mark 3.1 done, type 20:45 and 98, mark 3.2 done, and press Ctrl+Z. Step 3.2 stays done, and 3.1's recorded charge becomes **9%**. Or type a standby load of 0.5, mark 3.1 done and press Ctrl+Z, and the load is blank.
   - The cursor does jump to the changed field, and the Undo button brings the figure back. README.md only promises Ctrl+Z outside a field, but it's the page that puts the cursor in one.
2. **Enter doesn't take some time zones' cities.** This one is small.
   - **Input:** type Istanbul in **Time zone**, and press Enter. Buenos Aires, Nicosia and Indianapolis do the same.
   - **Right answer:** that city's zone. README.md says "Enter takes a zone's whole name or its city", and the two names that are offered, such as Asia/Istanbul and Europe/Istanbul, are one clock.
   - **What it did:** the field keeps "Istanbul", and the bar says "Fix: time zone."

### For the owner to decide

These follow README.md, or break none of its rules, but could hurt a user. I saw each one.

1. **A revised notice can promise power in the past, with no warning.** Start the sample yesterday, and mark 3.1 done as offered. The plan is fit, the bar warns of nothing, and the notice says that the site "will" deliver 90 MWh last night. The same happens whenever a test stalls after its last record. Before a step is done, the bar would have warned.
2. **With any standby load, a discharge to empty can't be followed by a rest** (README.md's open question). Try "Discharge to 0%", "Rest for 30" and "Charge to 50%" with 0.001 MW. The rest is flagged and has no Mark done, so a full-depth test can't be issued, or recorded as it happened, without changing a figure or a step.
3. **Marking a rest done as offered can make a fit plan unfit.** With a load of 0.04, try "Charge to 100%", "Rest for 60" and "Charge to 100%". The rest ends at 99.96 MWh, and is offered as 100%. Once it's done, the top-up is flagged as already full.
4. **A record isn't checked against what the site could do.** Record the sample's 3.1 as reaching 100% at 19:01, which would take 3,600 MW. It's fit, and the notice moves the delivery to 20:01. Changing the capacity to 120 also turns a recorded 100 MWh into 120 MWh.
5. **"GMT" and "EST" are taken as zones that have no summer time.** With GMT and a start on 15 Jul 2027, the notice says 19:00 GMT, which is 20:00 on a British site's clock. Nothing warns of it.
6. **On a phone, a step's fields hide ordinary figures.** At 390 px, 49.95 MW shows as "4…", and 1300 minutes as "13…". The values are kept.

Three that the owner has already decided behave as README.md says:

- **A missed "Wait until" can add a day unflagged.** With its box ticked, a wait for 20:30 that slips to 20:34 lasts 23 h 56 min. Unticked, one for 07:00 that begins at 19:30 the next evening is fit too.
- **An older page drops the standby load.** The page at 65108e7 opens a file with a load of 0.5, says nothing, and is fit with 90 MWh for 3.3 in place of 89.5.
- **A revised notice with no operator** still says that it replaces earlier ones, under its stamp.

## 8 Jan 2027, a second look, at 184149d

The code is as it was in the review above, so that one's two bugs are still open. I found another way into its first bug, and three small new ones. None is in the sums. "The sample" is the same.

**What I tried,** on the built page in Chromium, where the review above hadn't looked:

- Ctrl+Z and Ctrl+S in dates, lists, tick boxes, menus and the Replace question, and with Caps Lock or a Russian keyboard. Moving steps by keyboard and by touch, and undoing in the middle of a move. Japanese input, Arabic and Hebrew names, and six browser languages.
- Changing the window's width during an edit. Closing or reloading the tab straight after a key, a tab that's frozen while another edits, an edit in another tab during the Replace question, and storage that's denied or can't be read. No kept plan was lost.
- Opening one file twice, files with a byte order mark or wrong types, and references such as HF/COM/014 as file names. About 40 odd figures and times, and finish years of five and six digits.
- Printing on A4, Letter and A5, wide figures with long zone labels, a note of 90 lines, and a notice of 400 rows. Nothing was missing.
- The clock changes that the notice gives for a year's test in 598 zones, from 2027, 2040 and 2998, against Python's rules (2025b). They agree in 583. The rest are in Morocco, Western Sahara, Moldova, Cuba, and western and central Canada. The page's newer rules (2026f) may explain those, but I couldn't check.

### Bugs

1. **Ctrl+Z in a date field keeps the new date, changes another figure, and leaves the plan fit to issue.** It's the harm of bug 1 above, but here she put the cursor in the field herself, and is undoing what she did in it.
   - **Input:** in the sample, select the capacity and type 120, a key at a time. Click the day in **Date**, press the up arrow to make it the 16th, and press Ctrl+Z. Typing the date does the same.
   - **Right answer:** the date goes back to the 15th, or nothing happens. The capacity stays 120.
   - **What it did:** the date stays the 16th, and the capacity becomes **12**, with the cursor in it. Step 3.3 in the notice goes from 108 MWh at 21:34 to 10.8 MWh at 20:10, and the bar says "Fit to issue."
   - **A record too:** mark 3.1 done, type a charge of 98, change its finish date, and press Ctrl+Z. The date stays changed, and the recorded charge becomes **9%**.
2. **Turning a tablet, or narrowing the window, drops the cursor, and one Undo then takes back two edits.**
   - **Input:** in the sample at 1180 × 820, type a capacity of 120. With the cursor still there, go to 820 × 1180. Type a start time of 21:00, and click **Undo** once. Going from 1400 to 700 px wide does the same.
   - **Right answer:** the time goes back to 19:00, and the capacity stays 120, as it does if the width hasn't changed.
   - **What it did:** the capacity goes back to **100** as well, and the plan is fit. Redo only brings back both.
   - **Typing is lost too.** Type "12", turn, and type "0", and the capacity is 12. A date that's only missing its month is blank after the turn, which README.md only allows after a reload.
3. **Ctrl+S saves no plan during the Replace question,** which is where the page says "save it as a file first".
   - **Input:** change the capacity, choose **New** and **Blank plan**, and press Ctrl+S.
   - **Right answer:** the plan's file is saved. README.md gives Ctrl+S as Save file, with no exception.
   - **What it did:** no plan was saved, and the key was left to the browser, whose own Ctrl+S saves the web page. After Cancel, it works.
4. **The first click on Undo is lost when a date is half typed.**
   - **Input:** in a window of 1400 × 1000 whose scroll bars take up room, click the month in **Date**, and press Backspace. Click the middle of **Undo**.
   - **Right answer:** the date comes back.
   - **What it did:** as the mouse went down, a second message about the date and a scroll bar appeared, and the button moved 15 px from under the pointer. The date stayed broken until a second click.

### For the owner to decide

1. **The operator can't tell which of two notices is the current one.** Copy the sample's notice, slip by +1 h, and copy it again. Only the rows' times differ, and the second doesn't say that it replaces the first. Or mark 3.1 done, copy, make 3.2 last 120 minutes, and copy again. Now both say that they replace "any earlier notice" from 20:19, and neither has a revision number or a time of issue. That follows README.md, but a slip is the spec's main case. She has to remember to change the reference or the title.
2. **Two sentences of README.md say a little more than the page does.** Undo goes back 1,000 changes, and not always "as far back as the last reload": 1,005 slips can't all be undone. And "1e3" is 1000 as a capacity, but is refused as a step's minutes.
