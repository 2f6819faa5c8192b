# Reviews

## 8 Jan 2027, at 3f734fd

Two bugs, neither in the sums. "The sample" starts at 19:00 on Fri 15 Jan 2027 in Europe/London.

**What I tried,** on the built page in Chromium:

- About 3,400 random edits, slips, records, reopens and undos, with and without a standby load, on 16 awkward nights in 11 zones. Every step, notice row and total matched a separate model in exact fractions, and a reload changed nothing. Havana was left out: the built-in zone rules (2026f) have no clock changes there in the winter of 2026–27, and the model's older ones (2025b) do.
- With real keys and a mouse: dragging below done steps, double clicks, half-typed dates, and replacing a plan and getting it back.
- Odd figures and names, finishes in the years 1 and 9999, files that are cut short or aren't plans, two tabs, the Back button, full storage, and a crash 0.3 s after typing.
- Printing, a phone's width, and 1,000 steps, which open in 2.6 s.

### Bugs

1. **Ctrl+Z straight after adding a step or Mark done changes an earlier figure, and the plan stays fit to issue.**
   - **Input:** in the sample, select the capacity and type 120, a key at a time. Click **+ Rest**, and press Ctrl+Z.
   - **Right answer:** the new step goes, or nothing happens. The capacity stays 120. She hasn't typed or clicked in a field since the button, and 12 is a figure that she never meant.
   - **What it did:** the step stays, and the capacity becomes **12**. Step 3.3 in the notice goes from 108 MWh at 21:34 to 10.8 MWh at 20:10, and the bar says "Fit to issue."
   - **A record too:** mark 3.1 done, type 20:45 and 98, mark 3.2 done, and press Ctrl+Z. Step 3.2 stays done, and 3.1's recorded charge becomes **9%**. Or type a standby load of 0.5, mark 3.1 done and press Ctrl+Z, and the load is blank.
   - The cursor does jump to the changed field, and the Undo button brings the figure back. README.md only promises Ctrl+Z outside a field, but it's the page that puts the cursor in one.
2. **Enter doesn't take some time zones' cities.** This one is small.
   - **Input:** type Istanbul in **Time zone**, and press Enter. Buenos Aires, Nicosia and Indianapolis do the same.
   - **Right answer:** that city's zone. README.md says "Enter takes a zone's whole name or its city", and the two names that are offered, such as Asia/Istanbul and Europe/Istanbul, are one clock.
   - **What it did:** the field keeps "Istanbul", and the bar says "Fix: time zone."

### For the owner to decide

These follow README.md, or break none of its rules, but could hurt a user. I saw each one.

1. **A revised notice can promise power in the past, with no warning.** Start the sample yesterday, and mark 3.1 done as offered. The plan is fit, the bar warns of nothing, and the notice says that the site "will" deliver 90 MWh last night. The same happens whenever a test stalls after its last record. Before a step is done, the bar would have warned.
2. **With any standby load, a discharge to empty can't be followed by a rest** (README.md's open question). Try "Discharge to 0%", "Rest for 30" and "Charge to 50%" with 0.001 MW. The rest is flagged and has no Mark done, so a full-depth test can't be issued, or recorded as it happened, without changing a figure or a step.
3. **Marking a rest done as offered can make a fit plan unfit.** With a load of 0.04, try "Charge to 100%", "Rest for 60" and "Charge to 100%". The rest ends at 99.96 MWh, and is offered as 100%. Once it's done, the top-up is flagged as already full.
4. **A record isn't checked against what the site could do.** Record the sample's 3.1 as reaching 100% at 19:01, which would take 3,600 MW. It's fit, and the notice moves the delivery to 20:01. Changing the capacity to 120 also turns a recorded 100 MWh into 120 MWh.
5. **"GMT" and "EST" are taken as zones that have no summer time.** With GMT and a start on 15 Jul 2027, the notice says 19:00 GMT, which is 20:00 on a British site's clock. Nothing warns of it.
6. **On a phone, a step's fields hide ordinary figures.** At 390 px, 49.95 MW shows as "4…", and 1300 minutes as "13…". The values are kept.

Three that the owner has already decided behave as README.md says:

- **A missed "Wait until" can add a day unflagged.** With its box ticked, a wait for 20:30 that slips to 20:34 lasts 23 h 56 min. Unticked, one for 07:00 that begins at 19:30 the next evening is fit too.
- **An older page drops the standby load.** The page at 65108e7 opens a file with a load of 0.5, says nothing, and is fit with 90 MWh for 3.3 in place of 89.5.
- **A revised notice with no operator** still says that it replaces earlier ones, under its stamp.
