# Reviews

## 2027-01-08, after "Correct a tank to its midnight dip"

No wrong level, balance, age or recall was found. There are three small bugs in the page.

### What was tried

- 120 random weeks were each closed eight times over, with random readings, new jobs, drags and Fix in between. The balances added up, each tank opened at its reading, clearing restored the plan, closing changed no later day, and nothing panicked.
- On the page: odd readings, liters, times and names; night jobs with a tank measured at 0 and at its capacity; edited files; full storage; double clicks; Undo behind a dialog; replacing a plan and getting it back; sorting and searching the tables; the CSV; and random clicks and keys.
- Large plans, timed roughly in a test build. With 20 tanks and seven days of 88 jobs, a Fix that found nothing took about 11 s. After four weeks of 80 jobs a day and no wash, a move took about 5 s.

### Bugs, worst first

**1. An entry in the job's editor can be dropped without a word.**
- Input: in the example, click Glen Farm, type 33.5 in "Hours since milking", and then click Elm Co-op on the board.
- Right: the page takes the entry, or says that it didn't, as it does after Enter or Tab. The scheduler has moved on, and believes that the age is in the plan. With 33, Silo 3 gets a problem for passing its limit.
- Seen: Elm Co-op's editor opens, with no message anywhere. Glen Farm is still 3 h old, and Silo 3 has no problem.
- "45 000" in "Liters" goes the same way. So does 23:30 in "Starts", whose refusal is also lost if the next click is on the editor's ×.

**2. Two tankers whose names differ by a final space can't be told apart.**
- Input: in the example, rename Dunmore to "Clover Hill ", with a space at the end, as pasting or a phone's keyboard leaves.
- Right: each is listed with its bay and time, as README.md says of jobs that share a name. Outer spaces don't make two tanks' names differ, and the space can't be seen.
- Seen: "4 L jugs" lists "Clover Hill 6,998 L" and "Clover Hill 5,442 L", and the table of deliveries has two rows called "Clover Hill". The CSV has no bay or time for either.

**3. A double click on "Remove day 4" removes day 3 as well.**
- Input: add three copied days to the example. In a window 1,440 pixels wide, double-click "Remove day 4".
- Right: only day 4 goes, since that's the one that the button named. Fix ignores the second half of a double click.
- Seen: days 4 and 3 both go, with their jobs, and nothing asks first. Each gets a notice. One Undo brings back only day 3, and Undo doesn't outlast a reload.

### For the owner to decide

These follow README.md or a ticket, but could hurt.

- **Should a large surplus or shortage be a problem?** A surplus of any size takes its tank's age and list, so milk that went into the wrong silo passes for fresh and escapes a recall. Add an empty day to the example, and close day 1. Measure Silo 2 (39 h old) at 0 and Silo 3 at 43,400 L, as if the one had been pumped into the other. Silo 2's problem goes, and none is added. Pasteurize 12,000 L from Silo 3 into Tank A at 01:00, and bottle it: the run's oldest raw is 15 h 59 min, and Foxglove is 22,000 L lost and in no run.
- **Should a few liters in a clean tank count as 240 hours old?** A dip of 5 L, which could be rinse water, flags the tank from 00:00. For a pasteurized tank, the problem says "That counts from the first batch since it was last washed", though there was no batch, and doesn't mention the reading.
- **What if a dip finds milk in a tank that the plan is washing?** The reading is refused, and the wash began on a closed day, so it can't be moved. That milk can't be entered at all.
- **Should measured milk stop a tank from being removed,** as carried milk does? A clean silo that no job uses can be measured at 9,000 L and then removed. The liters leave the balance with no loss.
- **Should the page say when a move changes a milking time?** Move a tanker that's 20 h old from 19:00 on day 2 to day 1, and it's 0 min old on arrival. Only the editor's small print shows it.

Three gaps that the owner has already accepted are still there. A recall leaves out closed days' runs, it doesn't follow the film in a pasteurizer or a filler, and a pasteurized tank's opening stock has no raw age.

## 2027-01-08, a second look, at the release build in Chromium

Again, no wrong level, balance or recall was found. There are six more bugs in the page, and the first two change the plan unasked.

### What was tried

- The built site, with the browser's own mouse, key and touch events, at a phone's size and ten larger ones. That covered double clicks in dialogs and menus, entries left unfinished, other ways to write a number, and a wheel or a key during a drag.
- Two tabs, a reload, printing, the CSV's bytes, and files that were cut short, doubled, nested or from a later version.
- A plant with no equipment, a raw limit of 0, tanks that were removed and renamed after a closing, and tankers moved across midnight.
- The tests of random days, weeks, fixes, closings and dips, run as JavaScript. All 49 pass.
- Weeks of 80 jobs a day, with 5 to 20 tanks. A move took up to 0.5 s and Fix up to 2 s, which is within what README.md says.

### Bugs, worst first

**1. A double click on a dialog's button can add a job to the plan.**
- Input: in a window of 1,440 by 900, add an empty day to the example. Choose "Close day 1…", and double-click "Close the day".
- Right: day 1 is closed, and day 2 is still empty, with its three problems. Closing a day is to change no level, run or problem on the days that remain.
- Seen: day 2 gains "Pasteurizing run 1", 24,000 L from Silo 2 to Tank A at 17:30. That spoils Tank A, and the day has six problems. The only notice is "Day 1 is closed."
- At 1,366 by 768, a double click on the plant's Save or Cancel adds an 18,000 L bottling run to the example. After Save, Bottled goes from 140,850 L to 149,000 L. One of these happened at five of eight window sizes.

**2. Fix can act on another problem than the one that was clicked.**
- Input: in the example, click Elm Co-op, and type 12000 in "Liters". Without pressing Enter, click Fix beside "Silo 1 overflows".
- Right: the entry ends the overflow, so nothing else changes.
- Seen: "4 L jugs" is moved from 10:30 to 11:30, which is the fix for the next problem in the list. A notice says that it moved.

**3. A printed board leaves out the end of the day.**
- Input: in the example, start Glen Farm at 22:30, and print on upright A4.
- Right: the sheet has all 24 hours, since paper can't be scrolled.
- Seen: the board stops just after 22:00. Glen Farm isn't on it, and Silo 3 looks clean and empty all day.

**4. The CSV isn't marked as UTF-8, so Excel would garble some names.**
- Input: rename Dunmore to "Müller’s", and download the runs as CSV.
- Right: a spreadsheet shows that name. The CSV is the only record of a closed day's runs, and a recall would search it for the farm. `stet doc csv.Writer.for_people` says that Excel needs a byte-order mark for that.
- Seen: the file has none. Read as Windows-1252, the name is "MÃ¼llerâ€™s". Excel itself wasn't at hand.

**5. Two tanks' stocks can still share a name.**
- Input: clear the example's jobs, and add an empty day. On day 1, pasteurize 12,000 L from Silo 2 into Tank B at 01:00, and wash Silo 2 at 03:00. Close day 1. In the plant's dialog, remove Silo 2, and rename Silo 1 to "Silo 2".
- Right: the two stocks are told apart, or the name is refused. They share no milk, and "Stop old milk passing for good" called just this a fault.
- Seen: the table of deliveries has two rows called "Silo 2 stock", of 34,000 L and 11,800 L. With a like plan, two runs that shared no milk listed the same name.

**6. A spoiled tank's problem can give today's age to an earlier day's batch.**
- Input: take the example's plant with clean, empty tanks and two days. On day 1, a tanker brings 12,000 L, 35 h old, to Silo 1 at 12:00. A batch takes 6,000 L to Tank B at 14:00, and a run bottles 5,800 L at 15:00. On day 2, a second batch takes the other 6,000 L to Tank B at 14:00.
- Right: day 1's batch was 37 h 29 min old at most, and day 2's is the one that's 61 h old.
- Seen: day 2 says "An earlier day's batch gave it milk that was 61 h 1 min old".

### For the owner to decide

- **Should the editor take a new day and time together?** It applies each at once, so a short delay past midnight can lose a milking time. In a plan of two days, an 18,000 L tanker on Bay 1 comes at 23:30 on day 1, 3 h old, and is put off to 00:15. Choosing day 2 first is refused, since it would run past the last midnight. Typing 00:15 first puts it before its milking, so on day 2 it's then 24 h old rather than 3 h 45 min, and its silo gets a problem. Dragging it on day 1 and then on day 2 is the way round.
- **Should changing a night tanker's bay change its arrival?** A tanker of 24,000 L comes at 22:00 to a bay of 9,000 L an hour. With the next day shown, drag it straight down to a bay of 18,000. It now comes at 22:41, since a drag keeps a job on the board.
- **Should milk that reaches its limit at the plan's last midnight be a problem?** In a plan of one day, a tanker that's 24 h old at 12:00 gives "No problems", while its silo's gauge shows 36 h at 24:00. The problem appears only once a day is added.
