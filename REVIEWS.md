# Reviews

## 2027-01-08, after "Correct a tank to its midnight dip"

No wrong level, balance, age or recall was found. There are three small bugs in the page.

### What was tried

- 120 random weeks were each closed eight times over, with random readings, new jobs, drags and Fix in between. The balances added up, each tank opened at its reading, clearing restored the plan, closing changed no later day, and nothing panicked.
- On the page: odd readings, liters, times and names; night jobs with a tank measured at 0 and at its capacity; edited files; full storage; double clicks; Undo behind a dialog; replacing a plan and getting it back; sorting and searching the tables; the CSV; and random clicks and keys.
- Large plans, timed roughly in a test build. With 20 tanks and seven days of 88 jobs, a Fix that found nothing took about 11 s. After four weeks of 80 jobs a day and no wash, a move took about 5 s.

### Bugs, worst first

**1. An entry in the job's editor can be dropped without a word.**
- Input: in the example, click Glen Farm, type 33.5 in "Hours since milking", and then click Elm Co-op on the board.
- Right: the page takes the entry, or says that it didn't, as it does after Enter or Tab. The scheduler has moved on, and believes that the age is in the plan. With 33, Silo 3 gets a problem for passing its limit.
- Seen: Elm Co-op's editor opens, with no message anywhere. Glen Farm is still 3 h old, and Silo 3 has no problem.
- "45 000" in "Liters" goes the same way. So does 23:30 in "Starts", whose refusal is also lost if the next click is on the editor's ×.

**2. Two tankers whose names differ by a final space can't be told apart.**
- Input: in the example, rename Dunmore to "Clover Hill ", with a space at the end, as pasting or a phone's keyboard leaves.
- Right: each is listed with its bay and time, as README.md says of jobs that share a name. Outer spaces don't make two tanks' names differ, and the space can't be seen.
- Seen: "4 L jugs" lists "Clover Hill 6,998 L" and "Clover Hill 5,442 L", and the table of deliveries has two rows called "Clover Hill". The CSV has no bay or time for either.

**3. A double click on "Remove day 4" removes day 3 as well.**
- Input: add three copied days to the example. In a window 1,440 pixels wide, double-click "Remove day 4".
- Right: only day 4 goes, since that's the one that the button named. Fix ignores the second half of a double click.
- Seen: days 4 and 3 both go, with their jobs, and nothing asks first. Each gets a notice. One Undo brings back only day 3, and Undo doesn't outlast a reload.

### For the owner to decide

These follow README.md or a ticket, but could hurt.

- **Should a large surplus or shortage be a problem?** A surplus of any size takes its tank's age and list, so milk that went into the wrong silo passes for fresh and escapes a recall. Add an empty day to the example, and close day 1. Measure Silo 2 (39 h old) at 0 and Silo 3 at 43,400 L, as if the one had been pumped into the other. Silo 2's problem goes, and none is added. Pasteurize 12,000 L from Silo 3 into Tank A at 01:00, and bottle it: the run's oldest raw is 15 h 59 min, and Foxglove is 22,000 L lost and in no run.
- **Should a few liters in a clean tank count as 240 hours old?** A dip of 5 L, which could be rinse water, flags the tank from 00:00. For a pasteurized tank, the problem says "That counts from the first batch since it was last washed", though there was no batch, and doesn't mention the reading.
- **What if a dip finds milk in a tank that the plan is washing?** The reading is refused, and the wash began on a closed day, so it can't be moved. That milk can't be entered at all.
- **Should measured milk stop a tank from being removed,** as carried milk does? A clean silo that no job uses can be measured at 9,000 L and then removed. The liters leave the balance with no loss.
- **Should the page say when a move changes a milking time?** Move a tanker that's 20 h old from 19:00 on day 2 to day 1, and it's 0 min old on arrival. Only the editor's small print shows it.

Three gaps that the owner has already accepted are still there. A recall leaves out closed days' runs, it doesn't follow the film in a pasteurizer or a filler, and a pasteurized tank's opening stock has no raw age.
