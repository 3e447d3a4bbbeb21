# Reviews

## 2027-01-09, of commit 4ba0e5e

I found three bugs, all in the page's controls, and none in the railway's rules or its money.

### What I tried

All of it was on the built page, in Chromium.

- **The rules, proved ones included.** I played 90 days from 30 random saves, with bookings, reloads, and 900 presses of the bars and the two usual buttons while the line was open. A model that I wrote apart, with the game's tables, agreed on every forecast, profit, grant, habit and save. Those days carried 104 loads, and met all seven goals.
- **Doing things twice, or at once.** Double clicks and taps, a held Enter, a drag that closing time or the handbook interrupts, and drags on phones and tablets.
- **The save.** Two tabs, starting over in one of them, a save cut short, full storage, a killed browser, an older build, and a game of 120 days.

### Bugs, worst first

**1. A double click on Next morning redraws a bar, and saves it.**

- *Input:* in a new game, in a window of 1280 × 720, press Skip to evening, and double-click the middle of Next morning. In `stet eval site/src/app.stet`, that's:

      tab = open_tab("/"); tab.resize(1280, 720); _ = tab.bounding_box("Skip to evening"); tab.click("Skip to evening"); tab.double_click("Next morning"); tab.texts(css(".up_fare .bar, .outlook dd"))

- *Right answer:* day 2 opens with every uphill fare at 30¢ and a forecast of $14.10, as it does after one click. README.md says that a morning opens with last night's timetable, and the player aimed at no bar.
- *What it did:* the uphill fare at 06:00 became −15¢, and the forecast $11.85, with no notice. The change outlasts a reload, and so carries on to later days. Undo takes it back only if the player sees it that day.
- *Also seen* at 1366 × 657 and 1536 × 730, with a double tap on a 412 px phone, and on the handbook's Back to work, which cut the trips at 11:00 to two. It takes a bar lying under the button. A double tap did nothing to a Build button or Keep as usual in the same place.

**2. On a phone, How to play is off the screen.** The last change's closing note mentions this too.

- *Input:* open a new game on a touch screen that's 360 px wide.
- *Right answer:* the top bar fits. The owner has asked that the game work on a phone, and there this button is the only way to the handbook and to New railway.
- *What it did:* the page is 404 px wide, and the button starts at 359 px, so nothing shows that it's there. Dragging the page sideways brings it into view. It's partly cut off at 375 and 390 px too.

**3. Undo doesn't reach back to the morning after 1,000 steps.** Few players will meet this.

- *Input:* in a new game, raise the trips at 06:00 to four. Press Down and Up in turn on a fare, 1,000 presses in all. Then undo until Undo is disabled.
- *Right answer:* three trips at 06:00, since README.md says "Undo reaches back to the morning".
- *What it did:* it stopped with four.

### For the owner to decide

README.md names each of these, and the owner has settled the first two in general terms. This is what they cost when I tried them.

- **A killed browser can lose whole days.** I skipped through five days in about seven seconds, and killed the browser. Day 6 with $112.90 reopened as day 1 with $25.00, and no notice.
- **A reload undoes a forfeit.** Book the bell on day 1, and play to 07:37, when the till shows −$0.80. After a reload it's 06:00 with $25.00, and the bell can be canceled for free.
- **Keep as usual in a second tab ends the first tab's day.** A day paused at 12:11 went back to 06:00, with no notice. That follows the rule for other tabs, but the ticket says that keeping changes nothing about how the day runs.
- **Back to usual can't put back a load's hour once it's over.** With only 11:00 redrawn, it's disabled at 12:11, which is just when a player would tidy up. They still have to remember the next morning.
- **Going back to an older build loses progress.** The build from before loads drops the bookings, the run and the usual timetable with no notice. If the seventh goal has been met, it says that the save can't be read, and starts a new game. Either way the old save stays in storage, but the page has no way to bring it back.
