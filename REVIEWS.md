# Reviews

## 2027-01-09, of commit 4ba0e5e

I found three bugs, all in the page's controls, and none in the railway's rules or its money.

### What I tried

All of it was on the built page, in Chromium.

- **The rules, proved ones included.** I played 90 days from 30 random saves, with bookings, reloads, and 900 presses of the bars and the two usual buttons while the line was open. A model that I wrote apart, with the game's tables, agreed on every forecast, profit, grant, habit and save. Those days carried 104 loads, and met all seven goals.
- **Doing things twice, or at once.** Double clicks and taps, a held Enter, a drag that closing time or the handbook interrupts, and drags on phones and tablets.
- **The save.** Two tabs, starting over in one of them, a save cut short, full storage, a killed browser, an older build, and a game of 120 days.

### Bugs, worst first

**1. A double click on Next morning redraws a bar, and saves it.**

- *Input:* in a new game, in a window of 1280 × 720, press Skip to evening, and double-click the middle of Next morning. In `stet eval site/src/app.stet`, that's:

      tab = open_tab("/"); tab.resize(1280, 720); _ = tab.bounding_box("Skip to evening"); tab.click("Skip to evening"); tab.double_click("Next morning"); tab.texts(css(".up_fare .bar, .outlook dd"))

- *Right answer:* day 2 opens with every uphill fare at 30¢ and a forecast of $14.10, as it does after one click. README.md says that a morning opens with last night's timetable, and the player aimed at no bar.
- *What it did:* the uphill fare at 06:00 became −15¢, and the forecast $11.85, with no notice. The change outlasts a reload, and so carries on to later days. Undo takes it back only if the player sees it that day.
- *Also seen* at 1366 × 657 and 1536 × 730, with a double tap on a 412 px phone, and on the handbook's Back to work, which cut the trips at 11:00 to two. It takes a bar lying under the button. A double tap did nothing to a Build button or Keep as usual in the same place.

**2. On a phone, How to play is off the screen.** The last change's closing note mentions this too.

- *Input:* open a new game on a touch screen that's 360 px wide.
- *Right answer:* the top bar fits. The owner has asked that the game work on a phone, and there this button is the only way to the handbook and to New railway.
- *What it did:* the page is 404 px wide, and the button starts at 359 px, so nothing shows that it's there. Dragging the page sideways brings it into view. It's partly cut off at 375 and 390 px too.

**3. Undo doesn't reach back to the morning after 1,000 steps.** Few players will meet this.

- *Input:* in a new game, raise the trips at 06:00 to four. Press Down and Up in turn on a fare, 1,000 presses in all. Then undo until Undo is disabled.
- *Right answer:* three trips at 06:00, since README.md says "Undo reaches back to the morning".
- *What it did:* it stopped with four.

### For the owner to decide

README.md names each of these, and the owner has settled the first two in general terms. This is what they cost when I tried them.

- **A killed browser can lose whole days.** I skipped through five days in about seven seconds, and killed the browser. Day 6 with $112.90 reopened as day 1 with $25.00, and no notice.
- **A reload undoes a forfeit.** Book the bell on day 1, and play to 07:37, when the till shows −$0.80. After a reload it's 06:00 with $25.00, and the bell can be canceled for free.
- **Keep as usual in a second tab ends the first tab's day.** A day paused at 12:11 went back to 06:00, with no notice. That follows the rule for other tabs, but the ticket says that keeping changes nothing about how the day runs.
- **Back to usual can't put back a load's hour once it's over.** With only 11:00 redrawn, it's disabled at 12:11, which is just when a player would tidy up. They still have to remember the next morning.
- **Going back to an older build loses progress.** The build from before loads drops the bookings, the run and the usual timetable with no notice. If the seventh goal has been met, it says that the save can't be read, and starts a new game. Either way the old save stays in storage, but the page has no way to bring it back.

## 2027-01-09, second review, of commit 8fee995

I looked where the first review didn't, and found one more bug, again in the page's controls. The code hasn't changed since then, so that review's three bugs still stand.

### What I tried

All of it was on the built page, in Chromium.

- **The figures beyond the forecast.** I played 47 days, built all thirteen works, and booked every load on the last 17. Each day the hour cards, the Town tab, the goals' badges, the ledger's trips, the evening's books and the till agreed with one another. Every trip in the ledger kept the margin with the fewest buckets. Both tables sort rightly.
- **Controls that move while they're in use.** Level drags, and repeated presses of the − and + buttons, on desks, tablets and phones.
- **The keyboard.** Shortcuts behind each dialog, where the focus goes when a button is disabled or gone, and whether a double click on New railway can land on Start over. It couldn't at any of eleven sizes.
- **The save.** Blocked storage, a second unreadable save, a change that the tab never heard of, and leaving in mid-day and coming back by Back after another tab has played on.
- **Speed and panics.** In a town of 1,900, an edit took under 0.1 s and the clock kept time, even with the processor slowed four times. A hundred days grew the heap by under 1 MB. 3,840 random presses, keys and waits brought no panic.
- **The look.** Dark mode, high contrast, and phones held sideways.

### The bug

**In a window about 1,000 px wide, the bars jump in mid-drag, and the rest of the drag sets fares that are 25¢ off.**

- *Input:* in a new game, in a window of 980 × 800, book the boiler. Press on the downhill fares at 06:00, at the height of −10¢, and drag level to 21:00. In `stet eval site/src/app.stet`, that's:

      tab = open_tab("/"); tab.resize(980, 800); tab.click("Book the boiler"); lane = tab.bounding_box(css(".down_fare")); for hour in 0..16 { tab.point_at(css("main"), lane.x + lane.width * (F64(hour) + 0.5) / 16.0, lane.y + 72.0); if hour == 0 { tab.pointer_down() } }; tab.pointer_up(); tab.texts(css(".down_fare .bar, .outlook dd"))

- *Right answer:* all sixteen fares are −10¢, and the forecast is −$2.00, as they are at 1280 px. The pointer never moved up or down, and README.md says that dragging across the bars sets each hour.
- *What it did:* after 09:00 the bars dropped 24 px under the pointer, so the other twelve hours were set to 15¢. The forecast was −$11.15, and that timetable was saved. Undo takes it back. The forecast also showed its minus sign on one line and "$11.15" on the next, which can be read as a profit.
- *Also seen* from 961 to 1,010 px with a mouse, and on a 962 × 601 tablet, each time as the forecast reached a loss of $10. On a 1024 × 768 tablet it took a loss of over $100. The uphill fares and the trips go wrong too: a drag along no trips set thirteen hours to four.

### For the owner to decide

Neither the spec nor README.md rules these out, but each could hurt a player.

- **On a phone, a swipe to scroll redraws a bar if it starts on one.** At 412 × 780, a swipe up from the uphill fares scrolled nothing, and saved 70¢ at 14:00 in place of 30¢. The three rows span the screen, and take a quarter of its height.
- **Ctrl+Z on the Build tab changes the timetable unseen.** Lower a fare, build the cistern, and press Ctrl+Z to take the purchase back. The cistern stays, and the fare goes back up. Only the forecast shows it.
- **On a short screen, the game's ending opens scrolled past.** The evening's books open at their foot. On the winning night, the ending's flags and title were out of sight at 1280 × 590 and 412 × 660, and all of it was at 844 × 390. Scrolling up shows it, but it's gone for good after Next morning.
- **In high contrast, the bars and most charts are blank.** With Chromium's forced colors on, the timetable shows only its figures, under a solid black band. The weight chart, the Town tab's bars and the goals' progress bars show nothing.
