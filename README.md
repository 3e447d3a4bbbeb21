# Downhill Pays for Uphill

This is a game in a web page, in which you run a hillside railway. Its two cars share a cable and have no engine, so the heavier one goes down and hauls the other up. Water can make up the weight, but the spring is meager, and it often pays to pay people to ride down.

You set the fares and the trips for each hour, book heavy loads, and spend the profit on reservoirs, larger cars and attractions. Riders become regulars, until the morning's bread all but lifts the evening's sightseers. You win by meeting the town council's seven goals.

## Play a first day

The game is written in Stet, and needs Node 22.15 or later to serve or test. Stet's pages are experimental, and this one has been tried only in Chromium. Run this command in the project's folder, and open http://127.0.0.1:8080.

    stet run --watch

If you've played before, press **How to play**, **New railway** and **Start over** to get these figures.

1. Day 1 opens with $25.00. The forecast is a rehearsal of the whole day. It shows a profit of $13.65, with 106 riders and 323 people on the stairs. Its balance is 37%, which is the share of the lifting that water doesn't have to do.
2. Press **Book** beside the piano, which is to go up at 11:00 for a fee of $8. Under the bars it says "Piano won’t go: 320 kg short." The profit falls to $9.65, since a load that's left behind forfeits half its fee.
3. Buy the weight that it lacks. Press **11** under the bars, and on that hour's card below them, press **−** beside Downhill fare six times. The fare is now −15¢, so you pay people to ride down. The page says "Piano goes at 11:35, with 26 buckets." The forecast is $20.30, with 117 riders, 312 on the stairs and a balance of 44%.
4. Press **Open the line** and watch the day, which takes four minutes, or press **Skip to evening**. The evening's books show $22.80 in fares, $8.00 in fees and −$10.50 for running 35 trips, which make the profit of $20.30.
5. Press **Next morning**. Day 2 opens with $45.30, which is enough for the stone cistern on the Build tab.

You can also drag across the bars to set many hours at once, or move them with the arrow keys. The forecast follows as you draw. **How to play** explains the rest.

## What is proved, and what is only tested

    stet prove    # checks the proofs, in about a minute
    stet test     # runs the tests, in about four minutes, many of them in Chromium

### What is proved

The three rules in SPEC.md are proved. A trip starts only when the descending car outweighs the rising one by the railway's margin. The operator adds the fewest whole buckets that achieve this. People take the stairs when the next car's fare and their wait exceed their limit, and only then.

So is each of the rules below that's marked *(proved)*. Between them, those account for every rider, load, bucket and cent. They hold for every timetable and every crowd, even if the timetable changes during the day.

The proofs have these limits:

- They're about calls that return, and don't rule out a panic.
- They take the game's numbers and tables as given. Those are a bucket's weight, a trip's length and cost, the prices and grants, the loads' weights, fees and hours, the weather, what each work does and which must come first, and who comes with what weight and limit. They also take as given whether a day meets each of the first six goals.
- They cover site/src/rules/, and not the page. The exception is the rule about starting over, whose proof trusts Stet's model of a page, and doesn't stop other code from replacing the save.
- They don't cover a save that was edited by hand.

One rule is checked as the game runs. Each night checks that the day is over, and was run with that morning's cars, reservoir, water, spring, riders and bookings. If it wasn't, the game panics and saves nothing.

### What is only tested

The rules below that aren't marked as proved are only tested. A few limits have only been seen by hand, which are those of Undo, a killed browser, an older build and high-contrast colors.

- All that the proofs take as given is tested, and each goal is tried at its target and one short of it.
- Only tests show that the page gives the rules the right day, hour and timetable, and so which hours count as over. The same goes for the day's being given the return tank that you've built and the loads that you've booked, and for all that the page draws and saves, including what the charts and the operator say of a shortage.
- The figures for each hour and each crowd, the shortages in each hour, the reservoir's level through the day and a load's shortfall are compared with a plain model of a day, in site/src/rules/model.tests.
- Tests check how fast habits grow and fade, and that the game can be won.
- After every event of every page test, the forecast is checked against what has happened, and the day against the clock.

The tests of the controls run in Chromium, with its imitation of a touch screen, at some dozens of widths and in one set of fonts. A touch that stops a coasting page, and a press after a dialog was flung or right-clicked, were tried only by hand. A pen hasn't been tried at all.

The figures that the page tests expect for day 1 were first worked out by a separate program, which isn't kept here, or were given by the game's owner.

## The rules

These add to SPEC.md. Those that are marked **Must hold** must always hold, whatever else is changed.

### Riders

- A cart takes one place and pays one fare, as a person does.
- Each rider joins their own direction's queue at their own minute. By closing time each has crossed exactly once, by car or by the stairs, and nobody is left waiting. *(proved)*
- A minute's wait counts as a cent. Nobody is carried, or stays in a queue, beyond their limit, and once no car is left to come, everyone walks. *(proved)*
- People judge only the next car, so someone may walk at 06:50 who'd have taken a cheaper 07:15. *(proved)*
- A rider counts in the hour in which they board or give up.
- Rides make regulars, and habits fade without them.
- A crowd gains no regulars in an hour unless the day's report shows it riding in that hour, the one before or the one after. *(proved)*

### Trips

- A trip takes five minutes, and costs 30¢ to run. Each hour's last car leaves at five to.
- No trip starts until the last is in. The next car is the first on the timetable from then on, and it charges the fares of the hour in which it leaves. So a car is passed over only if the timetable was changed while a trip was on the hill. *(proved)*
- A car that's due, and isn't passed over, takes its riders in turn. Unless a heavy load fills the rising car, nobody is left who had a place and could have been lifted in their turn. So if water is short, or the tank can't hold enough, it's the last in line at the harbor who are left. They wait for the next car if it's still within their limit. *(proved)*
- No car, tank or reservoir is overfilled, and a car with nothing to carry either way doesn't run. *(proved)*

### Water and weather

- Nothing is random. The weather repeats every nine days.
- Every bucket is accounted for. The spring gives its full flow each hour, and only what won't fit is spilled. It runs on at the day's rate for the eight hours of the night, until the reservoir is full, and the next day opens with that water. *(proved)*
- A trip that has a return tank brings back all the water that its spare weight can lift, as far as there's room for it. *(proved)*
- The day records a lack of water exactly when a car took no heavy load, and a full tank would have carried more riders. *(proved)*
- Balance is the share of the lifting, margins included, that wasn't done by water, after taking off the water that was brought back.

### Heavy loads

- **Must hold:** Each booked load ends in exactly one way. It's carried once, in its own hour, for its fee, or it's left, for its forfeit. It goes on the first car of its hour that isn't passed over and can lift it, and is left only if there's none. A load that isn't booked never goes. *(proved)*
- **Must hold:** A trip with a load keeps the margin, with the fewest whole buckets. *(proved)*
- Each day the harbor offers a piano (800 kg, $8), a boiler (1,600 kg, $24) and a church bell (2,800 kg, $60). The piano's hour is 11:00 on day 1, and five hours later each day. The boiler's is six hours after it, and the bell's is eleven hours after it. In this count, 06:00 follows 21:00.
- Booking and canceling are free, and change nothing else. The night clears the bookings. *(proved)*
- Nothing is booked or canceled once the line has opened.
- A load fills the rising car, and goes against whoever is riding down, even if that's nobody. Riders going up keep their turn, and judge the next car. *(proved)*
- The operator doesn't count that as a shortage. A car that can't lift a load runs as it would without it.
- The fee is earned as the load leaves, and the forfeit is paid as its hour ends. Both count in that hour. A carried load is weight lifted, but is never a rider or a walker, and makes no habits.
- For a load that won't go, the forecast gives the least that any of its hour's cars is short, with the water that the car could take. That includes cars that have already gone. The operator warns of the forfeit, and until the line opens adds that canceling is free.
- Each day that carries all three loads adds one to the run, and any other day ends it. The seventh goal is met on the first night that the run is three or more. *(proved)*

### Money and building

- A day's profit is its riders' fares and the fees of the loads that have gone, less the cost of its trips and half the fee of each load that was left at the end of its hour. *(proved)*
- The whole day's report has the true profit, water, and numbers who rode and walked. *(proved)*
- At night, cash changes by just the day's profit and one grant for each goal that's met for the first time. *(proved)*
- A work can be built exactly when you don't have it, can afford it, and have any work that must come first. So building never runs up a debt, and nothing is paid for twice. *(proved)*
- Nothing is built once the line has opened.
- Cash can go below zero, which only stops you from building.
- The ledger keeps 100 days.

### The timetable

- Any hour that isn't over can be changed, and no other. An hour's trips may change while it runs, even if more than six then fit.
- Setting a bar changes no other bar. *(proved)*
- A morning opens with last night's timetable.

### The usual timetable

- **Must hold:** The usual timetable changes only when the player keeps another or starts over. It's proved that building, booking and the night leave it alone, and the rest is only tested.
- **Must hold:** Keeping changes nothing about how the day runs, and neither button books, cancels or costs anything. It's proved that keeping changes nothing else in the saved game. That it leaves the clock and a half-played day alone, and that going back saves only the timetable, is only tested.
- **Keep as usual** remembers both fares and the trips for all sixteen hours, even those that are over, in place of any that were kept before. *(proved)*
- **Back to usual** restores those fares and trips from the present hour on, and leaves the earlier hours. It's possible exactly when a timetable has been kept and going back would change something. *(proved)*
- Keep as usual is disabled while the timetable is the usual one, and Back to usual whenever it isn't possible.
- Nothing goes back by itself. So an hour that was redrawn for a load, and is over, has to be put back the next morning.

### Undo and Redo

- Undo and Redo leave the hours that are over. *(proved)*
- They change only the timetable, whichever of the desk's tabs is showing. They don't touch a purchase, a booking or the usual timetable.
- A drag is one step, and so is Back to usual.
- Undo keeps the last 1,000 steps, and goes no further back than the morning.

### The save

- The game is saved in the browser's local storage as it stands each morning, with the latest timetable, the bookings and the usual timetable. A browser that's killed can lose its last minute of saves, which may be several days of the game.
- A half-played day isn't saved, so a reload takes it back to its morning. That undoes even a forfeit.
- New railway wipes your game only after you've said yes in a dialog. *(proved)*
- If the save can't be read, the page says so and offers a new game. Playing on moves the old save to the storage key `railway.unread`, from which the page has no way to bring it back.
- A new game, or a save from an older build, has nothing booked, no run and no usual timetable. An older build drops those three without notice, and can't read a save that has met the seventh goal.
- A goal or a work that's listed twice in a save counts once. Beyond that, a save that was edited by hand gets no special care.

### Two browser tabs

- Any change to the save in one tab takes another tab's half-played day back to its morning, without notice. Keep as usual is such a change.
- A tab that has missed another's change to the timetable takes that timetable. It drops the edit that it was making, or keeps nothing if the press was Keep as usual.
- A tab that has missed another's usual timetable also drops the edit that it was making.
- A tab that's still showing an earlier day books nothing.

### The bars

- **Must hold:** A bar changes only when the player aims at it, or uses a control that's meant to change it.
- **Must hold:** A level drag sets every hour that it crosses, and that isn't over, to the same value.
- A mouse or a pen draws from the moment that it's pressed. Quick presses on the bars all count.
- A finger sets off once it has moved 10 px. If it sets off up or down, it scrolls the page, changes no bar, saves nothing, and leaves Undo and Redo as they were. If it sets off sideways, it draws, starting with the hour that it first touched, and may then go any way. A tap sets one bar.
- A touch that's interrupted before it taps or draws changes nothing. A second finger or a dialog interrupts it, and a second finger never sets a bar. A touch that stops a coasting page isn't a tap.
- The bars keep still while they're drawn on, at any width, so whatever is above them has the same height for every timetable. The notice of an unreadable save leaves its room empty for the rest of that day. If the page is scrolled in mid-drag, heights count from where the bars were as the drag began.

### Dialogs

- **Must hold:** A press is never ignored because of one that ended more than half a second before. A touch on a page that's still coasting isn't ignored, since it stops the page. The half second is a timer in the page, so a stall can stretch it.
- A double click or tap that closes a dialog does just what a single one does. A press is taken as its second half only if it comes within half a second of the first being let go, and within 10 px for a mouse or 40 px for a finger. A touch that scrolls or is canceled is never the first of two.
- A press that's down as a dialog closes or opens clicks nothing when it's let go.
- The evening's books open at their top every night, and Enter brings the next morning.

### The screen

- **Must hold:** From 320 px wide up, the page never scrolls sideways, and every control in the top bar is wholly on the screen.
- A sum stays on one line with its sign.
- Forced high-contrast colors blank the bars and most charts.

## The code

Everything is under site/src/.

- The game itself is in rules/, which has no vars or views. Start at trips.stet and day.stet. What a player calls a load is a `Cargo` there.
- session.stet has the state and the clock, and app.stet lays out the page.
- scene/ draws the hill in SVG, and desk/ has the controls and the charts.
- A press on the bars goes through three files in desk/. surface.stet decides whether it taps, drags or scrolls, stroke.stet sets the hours that it crosses, and lane.stet shows the bars. Before any of them, double_press.stet drops a press that a dialog has spoiled.

A module's tests are beside it, in a file of the same name. A rule that spans several modules has a file of its own.

| The tests of | are in |
|-|-|
| Undo and Redo | undo.tests |
| the usual timetable | usual.tests |
| the save | saving.tests |
| two browser tabs | two_tabs.tests |
| the whole page on a narrow screen | fit.tests |
| a finger on the bars | desk/touch.tests |
| the bars keeping still | desk/steady.tests |
| the first day above | app.tests |

The page's tests share helpers.tests, and all the tests share the timetables in rules/samples.tests.

The page uses Stet's look, icons, tabs, dialog, toasts, tooltips, shortcuts, extra/data_table and extra/undo. The timetable's bars are written by hand, since one stroke has to set many hours, which no slider does. So are the charts, for which there's no part.
