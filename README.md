# Downhill Pays for Uphill

A game in a web page. You run a hillside railway whose two cars share a cable and have no engine: the heavier one goes down and hauls the other up. Water can make up the weight, but the spring is meager, so it often pays to pay people to ride down.

    stet run --watch    # serves it at http://127.0.0.1:8080
    stet test
    stet prove

It's written in Stet, whose pages are experimental. It has been tried only in Chromium, and needs Node 22.15 or later to serve or test.

## How to play

1. **Draw the timetable.** Drag across the bars, or use the arrow keys, to set each hour's two fares and its trips. On a touch screen, drag sideways or tap, since a swipe up or down scrolls. The forecast is a rehearsal of the whole day, and follows as you draw.
2. **Book heavy loads** for a fee, and buy the weight to lift them in their hours. The forecast under the bars says whether they'll go. Keep your usual timetable first, and one press puts the bars back afterward.
3. **Open the line** and watch, or skip to evening. Any hour that isn't over can still be changed.
4. **Build** reservoirs, larger cars and attractions in the morning. With a return tank, spare downhill weight hauls water back up.
5. **Meet the council's seven goals.** Riders become regulars, and in the end the morning's bread lifts the evening's sightseers.

## The rules that it keeps

### Proved

These hold for every timetable and every crowd, even if the timetable changes during the day.

- **Trips.** A trip starts only when the descending car outweighs the rising one by the railway's margin, water and any heavy load included. The operator adds the fewest whole buckets that achieve this. No car runs empty both ways, and no trip starts until the last is in.
- **The stairs.** People take the stairs when the next car's fare and their wait exceed their limit, and only then. Nobody is carried, or stays in a queue, beyond their limit. A minute's wait counts as a cent, and once no car is left to come, everyone walks.
- **The timetable.** The next car is the first on the timetable once the last trip is in, and charges its own hour's fares. A car is passed over only if the timetable was changed while that trip was on the hill. Setting a bar changes no other bar. Undo and Redo leave the hours that are over.
- **The usual timetable.** Keeping remembers the whole timetable and changes nothing else in the game, so the same day is run. Building, booking and the night leave it alone. Going back restores the usual fares and trips from the present hour on, and leaves the earlier hours. It's possible exactly when it would change something.
- **Loading.** A car that's due, and isn't still on the hill, is loaded. Riders board in turn, and unless a heavy load fills the rising car, nobody is left who had a place and could have been lifted in their turn. No car, tank or reservoir is overfilled.
- **The return tank.** A trip that has one brings back all the water that it can. That the day's trips use the tank that you've built is only tested.
- **Running short.** The day records a lack of water exactly when a car took no heavy load, and a full tank would have carried more riders. That the chart and the operator pass this on correctly is only tested.
- **Heavy loads.** A load goes only if it's booked, in its own hour, once, and with no rider beside it. It goes on the first car that's due, isn't passed over, and can lift it. By closing time each booked load is in the books either as carried or as forfeited. Booking and canceling change nothing else, and the night clears the bookings. That the day is given the loads that you booked, at that day's hours, is only tested.
- **Three days running.** Each day that carries all three loads adds one to the run, and any other day ends it. The seventh goal is met on the first night that the run is three or more.
- **Riders.** Each joins their own direction's queue at their own minute. By closing time each has crossed exactly once, by car or by the stairs, and nobody is left waiting.
- **Water.** Every bucket is accounted for. The spring gives its full flow each hour, and only what won't fit is spilled. It runs on at the day's rate for the eight hours of the night, until the reservoir is full, and the next day opens with that water.
- **Money.** A day's profit is its riders' fares and the fees of the loads that have gone, less the cost of its trips and half the fee of each load left at the end of its hour. A work can be built exactly when you don't have it, can afford it, and have any work that must come first. So building never runs up a debt, and nothing is paid for twice. At night, cash changes by just the day's profit and one grant for each goal that's met for the first time.
- **The books.** The whole day's report has the true profit, water, and numbers who rode and walked.
- **Habits.** A crowd gains no regulars in an hour unless the day's report shows it riding in that hour, the one before or the one after.
- **Starting over.** New railway wipes your game only after you've said yes in a dialog.

### Where the proofs stop

- They're about calls that return, and don't rule out a panic. The one about starting over also trusts Stet's model of a page, and doesn't stop other code from replacing the save.
- They take the game's numbers and tables as given: a bucket's weight, a trip's length and cost, the prices and grants, the loads' weights, fees and hours, the weather, what each work does and which must come first, and who comes with what weight and limit.
- They take the verdict on whether each of the first six goals is met as given too.
- Apart from starting over, they end at site/src/rules/. That the page gives the rules the right day, hour and timetable, and so which hours count as over, is only tested.
- They don't cover a save that was edited by hand, which may list a goal or a work twice. That such a repeat changes nothing is only tested.

### Checked as it runs

Each night checks that the day is over, and was run with that morning's cars, reservoir, water, spring, riders and bookings. If not, it panics and saves nothing.

### Only tested

- All that the proofs take as given, with each goal tried at its target and one short of it.
- The figures for each hour and each crowd, which shortages the report shows and in which hours, the reservoir's level through the day, and how far short a load's best car is. These are compared with a plain model of a day, in site/src/rules/model.tests.
- That a day with nothing booked runs exactly as before. The claims above hold it to the same rules, and the totals of forty days are compared with those of the last build that had no loads.
- That rides do make regulars, how fast habits grow and fade, the sum for balance, the ledger of past days, and that the game can be won.
- That the forecast comes true, and the day keeps step with the clock. Both are checked after every event of every page test.
- That the page keeps a usual timetable only at the player's press, and forgets it on starting over. That keeping leaves the clock and a half-played day alone, and that going back saves only the timetable, as one step for Undo.
- That a past hour can't be changed, that nothing is built, booked or canceled once the line has opened, the minute at which the till shows a forfeit, what Undo and Redo bring back, two tabs at once, and all that the page draws and saves.
- All of "The controls", below. Those tests run in Chromium, with its imitation of a touch screen, at some dozens of widths and in one set of fonts. A touch that stops a coasting page, and a press after a dialog was flung or right-clicked, were tried only by hand, and a pen not at all.

The page tests' figures for day 1 were first worked out by a separate program, which isn't kept here. Those for heavy loads, the usual timetable and the controls are the owner's.

## Heavy loads

- **Offers.** Each day the harbor offers a piano (800 kg, $8), a boiler (1,600 kg, $24) and a church bell (2,800 kg, $60). The piano's hour is 11:00 on day 1, and five hours later each day. The boiler's is six hours after it, and the bell's eleven. 06:00 follows 21:00.
- **Booking** and canceling are free until the line opens. A booking is for that day alone, and is saved with the morning. Undo doesn't touch it, and a tab that's still showing an earlier day books nothing.
- **The lift.** A load waits through its hour, and goes on the first car that can lift it, with whoever is going down, even nobody. It fills the rising car, so riders going up keep their turn and judge the next car. The operator doesn't count that as a shortage. A car that can't lift it runs as it would without it.
- **The books.** The fee is earned as the load leaves. One that's left forfeits half its fee as its hour ends. Both count in that hour. A carried load is weight lifted, but is never a rider or a walker, and makes no habits.
- **The forecast** for a load that won't go gives the least that any of its hour's cars is short, with the water that the car could take. That includes cars that have already gone. The operator warns of the forfeit, and until the line opens adds that canceling is free.
- **The seventh goal** takes all three loads on three days running. A day with fewer ends the run. An older save opens with nothing booked and no run. An older build can't read a save that has met this goal.

These must always hold:

- Each booked load ends in exactly one way: carried once, in its own hour, for its fee, or left, for its forfeit. It's left only if no car that was due in its hour, and not passed over, could lift it.
- A trip with a load keeps the margin, with the fewest whole buckets.
- With nothing booked, a day runs exactly as it did before there were loads.

## The usual timetable

- **Keep as usual** remembers both fares and the trips for all sixteen hours, even those that are over, in place of any that were kept before. It's disabled while the timetable is the usual one. Undo doesn't touch it.
- **Back to usual** sets the bars to the usual timetable, as one step for Undo and Redo. Like any edit, it leaves the hours that are over, which can be put back the next morning. It's disabled until a timetable has been kept, and whenever it would change nothing.
- **It's saved with the game,** and outlasts nights and reloads. A new game or an older save has none, and an older build drops it. Nothing goes back by itself: a morning opens with last night's timetable.
- **Two tabs.** Keeping is a change to the save, so it takes another tab's half-played day back to its morning. A tab that has missed another's timetable keeps nothing, and one that has missed another's usual timetable drops the edit that it was making.

These must always hold:

- The usual timetable changes only when the player keeps another or starts over.
- Keeping changes nothing about how the day runs, and neither button books, cancels or costs anything.

## The controls

- **A finger on the bars** that sets off up or down scrolls the page. It changes no bar, saves nothing, and leaves Undo and Redo as they were. One that sets off sideways draws, starting with the hour that it first touched, and may then go any way. A tap sets one bar. A touch that's interrupted before it taps or draws changes nothing.
- **Setting off** takes 10 px. A second finger or a dialog interrupts a touch that hasn't set off, and a second finger never sets a bar. A touch that stops a coasting page isn't a tap. A mouse or a pen draws from the moment that it's pressed.
- **The bars keep still** while they're drawn on, at any width, so whatever is above them has the same height for every timetable. The notice of an unreadable save leaves its room empty for the rest of that day. If the page is scrolled in mid-drag, heights count from where the bars were as it began. A sum stays on one line with its sign.
- **Dialogs.** A double click or tap that closes a dialog does just what a single one does. A press is taken as its second half only if it comes within half a second of the first being let go, and within 10 px for a mouse or 40 px for a finger. Any later press counts, however the earlier one ended and however the dialog was closed. A touch that scrolls or is canceled is never the first of two. Quick presses on the bars all count. A press that's down as a dialog closes or opens clicks nothing when it's let go.
- **The evening's books** open at their top every night, and Enter brings the next morning.

These must always hold:

- A press is never ignored because of one that ended more than half a second before. A touch on a page that's still coasting isn't ignored, since it stops the page.
- A bar changes only when the player aims at it, or uses a control that's meant to change it.
- A level drag sets every hour that it crosses, and that isn't over, to the same value.
- From 320 px wide up, the page never scrolls sideways, and every control in the top bar is wholly on the screen.

## What the owner has settled

- People judge only the next car, so someone may walk at 06:50 who'd have taken a cheaper 07:15.
- An hour's trips may change while it runs, even if more than six then fit. A car that's due before the last is in is passed over, and riders are offered the one after.
- A half-played day isn't saved. A reload, or a change in another tab, takes it back to its morning.
- The save stays in the browser's local storage, which can lose its last minute if the browser is killed. One that's edited by hand needs no more care.

## What the brief left open

- A cart takes one place and pays one fare, as a person does.
- If water is short, or the tank can't hold enough, the last in line at the harbor are left. They wait for the next car if it's still within their limit. A car with no load, and nobody to carry either way, doesn't run.
- Each hour's last car leaves at five to. A rider pays the fare of the hour in which their car leaves, and counts in the hour in which they board or give up.
- A trip takes five minutes, and costs 30¢ to run. Cash can go below zero, which only stops you from building.
- *Balance* is the share of the lifting, margins included, that wasn't done by water, after taking off the water that was brought back.
- Nothing is random. The weather repeats every nine days.
- The game is saved in the browser as it stands each morning, with the latest timetable. The ledger keeps 100 days.
- If the save can't be read, the page says so and offers a new game. Playing on moves the old save to the storage key `railway.unread`.
- A tab that has missed another's change to the timetable takes that one, and drops the edit that it was making.
- Undo changes only the hours that aren't over, and goes no further back than the morning.

## Limits

The owner has accepted these.

- Undo keeps the last 1,000 steps.
- Undo changes only the timetable, whichever tab is showing.
- Forced high-contrast colors blank the bars and most charts.

## The code

- site/src/rules/ is the game, with no vars or views. Start at trips.stet and day.stet.
- site/src/session.stet has the state and the clock.
- site/src/double_press.stet drops the rest of a double click or tap that closed a dialog, and of a press that was down as one closed or opened.
- site/src/scene/ draws the hill in SVG, and site/src/desk/ has the controls and charts.

It uses Stet's look, icons, tabs, dialog, toasts, tooltips, shortcuts, extra/data_table and extra/undo. The timetable's bars are written by hand, since one stroke has to set many hours, which no slider does. So are the charts, for which there's no part.
