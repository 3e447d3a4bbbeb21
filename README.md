# Downhill Pays for Uphill

A game in a web page. You run a hillside railway whose two cars share a cable and have no engine: the heavier one goes down and hauls the other up. Water can make up the weight, but the spring is meager, so it often pays to pay people to ride down.

    stet run --watch    # serves it at http://127.0.0.1:8080
    stet test
    stet prove

It's written in Stet, whose pages are experimental. It has been tried only in Chromium, and needs Node 22.15 or later to serve or test.

## How to play

1. **Draw the timetable.** Drag across the bars, or use the arrow keys, to set each hour's two fares and its trips. The forecast is a rehearsal of the whole day, and follows as you draw.
2. **Open the line** and watch, or skip to evening. Any hour that isn't over can still be changed.
3. **Build** reservoirs, larger cars and attractions in the morning. With a return tank, spare downhill weight hauls water back up.
4. **Meet the council's six goals.** Riders become regulars, and in the end the morning's bread lifts the evening's sightseers.

## The rules that it keeps

These are proved, for every timetable and every crowd:

- A trip starts only when the descending car outweighs the rising one by the railway's margin, water included.
- The operator adds the fewest whole buckets that achieve this.
- People take the stairs when the next car's fare and their wait exceed their limit, and only then. Nobody is carried, or stays in a queue, beyond their limit. A minute's wait counts as a cent, and once no car is left to come, everyone walks.
- When a car is loaded, riders board in turn, and nobody is left who had a place and could have been lifted. No car, tank or reservoir is overfilled.
- Within a day, every bucket is accounted for, and the number who have come equals the number who are waiting, have ridden or have walked.
- Building never runs up a debt, and nothing is paid for twice. At night, cash changes by just the day's profit and the grants for goals that hadn't been met before.

These are only tested: that a car which is due is in fact loaded, who comes and when, what each work does, how habits grow, the water that's carried overnight, the sums for weight, profit and balance, whether a goal is met, that the forecast comes true, that the game can be won, and all that the page draws and saves. The page tests' figures for day 1 came from a separate model of the rules, which isn't kept here.

## What the brief left open

- A cart takes one place and pays one fare, as a person does.
- If water is short, the last in line at the harbor are left. They wait for the next car if it's still within their limit. A car with nobody to carry either way doesn't run.
- Each hour's last car leaves at five to. A rider pays the fare of the hour in which their car leaves, and counts in the hour in which they board or give up.
- A trip takes five minutes. If a change of timetable makes a car due before the last is in, that car doesn't run, and riders are offered the one after.
- A trip costs 30¢ to run. Cash can go below zero, which only stops you from building.
- *Balance* is the share of the lifting, margins included, that wasn't done by water, after taking off the water that was brought back.
- Nothing is random. The weather repeats every nine days.
- The game is saved in the browser as it stands each morning, with the latest timetable. A reload, or a change in another tab, takes a half-played day back to its morning. The ledger keeps 100 days.

## The code

- site/src/rules/ is the game, with no vars or views. Start at trips.stet and day.stet.
- site/src/session.stet has the state and the clock.
- site/src/scene/ draws the hill in SVG, and site/src/desk/ has the controls and charts.

It uses Stet's look, icons, tabs, dialog, toasts, tooltips, shortcuts, extra/data_table and extra/undo. The timetable's bars are written by hand, since one stroke has to set many hours, which no slider does. So are the charts, for which there's no part.
