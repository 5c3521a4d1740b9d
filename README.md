# How to Ring a Planet

Send a loose rubble moon close past a planet, and let the tides pull it into the rings and moonlets that were ordered.

Pick one of twelve orders, or free play. Choose a moon, and set its closest pass, speed and spin with the sliders or by dragging the gold knobs. Then send it, and watch 360 rocks for a week, which takes about 35 seconds. You can pause, change the pace, pan, zoom or skip to the end. Each order has a hint, which can also set up a launch that fills it. Press `?` for the keys.

In free play and the last three orders, you can then add a second moon to the sky that the first one left, and choose the hour at which it leaves.

Every result gets a portrait, which goes in an album in your browser. You can save one as a picture, or copy a link that sets up the same flight for a friend.

It's written in Stet, whose pages are experimental. It has only been tried in Chromium.

    stet run --watch                  # serves it at http://127.0.0.1:8080
    stet prove --thorough             # proves the claims
    stet test --thorough --scripts    # runs the tests, which need Chromium and Python
    stet release                      # writes the site to site/dist

## Settled by the owner

1. **Two moonlets are one as soon as they touch,** even if they only brush at the last look.
2. **A loose rock that's lying on a moonlet is ring for its first day.** So it counts toward an order's ring.
3. **If rocks are in the way at the chosen hour, the second moon waits,** and its 24 hours count from the end of the delay. Free play's hint leaves the delay alone.
4. **A moonlet that's being drawn out into a stream counts as one** while its rocks are one chain.

## The orders

| Order | What it asks for |
|-|-|
| A First Ring | A ring of 230 rocks |
| The Keepsake | A ring of 40 rocks, a moonlet of 250, and at most 10 fallen or escaped |
| A String of Beads | 5 moonlets |
| Ice and Ink | A ring of 80 rocks that's 80% ice, and exactly one moonlet, which is 50% iron |
| Shooting Stars | 150 rocks fallen, a ring of 100, and at most 10 escaped |
| The Gold Band | A ring of 80 rocks that's 85% sulfur |
| Passing Stranger | A ring of 60 rocks that's 95% ice, 250 escaped, and no moonlets |
| A Bit of Everything | A ring of 200 rocks, with 10% of each material |
| Salt and Pepper | A ring of 120 rocks, a moonlet that's 80% ice, and one that's 50% iron |
| Silver and Gold | A ring of 400 rocks that's 25% ice and 25% sulfur |
| The Shepherd | A ring of 300 rocks, and a moonlet of 350 |
| The Marble | A ring of 40 rocks, and a moonlet that has 200 rocks from each moon |

Each figure is the least that will do, unless it says otherwise, so The Marble allows other moonlets too. The first nine orders take one moon, and the last three take two.

## A second moon

- **It's aimed** with the usual controls while the sky stands still, and starts where the first did. There's no third.
- **It can be delayed** by 0 to 24 whole hours from the end of the first week, with a slider that the first moon doesn't have. The sky shows the first moon's rocks as they'll be at that hour, with a line of their counts. Those hours pass at once. The launch's words then end with its delay, as in "Delayed 3 hours."
- **Every moonlet is marked** while it's aimed, whatever its shape, with a circle and its number. The number goes above the circle, or else in the nearest place that's clear of the words, the planet, the launch and the other marks. In a window that's 500 pixels high or less, the sentence above the sky is left out.
- **The delay is part of the second launch.** It begins at 0, and stays where it's put, as the other sliders do. A two-moon order's hint puts it back to 0, and free play's hint leaves it alone.
- **It waits** if, when its delay is over, any aloft rock's center is within 25,000 km of its start. The sky runs on, a whole hour at a time, until none is. Those hours pass at once too, and the page says how many there were, not counting the delay. If 24 aren't enough, the page says so, nothing is sent, and the sky stays as it was shown.
- **It gets a full week,** whatever its delay and its wait. In it, all the rocks pull on and hit each other alike, however fast they meet.
- **The tally** has 720 rocks from its start, and each row says how many came from each moon. The hourly looks go on through the delay and the wait, and the launch neither makes nor ends a moonlet among the old rocks. The second moon counts as having been whole before its start.
- **Afterward, or in flight,** you can aim it again from the same first week, or start over. Starting over keeps both launches in the controls.
- **A two-moon order** is judged only when the second week ends, and its first week gets no verdict or portrait. Its hint sets up both launches, and starts over if the sky was left by another first launch.
- **Each pair of launches** gets its own portrait, which names both, and another delay makes another pair. In free play, the first week gets one too.
- **A link** adds `&second=` and the second launch, which ends with its delay if it has one, as in `lychee_73_78_13_3h`. Older links and portraits have no delay. A link, and "Use this launch", set up both, and the second is in the controls when you add it. If the second or its delay is damaged, the page says so, and sets up the first for the link's order. A link that has a good second launch and a one-moon order opens in free play, and says so.

## What the brief left open

- **The forces** are the planet's gravity, the rocks' gravity on each other, their collisions, and a thin haze. The haze slows motion toward and away from the planet, and stands in for the thousands of orbits in which collisions would round off a real ring. The sky is flat, the planet doesn't move, and gravity between rocks is blurred over about two rocks' widths.
- **A moonlet** is made of one or more groups, each of 10 or more rocks that have been in one clump at every hourly look for the last 24 hours. Two moonlets that meet are counted as one at once, since the player sees one body, so not all of a moonlet's rocks need have been together for a day. In `bonbon_87_77_12`, the moonlet of 27 is parts of 10 and 17 that were apart three hours before the end. The moon counts as having been whole before its launch. One that survives is a large moonlet, and a piece of 10 or more rocks that breaks off it is a moonlet at once.
- **The ring** is every other rock that's still aloft, including a far straggler, and a loose one that has only just joined a moonlet.
- **A rock has fallen** when its center goes below the clouds. It never comes back, and nor does one that has escaped.
- **A clump of 10 or more rocks escapes as one,** as soon as all of them are over 400,000 km above the clouds. Until then all of them are aloft, however far out, and they move, show and count as any others do. Any other rock escapes by itself, as soon as it's that far out. A clump is the rocks that a chain of near neighbors joins at that moment, so it needn't be a moonlet. This goes for both weeks, a delay and a wait. A link from before this rule may give another flight now, but a saved portrait stays as it is until its launches are flown again.
- **An order** is judged at the end of its last week, and percentages are rounded down. Changing to another order calls off a flight. A filled order stays filled, even if its portrait is deleted or the browser crashes.
- **A portrait** is a long exposure. It spreads each ring rock's light round its orbit, enlarges the moonlets by about a third, and turns them along their orbits to get them clear of the planet and of each other. None of that changes a count.
- **With reduced motion,** the finished sky stands still, with its moonlets where its portrait has them.
- **If the browser won't let the album be read,** the album says so, and the game goes on. What was saved comes back when the browser allows it and the page is reloaded.
- **A link** that's damaged says so. If only its order is damaged, its launch is still set up, in free play. So is a launch that names no order.

## Its rules

### Proved

These hold for every launch and every pair of launches, unless the code panics. The claims are in the files named, in site/src/rules.

The proofs are about the rules, and not about what's on the screen. That the page flies the launches you chose, shows the right sky and counts, and judges an order only when its last week ends, is only tested. The proofs also take the simulation's own scale for hours and kilometers on trust, and Stet's proofs for pages are experimental.

- **Every rock keeps its material and its moon.** A flight always has 360 rocks for each moon that has been sent. A rock that has fallen or escaped never changes again (flight.stet, physics.stet). That each moon has the right layers is only tested.
- **Every rock is counted exactly once,** as ring, moonlet, fallen or escaped, under its own material and moon. The counts add up to the moons, material by material (census.stet, flight.stet).
- **A rock has fallen just when its center is below the clouds.** One that has escaped is over 400,000 km above them. One that's that far out and still aloft is in a clump of 10 or more, some of which isn't that far out. That's settled after every step, and the week's final counts agree with it (physics.stet, flight.stet).
- **The edge of the sky never takes part of a clump of 10 or more rocks and leaves the rest.** It takes such a clump just when all of it is over the edge, takes any other rock just when that rock is, and moves none (escape.stet). That a step asks it after each of its four ticks, and lets no rock escape in any other way, is only tested.
- **Moonlets are rocks that stay together.** The sky is looked at every hour, and a clump is the rocks that a chain of near neighbors joins. A rock that's aloft is in a moonlet just when it and the same 9 or more others have shared a clump at every look for the last 24 hours. A moon counts as having been whole before its launch. So a chance meeting of loose rocks never makes a moonlet, and none has fewer than 10 rocks. Moonlets that are in one clump now count as one (logbook.stet, clumps.stet, flight.stet). Which rocks are near enough to be neighbors is only tested.
- **A second moon starts as one moonlet of its own,** and sending it makes and ends no moonlet among the old rocks. The hourly looks go on through its delay and its wait, so the old moonlets can still change in those hours (logbook.stet, flight.stet).
- **A second moon never leaves before its delay is over.** It leaves at the first whole hour from then when its start is clear, and is held back only if 24 more hours aren't enough. Its week then runs from hour 0 to hour 168 (flight.stet). That clear means no aloft rock within 25,000 km is only tested.
- **Only the physics moves rocks.** A moon starts out moving and turning as one solid body (launch.stet). From then on, the same step of physics is repeated, also through a delay and a wait. So the launches alone, with the second's delay, decide where every rock is, and the order, the pace and the counting have no say (flight.stet). The rocks' pull on each other is worked out by one law everywhere in the sky (physics.stet). That a step applies this pull and the other three forces correctly, and nothing else, is only tested. So it's tested, and not proved, that only those forces break a moon.
- **An order is filled just when the counts meet its row of the table above,** and never by a sky with no ring and at most one moonlet (order.stet). The figure for each thing that it asks for is read correctly from the counts, and a percentage is the exact share, rounded down (wish.stet, material.stet).
- **Only a portrait that fills its order can earn a check mark** (site/src/progress.stet). That the portrait is of the flight just ended, and that the mark goes on that order and stays there, is only tested.

### Checked as it runs

A portrait has to have 360 rocks for each of its moons, each of the right material and moon, as many moons as its order takes, and no delay on its first. So no order is marked with the wrong number of moons. A portrait that doesn't is refused when it's read from the album, which leaves it saved and says how many it can't read.

### Only tested

- **A step is just the four forces, and the edge.** forces.tests has a plain model of them, with its own numbers, and every rock has to end a step where the model has it. It's compared on four real flights (every step of the first 12 hours, and then about one an hour), on every step in which a rock is lost in the first two days of two more, on steps from the first day of generated launches and of a second moon that plows into a ring, and on small heaps at every height from the clouds to the edge of the sky.
- **No touch is missed in a second week.** The physics then searches for collisions at each of a step's four ticks, and matches the model for pairs that meet at up to 60 km/s. A tick is 50 seconds, so a glancing blow can fall between two, and so could a head-on one at over about 23 km/s. The fastest meeting in the first 30 hours of 300 pairs of launches was under 18 km/s.
- **A flight in which no clump of 10 or more reaches the edge ends as it always has,** to the last digit for four launches and two pairs. For that, one moon's rocks keep the quicker search, of those that begin a step within 4,000 km of each other. It could be a step late for a pair that closes at over about 15 km/s, but a sweep of the first two days of 7,600 launches found no such pair.
- Each of the five moons comes back whole from a swing over the edge. A portrait that an earlier flight left keeps its counts, and its check mark outlasts a new flight that misses.
- In an empty sky, a second moon does just what it does alone, with a delay or without. The wait is tried on real skies, and on made-up ones at 25,000 km and at 24 hours, also after a delay.
- What the forces do: Kepler's period, bounces, and angular momentum over a whole violent flight. Far from the planet, each moon holds together for a day at its fastest spin. A close pass breaks a moon that a distant one leaves whole, and loose rocks gather again beyond the ring.
- Every hourly look of two real flights finds the same clumps as a plain flood fill.
- A launch is aimed at the height, speed and spin that were chosen, and each order is filled by its hint's launches.
- The page gives the same counts as the rules, however a flight is paused or paced. Two launches give the same counts whatever was tried before, and from a link. Throughout every page test, the flight is of the launches that are shown, a second moon is aimed at the sky that the first one left as it will be after the delay, and only a whole week is judged. A filled order outlasts a later miss, its portrait's deletion, another tab that finishes at the same time, and the loss of local storage that a crash can cause.
- While a second moon is aimed, the numbers are the tally's, and each is in the clear. That's tried at every delay after four flights, and on generated moonlets of any shape, at six sizes. The numbers of two skies are also found on the page's canvas.
- In the portraits of generated skies, no moonlet is behind the planet or another moonlet. With reduced motion, every moonlet of six finished skies is read back from the canvas.
- Tab reaches every button, the sky and the tally's bars. A link says that it's damaged if it's cut or loses a character anywhere after `order=`, unless what's left is another good link, such as one that ends with its first launch, or just before its delay.
- The album says that it can't be opened when Chromium is set to block the site's data, and at five other refusals. A portrait and its mark outlast them all (test/refused_storage.py).
- Portraits and marks that were saved before there were second moons still read, and so do portraits from before there were delays. Each delay gets its own portrait, and comes back from its link and from "Use this launch".
- At 390 by 700, every order's tab, the sky, the wishes, the moons and the first slider are in view without scrolling, unless the hint is open. Scrolling and Tab both reach the Delay slider, with the sky and its counts still in view. A portrait's counts and launches are given again below it, in full-size text.
- The desk's buttons are in one row, with one line each, at every stage of a game. That's tried on seven screens, down to 568 by 320 and 320 by 568.
- Page tests also read back every order's wishes, the captions, the album, links, dragging, keys and a phone's layout, and sample the pixels of the moon, the ring and a portrait.

The trails, the flashes and the other labels on the canvas have only been looked at. So has the message for a second moon that can't be sent, with the limit lowered: no launch is known to cause it, and the longest wait after 1,300 likely ones, with no delay, was 6 hours.

## The code

| In site/src | What it has |
|-|-|
| rules/ | The moons, the forces, the edge of the sky, the counting and the orders, with no vars or views. physics.stet runs as Wasm. |
| paint/ | The camera, and everything that's drawn on a canvas. |
| views/ | The markup, the styles and the pointer's handlers. |
| game.stet, progress.stet, album.stet, links.stet | The state, and what's saved or shared. |
| words.stet | Numbers and results as sentences. |

Rubble is chaotic, so any change to the forces or to the heap changes how every launch turns out. Old links will then give different flights. If forces.tests fails, the forces are no longer the four above, and a new example won't mend that. Change its model only for a change that you meant, and only then find new examples for the orders that the tests name. An order's terms are in `Order.wishes`, and are said again in its claim, in its card's test and in the table above, so change all four together.

The page uses Stet's look, icons, tabs, dialogs, toasts, tooltips and shortcuts, extra/gestures, and extra/zoomable's buttons. It leaves extra/zoomable's frame, which magnifies a picture that has edges, because the sky is redrawn at each scale. It leaves extra/data_table, because the tally is a few bars with nothing to sort or filter.
