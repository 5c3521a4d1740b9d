# How to Ring a Planet

This is a game about tides. You send a moon of 360 loose rocks close past a planet, which pulls harder on its near side than on its far side and can tear it apart. A week later, the rocks should have become the ring and the moonlets that were ordered. There are twelve orders to fill, and free play. Each result gets a portrait, which you can keep or share.

## Running it

It's a web page written in Stet, whose pages are experimental. It has only been tried in Chromium.

    stet run --watch                  # serves it at http://127.0.0.1:8080
    stet prove --thorough             # proves the claims
    stet test --thorough --scripts    # runs the tests, which need Chromium and Python
    stet release                      # writes the site to site/dist

## Filling a first order

1. Run `stet run --watch`, and open <http://127.0.0.1:8080/?order=first_ring&launch=pearl_25_70_0>. That chooses A First Ring, and aims the moon Pearl to pass at 25,000 km, with a speed of 7.0 km/s and no spin.
2. Press **Send the moon**. Its week takes about 35 seconds, or you can press **Skip to the end**.
3. The page says "Order filled" and "A rich icy ring with two icy moonlets". The tally has a ring of 302, moonlets of 34 and 14, 5 fallen and 5 escaped.
4. Press **See the portrait**, or **Next order**.

If you're stuck, each order has a hint, which can also set up a launch that fills it. Press `?` for the keys.

## The rules

### A launch

You choose one of five moons. They differ only in their layers, and denser rock holds together better.

| Moon | Its rocks, from the center outward |
|-|-|
| Pearl | 90 clay, 270 ice |
| Lychee | 90 iron, 270 ice |
| Bonbon | 140 ice, 220 clay |
| Apricot | 110 iron, 250 sulfur |
| Gobstopper | 40 iron, 80 clay, 110 sulfur, 130 ice |

You aim it with sliders, and can also drag the gold knobs for the first two.

| Slider | Its range | Its step |
|-|-|-|
| Closest pass | 5,000 to 100,000 km above the clouds | 1,000 km |
| Speed | 7.0 to 14.0 km/s, at the start | 0.1 km/s |
| Spin | 1.5 turns a day backward to 1.5 forward | 0.1 turns a day |
| Delay, for a second moon only | 0 to 24 hours | 1 hour |

The launches alone decide how a flight ends. You can pause, change the pace, pan, zoom or skip to the end without changing it.

### The forces

Only four forces move the rocks or break a moon: the planet's gravity, the rocks' gravity on each other, their collisions, and a thin haze. The haze slows motion toward and away from the planet, and stands in for the thousands of orbits in which collisions would round off a real ring. The sky is flat, the planet doesn't move, and gravity between rocks is blurred over about two rocks' widths.

### How rocks are counted

Every rock keeps its material, and is counted exactly once, as fallen, escaped, moonlet or ring. One that hasn't fallen or escaped is *aloft*, and one that has never comes back. A *clump* is the rocks that a chain of near neighbors joins at one moment. These rules hold through both weeks and the hours between them.

- **A rock has fallen** when its center goes below the clouds.
- **A rock escapes** as soon as it's over the edge of the sky, which is 400,000 km above the clouds. But a clump of 10 or more, even one that isn't a moonlet, escapes as one, as soon as all of it is over the edge. Until then its rocks move, show and count as any others do, however far out they are.
- **A rock is in a moonlet** when it and the same 9 or more others have shared a clump at every hourly look for the last 24 hours. A moon counts as having been whole before its launch. So one that survives is a large moonlet, and a piece of 10 or more that breaks off it is a moonlet at once.
- **Moonlets that are in one clump count as one,** since the player sees one body. That goes for one that's drawn out into a stream, and for two that only brush at the last look. In `bonbon_87_77_12`, the moonlet of 27 is parts of 10 and 17 that were apart three hours before the end.
- **The ring** is every other rock that's aloft. It includes a far straggler, and a loose rock for the first day that it lies on a moonlet.

### The orders

| Order | Moons | What it asks for |
|-|-|-|
| A First Ring | 1 | A ring of 230 rocks |
| The Keepsake | 1 | A ring of 40 rocks, a moonlet of 250, and at most 10 fallen or escaped |
| A String of Beads | 1 | 5 moonlets |
| Ice and Ink | 1 | A ring of 80 rocks that's 80% ice, and exactly one moonlet, which is 50% iron |
| Shooting Stars | 1 | 150 rocks fallen, a ring of 100, and at most 10 escaped |
| The Gold Band | 1 | A ring of 80 rocks that's 85% sulfur |
| Passing Stranger | 1 | A ring of 60 rocks that's 95% ice, 250 escaped, and no moonlets |
| A Bit of Everything | 1 | A ring of 200 rocks, with 10% of each material |
| Salt and Pepper | 1 | A ring of 120 rocks, a moonlet that's 80% ice, and one that's 50% iron |
| Silver and Gold | 2 | A ring of 400 rocks that's 25% ice and 25% sulfur |
| The Shepherd | 2 | A ring of 300 rocks, and a moonlet of 350 |
| The Marble | 2 | A ring of 40 rocks, and a moonlet that has 200 rocks from each moon |

Each figure is the least that will do, unless it says otherwise, so The Marble allows other moonlets too. Percentages are rounded down.

An order is judged only when its last week ends, so a two-moon order's first week gets no verdict or portrait. Changing to another order calls off a flight. A filled order keeps its check mark, even if a later try misses, its portrait is deleted or the browser crashes.

### A second moon

In free play and the two-moon orders, you can add a second moon to the sky that the first one left. There's no third.

- **It's aimed** while the sky stands still, and starts where the first did. Its controls begin as a copy of the first's, with no delay, and then stay where they're put.
- **Its delay** counts from the end of the first week. The sky shows the first moon's rocks as they'll be at that hour, with a line of their counts. The launch's words end with any delay, as in "Delayed 3 hours."
- **Every moonlet is marked** while you aim, whatever its shape, with a circle and its number. The number goes above the circle, or else in the nearest place that's clear of the words, the planet, the launch and the other marks.
- **It waits** if, when its delay is over, any aloft rock's center is within 25,000 km of its start. The sky runs on, a whole hour at a time, until none is, and the page says how many hours that took. If 24 beyond the delay aren't enough, the page says so, nothing is sent, and the sky stays as it was shown.
- **It gets a full week,** since the hours of its delay and its wait pass at once. All the rocks then pull on and hit each other alike, however fast they meet.
- **The tally** has 720 rocks from its start, and each row says how many came from each moon. Sending it neither makes nor ends a moonlet among the old rocks.
- **Afterward, or in flight,** you can aim it again from the same first week, or start over. Starting over keeps both launches in the controls.
- **A two-moon order's hint** sets up both launches, with no delay, and starts over if the sky was left by another first launch. Free play's hint leaves the delay alone.

### Portraits and the album

A portrait is a long exposure. It spreads each ring rock's light round its orbit, enlarges the moonlets by about a third, and turns them along their orbits to get them clear of the planet and of each other. None of that changes a count. With reduced motion, the finished sky stands still, with its moonlets where its portrait has them.

Portraits go in an album in your browser, and you can save one as a picture. Each order has one for each launch or pair of launches, which it names, and another delay makes another pair. In free play, both weeks get one. A portrait stays as it was saved until its launches are flown again.

If the browser won't let the album be read, the album says so, and the game goes on. What was saved comes back when the browser allows it and the page is reloaded.

### Links

A portrait's "Copy link" gives a link that sets up the same flight for a friend, as "Use this launch" does for you. This one has two moons:

    http://127.0.0.1:8080/?order=marble&launch=pearl_94_70_-13&second=lychee_73_78_13_3h

A launch is its moon, its closest pass in thousands of km, and its speed and spin in tenths. A backward spin is negative. A second launch ends with its delay, if it has one, and is in the controls when you add the moon.

A link that's damaged says so. If only its second launch or its delay is damaged, the first is still set up for its order. If only its order is damaged, or it names none, its launch is set up in free play. A link with a good second launch and a one-moon order opens in free play too, and says so.

Older portraits, check marks and links still open, and those that give no delay have none. But an older link may give another flight now, if it takes a clump of 10 or more to the edge.

### Small screens

At 390 by 700, every order's tab, the sky, the wishes, the moons and the first slider are in view without scrolling, unless the hint is open. Scrolling and Tab both reach the Delay slider, with the sky and its counts still in view. A portrait's counts and launches are given again below it, in full-size text.

The desk's buttons keep to one row, with one line each, down to 568 by 320 and 320 by 568. In a window that's 500 pixels high or less, the sentence above the sky is left out while a second moon is aimed. At 568 by 320, the header takes half the screen, and the buttons can cover a moonlet.

## What's proved

These hold for every launch and every pair of launches, unless the code panics. The claims are in the files named, in site/src/rules. The proofs are about the rules, and not about what's on the screen. They take the simulation's own scale for hours and kilometers on trust, and Stet's proofs for pages are experimental.

- **No rock is lost or changed.** There are always 360 for each moon that has been sent, each keeps its material and its moon, and one that has fallen or escaped never changes again (flight.stet, interlude.stet, physics.stet). That each moon has the right layers is only tested.
- **The counts add up to the moons,** with every rock under its own fate, material and moon (census.stet, flight.stet, interlude.stet).
- **The rules for falling and escaping hold after every step,** as far as a rock's height can show. It has fallen just when it's below the clouds, and has escaped only if it's over the edge. If it's over the edge and still aloft, it's in a clump of 10 or more that's partly inside. The week's final counts agree (physics.stet, flight.stet).
- **The edge takes just the rocks that its rule says,** never part of a clump of 10 or more, and moves none (escape.stet). That a step asks it after each of its four ticks, and lets no rock escape in any other way, is only tested.
- **Moonlets are just what their two rules say,** from a look at the real rocks every hour, also through a delay and a wait. So a chance meeting of loose rocks never makes one, and none has fewer than 10 rocks (logbook.stet, clumps.stet, flight.stet, interlude.stet). Which rocks are near enough to be neighbors is only tested.
- **A second moon leaves when its rules say,** at the first whole hour from the end of its delay when its start is clear. It's held back only if 24 more hours aren't enough. It starts as one moonlet of its own, sending it changes no old rock's fate, and its week runs from hour 0 to hour 168 (interlude.stet, flight.stet, logbook.stet). That clear means no aloft rock within 25,000 km is only tested.
- **Only the physics moves rocks.** A moon starts out moving and turning as one solid body (launch.stet). From then on, the same step is repeated, so the order, the pace and the counting have no say (flight.stet, interlude.stet). The rocks' pull on each other is worked out by one law everywhere in the sky (physics.stet). That a step applies the four forces correctly, and nothing else, is only tested, and so is the rule that only they break a moon.
- **An order is filled just when the counts meet what the table says it asks for,** and never by a sky with no ring and at most one moonlet (order.stet). Each figure is read correctly from the counts, and a percentage is the exact share, rounded down (wish.stet, material.stet).
- **Only a portrait that fills its order can earn a check mark** (site/src/progress.stet). That the portrait is of the flight just ended, and that the mark goes on that order and stays there, is only tested.

One more rule is checked as the page runs. A portrait has to have 360 rocks for each of its moons, each of the right material and moon, as many moons as its order takes, and no delay on its first. So no order is marked with the wrong number of moons. A saved portrait that breaks this rule is refused, and the album leaves it saved and says how many it can't read.

## What's only tested

### The physics

- **A step is just the four forces and the edge.** Every rock has to end a step where the plain model in forces.tests has it. They're compared on a sample of the steps of six real flights, of generated launches and of a second moon that plows into a ring, and on small heaps at every height.
- **No touch is missed in a second week,** which searches for collisions at every tick, and matches the model for pairs that meet at up to 60 km/s. But a tick is 50 seconds, so a glancing blow can fall between two, and so could a head-on one at over about 23 km/s. The fastest meeting in the first 30 hours of 300 pairs of launches was under 18 km/s.
- **Six launches and four pairs end as recorded, to the last digit.** To keep such flights, one moon's rocks use a quicker search, of the pairs that begin a step within 4,000 km. It could be a step late for a pair that closes at over about 15 km/s, but a sweep of the first two days of 7,600 launches found none.
- **The forces do what they should.** Tests check Kepler's period, bounces, and angular momentum over a whole violent flight. Far from the planet, each moon holds together for a day at its fastest spin, and each comes back whole from a swing over the edge. A close pass breaks a moon that a distant one leaves whole, and loose rocks gather again beyond the ring.
- **Clumps match a plain flood fill,** at every hourly look of two real flights.
- **A launch is aimed as it was chosen,** and each order is filled by its hint's launches. In an empty sky, a second moon does just what it does alone, with a delay or without. The wait is tried on real skies, and on made-up ones at 25,000 km and at 24 hours, also after a delay.

### The page

- **It flies the launches that you chose, and shows the rules' own counts,** however a flight is paused or paced, whatever was tried before, and from a link. Throughout every page test, the flight is of the chosen launches, a second moon is aimed at the right sky for its delay, and only a whole week is judged. That an order waits for its last week is tested too.
- **What you've earned is kept.** A check mark outlasts a later miss, its portrait's deletion, another tab that finishes at the same time, and the loss of local storage that a crash can cause. Older portraits and marks read back with their counts. A portrait and its mark outlast Chromium's blocking of the site's data and five other refusals, and the album reports each (test/refused_storage.py).
- **Links come back whole, or say that they're damaged.** Each delay comes back from its own portrait. A link is noticed if it's cut or loses a character anywhere after `order=`, unless what's left is another good link, such as one that ends with its first launch, or just before its delay.
- **Moonlets can be seen.** While a second moon is aimed, their numbers are the tally's and in the clear, in real and generated skies at six sizes. In the portraits of generated skies, none is behind the planet or another moonlet. Some skies' numbers, and their moonlets with reduced motion, are also read back from the canvas.
- **It fits small screens as described above.** The desk's buttons are tried on seven screens, at every stage of a game.
- **Tab reaches every button, the sky and the tally's bars.** Tests also read back every order's wishes, the captions, the album, dragging and the keys, and sample the pixels of the moon, the ring and a portrait.

The trails, the flashes and the other labels on the canvas have only been looked at. So has the message for a second moon that can't be sent, with the limit lowered. No launch is known to cause it, and the longest wait after 1,300 likely ones, with no delay, was 6 hours.

## The code

| In site/src | What it has |
|-|-|
| rules/ | The moons, the forces, the edge of the sky, the counting and the orders, with no vars or views. physics.stet runs as Wasm. |
| paint/ | The camera, and everything that's drawn on a canvas. |
| views/ | The markup, the styles, and the handlers for the pointer and the keys. |
| game.stet | Where the game stands, which is its `Scene`, and the moves that change it. |
| progress.stet, album.stet, links.stet | What's saved or shared. |
| words.stet | Numbers and results as sentences. |

Tests are beside the file that they're about, and helpers.tests has what they share. A spec function or a test's plain model repeats the code on purpose, so never merge the two.

Rubble is chaotic, so any change to the forces or to the heap changes how every launch turns out, and old links will give different flights. If forces.tests fails, the forces are no longer the four above, and a new example won't mend that. Change its model only for a change that you meant, and only then find new examples for the orders that the tests name. An order's terms are in `Order.wishes`, and are said again in its claim, in its card's test and in the table above, so change all four together.

The page uses Stet's look, icons, tabs, dialogs, toasts, tooltips and shortcuts, extra/gestures, and extra/zoomable's buttons. It leaves extra/zoomable's frame, which magnifies a picture that has edges, because the sky is redrawn at each scale. It leaves extra/data_table, because the tally is a few bars with nothing to sort or filter.
