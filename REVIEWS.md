# Reviews

Bugs 1, 2 and 3 are fixed, and so are locking in that scrolled the verdict away and the arrow keys on opening. The owner has decided that water stays grayed out where it fails a scene's checks. The other questions are still open. Some of the seeds below now deal other scenes.

## 2027-01-08, of dbc18b0

Two bugs. Neither loses a score or gives wrong points.

Spots are in the picture's 800 by 600 pixels. To open round N of seed S, store `{"seed":S,"shots":[…]}` under "scorebook", with N - 1 copies of `{"shape":"tank","miss_mm":20,"correction":0}`.

### Bug 1: of two images that touch, only one can be aimed from

- **Input:** round 8 of seed 12, a straw in a prism of water over blue syrup. It shows two whole red tips of about the same size, one seen through the water at (386, 397), and one through the syrup at (396, 420). Neither is a reflection or a sliver. Click the upper one, and lock in.
- **Right answer:** README.md says that with several images one is ringed, and that a press on an image chooses it. So the upper tip is ringed, the correction is 0%, and the light bent 8° from blue syrup into water and then 16° into air, for a shift of 16 mm.
- **What it did:** there's no ring, no **Other image** and no sentence about reflections, so nothing warns the player. It puts "Seemed here" on the lower tip, explains that one's light (20° from blue syrup into air, 22 mm), and says "You allowed for 33% of that" of a mark that allowed for nothing. The score records that correction.
- **It can change the verdict:** in round 8 of seed 18, click the tip at (426, 378), and then (451, 376). That's 78% of the way from that tip to the truth, which is too little. The ring stays on the slightly smaller tip at (420, 402), and the page says "Nicely corrected" and 87%.

### Bug 2: on a phone held sideways, the picture fills the screen and won't scroll

- **Input:** a touch screen of 844 by 390, emulated in Chromium. Start the drill of a coin in a tank of honey, tap to place a mark, and then swipe to reach **Lock in and drain** or **Refill with**.
- **Right answer:** the player can get to both, and the mark stays put. The ticket says that it must work on a phone.
- **What it did:** the drill opens with the picture, 816 by 612, over the screen's whole height. The question and the button are above the screen, and the menu is below it. Swiping on the picture scrolls nothing, and drags the mark away. Only the 14-pixel margins scroll. Going up to the button worked from 4 pixels inside the screen's edge, but from 6 or more it threw the mark to the picture's edge. The player has to turn the phone upright.
- A flight does the same once it's scrolled far enough to see the target, and so does a screen of 667 by 375. At 915 by 412, and upright, there's room to scroll.

### For the owner to decide

- **Is a "sliver" too generous?** It can be a plainly visible tip, and the page says nothing of it. In round 6 of seed 4, the straw as seen through the water's surface ends in a red tip at (507, 294). A mark right on it gets "You corrected too much" and 139%. The left tip in round 8 of seed 12, at (321, 402), gets 136%. README.md allows this, as its "23 spots", but it tells a player who didn't correct at all that they overdid it.
- **Should water be grayed out?** This is README.md's open question. In the ticket's drill it's gray in scenes 1, 2 and 5, so the teacher's comparison can't be made in half of the scenes.
- **May a mark be locked in before the picture has caught up with a refill?** On four cores the old liquid stayed for about 0.1 s after a pick, and up to 0.35 s after two quick picks, where README.md said 30 ms. A real phone wasn't tried.
- **Should the menu keep the keys when it's closed with no change?** Click **Refill with**, and press Escape or pick the same liquid with Enter. H then refills with honey and gives no hint, and the arrow keys change the liquid and don't move the mark.

### What else was tried, and held

All of this was in the built site in Chromium, except the last item.

- A whole drill with refills, a hint, the summary, **Again** and going back. Leaving a drill while it pours. Many quick refills. A refill with the workers' script missing.
- Storage that's blocked, really full, cleared after a refusal, cut short, or holding 40,007 marks. Coming back to the page after another tab had played.
- Two tabs locking in at the same millisecond, six times. Each time one mark was saved, and only its tab kept a verdict.
- About 1,200 random steps in two tabs. The menu always agreed with the words, and no saved mark changed.
- The words for every image of 324 drill scenes, in every liquid that they offer, with no panic or impossible bend. In those and 245 more, the drained target's middle was within 2 mm of the answer.

## 2027-01-08, of a3226c3

A second review of the same code, which looked where the first didn't. It found one more bug, a small one that changes no points. Bugs 1 and 2 are still open. Spots and seeds are given as above.

### Bug 3: an image that's crossed by the vessel's rim is taken for two

- **Input:** round 2 of seed 9, a coin in a tank of water. It shows three coins, one above another. The top one is a reflection, and the thin line of the tank's rim runs across the middle one. Click the bottom coin at (286, 382), then (291, 329), and then choose **Other image** twice.
- **Right answer:** README.md says that the button chooses the next image, and the largest after the smallest. There are two coins to aim from, so the ring goes to the middle one and then back to the bottom one. One mark from one coin has one verdict.
- **What it did:** the ring went to (286, 289), and then to (287, 285), on the same coin. So the second press seems to do nothing, but it changes the verdict. After one press, locking in gives "You corrected too little", 84%, and a coin that seemed 23 mm higher. After two, it gives "Nicely corrected", 85% and 25 mm.
- Round 2 of seeds 52 and 75 does the same, and so does the marble in round 4 of seeds 114 and 150. In the first flights of seeds 0 to 199, 23 of the 1,600 rounds have two images under 12 pixels apart. This is the opposite of bug 1, so try a cure for either on both.

### For the owner to decide

- **Should a smear be aimed from just for being nearest?** Round 3 of seed 16 shows a cherry with its stalk at (269, 301), and a plain red smear at (414, 309), close to the truth. One click at (360, 288) is 72% of the way from the cherry, but it's judged from the smear, as "You corrected too much" and 152%. README.md allows this, and the ring does show it. But the tumbler's gauge leans the wrong way unless the player clicks the cherry first, and the page never says that a click chooses an image.
- **Should locking in scroll the verdict away?** In a window of 853 by 600, 880 by 560 or 768 by 500, a click on **Lock in and drain** scrolls the page down to the picture. The verdict, the points and **Next round** end up above the window, and the diagram is still below it.
- **Should the arrow keys work as soon as the page opens?** It says "Click, tap or use the arrow keys", but they place no mark until the player tabs to the picture or clicks it. It's the same after **Start over**.
- **Should a browser without WebAssembly be told why it can't play?** With that turned off, as some strict security settings do, the page is blank and has no words at all. README.md doesn't say that it's needed.
- **Should a double click on Cancel move the mark?** At 1280 by 800, the second click on **Practice**'s **Cancel** lands on the picture, and took a placed mark from (300, 300) to (778, 429).
- **Should the diagram keep "Where it seemed" in view with Close-up off?** In round 4 of seed 16, a mark at (400, 500) leaves that ring almost wholly below the diagram's edge. About one round in 150 has a ring off the diagram.

### What else was tried, and held

- In the release build, in Chromium: 24 rounds in a row, with the level jerked about after each. The picture always came back to the same pixels, memory stayed level, and the best flight was right.
- A held Enter and double clicks on **See results**, and double taps on **Start over**. None skipped the results or cleared the score.
- Losing the network after loading, a browser that reports one or two cores, leaving the hardest drill while it pours, and letting go of a drag outside the picture.
- German and Arabic locales, reduced motion, and widths from 320 to 1366. In forced colors it can be played, though the gauges' bars vanish and the diagram is faint.
- Outside the browser: none of 1,600 dealt rounds had a straw through glass or short of the rim. In 2,400, the page never told of a reflection that wasn't there, though in 24 it was mostly or wholly in a glass behind. Each of the 108 drills found a scene in under 70 tries on average, of the 5,000 allowed.
- No other browser was tried, and no real phone or screen reader.
