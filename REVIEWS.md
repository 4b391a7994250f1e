# Reviews

## 2027-01-08, of dbc18b0

Two bugs. Neither loses a score or gives wrong points.

Spots are in the picture's 800 by 600 pixels. To open round N of seed S, store `{"seed":S,"shots":[…]}` under "scorebook", with N - 1 copies of `{"shape":"tank","miss_mm":20,"correction":0}`.

### Bug 1: of two images that touch, only one can be aimed from

- **Input:** round 8 of seed 12, a straw in a prism of water over blue syrup. It shows two whole red tips of about the same size, one seen through the water at (386, 397), and one through the syrup at (396, 420). Neither is a reflection or a sliver. Click the upper one, and lock in.
- **Right answer:** README.md says that with several images one is ringed, and that a press on an image chooses it. So the upper tip is ringed, the correction is 0%, and the light bent 8° from blue syrup into water and then 16° into air, for a shift of 16 mm.
- **What it did:** there's no ring, no **Other image** and no sentence about reflections, so nothing warns the player. It puts "Seemed here" on the lower tip, explains that one's light (20° from blue syrup into air, 22 mm), and says "You allowed for 33% of that" of a mark that allowed for nothing. The score records that correction.
- **It can change the verdict:** in round 8 of seed 18, click the tip at (426, 378), and then (451, 376). That's 78% of the way from that tip to the truth, which is too little. The ring stays on the slightly smaller tip at (420, 402), and the page says "Nicely corrected" and 87%.

### Bug 2: on a phone held sideways, the picture fills the screen and won't scroll

- **Input:** a touch screen of 844 by 390, emulated in Chromium. Start the drill of a coin in a tank of honey, tap to place a mark, and then swipe to reach **Lock in and drain** or **Refill with**.
- **Right answer:** the player can get to both, and the mark stays put. The ticket says that it must work on a phone.
- **What it did:** the drill opens with the picture, 816 by 612, over the screen's whole height. The question and the button are above the screen, and the menu is below it. Swiping on the picture scrolls nothing, and drags the mark away. Only the 14-pixel margins scroll. Going up to the button worked from 4 pixels inside the screen's edge, but from 6 or more it threw the mark to the picture's edge. The player has to turn the phone upright.
- A flight does the same once it's scrolled far enough to see the target, and so does a screen of 667 by 375. At 915 by 412, and upright, there's room to scroll.

### For the owner to decide

- **Is a "sliver" too generous?** It can be a plainly visible tip, and the page says nothing of it. In round 6 of seed 4, the straw as seen through the water's surface ends in a red tip at (507, 294). A mark right on it gets "You corrected too much" and 139%. The left tip in round 8 of seed 12, at (321, 402), gets 136%. README.md allows this, as its "23 spots", but it tells a player who didn't correct at all that they overdid it.
- **Should water be grayed out?** This is README.md's open question. In the ticket's drill it's gray in scenes 1, 2 and 5, so the teacher's comparison can't be made in half of the scenes.
- **May a mark be locked in before the picture has caught up with a refill?** On four cores the old liquid stayed for about 0.1 s after a pick, and up to 0.35 s after two quick picks, where README.md said 30 ms. A real phone wasn't tried.
- **Should the menu keep the keys when it's closed with no change?** Click **Refill with**, and press Escape or pick the same liquid with Enter. H then refills with honey and gives no hint, and the arrow keys change the liquid and don't move the mark.

### What else was tried, and held

All of this was in the built site in Chromium, except the last item.

- A whole drill with refills, a hint, the summary, **Again** and going back. Leaving a drill while it pours. Many quick refills. A refill with the workers' script missing.
- Storage that's blocked, really full, cleared after a refusal, cut short, or holding 40,007 marks. Coming back to the page after another tab had played.
- Two tabs locking in at the same millisecond, six times. Each time one mark was saved, and only its tab kept a verdict.
- About 1,200 random steps in two tabs. The menu always agreed with the words, and no saved mark changed.
- The words for every image of 324 drill scenes, in every liquid that they offer, with no panic or impossible bend. In those and 245 more, the drained target's middle was within 2 mm of the answer.
